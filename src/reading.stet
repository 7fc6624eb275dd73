// What a field unit reports about a stake.

const name_characters =
  ascii_set_where(c => c is 'a'..='z' | 'A'..='Z' | '0'..='9' | '-' | '_' | '.')

// The name of a unit or a stake.
pub type Name = Text where 1 <= it.size <= 32 and it.skip(0, name_characters) == it.size

pub type SequenceNumber = Int where it >= 0

// A length of up to 100 m, which is far more than any stake has.
pub type Millimeters = Int where 0 <= it <= 100_000

// `exposed` is the length above the surface, measured after any work on the stake.
pub type Event =
  | install(exposed: Millimeters)
  | measure(exposed: Millimeters)
  | extend(section: Millimeters, exposed: Millimeters)
  | melt_out
  | lose
  | redrill(exposed: Millimeters)

// A unit numbers its entries, which are its readings and its amendments. Two with the same id are
// duplicates, whatever else they say.
pub data EntryId { unit: Name, number: SequenceNumber }

pub data Reading { id: EntryId, taken_at: Moment, stake: Name, event: Event }

// The event's word in the protocol.
pub table word_for(event: Event) -> Str {
  :install(_)   => "install"
  :measure(_)   => "measure"
  :extend(_, _) => "extend"
  :melt_out     => "melted-out"
  :lose         => "lost"
  :redrill(_)   => "redrill"
}
