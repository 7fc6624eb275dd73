// What a crew sends to put a wrong reading right. The reading itself stays as it was sent.
import ./reading { Event, Name, Reading, EntryId }

pub type Action =
  | withdraw               // The target doesn't count.
  | correct(event: Event)  // It counts with this event.
  | restore                // It counts as it was first sent.

pub data Amendment { id: EntryId, made_at: Moment, stake: Name, target: EntryId, action: Action }

// The action's word in the protocol.
pub table Action.word(self) -> Str {
  :withdraw   => "withdraw"
  :correct(_) => "correct"
  :restore    => "restore"
}

pub table Outcome | label: Str {
  waiting         | "waiting"
  rejected        | "rejected"
  in_force        | "in-force"
  superseded      | "superseded"
}

// Ids break ties, so which amendment is last never depends on the order of arrival.
pub fn ranks_below(a: Amendment, b: Amendment) -> Bool {
  claim result == ((a.made_at, a.id.unit, a.id.number) < (b.made_at, b.id.unit, b.id.number))

  if a.made_at != b.made_at { return a.made_at < b.made_at }
  if a.id.unit != b.id.unit { return a.id.unit < b.id.unit }
  a.id.number < b.id.number
}

// The amendments that name each target, in the order of `ranks_below`. That includes those that are
// waiting or rejected.
pub type ByTarget = Map<EntryId, List<Amendment>>

// Returns the one amendment that has an effect on this reading, if any does.
pub fn in_force(reading: Reading, amendments: ByTarget) -> read Amendment? {
  from amendments

  (try amendments.get(reading.id)).last_where(amendment => amendment.stake == reading.stake)
}

// Returns the one that will be in force once `added` has joined them.
pub fn in_force_once_added(
  added: Amendment,
  reading: Reading,
  amendments: ByTarget,
) -> read Amendment? {
  from added, amendments

  former = in_force(reading, amendments)
  if added.target != reading.id or added.stake != reading.stake { return former }
  if former is some(rival) and ranks_below(added, rival) { former } else { added }
}

// Returns the event that a reading counts with under this action, or none if it doesn't count.
pub fn event_under(action: Action?, as_sent: Event) -> Event? {
  match action {
    some(:withdraw) => none
    some(:correct(event)) => event
    some(:restore) | none => as_sent
  }
}

// Returns none if the reading is withdrawn.
pub inline fn counted_event(reading: Reading, amendments: ByTarget) -> Event? {
  claim result == as_amended(reading, amendments)?.event

  if amendments.is_empty() { return reading.event }  // This is only for speed.
  event_under(in_force(reading, amendments)?.action, reading.event)
}

// The reading as it should have been sent, or none if it shouldn't have been.
pub spec fn put_right(reading: Reading, amendment: Amendment?) -> Reading? {
  if amendment?.action is some(:withdraw) { return none }
  if amendment?.action is some(:correct(event)) { Reading { ..reading, event } } else { reading }
}

pub spec fn as_amended(reading: Reading, amendments: ByTarget) -> Reading? {
  put_right(reading, in_force(reading, amendments))
}

// The readings that there would be if nobody had made a slip.
pub spec fn all_as_amended(readings: [Reading], amendments: ByTarget) -> [Reading] {
  readings.filter_map(reading => as_amended(reading, amendments))
}
