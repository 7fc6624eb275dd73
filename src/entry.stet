// What a unit sends under one of its numbers, and how that's written in the log.
import bytes { Bytes }
import ./amendment { Action, Amendment }
import ./reading { Event, Millimeters, Name, Reading, EntryId }

pub type Entry = reading(Reading) | amendment(Amendment)

pub fn Entry.id(self) -> read EntryId {
  match self {
    :reading(reading) => reading.id
    :amendment(amendment) => amendment.id
  }
}

pub fn Entry.stake(self) -> read Name {
  match self {
    :reading(reading) => reading.stake
    :amendment(amendment) => amendment.stake
  }
}

// Whether it's this reading, or an amendment that names it.
pub fn Entry.is_about(self, reading: Reading) -> Bool {
  match self {
    :reading(own) => own.id == reading.id
    :amendment(amendment) => amendment.target == reading.id
  }
}

// An entry as it's written in one line of the log, which had only readings at first. So a record
// has a reading's fields, and the actions are more cases of its event, which leaves a reading's
// bytes as they always were.
pub data Record { id: EntryId, taken_at: Moment, stake: Name, event: Content }
pub Record is Bytes

pub type Content =
  | install(exposed: Millimeters)
  | measure(exposed: Millimeters)
  | extend(section: Millimeters, exposed: Millimeters)
  | melt_out
  | lose
  | redrill(exposed: Millimeters)
  | amend(target: EntryId, action: Action)

pub fn Entry.record(self) -> Record {
  match self {
    :reading(Reading { id, taken_at, stake, event }) => Record {
      id,
      taken_at,
      stake,
      event: content_of(event),
    }
    :amendment(Amendment { id, made_at, stake, target, action }) => Record {
      id,
      taken_at: made_at,
      stake,
      event: :amend(target, action),
    }
  }
}

table content_of(event: Event) -> Content {
  :install(exposed)         => :install(exposed)
  :measure(exposed)         => :measure(exposed)
  :extend(section, exposed) => :extend(section, exposed)
  :melt_out                 => :melt_out
  :lose                     => :lose
  :redrill(exposed)         => :redrill(exposed)
}

pub fn Record.entry(take self) -> Entry {
  claim result.record() == self

  Record { id, taken_at, stake, event: content } = take self
  event: Event = match take content {
    :install(exposed) => :install(exposed)
    :measure(exposed) => :measure(exposed)
    :extend(section, exposed) => :extend(section, exposed)
    :melt_out => :melt_out
    :lose => :lose
    :redrill(exposed) => :redrill(exposed)
    :amend(target, action) =>
      return :amendment(Amendment { id, made_at: taken_at, stake, target, action })
  }

  :reading(Reading { id, taken_at, stake, event })
}
