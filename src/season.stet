// The readings and amendments that have been recorded.

// A panic while the records are being changed would end the server.
must only panic explicitly

import ./amendment { Amendment }
import ./entry { Entry }
import ./history { Rejection, Summary, comes_before }
import ./reading { Name, Reading, ReadingId, SequenceNumber }

pub shared port Records = Season { add, count, find, highest_number, summary, rejections_due_to }

pub type Season {
  pub readonly readings: Map<ReadingId, Reading> = Map(),
  pub readonly highest: Map<Name, SequenceNumber> = Map(),
  pub readonly by_stake: Map<Name, List<Reading>> = Map(),
  pub readonly amendments: Map<ReadingId, Amendment> = Map(),
}
  // A unit's highest number belongs to one of its entries, and none of them has a higher one.
  claim every unit, number in @highest {
    @readings.has(ReadingId { unit, number }) or @amendments.has(ReadingId { unit, number })
  }
  claim every id, _ in @readings { @highest.get(id.unit) is some(top) and id.number <= top }
  claim every id, _ in @amendments { @highest.get(id.unit) is some(top) and id.number <= top }

  // No number is used for both a reading and an amendment.
  claim every id, amendment in @amendments { id == amendment.id and not @readings.has(id) }

  // Each stake has all of its own readings and no others, in order and once each.
  claim every id, reading in @readings {
    id == reading.id and @by_stake.get(reading.stake) is some(own) and own.has(reading)
  }
  claim every name, own in @by_stake {
    every reading in own {
      reading.stake == name and @readings.get(reading.id) == reading
    }
  }
  claim every _, own in @by_stake { is_in_order(own) }
  claim every _, own in @by_stake { not own.is_empty() }

  // No reading or amendment is ever dropped or replaced.
  claim every method {
    every id, earlier in (old @readings) { @readings.get(id) == earlier }
  }
  claim every method {
    every id, earlier in (old @amendments) { @amendments.get(id) == earlier }
  }

// What's recorded under this number.
pub spec fn Season.entry(self, id: ReadingId) -> Entry? {
  if @readings.get(id) is some(reading) { return :reading(reading) }
  :amendment(try @amendments.get(id))
}

pub spec fn Season.size(self) -> Int { @readings.size + @amendments.size }

spec fn is_in_order(readings: [Reading]) -> Bool {
  every i in 1..readings.size { comes_before(readings[i - 1], readings[i]) }
}

// The same readings make the same histories, in whatever order they were added.
pub proof fn order_of_delivery_makes_no_difference(a: Season, b: Season, name: Name) {
  require a.readings == b.readings, a.amendments == b.amendments
  claim a.highest.get(name) == b.highest.get(name)
  claim (a.by_stake.get(name) else []) == (b.by_stake.get(name) else [])

  ours = a.by_stake.get(name) else []
  theirs = b.by_stake.get(name) else []
  prove every reading in ours { theirs.has(reading) }
  prove every reading in theirs { ours.has(reading) }
  same_members_sorted(ours, theirs, comes_before)
}

pub fn Season.new() -> Season {
  claim result.readings.is_empty() and result.amendments.is_empty()

  Season {}
}

// Adds a reading or an amendment, unless its unit has used that sequence number before.
pub fn Season.add(edit self, entry: Entry) {
  claim if (old self).entry(entry.id()) is none {
    @entry(entry.id()) == entry
  } else {
    identical(self, old self)
  }

  claim every id: ReadingId { id == entry.id() or @entry(id) == (old self).entry(id) }

  id = entry.id()
  if @readings.has(id) or @amendments.has(id) { return }
  @highest[id.unit] = max(id.number, @highest.get(id.unit) else id.number)
  match entry {
    :reading(reading) => {
      @readings[id] = reading
      insert_in_order(edit @by_stake.get_or_insert(reading.stake, []), reading)
    }
    :amendment(amendment) => @amendments[id] = amendment
  }
}

fn insert_in_order(edit readings: List<Reading>, reading: Reading) {
  proved require is_in_order(readings), every other in readings { other.id != reading.id }
  claim is_in_order(readings)
  claim every other: Reading {
    readings.has(other) == (other == reading or (old readings).has(other))
  }

  // Most readings belong at the end, so the search starts there.
  var at = readings.size
  while at > 0 and comes_before(reading, readings[at - 1]) { at -= 1 }

  readings.insert(at, reading)
}

pub fn Season.count(self) -> Int {
  claim result == @size()

  @readings.size + @amendments.size
}

pub fn Season.find(self, id: ReadingId) -> Entry? {
  claim result == @entry(id)

  if @readings.get(id) is some(reading) { return :reading(reading) }
  :amendment(try @amendments.get(id))
}

// Returns none if the unit has no readings or amendments.
pub fn Season.highest_number(self, unit: Name) -> SequenceNumber? {
  claim if result is some(number) { @entry(ReadingId { unit, number }) is not none }
  claim every id: ReadingId {
    @entry(id) is none or id.unit != unit or (result is some(top) and id.number <= top)
  }

  @highest.get(unit)
}

pub fn Season.summary(self, stake: Name, now: Moment) -> Summary {
  claim history.is_summary_of(result, history.steps(@by_stake.get(stake) else [], now))

  history.summarize(history.steps(@by_stake.get(stake) else [], now))
}

pub fn Season.rejections_due_to(self, reading: Reading, now: Moment) -> List<Rejection> {
  claim result == history.rejections_due_to(reading.id, @by_stake.get(reading.stake) else [], now)

  history.rejections_due_to(reading.id, @by_stake.get(reading.stake) else [], now)
}
