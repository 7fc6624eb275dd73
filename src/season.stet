// The readings that have been recorded.

// A panic while the records are being changed would end the server.
must only panic explicitly

import ./history { Rejection, Summary, comes_before }
import ./reading { Name, Reading, ReadingId, SequenceNumber }

pub shared port Records = Season { add, count, find, highest_number, summary, rejections_due_to }

pub type Season {
  pub readonly readings: Map<ReadingId, Reading> = Map(),
  pub readonly highest: Map<Name, SequenceNumber> = Map(),
  pub readonly by_stake: Map<Name, List<Reading>> = Map(),
}
  // A unit's highest number belongs to one of its readings, and none of them has a higher one.
  claim every unit, number in @highest { @readings.has(ReadingId { unit, number }) }
  claim every id, _ in @readings { @highest.get(id.unit) is some(top) and id.number <= top }

  // Each stake has all of its own readings and no others, in order and once each.
  claim every id, reading in @readings {
    id == reading.id and @by_stake.get(reading.stake) is some(own) and own.has(reading)
  }
  claim every name, own in @by_stake {
    every reading in own {
      reading.stake == name and @readings.get(reading.id) == reading
    }
  }
  claim every _, own in @by_stake { is_in_order(own) }
  claim every _, own in @by_stake { not own.is_empty() }

  // No reading is ever dropped or replaced.
  claim every method {
    every id, earlier in (old @readings) { @readings.get(id) == earlier }
  }

spec fn is_in_order(readings: [Reading]) -> Bool {
  every i in 1..readings.size { comes_before(readings[i - 1], readings[i]) }
}

// The same readings make the same histories, in whatever order they were added.
pub proof fn order_of_delivery_makes_no_difference(a: Season, b: Season, name: Name) {
  require a.readings == b.readings
  claim a.highest.get(name) == b.highest.get(name)
  claim (a.by_stake.get(name) else []) == (b.by_stake.get(name) else [])

  ours = a.by_stake.get(name) else []
  theirs = b.by_stake.get(name) else []
  prove every reading in ours { theirs.has(reading) }
  prove every reading in theirs { ours.has(reading) }
  same_members_sorted(ours, theirs, comes_before)
}

pub fn Season.new() -> Season {
  claim result.readings.is_empty()

  Season {}
}

// Adds a reading, unless its unit has used that sequence number before.
pub fn Season.add(edit self, reading: Reading) {
  claim if (old @readings).has(reading.id) {
    identical(self, old self)
  } else {
    @readings.get(reading.id) == reading
  }

  claim every id: ReadingId {
    id == reading.id or @readings.get(id) == (old @readings).get(id)
  }

  id = reading.id
  if @readings.has(id) { return }
  @readings[id] = reading
  @highest[id.unit] = max(id.number, @highest.get(id.unit) else id.number)
  insert_in_order(edit @by_stake.get_or_insert(reading.stake, []), reading)
}

fn insert_in_order(edit readings: List<Reading>, reading: Reading) {
  proved require is_in_order(readings), every other in readings { other.id != reading.id }
  claim is_in_order(readings)
  claim every other: Reading {
    readings.has(other) == (other == reading or (old readings).has(other))
  }

  // Most readings belong at the end, so the search starts there.
  var at = readings.size
  while at > 0 and comes_before(reading, readings[at - 1]) { at -= 1 }

  readings.insert(at, reading)
}

pub fn Season.count(self) -> Int { @readings.size }

pub fn Season.find(self, id: ReadingId) -> Reading? {
  claim result == @readings.get(id)

  @readings.get(id)
}

// Returns none if the unit has no readings.
pub fn Season.highest_number(self, unit: Name) -> SequenceNumber? {
  claim if result is some(number) { @readings.has(ReadingId { unit, number }) }
  claim every id, _ in @readings {
    id.unit != unit or (result is some(top) and id.number <= top)
  }

  @highest.get(unit)
}

pub fn Season.summary(self, stake: Name, now: Moment) -> Summary {
  claim history.is_summary_of(result, history.steps(@by_stake.get(stake) else [], now))

  history.summarize(history.steps(@by_stake.get(stake) else [], now))
}

pub fn Season.rejections_due_to(self, reading: Reading, now: Moment) -> List<Rejection> {
  claim result == history.rejections_due_to(reading.id, @by_stake.get(reading.stake) else [], now)

  history.rejections_due_to(reading.id, @by_stake.get(reading.stake) else [], now)
}
