// The readings that have been recorded.
import ./reading { Name, Reading, ReadingId, SequenceNumber }

pub shared port Records = Season { add, find, highest_number }

pub type Season {
  pub readonly readings: Map<ReadingId, Reading> = Map(),
  pub readonly highest: Map<Name, SequenceNumber> = Map(),
}
  // A unit's highest number belongs to one of its readings, and none of them has a higher one.
  claim every unit, number in @highest { @readings.has(ReadingId { unit, number }) }
  claim every id, _ in @readings { @highest.get(id.unit) is some(top) and id.number <= top }

pub fn Season.new() -> Season { Season {} }

// Adds a reading, unless its unit has used that sequence number before.
pub fn Season.add(edit self, reading: Reading) {
  claim if (old @readings).has(reading.id) {
    identical(self, old self)
  } else {
    @readings.get(reading.id) == reading
  }

  claim every id: ReadingId {
    id == reading.id or @readings.get(id) == (old @readings).get(id)
  }

  id = reading.id
  if @readings.has(id) { return }
  @readings[id] = reading
  @highest[id.unit] = max(id.number, @highest.get(id.unit) else id.number)
}

pub fn Season.find(self, id: ReadingId) -> Reading? { @readings.get(id) }

pub fn Season.highest_number(self, unit: Name) -> SequenceNumber? { @highest.get(unit) }
