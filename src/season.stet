// The readings and amendments that are in the log, as they're held in memory.

// A panic while the season is being changed would end the server.
must only panic explicitly

part rejections

import ./amendment {
  Amendment, ByTarget, Outcome, all_as_amended, as_amended, counted_event, event_under, in_force,
  in_force_once_added, put_right, ranks_below,
}
import ./entry { Entry }
import ./history { comes_before, is_postdated, is_rejected, state_after }
import ./reading { EntryId, Event, Name, Reading, SequenceNumber }
import ./stake { State, next_state }
import ./summary { Summary, is_summary_of, summarize }

// The server's season, which has just the entries that its log has confirmed.
pub shared port CurrentSeason = Season {
  add,
  count,
  find,
  highest_number,
  summary,
  rejections_due_to,
  amendments_rejected_due_to,
}

pub type Season {
  pub readonly readings: Map<EntryId, Reading> = Map(),
  pub readonly highest: Map<Name, SequenceNumber> = Map(),
  pub readonly by_stake: Map<Name, List<Reading>> = Map(),
  pub readonly amendments: Map<EntryId, Amendment> = Map(),
  pub readonly by_target: ByTarget = Map(),
}
  // A unit's highest number belongs to one of its entries, and none of them has a higher one.
  claim every unit, number in @highest {
    @readings.has(EntryId { unit, number }) or @amendments.has(EntryId { unit, number })
  }
  claim every id, _ in @readings { @highest.get(id.unit) is some(top) and id.number <= top }
  claim every id, _ in @amendments { @highest.get(id.unit) is some(top) and id.number <= top }

  // No number is used for both a reading and an amendment.
  claim every id, amendment in @amendments { id == amendment.id and not @readings.has(id) }

  // Each stake has all of its own readings and no others, in order and once each.
  claim every id, reading in @readings {
    id == reading.id and @by_stake.get(reading.stake) is some(own) and own.has(reading)
  }
  claim every name, own in @by_stake {
    every reading in own {
      reading.stake == name and @readings.get(reading.id) == reading
    }
  }
  claim every _, own in @by_stake { is_in_order(own, comes_before) }
  claim every _, own in @by_stake { not own.is_empty() }

  // In the same way, each target has all of the amendments that name it.
  claim every _, amendment in @amendments {
    @by_target.get(amendment.target) is some(own) and own.has(amendment)
  }
  claim every target, own in @by_target {
    every amendment in own {
      amendment.target == target and @amendments.get(amendment.id) == amendment
    }
  }
  claim every _, own in @by_target { is_in_order(own, ranks_below) }

  // No reading or amendment is ever dropped or replaced.
  claim every method {
    every id, earlier in (old @readings) { @readings.get(id) == earlier }
  }
  claim every method {
    every id, earlier in (old @amendments) { @amendments.get(id) == earlier }
  }

// What's stored under this number.
pub spec fn Season.entry(self, id: EntryId) -> Entry? {
  if @readings.get(id) is some(reading) { return :reading(reading) }
  :amendment(try @amendments.get(id))
}

pub spec fn Season.size(self) -> Int { @readings.size + @amendments.size }

spec fn is_in_order<T: Exact>(items: [T], before: fn(T, T) -> Bool) -> Bool {
  every i in 1..items.size { before(items[i - 1], items[i]) }
}

// The same readings make the same histories, in whatever order they were added.
pub proof fn order_of_delivery_makes_no_difference(a: Season, b: Season, name: Name) {
  require a.readings == b.readings, a.amendments == b.amendments
  claim a.highest.get(name) == b.highest.get(name)
  claim (a.by_stake.get(name) else []) == (b.by_stake.get(name) else [])

  ours = a.by_stake.get(name) else []
  theirs = b.by_stake.get(name) else []
  prove every reading in ours { theirs.has(reading) }
  prove every reading in theirs { ours.has(reading) }
  same_members_sorted(ours, theirs, comes_before)
}

// So do the same amendments.
pub proof fn order_of_amendments_makes_no_difference(a: Season, b: Season, target: EntryId) {
  require a.amendments == b.amendments
  claim (a.by_target.get(target) else []) == (b.by_target.get(target) else [])

  ours = a.by_target.get(target) else []
  theirs = b.by_target.get(target) else []
  prove every amendment in ours { theirs.has(amendment) }
  prove every amendment in theirs { ours.has(amendment) }
  same_members_sorted(ours, theirs, ranks_below)
}

// If `plain` was sent just what `amended` should have been, its stakes have those readings in that
// same order. `history.amending_is_as_good_as_sending_right` goes on from there.
pub proof fn amended_readings_keep_their_places(amended: Season, plain: Season, name: Name) {
  require every id: EntryId {
    plain.readings.get(id)
      == if amended.readings.get(id) is some(sent) {
        as_amended(sent, amended.by_target)
      } else {
        none
      }
  }

  claim all_as_amended(amended.by_stake.get(name) else [], amended.by_target)
    == (plain.by_stake.get(name) else [])

  as_sent = amended.by_stake.get(name) else []
  ours = all_as_amended(as_sent, amended.by_target)
  theirs = plain.by_stake.get(name) else []
  amending_keeps_order(as_sent, amended.by_target)
  prove every reading in ours {
    plain.readings.get(reading.id) == reading and reading.stake == name
  }

  prove every reading in ours { theirs.has(reading) }
  prove every reading in theirs {
    amended.readings.get(reading.id) is some(sent)
      and as_sent.has(sent)
      and as_amended(sent, amended.by_target) == reading
  }

  prove every reading in theirs { ours.has(reading) }
  same_members_sorted(ours, theirs, comes_before)
}

proof fn amending_keeps_order(as_sent: [Reading], amendments: ByTarget) {
  spec amended = all_as_amended(as_sent, amendments)

  require is_in_order(as_sent, comes_before)

  claim is_in_order(amended, comes_before)
  claim if amended.last() is some(latest) and as_sent.last() is some(last_sent) {
    not comes_before(last_sent, latest)
  }

  decreases as_sent.size

  if as_sent.size > 0 {
    at = as_sent.size - 1
    amending_keeps_order(as_sent[..at], amendments)
  }
}

pub fn Season.new() -> Season {
  claim result.readings.is_empty() and result.amendments.is_empty()

  Season {}
}

// Adds a reading or an amendment, unless its unit has used that sequence number before.
pub fn Season.add(edit self, entry: Entry) {
  claim if (old self).entry(entry.id()) is none {
    @entry(entry.id()) == entry
  } else {
    identical(self, old self)
  }

  claim every id: EntryId { id == entry.id() or @entry(id) == (old self).entry(id) }

  id = entry.id()
  if @readings.has(id) or @amendments.has(id) { return }
  @highest[id.unit] = max(id.number, @highest.get(id.unit) else id.number)
  match entry {
    :reading(reading) => {
      @readings[id] = reading
      insert_in_order(edit @by_stake.get_or_insert(reading.stake, []), reading, comes_before)
    }
    :amendment(amendment) => {
      @amendments[id] = amendment
      insert_in_order(edit @by_target.get_or_insert(amendment.target, []), amendment, ranks_below)
    }
  }
}

fn insert_in_order<T: Equal + Copy>(edit items: List<T>, item: T, before: fn(T, T) -> Bool) {
  from item

  proved require is_in_order(items, before)
  proved require every other in items { before(other, item) or before(item, other) }
  claim is_in_order(items, before)
  claim every other: T {
    items.has(other) == (other == item or (old items).has(other))
  }

  // Most items belong at the end, so the search starts there.
  var at = items.size
  while at > 0 and before(item, items[at - 1]) { at -= 1 }

  items.insert(at, item)
}

pub fn Season.count(self) -> Int {
  claim result == @size()

  @readings.size + @amendments.size
}

pub fn Season.find(self, id: EntryId) -> Entry? {
  claim result == @entry(id)

  if @readings.get(id) is some(reading) { return :reading(reading) }
  :amendment(try @amendments.get(id))
}

// Returns none if the unit has no readings or amendments.
pub fn Season.highest_number(self, unit: Name) -> SequenceNumber? {
  claim if result is some(number) { @entry(EntryId { unit, number }) is not none }
  claim every id: EntryId {
    @entry(id) is none or id.unit != unit or (result is some(top) and id.number <= top)
  }

  @highest.get(unit)
}

pub fn Season.summary(self, stake: Name, now: Moment) -> Summary {
  claim is_summary_of(result, history.steps(@by_stake.get(stake) else [], @by_target, now))

  summarize(history.steps(@by_stake.get(stake) else [], @by_target, now))
}

// Its target is another stake's, or is itself an amendment.
spec fn Season.rejects(self, amendment: Amendment) -> Bool {
  match @entry(amendment.target) {
    some(:reading(target)) => target.stake != amendment.stake
    some(:amendment(_)) => true
    none => false
  }
}

// No other amendment of its target ranks above it, unless that one is rejected.
spec fn Season.has_last(self, amendment: Amendment) -> Bool {
  every _, other in @amendments {
    other.target != amendment.target or @rejects(other) or not ranks_below(amendment, other)
  }
}

// A reading counts by the last of its amendments that aren't rejected, and by no other.
pub proof fn the_last_amendment_counts(season: Season, reading: Reading, amendment: Amendment) {
  require season.readings.get(reading.id) == reading
  claim (in_force(reading, season.by_target) == amendment)
    == (season.amendments.get(amendment.id) == amendment
      and amendment.target == reading.id
      and not season.rejects(amendment)
      and season.has_last(amendment))
}

pub fn Season.outcome_of(self, amendment: Amendment) -> Outcome {
  claim (result is :waiting) == (@entry(amendment.target) is none)
  claim (result is :rejected) == @rejects(amendment)
  claim if @amendments.get(amendment.id) == amendment and result is :in_force | :superseded {
    (result is :in_force) == @has_last(amendment)
  }

  if @amendments.has(amendment.target) { return :rejected }
  target = @readings.get(amendment.target) else return :waiting
  if target.stake != amendment.stake { return :rejected }
  if in_force(target, @by_target)?.id == amendment.id { :in_force } else { :superseded }
}
