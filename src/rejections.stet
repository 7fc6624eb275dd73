// Finds what a new entry will cause to be rejected. The server warns of that before it stores the
// entry, so the entry isn't in the season yet, and the season would be slow to copy.
part of season

// A reading whose event, with any correction, isn't allowed in the state that its stake was in.
pub data Rejection { reading: Reading, state: State }

// Returns the transitions that will be newly rejected once `added` is stored.
pub fn Season.rejections_due_to(self, added: Entry, now: Moment) -> List<Rejection> {
  claim result == find_rejections(added, @by_stake.get(added.stake()) else [], @by_target, now)

  find_rejections(added, @by_stake.get(added.stake()) else [], @by_target, now)
}

// Returns the amendments that will be newly rejected once `added` is stored. That's the entry
// itself, and those that are waiting for it.
pub fn Season.amendments_rejected_due_to(self, added: Entry) -> List<Amendment> {
  claim every after: Season, amendment: Amendment {
    if @becomes(after, added) {
      result.has(amendment)
        == (after.amendments.get(amendment.id) == amendment
          and after.rejects(amendment)
          and (amendment.id == added.id() or amendment.target == added.id()))
    }
  }

  var rejected = (@by_target.get(added.id()) else []).filter(
    waiting => added is :amendment(_) or waiting.stake != added.stake()
  )
  :amendment(own) = added else return rejected
  if own.target == own.id {
    rejected.push(own)
    rejected.sort_with(ranks_below)
  } else if @outcome_of(own) is :rejected {
    rejected.insert(0, own)
  }

  rejected
}

// Returns the rejections that `added` will bring about among its stake's readings. That's its own
// or its target's, or those of later readings that are accepted until it comes.
fn find_rejections(
  added: Entry,
  readings: [Reading],
  amendments: ByTarget,
  now: Moment,
) -> List<Rejection> {
  claim result == new_rejections(added, readings_once_added(added, readings), amendments, now)

  place = place_for(added, readings)
  var search = Search {}
  for at, reading in readings[..place] {
    invariant search.visited == readings[..at] and search.is_up_to_date(added, amendments, now)

    search.visit(reading, added, amendments, now)
  }

  :reading(new) = added else return search.found
  search.visit(new, added, amendments, now)
  for at, reading in readings[place..] {
    invariant search.visited == readings[..place] + [new] + readings[place..place + at]
    invariant search.is_up_to_date(added, amendments, now)

    search.visit(reading, added, amendments, now)
  }

  search.found
}

// How many of the stake's readings come before this entry. An amendment moves none of them.
fn place_for(added: Entry, readings: [Reading]) -> Int {
  :reading(new) = added else return readings.size
  readings.partition_point(reading => comes_before(reading, new))
}

// A rejection is only new if the history lacks it until the entry is added. So the search follows
// the stake through both histories side by side, and compares what they make of each reading.
data Search {
  state_until_added: State = :not_installed,
  state_once_added: State = :not_installed,
  found: List<Rejection> = [],
  visited: ProofOnly<List<Reading>> = proof_only([]),
}

// Whether the states and the rejections are those of the readings that it has visited.
spec fn Search.is_up_to_date(self, added: Entry, amendments: ByTarget, now: Moment) -> Bool {
  @state_until_added == state_after(all_counted_until_added(added, @visited, amendments), now)
    and @state_once_added == state_after(all_counted_once_added(added, @visited, amendments), now)
    and @found == new_rejections(added, @visited, amendments, now)
}

// Takes both histories past their next reading.
inline fn Search.visit(
  edit self,
  reading: Reading,
  added: Entry,
  amendments: ByTarget,
  now: Moment,
) {
  claim @visited == old @visited + [reading]
  claim if (old self).is_up_to_date(added, amendments, now) {
    @is_up_to_date(added, amendments, now)
  }

  @visited = proof_only(@visited + [reading])
  if is_postdated(reading, now) { return }

  // This is only for speed. Most often the histories are in the same state, and the reading counts
  // as it was sent in both. Then it can't be newly rejected, and one step does for the two.
  if @state_until_added == @state_once_added
      and not added.is_about(reading)
      and not amendments.has(reading.id) {
    _ = advance(edit @state_once_added, reading.event)
    @state_until_added = @state_once_added
    return
  }

  (former, coming) = events_until_and_once_added(added, reading, amendments)
  was_rejected = former is some(event) and not advance(edit @state_until_added, event)
  event = coming else return
  if not advance(edit @state_once_added, event) and not (was_rejected and former == event) {
    @found.push(Rejection { reading: Reading { ..reading, event }, state: @state_once_added })
  }
}

// Returns false if the event isn't allowed, and then the state stays as it is.
fn advance(edit state: State, event: Event) -> Bool {
  state = next_state(state, event) else return false
  true
}

// Returns the event that a reading counts with until `added` has come, and the one from then on.
inline fn events_until_and_once_added(
  added: Entry,
  reading: Reading,
  amendments: ByTarget,
) -> (Event?, Event?) {
  claim result.0 == counted_until_added(added, reading, amendments)?.event
  claim result.1 == counted_once_added(added, reading, amendments)?.event

  event = counted_event(reading, amendments)
  if not added.is_about(reading) { return (event, event) }
  match added {
    :reading(_) => (none, event)
    :amendment(new) =>
      (event, event_under(in_force_once_added(new, reading, amendments)?.action, reading.event))
  }
}

// The stake's readings, once `added` has come.
spec fn readings_once_added(added: Entry, readings: [Reading]) -> [Reading] {
  :reading(new) = added else return readings
  place = readings.partition_point(reading => comes_before(reading, new))
  readings[..place] + [new] + readings[place..]
}

// The reading as it will count once `added` has come.
spec fn counted_once_added(added: Entry, reading: Reading, amendments: ByTarget) -> Reading? {
  :amendment(new) = added else return as_amended(reading, amendments)
  put_right(reading, in_force_once_added(new, reading, amendments))
}

// The reading as it counts until then.
spec fn counted_until_added(added: Entry, reading: Reading, amendments: ByTarget) -> Reading? {
  if added is :reading(new) and reading.id == new.id { return none }
  as_amended(reading, amendments)
}

spec fn all_counted_once_added(
  added: Entry,
  readings: [Reading],
  amendments: ByTarget,
) -> [Reading] {
  readings.filter_map(reading => counted_once_added(added, reading, amendments))
}

spec fn all_counted_until_added(
  added: Entry,
  readings: [Reading],
  amendments: ByTarget,
) -> [Reading] {
  readings.filter_map(reading => counted_until_added(added, reading, amendments))
}

// Each reading that will be rejected, unless it's rejected with the same event without `added`.
spec fn new_rejections(
  added: Entry,
  readings: [Reading],
  amendments: ByTarget,
  now: Moment,
) -> [Rejection] {
  as_sent = readings.last() else return []
  rest = readings[..readings.size - 1]
  found = new_rejections(added, rest, amendments, now)
  latest = counted_once_added(added, as_sent, amendments) else return found
  earlier = all_counted_once_added(added, rest, amendments)
  was_rejected = counted_until_added(added, as_sent, amendments) == latest
    and is_rejected(latest, all_counted_until_added(added, rest, amendments), now)
  if is_rejected(latest, earlier, now) and not was_rejected {
    found + [Rejection { reading: latest, state: state_after(earlier, now) }]
  } else {
    found
  }
}

// `after` stands for the amendments once `added` has come.
proof fn new_rejections_are_rejected(
  added: Entry,
  readings: [Reading],
  amendments: ByTarget,
  after: ByTarget,
  now: Moment,
) {
  require every reading in readings {
    counted_once_added(added, reading, amendments) == as_amended(reading, after)
  }

  claim all_counted_once_added(added, readings, amendments) == all_as_amended(readings, after)
  claim every rejection in new_rejections(added, readings, amendments, now) {
    any i in 0..readings.size {
      as_amended(readings[i], after) == rejection.reading
        and is_rejected(rejection.reading, all_as_amended(readings[..i], after), now)
    }
  }

  decreases readings.size

  if readings.size > 0 {
    new_rejections_are_rejected(added, readings[..readings.size - 1], amendments, after, now)
  }
}

// Whether `after` has these entries, and the new one `added`.
spec fn Season.becomes(self, after: Season, added: Entry) -> Bool {
  @entry(added.id()) is none
    and after.entry(added.id()) == added
    and every id: EntryId { id == added.id() or after.entry(id) == @entry(id) }
}

// An entry's rejections are worked out before it's stored, from just the readings that its stake
// will then have.
pub proof fn the_readings_to_come_are_known(before: Season, after: Season, added: Entry) {
  require before.becomes(after, added)
  claim readings_once_added(added, before.by_stake.get(added.stake()) else [])
    == (after.by_stake.get(added.stake()) else [])

  had = before.by_stake.get(added.stake()) else []
  ours = readings_once_added(added, had)
  theirs = after.by_stake.get(added.stake()) else []
  prove every reading in had {
    before.entry(reading.id) == :reading(reading) and theirs.has(reading)
  }

  prove every reading in theirs {
    after.entry(reading.id) == :reading(reading)
      and (added == :reading(reading) or had.has(reading))
  }

  prove is_in_order(ours, comes_before)
  prove every reading in ours { theirs.has(reading) }
  prove every reading in theirs { ours.has(reading) }
  same_members_sorted(ours, theirs, comes_before)
}

// And each of them is taken to count just as it then will.
pub proof fn what_will_be_in_force_is_known(
  before: Season,
  after: Season,
  added: Entry,
  reading: Reading,
) {
  require before.becomes(after, added)
  claim counted_once_added(added, reading, before.by_target) == as_amended(reading, after.by_target)

  had = before.by_target.get(reading.id) else []
  has = after.by_target.get(reading.id) else []
  prove every amendment in had {
    before.entry(amendment.id) == :amendment(amendment) and has.has(amendment)
  }

  prove every amendment in has {
    after.entry(amendment.id) == :amendment(amendment)
      and (added == :amendment(amendment) or had.has(amendment))
  }

  prove if added is :amendment(new) and new.target == reading.id { has.has(new) }
  is_the_last_in_force(before, reading)
  is_the_last_in_force(after, reading)
}

proof fn is_the_last_in_force(season: Season, reading: Reading) {
  spec own = season.by_target.get(reading.id) else []
  claim if in_force(reading, season.by_target) is some(last) {
    own.has(last) and last.stake == reading.stake and every other in own {
      other.stake != reading.stake or other == last or ranks_below(other, last)
    }
  } else {
    every other in own { other.stake != reading.stake }
  }
}

// Nobody is warned of a rejection that the history won't show once the entry is stored.
pub proof fn the_history_shows_each_rejection(
  before: Season,
  after: Season,
  added: Entry,
  now: Moment,
) {
  spec readings = after.by_stake.get(added.stake()) else []

  require before.becomes(after, added)

  claim if before.rejections_due_to(added, now) returns found
      and history.steps(readings, after.by_target, now) returns done {
    every rejection in found {
      any i in 0..readings.size {
        as_amended(readings[i], after.by_target) == rejection.reading
          and done[i].outcome is :rejected
      }
    }
  }

  the_readings_to_come_are_known(before, after, added)
  prove every reading in readings {
    counted_once_added(added, reading, before.by_target) == as_amended(reading, after.by_target)
  } by {
    what_will_be_in_force_is_known(before, after, added, reading)
  }

  new_rejections_are_rejected(added, readings, before.by_target, after.by_target, now)
}
