// A stake's history, which is worked out afresh from its readings and their amendments. So one that
// arrives late counts just as if it had come on time.
import ./amendment {
  ByTarget, all_as_amended, as_amended, counted_event, event_under, in_force_with, put_right,
}
import ./entry { Entry }
import ./reading { Event, Reading }
import ./stake { Stake, State, next_state }

// The order of a history. Ids break ties, so it never depends on the order of arrival.
pub fn comes_before(a: Reading, b: Reading) -> Bool {
  if a.taken_at != b.taken_at { return a.taken_at < b.taken_at }
  if a.id.unit != b.id.unit { return a.id.unit < b.id.unit }
  a.id.number < b.id.number
}

// So there's just one way to put a stake's readings in order, and a copy has no place in it.
pub proof fn order_is_strict_and_total(a: Reading, b: Reading, c: Reading) {
  claim not comes_before(a, a)
  claim if a.id != b.id { comes_before(a, b) != comes_before(b, a) }
  claim if comes_before(a, b) and comes_before(b, c) { comes_before(a, c) }
  claim if a.taken_at < b.taken_at { comes_before(a, b) }
  claim if a.taken_at == b.taken_at {
    comes_before(a, b)
      == (a.id.unit < b.id.unit or (a.id.unit == b.id.unit and a.id.number < b.id.number))
  }
}

// How far a unit's clock may be ahead of the base station's.
const clock_tolerance = 24h

// A reading from a unit whose clock is far ahead would stay last in its history, and hide every
// true length that's measured after it. So it isn't counted. It's still stored, since it may be the
// station's clock that's wrong, as after a power cut.
pub fn is_postdated(reading: Reading, now: Moment) -> Bool {
  reading.taken_at - now > clock_tolerance
}

pub type Outcome = accepted | rejected | postdated | withdrawn

// What came of one reading, with any correction, and how it left the stake.
pub data Step { outcome: Outcome, stake: Stake }

// Returns a step for each of a stake's readings, which are in the order of `comes_before`.
pub fn steps(readings: [Reading], amendments: ByTarget, now: Moment) -> List<Step> {
  claim result.size == readings.size
  claim every i in 0..result.size {
    follows(stake_before(result, i), as_amended(readings[i], amendments), result[i], now)
  }

  claim every i in 0..result.size {
    earlier = all_as_amended(readings[..i], amendments)
    stake_before(result, i).state == state_after(earlier, now)
      and (result[i].outcome is :rejected)
        == (as_amended(readings[i], amendments) is some(reading)
          and is_rejected(reading, earlier, now))
  }

  // The steps of one life are together, so the totals have one row for it.
  claim every i in 0..result.size {
    0 <= result[i].stake.life - stake_before(result, i).life <= 1
  }

  // Lengths from two holes are never compared. Whatever state an installed stake is in, a
  // redrilling that isn't postdated or withdrawn starts a life that has nothing of the one before.
  claim every i in 0..result.size {
    life_before = stake_before(result, i).life
    step = result[i]
    if as_amended(readings[i], amendments)?.event is some(:redrill(exposed))
        and step.outcome is not :postdated
        and life_before > 0 {
      step.stake.life == life_before + 1
        and step.stake.exposed == exposed
        and step.stake.ablation == 0
    }
  }

  var done = List<Step>(), stake = Stake.new()
  for at, reading in readings {
    invariant done.size == at and stake == stake_before(done, at)

    event = counted_event(reading, amendments) else {
      done.push(Step { outcome: :withdrawn, stake })
      continue
    }

    if is_postdated(reading, now) {
      done.push(Step { outcome: :postdated, stake })
    } else if stake.after(event) is some(next) {
      stake = next
      done.push(Step { outcome: :accepted, stake })
    } else {
      done.push(Step { outcome: :rejected, stake })
    }
  }

  done
}

pub spec fn stake_before(done: [Step], at: Int) -> Stake {
  if 0 < at <= done.size { done[at - 1].stake } else { Stake.new() }
}

pub spec fn counted(done: [Step]) -> [Step] { done.filter(step => step.outcome is not :withdrawn) }

// A step makes an allowed transition, or else it changes nothing.
spec fn follows(before: Stake, amended: Reading?, step: Step, now: Moment) -> Bool {
  reading = amended else return step.outcome is :withdrawn and step.stake == before
  if reading.taken_at - now > 24h { return step.outcome is :postdated and step.stake == before }
  match step.outcome {
    :accepted => before.after(reading.event) == step.stake
    :rejected => before.after(reading.event) is none and step.stake == before
    :postdated | :withdrawn => false
  }
}

// Apart from those of withdrawn readings, the steps are just what they'd be if withdrawn readings
// had never been sent, and corrected ones had been sent right.
pub proof fn amending_is_as_good_as_sending_right(
  readings: [Reading],
  amendments: ByTarget,
  sent_right: [Reading],
  no_amendments: ByTarget,
  now: Moment,
) {
  require sent_right == all_as_amended(readings, amendments), no_amendments.is_empty()
  claim if steps(readings, amendments, now) returns amended
      and steps(sent_right, no_amendments, now) returns plain {
    counted(amended) == plain
      and stake_before(amended, amended.size) == stake_before(plain, plain.size)
  }

  if steps(readings, amendments, now) returns amended
      and steps(sent_right, no_amendments, now) returns plain {
    steps_agree(readings, amendments, amended, plain, now)
  }
}

// Each step is settled by the stake before it and the reading as amended, so this goes by
// induction.
proof fn steps_agree(
  readings: [Reading],
  amendments: ByTarget,
  amended: [Step],
  plain: [Step],
  now: Moment,
) {
  spec sent_right = all_as_amended(readings, amendments)

  require amended.size == readings.size, plain.size == sent_right.size
  require every i in 0..amended.size {
    follows(stake_before(amended, i), as_amended(readings[i], amendments), amended[i], now)
  }

  require every i in 0..plain.size {
    follows(stake_before(plain, i), sent_right[i], plain[i], now)
  }

  claim counted(amended) == plain
  claim stake_before(amended, amended.size) == stake_before(plain, plain.size)

  decreases readings.size

  if readings.size > 0 {
    at = readings.size - 1
    earlier = all_as_amended(readings[..at], amendments)
    steps_agree(readings[..at], amendments, amended[..at], plain[..earlier.size], now)
  }
}

// The state that these readings leave a stake in.
spec fn state_after(readings: [Reading], now: Moment) -> State {
  latest = readings.last() else return :not_installed
  before = state_after(readings[..readings.size - 1], now)
  if latest.taken_at - now > 24h { before } else { next_state(before, latest.event) else before }
}

spec fn is_rejected(reading: Reading, earlier: [Reading], now: Moment) -> Bool {
  reading.taken_at - now <= 24h and next_state(state_after(earlier, now), reading.event) is none
}

pub data Summary { stake: Stake, accepted: Int, rejected: Int, postdated: Int }

// The stake is as the last step left it, and each step is counted under its own outcome.
pub spec fn is_summary_of(summary: Summary, done: [Step]) -> Bool {
  summary.stake == stake_before(done, done.size)
    and summary.accepted == done.count(step => step.outcome is :accepted)
    and summary.rejected == done.count(step => step.outcome is :rejected)
    and summary.postdated == done.count(step => step.outcome is :postdated)
}

pub fn summarize(done: [Step]) -> Summary {
  claim is_summary_of(result, done)
  claim result.accepted + result.rejected + result.postdated
    == done.count(step => step.outcome is not :withdrawn)

  Summary {
    stake: done.last()?.stake else Stake.new(),
    accepted: done.count(step => step.outcome is :accepted),
    rejected: done.count(step => step.outcome is :rejected),
    postdated: done.count(step => step.outcome is :postdated),
  }
}

// A reading whose event, with any correction, isn't allowed in the state that its stake was in.
pub data Rejection { reading: Reading, state: State }

// Returns the rejections that the reading or the amendment `added` will bring about. That's its own
// or its target's, or those of later readings that are accepted until it comes. It isn't yet among
// `readings` or `amendments`, which would be slow to copy.
pub fn rejections_due_to(
  added: Entry,
  readings: [Reading],
  amendments: ByTarget,
  now: Moment,
) -> List<Rejection> {
  claim result == new_rejections(added, readings_with(added, readings), amendments, now)

  spec all = readings_with(added, readings)
  place = place_for(added, readings)
  var found = List<Rejection>(), state = State.not_installed, state_without = State.not_installed
  for at in 0..readings.size + Int(added is :reading(_)) {
    invariant state == state_after(all_with(added, all[..at], amendments), now)
    invariant state_without == state_after(all_without(added, all[..at], amendments), now)
    invariant found == new_rejections(added, all[..at], amendments, now)

    reading = match added {
      :reading(new) if at == place => new
      else => readings[if at < place { at } else { at - 1 }]
    }

    if is_postdated(reading, now) { continue }

    // For most readings, `added` changes nothing.
    if state == state_without and not added.is_about(reading) and not amendments.has(reading.id) {
      state = next_state(state, reading.event) else state
      state_without = state
      continue
    }

    (amended, amended_without) = events_with_and_without(added, reading, amendments)
    was_rejected = amended_without is some(former) and next_state(state_without, former) is none
    if amended_without is some(former) {
      state_without = next_state(state_without, former) else state_without
    }

    event = amended else continue
    if next_state(state, event) is some(next) {
      state = next
    } else if not (was_rejected and amended_without == event) {
      found.push(Rejection { reading: Reading { ..reading, event }, state })
    }
  }

  found
}

// How many of the stake's readings come before this entry. An amendment moves none of them.
fn place_for(added: Entry, readings: [Reading]) -> Int {
  :reading(new) = added else return readings.size
  readings.partition_point(reading => comes_before(reading, new))
}

// Returns the event that a reading will count with once `added` has come, and the one until then.
fn events_with_and_without(
  added: Entry,
  reading: Reading,
  amendments: ByTarget,
) -> (Event?, Event?) {
  claim result.0 == along_with(added, reading, amendments)?.event
  claim result.1 == without(added, reading, amendments)?.event

  event = counted_event(reading, amendments)
  match added {
    :reading(new) => (event, if reading.id == new.id { none } else { event })
    :amendment(new) =>
      (event_under(in_force_with(new, reading, amendments)?.action, reading.event), event)
  }
}

// The stake's readings, once `added` has come.
pub spec fn readings_with(added: Entry, readings: [Reading]) -> [Reading] {
  :reading(new) = added else return readings
  place = readings.partition_point(reading => comes_before(reading, new))
  readings[..place] + [new] + readings[place..]
}

// The reading as it will count once `added` has come.
pub spec fn along_with(added: Entry, reading: Reading, amendments: ByTarget) -> Reading? {
  :amendment(new) = added else return as_amended(reading, amendments)
  put_right(reading, in_force_with(new, reading, amendments))
}

// The reading as it counts until then.
spec fn without(added: Entry, reading: Reading, amendments: ByTarget) -> Reading? {
  if added is :reading(new) and reading.id == new.id { return none }
  as_amended(reading, amendments)
}

spec fn all_with(added: Entry, readings: [Reading], amendments: ByTarget) -> [Reading] {
  readings.filter_map(reading => along_with(added, reading, amendments))
}

spec fn all_without(added: Entry, readings: [Reading], amendments: ByTarget) -> [Reading] {
  readings.filter_map(reading => without(added, reading, amendments))
}

// Each reading that will be rejected, unless it's rejected with the same event without `added`.
pub spec fn new_rejections(
  added: Entry,
  readings: [Reading],
  amendments: ByTarget,
  now: Moment,
) -> [Rejection] {
  as_sent = readings.last() else return []
  rest = readings[..readings.size - 1]
  found = new_rejections(added, rest, amendments, now)
  latest = along_with(added, as_sent, amendments) else return found
  earlier = all_with(added, rest, amendments)
  was_rejected = without(added, as_sent, amendments) == latest
    and is_rejected(latest, all_without(added, rest, amendments), now)
  if is_rejected(latest, earlier, now) and not was_rejected {
    found + [Rejection { reading: latest, state: state_after(earlier, now) }]
  } else {
    found
  }
}

// `after` stands for the amendments once `added` has come.
pub proof fn new_rejections_are_rejected(
  added: Entry,
  readings: [Reading],
  amendments: ByTarget,
  after: ByTarget,
  now: Moment,
) {
  require every reading in readings {
    along_with(added, reading, amendments) == as_amended(reading, after)
  }

  claim all_with(added, readings, amendments) == all_as_amended(readings, after)
  claim every rejection in new_rejections(added, readings, amendments, now) {
    any i in 0..readings.size {
      as_amended(readings[i], after) == rejection.reading
        and is_rejected(rejection.reading, all_as_amended(readings[..i], after), now)
    }
  }

  decreases readings.size

  if readings.size > 0 {
    new_rejections_are_rejected(added, readings[..readings.size - 1], amendments, after, now)
  }
}
