// A stake's history, which is worked out afresh from its readings. So a reading that arrives late
// counts just as if it had come on time.
import ./reading { Reading, ReadingId }
import ./stake { Stake, State, next_state }

// The order of a history. Ids break ties, so it never depends on the order of arrival.
pub fn comes_before(a: Reading, b: Reading) -> Bool {
  if a.taken_at != b.taken_at { return a.taken_at < b.taken_at }
  if a.id.unit != b.id.unit { return a.id.unit < b.id.unit }
  a.id.number < b.id.number
}

// So there's just one way to put a stake's readings in order, and a copy has no place in it.
pub proof fn order_is_strict_and_total(a: Reading, b: Reading, c: Reading) {
  claim not comes_before(a, a)
  claim if a.id != b.id { comes_before(a, b) != comes_before(b, a) }
  claim if comes_before(a, b) and comes_before(b, c) { comes_before(a, c) }
  claim if a.taken_at < b.taken_at { comes_before(a, b) }
  claim if a.taken_at == b.taken_at {
    comes_before(a, b)
      == (a.id.unit < b.id.unit or (a.id.unit == b.id.unit and a.id.number < b.id.number))
  }
}

// How far a unit's clock may be ahead of the base station's.
const clock_tolerance = 24h

// A reading from a unit whose clock is far ahead would stay last in its history, and hide every
// true length that's measured after it. So it isn't counted. It's still stored, since it may be the
// station's clock that's wrong, as after a power cut.
pub fn is_postdated(reading: Reading, now: Moment) -> Bool {
  reading.taken_at - now > clock_tolerance
}

pub type Outcome = accepted | rejected | postdated

// What came of one reading, and how it left the stake.
pub data Step { outcome: Outcome, stake: Stake }

// Returns a step for each of a stake's readings, which are in the order of `comes_before`.
pub fn steps(readings: [Reading], now: Moment) -> List<Step> {
  claim result.size == readings.size
  claim every i in 0..result.size { follows(stake_before(result, i), readings[i], result[i]) }
  claim every i in 0..result.size {
    (result[i].outcome is :postdated) == (readings[i].taken_at - now > 24h)
  }

  claim every i in 0..result.size {
    stake_before(result, i).state == state_after(readings[..i], now)
      and (result[i].outcome is :rejected) == is_rejected(readings[i], readings[..i], now)
  }

  // The steps of one life are together, so the totals have one row for it.
  claim every i in 0..result.size {
    0 <= result[i].stake.life - stake_before(result, i).life <= 1
  }

  // Lengths from two holes are never compared. Whatever state an installed stake is in, a
  // redrilling that isn't postdated starts a life that has nothing of the one before.
  claim every i in 0..result.size {
    life_before = stake_before(result, i).life
    step = result[i]
    if readings[i].event is :redrill(exposed)
        and step.outcome is not :postdated
        and life_before > 0 {
      step.stake.life == life_before + 1
        and step.stake.exposed == exposed
        and step.stake.ablation == 0
    }
  }

  var done = List<Step>(), stake = Stake.new()
  for at, reading in readings {
    invariant done.size == at and stake == stake_before(done, at)

    if is_postdated(reading, now) {
      done.push(Step { outcome: :postdated, stake })
    } else if stake.after(reading.event) is some(next) {
      stake = next
      done.push(Step { outcome: :accepted, stake })
    } else {
      done.push(Step { outcome: :rejected, stake })
    }
  }

  done
}

spec fn stake_before(done: [Step], at: Int) -> Stake {
  if 0 < at <= done.size { done[at - 1].stake } else { Stake.new() }
}

// A step makes an allowed transition, or else it changes nothing.
spec fn follows(before: Stake, reading: Reading, step: Step) -> Bool {
  match step.outcome {
    :accepted => before.after(reading.event) == step.stake
    :rejected => before.after(reading.event) is none and step.stake == before
    :postdated => step.stake == before
  }
}

// The state that these readings leave a stake in.
spec fn state_after(readings: [Reading], now: Moment) -> State {
  latest = readings.last() else return :not_installed
  before = state_after(readings[..readings.size - 1], now)
  if latest.taken_at - now > 24h { before } else { next_state(before, latest.event) else before }
}

spec fn is_rejected(reading: Reading, earlier: [Reading], now: Moment) -> Bool {
  reading.taken_at - now <= 24h and next_state(state_after(earlier, now), reading.event) is none
}

pub data Summary { stake: Stake, accepted: Int, rejected: Int, postdated: Int }

// The stake is as the last step left it, and each step is counted under its own outcome.
pub spec fn is_summary_of(summary: Summary, done: [Step]) -> Bool {
  summary.stake == stake_before(done, done.size)
    and summary.accepted == done.count(step => step.outcome is :accepted)
    and summary.rejected == done.count(step => step.outcome is :rejected)
    and summary.postdated == done.count(step => step.outcome is :postdated)
}

pub fn summarize(done: [Step]) -> Summary {
  claim is_summary_of(result, done)
  claim result.accepted + result.rejected + result.postdated == done.size

  Summary {
    stake: done.last()?.stake else Stake.new(),
    accepted: done.count(step => step.outcome is :accepted),
    rejected: done.count(step => step.outcome is :rejected),
    postdated: done.count(step => step.outcome is :postdated),
  }
}

// A reading whose event isn't allowed in the state that its stake was in.
pub data Rejection { reading: Reading, state: State }

// Returns the rejections that there wouldn't be without the reading `added`. That's its own, or
// those of later readings that were accepted until it came.
pub fn rejections_due_to(added: ReadingId, readings: [Reading], now: Moment) -> List<Rejection> {
  claim result == new_rejections(added, readings, now)

  // Nobody is warned of a rejection that the history doesn't show.
  claim if steps(readings, now) returns done {
    every rejection in result {
      any i in 0..readings.size {
        readings[i] == rejection.reading and done[i].outcome is :rejected
      }
    }
  }

  var found = List<Rejection>(), state = State.not_installed, state_without = State.not_installed
  for at, reading in readings {
    invariant state == state_after(readings[..at], now)
    invariant state_without == state_after(without(added, readings[..at]), now)

    if is_postdated(reading, now) { continue }
    next = next_state(state, reading.event)
    next_without = if reading.id == added {
      state_without
    } else {
      next_state(state_without, reading.event)
    }

    if next is none and next_without is not none { found.push(Rejection { reading, state }) }
    state = next else state
    state_without = next_without else state_without
  }

  found
}

spec fn without(id: ReadingId, readings: [Reading]) -> [Reading] {
  readings.filter(reading => reading.id != id)
}

// Each reading that's rejected, and that wasn't there or wasn't rejected before `added` came.
spec fn new_rejections(added: ReadingId, readings: [Reading], now: Moment) -> [Rejection] {
  latest = readings.last() else return []
  earlier = readings[..readings.size - 1]
  was_rejected = latest.id != added and is_rejected(latest, without(added, earlier), now)
  if is_rejected(latest, earlier, now) and not was_rejected {
    new_rejections(added, earlier, now)
      + [Rejection { reading: latest, state: state_after(earlier, now) }]
  } else {
    new_rejections(added, earlier, now)
  }
}
