// A stake's history, which is worked out afresh from its readings. So a reading that arrives late
// counts just as if it had come on time.
import ./reading { Reading, ReadingId }
import ./stake { Stake, State, next_state }

// The order of a history. Ids break ties, so it never depends on the order of arrival.
pub fn comes_before(a: Reading, b: Reading) -> Bool {
  if a.taken_at != b.taken_at { return a.taken_at < b.taken_at }
  if a.id.unit != b.id.unit { return a.id.unit < b.id.unit }
  a.id.number < b.id.number
}

pub type Outcome = accepted | rejected

// What came of one reading, and how it left the stake.
pub data Step { outcome: Outcome, stake: Stake }

// Returns a step for each of a stake's readings, which are in the order of `comes_before`.
pub fn steps(readings: [Reading]) -> List<Step> {
  claim result.size == readings.size
  claim every i in 0..result.size { follows(stake_before(result, i), readings[i], result[i]) }

  var done = List<Step>(), stake = Stake.new()
  for at, reading in readings {
    invariant done.size == at and stake == stake_before(done, at)
    invariant every i in 0..at { follows(stake_before(done, i), readings[i], done[i]) }

    if stake.after(reading.event) is some(next) {
      stake = next
      done.push(Step { outcome: :accepted, stake })
    } else {
      done.push(Step { outcome: :rejected, stake })
    }
  }

  done
}

spec fn stake_before(done: [Step], at: Int) -> Stake {
  if 0 < at <= done.size { done[at - 1].stake } else { Stake.new() }
}

// A step makes an allowed transition, or else the event isn't allowed and it changes nothing.
spec fn follows(before: Stake, reading: Reading, step: Step) -> Bool {
  match step.outcome {
    :accepted => before.after(reading.event) == step.stake
    :rejected => before.after(reading.event) is none and step.stake == before
  }
}

pub data Summary { stake: Stake, accepted: Int, rejected: Int }

pub fn summarize(done: [Step]) -> Summary {
  Summary {
    stake: done.last()?.stake else Stake.new(),
    accepted: done.count(step => step.outcome is :accepted),
    rejected: done.count(step => step.outcome is :rejected),
  }
}

// A reading whose event isn't allowed in the state that its stake was in.
pub data Rejection { reading: Reading, state: State }

// Returns the rejections that there wouldn't be without the reading `added`. That's its own, or
// those of later readings that were accepted until it came.
pub fn rejections_due_to(added: ReadingId, readings: [Reading]) -> List<Rejection> {
  var found = List<Rejection>(), state = State.not_installed, state_without = State.not_installed
  for reading in readings {
    next = next_state(state, reading.event)
    next_without = if reading.id == added {
      state_without
    } else {
      next_state(state_without, reading.event)
    }

    if next is none and next_without is not none { found.push(Rejection { reading, state }) }
    state = next else state
    state_without = next_without else state_without
  }

  found
}
