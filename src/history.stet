// A stake's history, which is worked out afresh from its readings and their amendments. So one that
// arrives late counts just as if it had come on time.
import ./amendment { ByTarget, all_as_amended, as_amended, counted_event }
import ./reading { Reading }
import ./stake { Stake, State, next_state }

// The order of a history. Ids break ties, so it never depends on the order of arrival.
pub fn comes_before(a: Reading, b: Reading) -> Bool {
  if a.taken_at != b.taken_at { return a.taken_at < b.taken_at }
  if a.id.unit != b.id.unit { return a.id.unit < b.id.unit }
  a.id.number < b.id.number
}

// So there's just one way to put a stake's readings in order, and a copy has no place in it.
pub proof fn order_is_strict_and_total(a: Reading, b: Reading, c: Reading) {
  claim not comes_before(a, a)
  claim if a.id != b.id { comes_before(a, b) != comes_before(b, a) }
  claim if comes_before(a, b) and comes_before(b, c) { comes_before(a, c) }
  claim if a.taken_at < b.taken_at { comes_before(a, b) }
  claim if a.taken_at == b.taken_at {
    comes_before(a, b)
      == (a.id.unit < b.id.unit or (a.id.unit == b.id.unit and a.id.number < b.id.number))
  }
}

// How far a unit's clock may be ahead of the base station's.
const clock_tolerance = 24h

// A reading from a unit whose clock is far ahead would stay last in its history, and hide every
// true length that's measured after it. So it isn't counted. It's still stored, since it may be the
// station's clock that's wrong, as after a power cut.
pub fn is_postdated(reading: Reading, now: Moment) -> Bool {
  reading.taken_at - now > clock_tolerance
}

pub type Outcome = accepted | rejected | postdated | withdrawn

// What came of one reading, with any correction, and how it left the stake.
pub data Step { outcome: Outcome, stake: Stake }

// Returns a step for each of a stake's readings, which are in the order of `comes_before`.
pub fn steps(readings: [Reading], amendments: ByTarget, now: Moment) -> List<Step> {
  claim result.size == readings.size
  claim every i in 0..result.size {
    follows(stake_before(result, i), as_amended(readings[i], amendments), result[i], now)
  }

  claim every i in 0..result.size {
    earlier = all_as_amended(readings[..i], amendments)
    stake_before(result, i).state == state_after(earlier, now)
      and (result[i].outcome is :rejected)
        == (as_amended(readings[i], amendments) is some(reading)
          and is_rejected(reading, earlier, now))
  }

  // The steps of one life are together, so the totals have one row for it.
  claim every i in 0..result.size {
    0 <= result[i].stake.life - stake_before(result, i).life <= 1
  }

  // Lengths from two holes are never compared. Whatever state an installed stake is in, a
  // redrilling that isn't postdated or withdrawn starts a life that has nothing of the one before.
  claim every i in 0..result.size {
    life_before = stake_before(result, i).life
    step = result[i]
    if as_amended(readings[i], amendments)?.event is some(:redrill(exposed))
        and step.outcome is not :postdated
        and life_before > 0 {
      step.stake.life == life_before + 1
        and step.stake.exposed == exposed
        and step.stake.ablation == 0
    }
  }

  var done = List<Step>(), stake = Stake.new()
  for at, reading in readings {
    invariant done.size == at and stake == stake_before(done, at)

    event = counted_event(reading, amendments) else {
      done.push(Step { outcome: :withdrawn, stake })
      continue
    }

    if is_postdated(reading, now) {
      done.push(Step { outcome: :postdated, stake })
    } else if stake.after(event) is some(next) {
      stake = next
      done.push(Step { outcome: :accepted, stake })
    } else {
      done.push(Step { outcome: :rejected, stake })
    }
  }

  done
}

pub spec fn stake_before(done: [Step], at: Int) -> Stake {
  if 0 < at <= done.size { done[at - 1].stake } else { Stake.new() }
}

pub spec fn counted(done: [Step]) -> [Step] { done.filter(step => step.outcome is not :withdrawn) }

// A step makes an allowed transition, or else it changes nothing.
spec fn follows(before: Stake, amended: Reading?, step: Step, now: Moment) -> Bool {
  reading = amended else return step.outcome is :withdrawn and step.stake == before
  if reading.taken_at - now > 24h { return step.outcome is :postdated and step.stake == before }
  match step.outcome {
    :accepted => before.after(reading.event) == step.stake
    :rejected => before.after(reading.event) is none and step.stake == before
    :postdated | :withdrawn => false
  }
}

// Apart from those of withdrawn readings, the steps are just what they'd be if withdrawn readings
// had never been sent, and corrected ones had been sent right.
pub proof fn amending_is_as_good_as_sending_right(
  readings: [Reading],
  amendments: ByTarget,
  sent_right: [Reading],
  no_amendments: ByTarget,
  now: Moment,
) {
  require sent_right == all_as_amended(readings, amendments), no_amendments.is_empty()
  claim if steps(readings, amendments, now) returns amended
      and steps(sent_right, no_amendments, now) returns plain {
    counted(amended) == plain
      and stake_before(amended, amended.size) == stake_before(plain, plain.size)
  }

  if steps(readings, amendments, now) returns amended
      and steps(sent_right, no_amendments, now) returns plain {
    steps_agree(readings, amendments, amended, plain, now)
  }
}

// Each step is settled by the stake before it and the reading as amended, so this goes by
// induction.
proof fn steps_agree(
  readings: [Reading],
  amendments: ByTarget,
  amended: [Step],
  plain: [Step],
  now: Moment,
) {
  spec sent_right = all_as_amended(readings, amendments)

  require amended.size == readings.size, plain.size == sent_right.size
  require every i in 0..amended.size {
    follows(stake_before(amended, i), as_amended(readings[i], amendments), amended[i], now)
  }

  require every i in 0..plain.size {
    follows(stake_before(plain, i), sent_right[i], plain[i], now)
  }

  claim counted(amended) == plain
  claim stake_before(amended, amended.size) == stake_before(plain, plain.size)

  decreases readings.size

  if readings.size > 0 {
    at = readings.size - 1
    earlier = all_as_amended(readings[..at], amendments)
    steps_agree(readings[..at], amendments, amended[..at], plain[..earlier.size], now)
  }
}

// The state that these readings leave a stake in.
pub spec fn state_after(readings: [Reading], now: Moment) -> State {
  latest = readings.last() else return :not_installed
  before = state_after(readings[..readings.size - 1], now)
  if latest.taken_at - now > 24h { before } else { next_state(before, latest.event) else before }
}

// Whether the table of events rules this reading out, after those `earlier` ones.
pub spec fn is_rejected(reading: Reading, earlier: [Reading], now: Moment) -> Bool {
  reading.taken_at - now <= 24h and next_state(state_after(earlier, now), reading.event) is none
}
