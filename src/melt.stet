// How much ice melted at a stake between two dates.
import ./amendment { ByTarget, as_amended, counted_event }
import ./history { Step, stake_before }
import ./reading { Event, Reading }
import ./stake { Stake }

// It includes both of its ends.
pub data Period { from: Moment, to: Moment }

// The times of a stake's first and last lengths in a period, and the melt between them, in mm.
pub data Melt { first_at: Moment, last_at: Moment, ablation: Int }

// When a length was measured, and how it left the stake.
data Length { taken_at: Moment, stake: Stake }

spec fn exposed_by(event: Event) -> Int? {
  match event {
    :install(exposed) | :measure(exposed) | :extend(_, exposed) | :redrill(exposed) => exposed
    :melt_out | :lose => none
  }
}

// The readings that give the period a length, with any correction. `done` is their whole history.
spec fn picked(
  period: Period,
  readings: [Reading],
  amendments: ByTarget,
  done: [Step],
) -> [Reading] {
  as_sent = readings.last() else return []
  at = readings.size - 1
  earlier = picked(period, readings[..at], amendments, done)
  reading = as_amended(as_sent, amendments) else return earlier
  is_picked = done.get(at)?.outcome is some(:accepted)
    and exposed_by(reading.event) is not none
    and period.from <= reading.taken_at <= period.to
  if is_picked { earlier + [reading] } else { earlier }
}

// How much more shows at each length than at the one before, apart from a section that's just been
// added. A length in a new hole is compared with nothing.
spec fn sum_of_changes(given: [Reading]) -> Int {
  if given.size < 2 { return 0 }
  before = exposed_by(given[given.size - 2].event) else 0
  sum_of_changes(given[..given.size - 1]) + match given[given.size - 1].event {
    :measure(exposed) => exposed - before
    :extend(section, exposed) => exposed - section - before
    else => 0
  }
}

// In one hole, all that shows at the last length was either there at the first, or added as a
// section, or bared by melt. So with no `extend`, the melt is just the last length less the first.
pub proof fn only_sections_and_melt_add_length(given: [Reading]) {
  require given.size > 0
  require every i in 1..given.size { given[i].event is :measure(_) | :extend(_, _) }
  claim (exposed_by(given[given.size - 1].event) else 0)
    == (exposed_by(given[0].event) else 0)
      + given[1..].sum(each => if each.event is :extend(section, _) { section } else { 0 })
      + sum_of_changes(given)

  decreases given.size

  if given.size > 1 { only_sections_and_melt_add_length(given[..given.size - 1]) }
}

// Whether the stake stood in one hole from the row's first time to its last, and the row has just
// what that hole's ablation grew by.
spec fn is_of_one_hole(melt: Melt, readings: [Reading], done: [Step]) -> Bool {
  any last in 0..min(readings.size, done.size) {
    any first in 0..last {
      melt.first_at == readings[first].taken_at
        and melt.last_at == readings[last].taken_at
        and done[first].stake.life == done[last].stake.life
        and melt.ablation == done[last].stake.ablation - done[first].stake.ablation
    }
  }
}

// Returns none unless the period has two of the stake's lengths. `readings` are all of the stake's,
// in the order of its history, since earlier ones settle which of the period's are accepted.
pub fn during(period: Period, readings: [Reading], amendments: ByTarget, now: Moment) -> Melt? {
  proved require every i in 1..readings.size { readings[i - 1].taken_at <= readings[i].taken_at }
  claim if history.steps(readings, amendments, now) returns done {
    given = picked(period, readings, amendments, done)
    if result is some(melt) {
      given.size >= 2
        and melt.first_at == given[0].taken_at
        and melt.last_at == given[given.size - 1].taken_at
        and melt.ablation == sum_of_changes(given)
    } else {
      given.size < 2
    }
  }

  // No row spans two holes.
  claim if history.steps(readings, amendments, now) returns done and result is some(melt) {
    is_of_one_hole(melt, readings, done)
  }

  // No row takes in a day outside the period, or one that's more than a day ahead of the clock.
  claim if result is some(melt) {
    period.from <= melt.first_at <= melt.last_at <= period.to and melt.last_at - now <= 24h
  }

  steps = history.steps(readings, amendments, now)
  var lengths = List<Length>()
  for at, step in steps {
    spec given = picked(period, readings[..at], amendments, steps)

    invariant lengths.size == given.size and growth(lengths) == sum_of_changes(given)
    invariant if lengths.size > 0 {
      latest = lengths[lengths.size - 1]
      stake = stake_before(steps, at)
      at > 0
        and lengths[0].taken_at == given[0].taken_at
        and latest.taken_at == given[given.size - 1].taken_at
        and period.from <= lengths[0].taken_at <= latest.taken_at <= period.to
        and latest.taken_at <= readings[at - 1].taken_at
        and latest.taken_at - now <= 24h
        and exposed_by(given[given.size - 1].event) == latest.stake.exposed
        and (readings[at - 1].taken_at > period.to
          or (stake.life == latest.stake.life
            and stake.exposed == latest.stake.exposed
            and stake.ablation == latest.stake.ablation))
    }

    taken_at = readings[at].taken_at
    has_length = counted_event(readings[at], amendments) is not some(:melt_out | :lose)
    if step.outcome is :accepted and has_length and period.from <= taken_at <= period.to {
      lengths.push(Length { taken_at, stake: step.stake })
    }
  }

  if lengths.size < 2 { return none }
  Melt {
    first_at: lengths[0].taken_at,
    last_at: lengths[lengths.size - 1].taken_at,
    ablation: ablation_over(lengths),
  }
}

spec fn growth(lengths: [Length]) -> Int {
  if lengths.size < 2 { return 0 }
  (before, after) = (lengths[lengths.size - 2].stake, lengths[lengths.size - 1].stake)
  growth(lengths[..lengths.size - 1])
    + if after.life == before.life { after.ablation - before.ablation } else { 0 }
}

// The last length less the first would count a section as melt, and compare lengths from two holes.
// So this adds up how far each life's own ablation grew.
fn ablation_over(lengths: [Length]) -> Int {
  claim result == growth(lengths)

  var total = 0
  for at in 1..lengths.size {
    invariant total == growth(lengths[..min(at, lengths.size)])

    (before, after) = (lengths[at - 1].stake, lengths[at].stake)
    if after.life == before.life { total += after.ablation - before.ablation }
  }

  total
}
