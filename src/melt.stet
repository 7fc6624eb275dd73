// How much ice melted at a stake between two dates.
import ./amendment { ByTarget, as_amended, counted_event }
import ./history { Step, stake_before }
import ./reading { Event, Reading }

// It includes both of its ends.
pub data Period { from: Moment, to: Moment }

// The times of a life's first and last lengths in a period, and the melt between them, in mm.
pub data Melt { first_at: Moment, last_at: Moment, ablation: Int }

// Where those two lengths are in the stake's history. They're the same if the life has only one.
data Span { first: Int, last: Int }

spec fn exposed_by(event: Event) -> Int? {
  match event {
    :install(exposed) | :measure(exposed) | :extend(_, exposed) | :redrill(exposed) => exposed
    :melt_out | :lose => none
  }
}

// The readings that give the period a length, with any correction. `done` is their whole history.
spec fn picked(
  period: Period,
  readings: [Reading],
  amendments: ByTarget,
  done: [Step],
) -> [Reading] {
  as_sent = readings.last() else return []
  at = readings.size - 1
  earlier = picked(period, readings[..at], amendments, done)
  reading = as_amended(as_sent, amendments) else return earlier
  is_picked = done.get(at)?.outcome is some(:accepted)
    and exposed_by(reading.event) is not none
    and period.from <= reading.taken_at <= period.to
  if is_picked { earlier + [reading] } else { earlier }
}

// Each redrilling's length is the first in a new hole.
spec fn by_hole(given: [Reading]) -> [List<Reading>] {
  latest = given.last() else return []
  holes = by_hole(given[..given.size - 1])
  if holes.size == 0 or latest.event is :redrill(_) { return holes + [[latest]] }
  holes[..holes.size - 1] + [holes[holes.size - 1] + [latest]]
}

// How much more shows at each length than at the one before, apart from a section that's just been
// added.
spec fn sum_of_changes(given: [Reading]) -> Int {
  if given.size < 2 { return 0 }
  before = exposed_by(given[given.size - 2].event) else 0
  sum_of_changes(given[..given.size - 1]) + match given[given.size - 1].event {
    :measure(exposed) => exposed - before
    :extend(section, exposed) => exposed - section - before
    else => 0
  }
}

// In one hole, all that shows at the last length was either there at the first, or added as a
// section, or bared by melt. So with no `extend`, the melt is just the last length less the first.
pub proof fn only_sections_and_melt_add_length(given: [Reading]) {
  require given.size > 0
  require every i in 1..given.size { given[i].event is :measure(_) | :extend(_, _) }
  claim (exposed_by(given[given.size - 1].event) else 0)
    == (exposed_by(given[0].event) else 0)
      + given[1..].sum(each => if each.event is :extend(section, _) { section } else { 0 })
      + sum_of_changes(given)

  decreases given.size

  if given.size > 1 { only_sections_and_melt_add_length(given[..given.size - 1]) }
}

// Whether the stake stood in one hole from the row's first time to its last, and the row has just
// what that hole's ablation grew by.
spec fn is_of_one_hole(melt: Melt, readings: [Reading], done: [Step]) -> Bool {
  any last in 0..min(readings.size, done.size) {
    any first in 0..last {
      melt.first_at == readings[first].taken_at
        and melt.last_at == readings[last].taken_at
        and done[first].stake.life == done[last].stake.life
        and melt.ablation == done[last].stake.ablation - done[first].stake.ablation
    }
  }
}

// There's a row for each of these holes, with the times of its first and last lengths, and the sum
// of the changes between them.
spec fn are_melts_over(melts: [Melt], holes: [List<Reading>]) -> Bool {
  melts.size == holes.size and every i, hole in holes {
    hole.size > 0
      and melts[i].first_at == hole[0].taken_at
      and melts[i].last_at == hole[hole.size - 1].taken_at
      and melts[i].ablation == sum_of_changes(hole)
  }
}

// Returns the melt in each life that has two lengths in the period, in order. `readings` are all of
// the stake's, in the order of its history, since earlier ones settle which of the period's are
// accepted.
pub fn during(
  period: Period,
  readings: [Reading],
  amendments: ByTarget,
  now: Moment,
) -> List<Melt> {
  proved require every i in 1..readings.size { readings[i - 1].taken_at <= readings[i].taken_at }
  claim if history.steps(readings, amendments, now) returns done {
    holes = by_hole(picked(period, readings, amendments, done))
    are_melts_over(result, holes.filter(hole => hole.size >= 2))
  }

  // No row spans two holes.
  claim if history.steps(readings, amendments, now) returns done {
    every melt in result { is_of_one_hole(melt, readings, done) }
  }

  // No row takes in a day outside the period, or one that's more than a day ahead of the clock.
  claim every melt in result {
    period.from <= melt.first_at <= melt.last_at <= period.to and melt.last_at - now <= 24h
  }

  steps = history.steps(readings, amendments, now)
  var spans = List<Span>()
  for at, step in steps {
    spec holes = by_hole(picked(period, readings[..at], amendments, steps))

    invariant spans.size == holes.size
    invariant every i in 0..spans.size {
      Span { first, last } = spans[i]
      0 <= first <= last < at
        and steps[first].stake.life == steps[last].stake.life
        and period.from <= readings[first].taken_at <= readings[last].taken_at <= period.to
        and readings[last].taken_at - now <= 24h
        and (first < last) == (holes[i].size >= 2)
        and holes[i].size > 0
        and holes[i][0].taken_at == readings[first].taken_at
        and holes[i][holes[i].size - 1].taken_at == readings[last].taken_at
        and exposed_by(holes[i][holes[i].size - 1].event) == steps[last].stake.exposed
        and sum_of_changes(holes[i]) == steps[last].stake.ablation - steps[first].stake.ablation
    }

    invariant if spans.last() is some(span) {
      (latest, stake) = (steps[span.last].stake, stake_before(steps, at))
      readings[span.last].taken_at <= readings[at - 1].taken_at
        and stake.life > 0
        and (readings[at - 1].taken_at > period.to
          or (stake.life == latest.life
            and stake.exposed == latest.exposed
            and stake.ablation == latest.ablation))
    }

    taken_at = readings[at].taken_at
    has_length = counted_event(readings[at], amendments) is not some(:melt_out | :lose)
    if step.outcome is :accepted and has_length and period.from <= taken_at <= period.to {
      if spans.last() is some(span) and steps[span.last].stake.life == step.stake.life {
        spans[spans.size - 1].last = at
      } else {
        spans.push(Span { first: at, last: at })
      }
    }
  }

  var melts = List<Melt>()
  for at, span in spans {
    spec holes = by_hole(picked(period, readings, amendments, steps))

    invariant are_melts_over(melts, holes[..at].filter(hole => hole.size >= 2))

    if span.first == span.last { continue }
    melts.push(Melt {
      first_at: readings[span.first].taken_at,
      last_at: readings[span.last].taken_at,
      // The last length less the first would count a section as melt.
      ablation: steps[span.last].stake.ablation - steps[span.first].stake.ablation,
    })
  }

  melts
}
