// How much ice melted at a stake between two dates.
import ./amendment { ByTarget, counted_event }
import ./history
import ./reading { Reading }
import ./stake { Stake }

// It includes both of its ends.
pub data Period { from: Moment, to: Moment }

// The times of a stake's first and last lengths in a period, and the melt between them, in mm.
pub data Melt { first_at: Moment, last_at: Moment, ablation: Int }

// When a length was measured, and how it left the stake.
data Length { taken_at: Moment, stake: Stake }

// Returns none unless the period has two of the stake's lengths. `readings` are all of the stake's,
// in the order of its history, since earlier ones settle which of the period's are accepted.
pub fn during(period: Period, readings: [Reading], amendments: ByTarget, now: Moment) -> Melt? {
  var lengths = List<Length>()
  for at, step in history.steps(readings, amendments, now) {
    taken_at = readings[at].taken_at
    has_length = counted_event(readings[at], amendments) is not some(:melt_out | :lose)
    if step.outcome is :accepted and has_length and period.from <= taken_at <= period.to {
      lengths.push(Length { taken_at, stake: step.stake })
    }
  }

  if lengths.size < 2 { return none }
  Melt {
    first_at: lengths[0].taken_at,
    last_at: lengths[lengths.size - 1].taken_at,
    ablation: ablation_over(lengths),
  }
}

// The last length less the first would count a section as melt, and compare lengths from two holes.
// So this adds up how far each life's own ablation grew.
fn ablation_over(lengths: [Length]) -> Int {
  var total = 0
  for at in 1..lengths.size {
    (before, after) = (lengths[at - 1].stake, lengths[at].stake)
    if after.life == before.life { total += after.ablation - before.ablation }
  }

  total
}
