import random
import ./reading { Event }

const now: Moment = Moment.epoch() + 24h * 3

// With so few values, generated readings often share an id, a time or a stake.
type Few = Int where 0 <= it <= 3
data Sample { is_first_unit: Bool, number: Few, day: Few, is_first_stake: Bool, event: Event }

fn Sample.reading(self) -> Reading {
  Reading {
    id: ReadingId { unit: if @is_first_unit { "U1" } else { "U2" }, number: @number },
    taken_at: Moment.epoch() + 24h * @day,
    stake: if @is_first_stake { "S1" } else { "S2" },
    event: @event,
  }
}

fn season_of(readings: [Reading]) -> Season {
  var season = Season.new()
  for reading in readings { season.add(:reading(reading)) }
  season
}

fn first_copies(readings: [Reading]) -> List<Reading> {
  var kept = List<Reading>()
  for reading in readings {
    if not kept.any(other => other.id == reading.id) { kept.push(reading) }
  }

  kept
}

// A plain model from the spec's words. It returns a stake's state and ablation, and works that out
// from the first and last lengths, where the code adds up changes.
fn model(readings: [Reading], stake: Str) -> (Text, Int) {
  var state = "not-installed", first = 0, latest = 0, sections = 0
  own = first_copies(readings).filter(reading => reading.stake == stake)
  for reading in own.sorted_by(each => (each.taken_at, each.id.unit[..], each.id.number)) {
    has_ended = state == "melted-out" or state == "lost"
    stands = not has_ended and state != "not-installed"
    match reading.event {
      :install(mm) if state == "not-installed" => {
        state = "installed"
        first = mm
        latest = mm
      }
      :redrill(mm) if stands or has_ended => {
        state = "redrilled"
        first = mm
        latest = mm
        sections = 0
      }
      :measure(mm) if stands => latest = mm
      :extend(section, mm) if stands => {
        state = "extended"
        sections += section
        latest = mm
      }
      :melt_out if stands => state = "melted-out"
      :lose if stands => state = "lost"
      else => {}
    }
  }

  (state, latest - first - sections)
}

test "a season agrees with a plain model" (samples: List<Sample>) {
  readings = samples.map(sample => sample.reading())
  season = season_of(readings)
  for name in ["S1", "S2"] {
    stake = season.summary(name, now).stake
    expect (copy stake.state.label, stake.ablation) == model(readings, name)
  }
}

test "the order of delivery makes no difference" (samples: List<Sample>, seed: u64) {
  readings = first_copies(samples.map(sample => sample.reading()))
  var delivered = readings + readings, rng = random.new(seed)
  rng.shuffle(edit delivered)
  expect season_of(delivered).by_stake == season_of(readings).by_stake
  expect season_of(delivered).highest == season_of(readings).highest
}

test "however late it is, no reading but a redrilling brings back a stake that has ended" (
  samples: List<Sample>,
  late: Sample,
) {
  var season = season_of(samples.map(sample => sample.reading()))
  had_ended = season.summary("S1", now).stake.state is :melted_out | :lost
  season.add(:reading(late.reading()))
  if had_ended and late.event is not :redrill(_) {
    expect season.summary("S1", now).stake.state is :melted_out | :lost
  }
}

// What a crew does at a stake, and how much ice has melted since its last visit.
type Length = Int where 0 <= it <= 1000
type Work = measure | extend(Length) | redrill(Length) | replace_lost(Length)
data Visit { melt: Length, work: Work }
type Visits = List<Visit> where it.size <= 40

test "each life's ablation is the ice that melted while the stake stood in that hole" (
  visits: Visits,
) {
  var events: List<Event> = [:install(0)], exposed = 0, melt_by_hole: List<Int> = [0]
  for visit in visits {
    exposed += visit.melt
    melt_by_hole[melt_by_hole.size - 1] += visit.melt
    events.push(:measure(exposed))
    if visit.work is :replace_lost(_) { events.push(:lose) }
    match visit.work {
      :measure => {}
      :extend(section) => {
        exposed += section
        events.push(:extend(section, exposed))
      }
      :redrill(length) | :replace_lost(length) => {
        exposed = length
        events.push(:redrill(exposed))
        melt_by_hole.push(0)
      }
    }
  }

  var readings = List<Reading>()
  for number, event in events {
    id = ReadingId { unit: "U1", number }
    readings.push(Reading { id, taken_at: Moment.epoch(), stake: "S1", event })
  }

  var ablation_by_life = Map<Int, Int>()
  for step in history.steps(readings, Map(), now) {
    ablation_by_life[step.stake.life] = step.stake.ablation
  }

  expect ablation_by_life.values() == melt_by_hole
}
