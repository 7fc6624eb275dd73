import random
import ./amendment { Action }
import ./crew { Visit, Visits }
import ./melt { Period }
import ./protocol
import ./reading { Event }
import ./reports

const now: Moment = Moment.epoch() + 24h * 3

// Readings of the last two days are postdated then.
const early: Moment = Moment.epoch()

const every_day: Period = Period { from: early, to: now }

// With so few values, generated readings often share an id, a time or a stake.
type Few = Int where 0 <= it <= 3
data Sample { is_first_unit: Bool, number: Few, day: Few, is_first_stake: Bool, event: Event }

fn Sample.reading(self) -> Reading {
  Reading {
    id: EntryId { unit: if @is_first_unit { "U1" } else { "U2" }, number: @number },
    taken_at: Moment.epoch() + 24h * @day,
    stake: if @is_first_stake { "S1" } else { "S2" },
    event: @event,
  }
}

fn Sample.entry(self) -> Entry { :reading(@reading()) }

// An amendment may take a reading's number, and may name a reading, an amendment or nothing.
data Traffic {
  is_amendment: Bool,
  sample: Sample,
  is_target_first_unit: Bool,
  target: Few,
  action: Action,
}

fn Traffic.entry(self) -> Entry {
  reading = @sample.reading()
  if not @is_amendment { return :reading(reading) }
  :amendment(Amendment {
    id: EntryId { ..reading.id, number: reading.id.number + 3 },
    made_at: reading.taken_at,
    stake: reading.stake,
    target: EntryId { unit: if @is_target_first_unit { "U1" } else { "U2" }, number: @target },
    action: @action,
  })
}

fn season_of(entries: [Entry]) -> Season {
  var season = Season.new()
  for entry in entries { season.add(entry) }
  season
}

// Of the entries that have the same id, it keeps the first.
fn first_copies(entries: [Entry]) -> List<Entry> {
  var kept = List<Entry>()
  for entry in entries {
    if not kept.any(other => other.id() == entry.id()) { kept.push(entry) }
  }

  kept
}

fn all_reports(season: Season) -> Text {
  reports.totals(season, early)
    + reports.melts(season, every_day, early)
    + reports.histories(season, season.by_stake.keys().sorted(), early)
    + reports.amendments(season)
}

// Adds up the numbers in one column of a stake's rows.
fn column_sum(report: Str, stake: Str, column: Int) -> Int {
  report.lines()
    .filter(row => row.starts_with("{stake},"))
    .sum(row => row.split(',').get(column)?.to_int() else panic("that column has numbers"))
}

// A plain model from the spec's words. It returns a stake's state and ablation, and works that out
// from the first and last lengths, where the code adds up changes.
fn model(entries: [Entry], stake: Str) -> (Text, Int) {
  var state = "not-installed", first = 0, latest = 0, sections = 0
  own = first_copies(entries)
    .filter_map(entry => if entry is :reading(reading) { some(reading) } else { none })
    .filter(reading => reading.stake == stake)
  for reading in own.sorted_by(each => (each.taken_at, each.id.unit[..], each.id.number)) {
    has_ended = state == "melted-out" or state == "lost"
    stands = not has_ended and state != "not-installed"
    match reading.event {
      :install(mm) if state == "not-installed" => {
        state = "installed"
        first = mm
        latest = mm
      }
      :redrill(mm) if stands or has_ended => {
        state = "redrilled"
        first = mm
        latest = mm
        sections = 0
      }
      :measure(mm) if stands => latest = mm
      :extend(section, mm) if stands => {
        state = "extended"
        sections += section
        latest = mm
      }
      :melt_out if stands => state = "melted-out"
      :lose if stands => state = "lost"
      else => {}
    }
  }

  (state, latest - first - sections)
}

test "a season agrees with a plain model" (samples: List<Sample>) {
  readings = samples.map(sample => sample.entry())
  season = season_of(readings)
  for name in ["S1", "S2"] {
    stake = season.summary(name, now).stake
    expect (copy stake.state.label, stake.ablation) == model(readings, name)
  }
}

test "the order of delivery makes no difference" (samples: List<Sample>, seed: u64) {
  readings = first_copies(samples.map(sample => sample.entry()))
  var delivered = readings + readings, rng = random.new(seed)
  rng.shuffle(edit delivered)
  expect season_of(delivered).by_stake == season_of(readings).by_stake
  expect season_of(delivered).highest == season_of(readings).highest
}

test "however late it is, no reading but a redrilling brings back a stake that has ended" (
  samples: List<Sample>,
  late: Sample,
) {
  var season = season_of(samples.map(sample => sample.entry()))
  had_ended = season.summary("S1", now).stake.state is :melted_out | :lost
  season.add(late.entry())
  if had_ended and late.event is not :redrill(_) {
    expect season.summary("S1", now).stake.state is :melted_out | :lost
  }
}

test "each life's ablation is the ice that melted while the stake stood in that hole" (
  visits: Visits,
) {
  // Melt since a hole's last length isn't guessed, so this crew measures before any work.
  var careful = List<Visit>(), melt_by_hole: List<Int> = [0]
  for visit in visits {
    careful.push(Visit { ..visit, work: :measure })
    if visit.work is not :measure { careful.push(Visit { ..visit, melt: 0 }) }
    melt_by_hole[melt_by_hole.size - 1] += visit.melt
    if visit.starts_a_hole() { melt_by_hole.push(0) }
  }

  var ablation_by_life = Map<Int, Int>()
  for step in history.steps(crew.readings_from(careful), Map(), crew.day(careful.size)) {
    ablation_by_life[step.stake.life] = step.stake.ablation
  }

  expect ablation_by_life.values() == melt_by_hole
}

test "status, totals and melt are as if no slip had been made" (traffic: List<Traffic>) {
  entries = first_copies(traffic.map(each => each.entry()))
  var sent_right = List<Entry>()
  for entry in entries {
    :reading(reading) = entry else continue
    own = entries
      .filter_map(other => if other is :amendment(amendment) { some(amendment) } else { none })
      .filter(amendment => amendment.target == reading.id and amendment.stake == reading.stake)
    match own.max_by(each => (each.made_at, each.id.unit[..], each.id.number))?.action
        else :restore {
      :withdraw => {}
      :correct(event) => sent_right.push(:reading(Reading { ..reading, event }))
      :restore => sent_right.push(entry)
    }
  }

  amended = season_of(entries)
  plain = season_of(sent_right)
  for time in [early, now] {
    expect reports.totals(amended, time) == reports.totals(plain, time)
    expect reports.melts(amended, every_day, time) == reports.melts(plain, every_day, time)
    for name in ["S1", "S2"] {
      expect protocol.status_reply(name, amended.summary(name, time))
        == protocol.status_reply(name, plain.summary(name, time))
    }
  }
}

test "a stake's melt over the whole season is the sum of its totals" (traffic: List<Traffic>) {
  season = season_of(first_copies(traffic.map(each => each.entry())))
  for time in [early, now] {
    for name in ["S1", "S2"] {
      expect column_sum(reports.melts(season, every_day, time), name, 3)
        == column_sum(reports.totals(season, time), name, 4)
    }
  }
}

test "no amendment erases anything" (traffic: List<Traffic>) {
  entries = first_copies(traffic.map(each => each.entry()))
  printed = all_reports(season_of(entries))
  for entry in entries {
    // Alone in a season, it has one row, which begins with what was sent.
    alone = season_of([entry])
    (report, cells) = if entry is :reading(_) {
      (reports.histories(alone, [entry.stake()], early), 7)
    } else {
      (reports.amendments(alone), 10)
    }

    as_sent = report.lines()[1].split(',').list()[..cells].join(",")
    expect printed.contains("\n{as_sent},")
  }
}

test "the order in which amendments come makes no difference to any report" (
  traffic: List<Traffic>,
  seed: u64,
) {
  entries = first_copies(traffic.map(each => each.entry()))
  var delivered = entries + entries, rng = random.new(seed)
  rng.shuffle(edit delivered)
  expect all_reports(season_of(delivered)) == all_reports(season_of(entries))
}
