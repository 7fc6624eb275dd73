// The tables that researchers ask for, as CSV. No name has a character that would need quotes.
//
// Each `NAME_spec` checks the function NAME, just above it. They look alike, but have to stay
// apart, so that one slip can't change both.
import ./amendment { Amendment, ByTarget, Outcome, in_force, ranks_below }
import ./history { Step }
import ./melt { Melt, Period }
import ./reading { Event, Name, Reading, word_for }
import ./season { Season }
import ./stake { Stake }
import ./summary { summarize }

const totals_header = "stake,life,state,exposed_mm,ablation_mm,accepted,rejected,postdated\n"

const histories_header =
  "stake,taken_at,unit,seq,event,section_mm,exposed_mm,outcome,life,state,ablation_mm\n"

const amendments_header =
  "stake,made_at,unit,seq,action,target_unit,target_seq,event,section_mm,exposed_mm,outcome\n"

const melt_header = "stake,first_at,last_at,ablation_mm\n"

// A row for each life of each stake. Withdrawn readings are left out, so they make no row.
pub fn totals(season: Season, now: Moment) -> Text {
  claim if every _, own in season.by_stake { history.steps(own, season.by_target, now) returns _ } {
    result.bytes
      == totals_header.bytes + season.by_stake.keys().sorted().flat_map(name => {
        steps = history.steps(season.by_stake.get(name) else [], season.by_target, now)
        stake_totals_spec(name, history.counted(steps))
      })
  }

  var rows: Text = totals_header
  for name in season.by_stake.keys().sorted() {
    var steps = history.steps(season.by_stake[name], season.by_target, now)
    steps.retain(step => step.outcome is not :withdrawn)
    rows.add(stake_totals(name, steps))
  }

  rows
}

fn stake_totals(name: Name, steps: [Step]) -> Text {
  claim result.bytes == stake_totals_spec(name, steps)

  var rows = ""
  for life in steps.chunks_by(step => step.stake.life) { rows.add(totals_row(name, life)) }

  rows
}

spec fn stake_totals_spec(name: Name, steps: [Step]) -> [u8] {
  steps.chunks_by(step => step.stake.life).flat_map(life => totals_row_spec(name, life))
}

// The stake as that life's last step left it, and how many of its steps had each outcome.
fn totals_row(name: Name, life: [Step]) -> Text {
  claim result.bytes == totals_row_spec(name, life)

  summary = summarize(life)
  stake = summary.stake
  "{name},{stake.life},{stake.state.label},{stake.exposed},{stake.ablation},"
    + "{summary.accepted},{summary.rejected},{summary.postdated}\n"
}

spec fn totals_row_spec(name: Name, life: [Step]) -> [u8] {
  stake = life.last()?.stake else Stake.new()
  accepted = life.count(step => step.outcome is :accepted)
  rejected = life.count(step => step.outcome is :rejected)
  postdated = life.count(step => step.outcome is :postdated)
  "{name},{stake.life},{stake.state.label},{stake.exposed},{stake.ablation},".bytes
    + "{accepted},{rejected},{postdated}\n".bytes
}

// A row for each life of each stake that has two lengths in the period.
pub fn melts(season: Season, period: Period, now: Moment) -> Text {
  claim if every _, own in season.by_stake {
    melt.during(period, own, season.by_target, now) returns _
  } {
    result.bytes
      == melt_header.bytes + season.by_stake.keys().sorted().flat_map(name => {
        stake_melts_spec(
          name,
          melt.during(period, season.by_stake.get(name) else [], season.by_target, now),
        )
      })
  }

  var rows: Text = melt_header
  for name in season.by_stake.keys().sorted() {
    rows.add(stake_melts(name, melt.during(period, season.by_stake[name], season.by_target, now)))
  }

  rows
}

fn stake_melts(name: Name, lives: [Melt]) -> Text {
  claim result.bytes == stake_melts_spec(name, lives)

  var rows = ""
  for life in lives {
    rows.add("{name},{life.first_at},{life.last_at},{life.ablation}\n")
  }

  rows
}

spec fn stake_melts_spec(name: Name, lives: [Melt]) -> [u8] {
  lives.flat_map(life => "{name},{life.first_at},{life.last_at},{life.ablation}\n".bytes)
}

// A row for each reading of these stakes, with how it left the stake.
pub fn histories(season: Season, names: [Name], now: Moment) -> Text {
  require names.all(name => season.by_stake.has(name))
  claim if every _, own in season.by_stake { history.steps(own, season.by_target, now) returns _ } {
    result.bytes
      == histories_header.bytes + names.flat_map(name => {
        readings = season.by_stake.get(name) else []
        stake_history_spec(
          readings,
          season.by_target,
          history.steps(readings, season.by_target, now),
        )
      })
  }

  var rows: Text = histories_header
  for name in names {
    readings = season.by_stake[name]
    rows.add(
      stake_history(readings, season.by_target, history.steps(readings, season.by_target, now))
    )
  }

  rows
}

fn stake_history(readings: [Reading], amendments: ByTarget, steps: [Step]) -> Text {
  require steps.size == readings.size
  claim result.bytes == stake_history_spec(readings, amendments, steps)

  var rows = ""
  for at, step in steps {
    invariant rows.bytes == range_list(0, at).flat_map(
      i => reading_history_spec(readings[i], amendments, history.stake_before(steps, i), steps[i])
    )

    before = if at == 0 { Stake.new() } else { steps[at - 1].stake }
    rows.add(reading_history(readings[at], amendments, before, step))
  }

  rows
}

spec fn stake_history_spec(readings: [Reading], amendments: ByTarget, steps: [Step]) -> [u8] {
  range_list(0, min(readings.size, steps.size)).flat_map(
    at => reading_history_spec(readings[at], amendments, history.stake_before(steps, at), steps[at])
  )
}

// Each reading has a row as it was first sent. If it's corrected, that row leaves the stake as it
// was, and the next has the correction.
fn reading_history(reading: Reading, amendments: ByTarget, before: Stake, step: Step) -> Text {
  claim result.bytes == reading_history_spec(reading, amendments, before, step)

  if in_force(reading, amendments) is some(amendment) and amendment.action is :correct(event) {
    correction = Reading { ..reading, id: amendment.id, event }
    return history_row(reading, "corrected", before)
      + history_row(correction, step.outcome.name, step.stake)
  }

  history_row(reading, step.outcome.name, step.stake)
}

spec fn reading_history_spec(
  reading: Reading,
  amendments: ByTarget,
  before: Stake,
  step: Step,
) -> [u8] {
  opaque

  if in_force(reading, amendments) is some(amendment) and amendment.action is :correct(event) {
    history_row_spec(reading, "corrected", before) + history_row_spec(
      Reading { ..reading, id: amendment.id, event },
      step.outcome.name,
      step.stake,
    )
  } else {
    history_row_spec(reading, step.outcome.name, step.stake)
  }
}

// The reading, then what came of it and how it left the stake.
fn history_row(reading: Reading, outcome: Str, stake: Stake) -> Text {
  claim result.bytes == history_row_spec(reading, outcome, stake)

  "{reading.stake},{reading.taken_at},{reading.id.unit},{reading.id.number},"
    + "{event_cells(reading.event)},{outcome},{stake.life},{stake.state.label},{stake.ablation}\n"
}

spec fn history_row_spec(reading: Reading, outcome: Str, stake: Stake) -> [u8] {
  "{reading.stake},{reading.taken_at},{reading.id.unit},{reading.id.number},".bytes
    + event_cells_spec(reading.event)
    + ",{outcome},{stake.life},{stake.state.label},{stake.ablation}\n".bytes
}

// A row for each amendment, with what has come of it.
pub fn amendments(season: Season) -> Text {
  claim if listed(season) returns all {
    result.bytes
      == amendments_header.bytes
        + all.flat_map(each => amendment_row_spec(each, season.outcome_of(each)))
  }

  var rows: Text = amendments_header
  for amendment in listed(season) {
    rows.add(amendment_row(amendment, season.outcome_of(amendment)))
  }

  rows
}

fn listed(season: Season) -> List<Amendment> {
  claim is_permutation(result, season.amendments.values())
  claim every i in 1..result.size {
    (a, b) = (result[i - 1], result[i])
    a.stake < b.stake or (a.stake == b.stake and not ranks_below(b, a))
  }

  var all = season.amendments.values()
  all.sort_with((a, b) => if a.stake == b.stake { ranks_below(a, b) } else { a.stake < b.stake })
  all
}

// The amendment as it was sent, and then what has come of it.
fn amendment_row(amendment: Amendment, outcome: Outcome) -> Text {
  claim result.bytes == amendment_row_spec(amendment, outcome)

  correction = if amendment.action is :correct(event) { event_cells(event) } else { ",," }
  "{amendment.stake},{amendment.made_at},{amendment.id.unit},{amendment.id.number},"
    + "{amendment.action.word()},{amendment.target.unit},{amendment.target.number},"
    + "{correction},{outcome.label}\n"
}

spec fn amendment_row_spec(amendment: Amendment, outcome: Outcome) -> [u8] {
  Amendment { id, made_at, stake, target, action } = amendment
  action_cells = match action {
    :withdraw => "withdraw,{target.unit},{target.number},,,".bytes
    :correct(event) => "correct,{target.unit},{target.number},".bytes + event_cells_spec(event)
    :restore => "restore,{target.unit},{target.number},,,".bytes
  }

  "{stake},{made_at},{id.unit},{id.number},".bytes + action_cells + ",{outcome.label}\n".bytes
}

fn event_cells(event: Event) -> Text {
  claim result.bytes == event_cells_spec(event)

  word = word_for(event)
  match event {
    :install(exposed) | :measure(exposed) | :redrill(exposed) => "{word},,{exposed}"
    :extend(section, exposed) => "{word},{section},{exposed}"
    :melt_out | :lose => "{word},,"
  }
}

spec fn event_cells_spec(event: Event) -> [u8] {
  match event {
    :install(exposed) => "install,,{exposed}".bytes
    :measure(exposed) => "measure,,{exposed}".bytes
    :extend(section, exposed) => "extend,{section},{exposed}".bytes
    :melt_out => "melted-out,,".bytes
    :lose => "lost,,".bytes
    :redrill(exposed) => "redrill,,{exposed}".bytes
  }
}
