// The tables that researchers ask for, as CSV. No name has a character that would need quotes.
import ./history { Step }
import ./reading { Event, Name, Reading, word_for }
import ./season { Season }

// A row for each life of each stake.
pub fn totals(season: Season, now: Moment) -> Text {
  var rows = "stake,life,state,exposed_mm,ablation_mm,accepted,rejected,postdated\n"
  for name in season.by_stake.keys().sorted() {
    steps = history.steps(season.by_stake[name], now)
    for life in steps.chunks_by(step => step.stake.life) {
      summary = history.summarize(life)
      stake = summary.stake
      rows.add("{name},{stake.life},{stake.state.label},{stake.exposed},{stake.ablation},")
      rows.add("{summary.accepted},{summary.rejected},{summary.postdated}\n")
    }
  }

  rows
}

// A row for each reading of these stakes, with how it left the stake.
pub fn histories(season: Season, names: [Name], now: Moment) -> Text {
  require names.all(name => season.by_stake.has(name))

  var rows = "stake,taken_at,unit,seq,event,section_mm,exposed_mm,outcome,life,state,ablation_mm\n"
  for name in names {
    readings = season.by_stake[name]
    for at, step in history.steps(readings, now) { rows.add(history_row(readings[at], step)) }
  }

  rows
}

fn history_row(reading: Reading, step: Step) -> Text {
  "{reading.stake},{reading.taken_at},{reading.id.unit},{reading.id.number},"
    + "{word_for(reading.event)},{section_and_exposed_cells(reading.event)},"
    + "{step.outcome.name},{step.stake.life},{step.stake.state.label},{step.stake.ablation}\n"
}

fn section_and_exposed_cells(event: Event) -> Text {
  match event {
    :install(exposed) | :measure(exposed) | :redrill(exposed) => ",{exposed}"
    :extend(section, exposed) => "{section},{exposed}"
    :melt_out | :lose => ","
  }
}
