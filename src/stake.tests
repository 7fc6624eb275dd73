fn stake_after(events: [Event]) -> Stake {
  var stake = Stake.new()
  for event in events {
    stake = stake.after(event) else panic("{event} isn't allowed")
  }

  stake
}

test "each state allows just these events" {
  events: List<Event> = [:install(1), :measure(1), :extend(1, 1), :melt_out, :lose, :redrill(1)]
  rows = State.all.map(state => {
    outcomes = events.map(event => next_state(state, event)?.label else "-")
    "{state.label}: {outcomes.join(" ")}"
  })

  expect rows.join("\n") == """
    not-installed: installed - - - - -
    installed: - installed extended melted-out lost redrilled
    extended: - extended extended melted-out lost redrilled
    melted-out: - - - - - redrilled
    lost: - - - - - redrilled
    redrilled: - redrilled extended melted-out lost redrilled
    """
}

test "melt counts on both sides of an extension, and the section doesn't" {
  // It melts by 700, by 50 more before the section goes on, and then by 250.
  stake = stake_after([:install(200), :measure(900), :extend(1000, 1950), :measure(2200)])
  expect stake.ablation == 1000 and stake.exposed == 2200
}

test "new snow counts against ablation" {
  expect stake_after([:install(500), :measure(100), :extend(1000, 1050)]).ablation == -450
}

test "a stake keeps its total when it ends, and starts from nothing when it's redrilled" {
  end = each(Event.melt_out, Event.lose)
  expect stake_after([:install(200), :measure(900), end]).ablation == 700

  stake = stake_after([:install(200), :extend(500, 900), end, :redrill(50), :measure(80)])
  expect stake.life == 2 and stake.ablation == 30
}
