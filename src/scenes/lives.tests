// How a stake's readings move it through its states and its lives.
import server/scenarios { checkpoint, power_loss, start }
import ./helpers { deliver, entry, reading, readings, rows_of, send, status, warnings, with_server }

with scenarios

test "a stake goes through its whole life, which a restart rebuilds" {
  with_server(() => {
    expect status("S1")
      == "state=not-installed life=0 exposed=0 ablation=0 accepted=0 rejected=0 postdated=0"
    deliver([
      entry("U1", 1, 1, "S1 install 200"),
      entry("U1", 2, 2, "S1 measure 900"),
      entry("U2", 1, 3, "S1 extend 1000 1950"),
    ])
    expect status("S1")
      == "state=extended life=1 exposed=1950 ablation=750 accepted=3 rejected=0 postdated=0"

    deliver([entry("U1", 3, 4, "S1 melted-out")])
    expect send(entry("U1", 4, 5, "S1 measure 3000")) == "ack unit=U1 highest=4 seq=4"
    expect status("S1")
      == "state=melted-out life=1 exposed=1950 ablation=750 accepted=4 rejected=1 postdated=0"

    deliver([entry("U1", 5, 6, "S1 redrill 100"), entry("U1", 6, 7, "S1 measure 130")])
    power_loss()
    start([])
    expect status("S1")
      == "state=redrilled life=2 exposed=130 ablation=30 accepted=6 rejected=1 postdated=0"
  })
}

test "a reading that arrives late takes its place in the history" {
  with_server(() => {
    deliver([entry("U1", 3, 3, "S1 measure 1500")])
    expect status("S1")
      == "state=not-installed life=0 exposed=0 ablation=0 accepted=0 rejected=1 postdated=0"
    deliver([entry("U1", 1, 1, "S1 install 200"), entry("U2", 1, 2, "S1 extend 1000 1300")])
    expect status("S1")
      == "state=extended life=1 exposed=1500 ablation=300 accepted=3 rejected=0 postdated=0"
  })
}

test "a section that's relayed twice, even across a restart, counts once" {
  with_server(() => {
    deliver([
      entry("U1", 1, 1, "S1 install 200"),
      entry("U1", 2, 2, "S1 extend 1000 1300"),
      entry("U1", 2, 2, "S1 extend 1000 1300"),
    ])
    start([])
    deliver([entry("U1", 2, 2, "S1 extend 1000 1300")])
    _ = send(entry("U1", 2, 3, "S1 lost"))
    expect status("S1")
      == "state=extended life=1 exposed=1300 ablation=100 accepted=2 rejected=0 postdated=0"
  })
}

test "redrilling a standing stake starts a new life, even if the redrilling arrives last" {
  with_server(() => {
    since = checkpoint()
    events = ["install 200", "measure 2700", "redrill 150", "measure 1900"]
    for number in each([1, 2, 3, 4], [1, 2, 4, 3]) {
      deliver([reading(number, events[number - 1])])
    }

    expect rows_of("totals") == ["S1,1,installed,2700,2500,2,0,0", "S1,2,redrilled,1900,1750,2,0,0"]
    expect status("S1")
      == "state=redrilled life=2 exposed=1900 ablation=1750 accepted=4 rejected=0 postdated=0"
    expect warnings(since).is_empty()
  })
}

test "an extended or a redrilled stake can be redrilled, and its old life stays as it was" {
  with_server(() => {
    deliver(readings([
      "install 200", "extend 1000 1950", "redrill 100", "measure 600", "redrill 50", "lost",
    ]))
    expect rows_of("totals")
      == ["S1,1,extended,1950,750,2,0,0", "S1,2,redrilled,600,500,2,0,0", "S1,3,lost,50,0,2,0,0"]
  })
}

test "a stake that was never installed can't be redrilled" {
  with_server(() => {
    since = checkpoint()
    deliver(readings(["redrill 100", "install 200", "measure 500"]))
    expect rows_of("totals") == ["S1,0,not-installed,0,0,0,1,0", "S1,1,installed,500,300,2,0,0"]
    expect warnings(since) == [
      `warn: rejected transition stake="S1" event="redrill" taken_at=2026-06-01T00:00:00.000Z`
        + ` unit="U1" state="not-installed" seq=1`,
    ]
  })
}

test "each radio's extend is a new section, and each radio's redrill a new life" {
  with_server(() => {
    deliver([entry("A", 1, 1, "S1 install 200")])
    for unit in ["A", "B"] {
      deliver([entry(unit, 2, 2, "S1 extend 1000 1950"), entry(unit, 3, 3, "S1 redrill 100")])
    }

    expect rows_of("totals") == [
      "S1,1,extended,1950,-250,3,0,0", "S1,2,redrilled,100,0,1,0,0", "S1,3,redrilled,100,0,1,0,0",
    ]
  })
}

test "a redrilling and a loss at the same time go by their units' names" {
  with_server(() => {
    deliver([
      entry("C", 1, 1, "S1 install 200"),
      entry("B", 1, 2, "S1 lost"),
      entry("A", 1, 2, "S1 redrill 100"),
    ])
    expect rows_of("totals") == ["S1,1,installed,200,0,1,0,0", "S1,2,lost,100,0,2,0,0"]
  })
}
