// Readings that are dated over a day ahead of the station's clock.
import server/scenarios { checkpoint, move_clock }
import ./helpers { deliver, entry, rows_of, send, status, warnings, with_server }

with scenarios

test "a reading that's dated far ahead is kept and logged, but doesn't hide true lengths" {
  with_server(() => {
    since = checkpoint()
    deliver([entry("U1", 1, 1, "S1 install 200")])
    expect send("reading U2 1 9999-12-31T23:59:59Z S1 measure 210") == "ack unit=U2 highest=1 seq=1"
    deliver([entry("U1", 2, 2, "S1 measure 900")])
    expect status("S1")
      == "state=installed life=1 exposed=900 ablation=700 accepted=2 rejected=0 postdated=1"
    expect warnings(since) == [
      `warn: postdated reading stake="S1" event="measure" taken_at=9999-12-31T23:59:59.000Z`
        + ` unit="U2" seq=1`,
    ]
  })
}

test "readings that come while the station's clock is behind count once it's been set" {
  with_server(() => {
    move_clock(-24h * 365)
    expect send(entry("U1", 1, 1, "S1 install 200")) == "ack unit=U1 highest=1 seq=1"
    expect status("S1")
      == "state=not-installed life=0 exposed=0 ablation=0 accepted=0 rejected=0 postdated=1"
    move_clock(24h * 365)
    expect status("S1")
      == "state=installed life=1 exposed=200 ablation=0 accepted=1 rejected=0 postdated=0"
  })
}

test "the reports show a reading as postdated until it's within a day of the clock" {
  with_server(() => {
    deliver([entry("U1", 1, 1, "S1 install 200")])
    deliver(["reading U1 2 2027-03-02T10:00:00Z S1 measure 900"])  // It's 25 hours ahead.
    deliver([entry("U1", 3, 2, "S1 measure 250")])
    expect rows_of("totals") == ["S1,1,installed,250,50,2,0,1"]
    expect rows_of("history").last()
      == "S1,2027-03-02T10:00:00.000Z,U1,2,measure,,900,postdated,1,installed,50"

    move_clock(1h)
    expect rows_of("totals") == ["S1,1,installed,900,700,3,0,0"]
    expect rows_of("history").last()
      == "S1,2027-03-02T10:00:00.000Z,U1,2,measure,,900,accepted,1,installed,700"
  })
}

test "a postdated reading isn't logged as rejected, whatever state its stake is in" {
  with_server(() => {
    since = checkpoint()
    deliver([
      "reading U2 1 2030-01-02T12:00:00Z S1 measure 300",
      "reading U2 2 2030-01-01T12:00:00Z S1 lost",
      entry("U1", 1, 1, "S1 install 200"),
      entry("U1", 2, 2, "S1 melted-out"),
    ])
    expect warnings(since).map(line => copy line.cut_text(" stake=").0)
      == ["warn: postdated reading", "warn: postdated reading"]
  })
}
