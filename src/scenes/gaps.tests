// What `totals` and `melt` say of the numbers that a unit lacks.
import server/scenarios
import ./helpers {
  any_report, deliver, four_readings, melt_ever, reading, rows_of, send, with_server,
}

with scenarios

test "totals and melt tell of a number that a unit lacks, until it comes" {
  with_server(() => {
    deliver([
      "reading U1 1 2026-06-01T09:00:00Z S1 install 200",
      "reading U1 2 2026-07-01T09:00:00Z S1 measure 2700",
      "reading U1 4 2026-08-01T09:00:00Z S1 measure 400",
    ])
    gap = "stakelog: unit U1 lacks 3\n"
    expect rows_of("totals", stderr: gap) == ["S1,1,installed,400,200,3,0,0"]
    expect rows_of(melt_ever, stderr: gap).size == 1
    expect rows_of("melt --from 2020-01-01T00:00:00Z --to 2020-01-01T00:00:00Z", stderr: gap)
      .is_empty()
    expect rows_of("history").size == 3 and rows_of("amendments").is_empty()

    deliver(["reading U1 3 2026-07-02T09:00:00Z S1 redrill 150"])
    _ = rows_of(any_report())
    expect rows_of("totals") == ["S1,1,installed,2700,2500,2,0,0", "S1,2,redrilled,400,250,2,0,0"]
  })
}

test "what's lacking goes by unit and in ranges, and any stored reading or amendment counts" {
  with_server(() => {
    deliver([
      "reading U2 2 2026-06-01T09:00:00Z S1 install 200",
      "reading U2 4 2026-06-02T09:00:00Z S2 measure 300",
      "reading U2 5 2026-06-03T09:00:00Z S1 withdraw U2 7",
      "reading U2 9 2096-06-04T09:00:00Z S1 measure 400",
      "reading U2 12 2026-06-05T09:00:00Z S1 measure 500",
      "reading U10 0 2026-06-01T09:00:00Z S3 install 100",
      "reading U10 9223372036854775807 2026-06-02T09:00:00Z S3 measure 150",
      "reading A 40 2026-06-01T09:00:00Z S4 install 100",
    ])
    gaps =
      "stakelog: unit U10 lacks 1-9223372036854775806\n" + "stakelog: unit U2 lacks 3, 6-8, 10-11\n"
    _ = rows_of(each("totals", melt_ever), stderr: gaps)
  })
}

test "a long list of lacking numbers isn't cut short" {
  with_server(() => {
    for number in 0..=300 { deliver([reading(2 * number + 1, "lost")]) }
    evens = List.filled_by(300, at => "{2 * at + 2}").join(", ")
    _ = rows_of("totals", stderr: "stakelog: unit U1 lacks {evens}\n")
  })
}

test "a malformed reading leaves its number lacking, and an amendment that waits can fill it" {
  with_server(() => {
    deliver([four_readings[0]])
    expect send("reading U1 2 2026-07-10T09:00:00Z S1 measure 11.5")
      == "error malformed unit=U1 highest=1 seq=2"
    deliver([four_readings[2]])
    expect rows_of("totals", stderr: "stakelog: unit U1 lacks 2\n")
      == ["S1,1,installed,1400,900,2,0,0"]

    expect send("reading U1 2 2026-07-21T09:00:00Z S1 withdraw U1 9")
      == "ack unit=U1 highest=3 seq=2"
    expect rows_of("totals") == ["S1,1,installed,1400,900,2,0,0"]
  })
}
