// The tables of `totals` and `history`, and what all of the reports have in common.
import server/scenarios {
  check_concurrent, power_loss, remove_file, run_command, send_sigterm, udp_listen_at,
}
import ./helpers { any_report, deliver, entry, melt_ever, rows_of, run, two_stakes, with_server }

with scenarios

test "the totals have a row for each life of each stake, while the server runs" {
  with_server(() => {
    deliver(two_stakes)
    expect rows_of("totals") == [
      "S1,1,lost,1950,750,3,1,0",
      "S1,2,redrilled,70,-30,2,0,0",
      "S2,0,not-installed,0,0,0,1,0",
    ]
  })
}

test "a history has every reading in the order it was taken, after the server is gone" {
  with_server(() => {
    deliver(two_stakes)
    power_loss()
    rows: List<Text> = [
      "S1,2027-02-01T12:00:00.000Z,U1,1,install,,200,accepted,1,installed,0",
      "S1,2027-02-02T12:00:00.000Z,U1,2,extend,1000,1950,accepted,1,extended,750",
      "S1,2027-02-03T12:00:00.000Z,U1,3,lost,,,accepted,1,lost,750",
      "S1,2027-02-04T12:00:00.000Z,U1,4,measure,,2000,rejected,1,lost,750",
      "S1,2027-02-05T12:00:00.000Z,U1,5,redrill,,100,accepted,2,redrilled,0",
      "S1,2027-02-06T12:00:00.000Z,U1,6,measure,,70,accepted,2,redrilled,-30",
      "S2,2027-02-09T12:00:00.000Z,U2,1,measure,,40,rejected,0,not-installed,0",
    ]
    expect rows_of("history") == rows
    expect rows_of("history S2") == [rows[6]]
  })
}

test "the reports go by stake name, whatever order the stakes came in" {
  with_server(() => {
    for number, stake in ["S2", "s1", "S10", "S3"] {
      deliver([entry("U1", number, 1, "{stake} lost")])
    }

    (command, stakes) =
      each(("totals", "S10 S2 S3 s1"), ("history", "S10 S2 S3 s1"), ("history S3 S10", "S3 S10"))
    expect rows_of(command).map(row => row.cut(',').0).join(" ") == stakes
  })
}

test "a report on an unknown stake or a wrong folder says so, and prints no table" {
  with_server(() => {
    deliver(two_stakes)
    (command, complaint) = each(
      ("history --data season S1 S3", "no readings of S3"),
      ("totals --data elsewhere", "no log of readings in"),
      ("{melt_ever} --data elsewhere", "no log of readings in"),
    )
    printed = run_command(command)
    expect printed.exit_code == 1 and printed.stdout == "" and printed.stderr.contains(complaint)
  })
}

test "a report on a folder with just one of the log's files says that it needs both" {
  with_server(() => {
    deliver(two_stakes)
    send_sigterm()
    remove_file("season/readings.{each(0, 1)}")
    printed = run(any_report())
    expect printed.exit_code == 1 and printed.stdout == ""
    expect printed.stderr.contains("needs both readings.0 and readings.1")
  })
}

test "a report that's reading the log as the server starts gives the same table as any other" {
  with_server(() => {
    deliver(two_stakes)
    power_loss()

    // With its port taken, the server opens the log as usual and then exits, which the check needs.
    udp_listen_at("squatter", 8091)
    command = "{any_report()} --data season"
    check_concurrent(command, "serve --listen 127.0.0.1:8091 --data season", reads: [command])
  })
}
