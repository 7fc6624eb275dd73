// The table of `melt`, and its period.
import server/scenarios { send_sigterm }
import ./helpers {
  a_summer, amendment, deliver, four_readings, july, lose_all_after, rows_of, run, send, two_holes,
  with_server,
}

with scenarios

const century = "--from 2000-01-01T00:00:00Z --to 2100-01-01T00:00:00Z"
const the_year = "--from 2026-01-01T00:00:00Z --to 2027-01-01T00:00:00Z"
const july_row = "S1,2026-07-01T09:00:00.000Z,2026-07-31T09:00:00.000Z,1200"
const century_row = "S1,2026-06-01T09:00:00.000Z,2026-08-20T09:00:00.000Z,1900"
const early_july_row = "S1,2026-07-01T09:00:00.000Z,2026-07-15T09:00:00.000Z,600"

test "the melt between two dates is the same while the server runs and after it stops" {
  with_server(() => {
    deliver(a_summer)
    if each(true, false) { send_sigterm() }
    expect rows_of("melt {july}") == [july_row]
    expect rows_of("melt {century}") == [century_row]
  })
}

test "a period includes both of its ends, and with under two lengths there's only the heading" {
  with_server(() => {
    expect rows_of("melt {century}").is_empty()
    deliver(a_summer)
    expect rows_of("melt --from 2026-07-01T11:00:00+02:00 --to 2026-07-15T09:00:00Z")
      == [early_july_row]
    expect rows_of("melt --from 2026-07-01T11:00:00+02:00 --to 2026-07-15T08:59:59Z").is_empty()
    expect rows_of("melt --from 2026-07-15T09:00:00Z --to 2026-07-15T09:00:00Z").is_empty()
  })
}

test "melt goes by stake name, may be negative, and takes no length from a rejected reading" {
  with_server(() => {
    deliver(a_summer)
    deliver([
      "reading U2 1 2026-07-02T09:00:00Z S2 install 900",
      "reading U2 2 2026-07-10T09:00:00Z S2 measure 850",
      "reading U2 3 2026-07-20T09:00:00Z S2 lost",
      "reading U2 4 2026-07-25T09:00:00Z S2 measure 2000",
      "reading U2 5 2026-07-03T09:00:00Z S10 install 100",
      "reading U2 6 2026-07-04T09:00:00Z S10 measure 400",
      "reading U2 7 2026-07-05T09:00:00Z S3 install 300",
    ])
    expect rows_of("melt {july}") == [
      july_row,
      "S10,2026-07-03T09:00:00.000Z,2026-07-04T09:00:00.000Z,300",
      "S2,2026-07-02T09:00:00.000Z,2026-07-10T09:00:00.000Z,-50",
    ]
  })
}

test "melt takes a corrected reading's new length, and none from a withdrawn one" {
  with_server(() => {
    deliver(a_summer)
    deliver(["reading B 1 2026-09-01T00:00:00Z S1 correct U1 4 measure 1600"])
    expect rows_of("melt {july}") == ["S1,2026-07-01T09:00:00.000Z,2026-07-31T09:00:00.000Z,1100"]
    deliver(["reading B 2 2026-09-01T01:00:00Z S1 withdraw U1 2"])
    expect rows_of("melt {july}") == ["S1,2026-07-15T09:00:00.000Z,2026-07-31T09:00:00.000Z,500"]
  })
}

test "a correction can take a reading's length away, or give it one" {
  with_server(() => {
    deliver(a_summer)
    deliver([amendment(1, "correct U1 4 lost")])
    expect rows_of("melt {july}") == [early_july_row]

    deliver([
      "reading U2 1 2026-07-20T09:00:00Z S1 melted-out",
      amendment(2, "correct U2 1 measure 1300"),
    ])
    expect rows_of("melt {july}") == ["S1,2026-07-01T09:00:00.000Z,2026-07-20T09:00:00.000Z,800"]
  })
}

test "melt takes no length from a postdated reading" {
  with_server(() => {
    deliver(a_summer)
    deliver(["reading U1 6 2096-06-01T09:00:00Z S1 measure 9000"])
    expect rows_of("melt {century}") == [century_row]
  })
}

test "melt counts neither a section nor the step from one hole to the next" {
  with_server(() => {
    deliver(a_summer)
    deliver(["reading B 1 2026-09-01T00:00:00Z S1 correct U1 3 extend 500 1100"])
    expect rows_of("melt {july}") == ["S1,2026-07-01T09:00:00.000Z,2026-07-31T09:00:00.000Z,700"]
    deliver(["reading U2 1 2026-07-20T09:00:00Z S1 redrill 1450"])
    expect rows_of("melt {july}") == [
      "S1,2026-07-01T09:00:00.000Z,2026-07-15T09:00:00.000Z,100",
      "S1,2026-07-20T09:00:00.000Z,2026-07-31T09:00:00.000Z,250",
    ]
  })
}

test "a stake that melted out and was redrilled has no row if neither hole was measured twice" {
  with_server(() => {
    deliver([
      "reading U1 1 2026-06-01T09:00:00Z M install 200",
      "reading U1 2 2026-07-01T09:00:00Z M measure 1900",
      "reading U1 3 2026-07-28T09:00:00Z M melted-out",
      "reading U1 4 2026-07-28T10:00:00Z M redrill 100",
    ])
    expect rows_of("melt {july}").is_empty()
    expect rows_of("melt {the_year}")
      == ["M,2026-06-01T09:00:00.000Z,2026-07-01T09:00:00.000Z,1700"]
  })
}

test "melt has a row for each life, and one for both once the redrilling is withdrawn" {
  with_server(() => {
    deliver(two_holes)
    expect rows_of("melt {july}") == [
      "S1,2026-07-01T09:00:00.000Z,2026-07-10T09:00:00.000Z,600",
      "S1,2026-07-12T09:00:00.000Z,2026-07-30T09:00:00.000Z,550",
    ]
    deliver(["reading U1 6 2026-08-02T09:00:00Z S1 withdraw U1 3"])
    expect rows_of("melt {july}") == ["S1,2026-07-01T09:00:00.000Z,2026-07-30T09:00:00.000Z,150"]
  })
}

test "a missing or bad time, or a period that runs backward, is a bad option" {
  with_server(() => {
    deliver(a_summer)
    if each(true, false) {
      send_sigterm()
      lose_all_after(3, :cut)
    }

    (period, complaint) = each(
      ("--from 2026-07-01T00:00:00Z", "--to is needed"),
      ("--to 2026-08-01T00:00:00Z", "--from is needed"),
      ("--from 2026-07-01 --to 2026-08-01T00:00:00Z", "--from has to be a time"),
      ("--from 2026-08-01T00:00:00Z --to 2026-07-01T00:00:00Z", "--from is later than --to"),
    )
    printed = run("melt {period}")
    expect printed.exit_code == 2 and printed.stdout == "" and printed.stderr.contains(complaint)
  })
}

test "a period's times are read just as a reading's are" {
  with_server(() => {
    (time, is_good) = each(
      ("2026-07-01t09:00:00z", true),
      ("2026-07-01T03:30:00.25-05:30", true),
      ("2026-07-01T09:00:00.1234567891Z", true),
      ("2016-12-31T23:59:60Z", true),
      ("0000-01-01T00:00:00Z", true),
      ("2026-07-01T09:00:00", false),
      ("2026-02-30T09:00:00Z", false),
      ("10000-01-01T00:00:00Z", false),
      ("1782896400", false),
    )
    expect send("reading U1 1 {time} S1 install 200").starts_with("ack") == is_good
    _ = send("reading U1 2 {time} S1 measure 250")
    period = "--from {time} --to {time}"
    if is_good {
      as_in_history = copy (rows_of("history")[0].split(',').get(1) else panic("a row has a time"))
      expect rows_of("melt {period}") == ["S1,{as_in_history},{as_in_history},50"]
    } else {
      expect run("melt {period}").exit_code == 2
    }
  })
}

test "a period's times may have a space for the T, but a reading's can't" {
  with_server(() => {
    deliver(four_readings)
    expect rows_of("melt --from '2026-07-10 09:00:00Z' --to '2026-07-30 09:00:00Z'")
      == ["S1,2026-07-10T09:00:00.000Z,2026-07-30T09:00:00.000Z,550"]
    expect send("reading U1 5 2026-07-31 09:00:00Z S1 measure 1700")
      == "error malformed unit=U1 highest=4 seq=5"
  })
}
