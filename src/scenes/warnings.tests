// When the server warns of rejected readings, conflicts and duplicate storms.
import server/scenarios { checkpoint, send_sigterm, set_disk_fault, start, udp_connect_to, wait }
import ./helpers {
  amendment, deliver, entry, readings, rows_of, send, status, warnings, with_server,
}

with scenarios

const measure_of_a_lost_stake = "reading U1 3 2026-06-01T02:00:00Z S1 measure 900"

test "a rejected transition is logged once, even if it's a late reading that rules it out" {
  with_server(() => {
    since = checkpoint()
    deliver([
      entry("U1", 1, 1, "S1 install 200"),
      entry("U1", 2, 2, "S1 install 100"),
      entry("U1", 2, 2, "S1 install 100"),
      entry("U1", 3, 5, "S1 measure 300"),
      entry("U2", 1, 4, "S1 lost"),
    ])
    expect warnings(since) == [
      `warn: rejected transition stake="S1" event="install" taken_at=2027-02-02T12:00:00.000Z`
        + ` unit="U1" state="installed" seq=2`,
      `warn: rejected transition stake="S1" event="measure" taken_at=2027-02-05T12:00:00.000Z`
        + ` unit="U1" state="lost" seq=3`,
    ]
  })
}

test "an amendment logs just the transitions that it newly leaves rejected" {
  with_server(() => {
    deliver(readings(["install 200", "lost", "measure 900"]))
    var number = 0
    for (action, logged) in [
      ("restore U1 3", ""),
      ("correct U1 3 measure 900", ""),
      ("correct U1 3 extend 1000 1900", "extend 3"),
      ("correct U1 2 melted-out", ""),
      ("withdraw U1 2", ""),
      ("restore U1 2", "extend 3"),
      ("withdraw U1 3", ""),
      ("restore U1 3", "measure 3"),
      ("correct U1 1 measure 200", "measure 1, lost 2"),
    ] {
      since = checkpoint()
      number += 1
      deliver([amendment(number, action)])
      events = warnings(since).map(line => {
        expect line.starts_with("warn: rejected transition") and line.contains(`unit="U1"`)
        "{line.split('"').get(3) else panic("it has an event")} {line.last_bytes(1)}"
      })

      expect events.join(", ") == logged
    }
  })
}

test "a rejected reading is warned of even if the server is killed as it stores it" {
  with_server(() => {
    deliver(readings(["install 200", "lost"]))
    since = checkpoint()
    udp_connect_to("unlucky", 8090)
    simulate(only: [:crash], () => { _ = send(measure_of_a_lost_stake, "unlucky") })
    wait(40s)
    deliver([measure_of_a_lost_stake])
    expect warnings(since)
      .any(line => line.starts_with("warn: rejected transition") and line.ends_with("seq=3"))

    send_sigterm()
    later = checkpoint()
    start([])
    deliver([measure_of_a_lost_stake])
    expect warnings(later).is_empty()
  })
}

test "whatever crashes and disk faults there are, what doesn't count is warned of by its ack" {
  with_server(() => {
    deliver(readings(["install 200", "measure 900"]))
    deliver([amendment(1, "withdraw U2 9")])
    (words, warning) = each(
      ("U2 1 2026-06-01T00:30:00Z S1 lost", "rejected transition"),
      ("U2 1 2026-07-01T00:00:00Z S1 withdraw U1 1", "rejected transition"),
      ("U2 1 2026-07-01T00:00:00Z S2 withdraw U1 1", "rejected amendment"),
      ("U2 9 2026-06-01T00:00:00Z S2 install 200", "rejected amendment"),
      ("U2 1 2096-06-01T00:00:00Z S1 measure 950", "postdated reading"),
    )
    since = checkpoint()
    udp_connect_to("unlucky", 8090)
    reply = simulate(() => send("reading {words}", "unlucky"))
    if not reply.starts_with("ack") {
      wait(40s)
      deliver(["reading {words}"])
    }

    expect since.was_logged("warn: {warning}")
  })
}

test "a reading that the disk refuses is warned of each time, until it's stored" {
  with_server(() => {
    deliver(readings(["install 200", "lost"]))
    since = checkpoint()
    set_disk_fault(:full)
    expect send(measure_of_a_lost_stake).starts_with("retry") and warnings(since).size == 1
    expect status("S1").ends_with("rejected=0 postdated=0")
    set_disk_fault(:ok)
    deliver([measure_of_a_lost_stake, measure_of_a_lost_stake])
    expect warnings(since).size == 2
  })
}

test "a different reading under a used number is logged, and a mere copy isn't" {
  with_server(() => {
    since = checkpoint()
    for _ in 0..2 { deliver([entry("U1", 1, 1, "S1 install 200")]) }
    _ = send(entry("U1", 1, 9, "S2 lost"))
    expect warnings(since) == [
      `warn: conflicting reading stake="S2" event="lost" taken_at=2027-02-09T12:00:00.000Z`
        + ` unit="U1" seq=1`,
    ]
  })
}

test "a storm is a hundred duplicates from one unit in a minute, and is logged once a minute" {
  with_server(() => {
    storm = `warn: duplicate storm unit="U1" duplicates=100 within_seconds=60`
    since = checkpoint()
    for _ in 0..=99 {
      deliver([entry("U1", 1, 1, "S1 install 200"), entry("U2", 1, 1, "S2 install 200")])
    }

    expect warnings(since).is_empty()
    for _ in 0..110 {
      expect send(entry("U1", 1, 1, "S1 install 200")).starts_with("ack")
    }

    expect warnings(since) == [storm]

    wait(1m)
    deliver([entry("U2", 1, 1, "S2 install 200")])
    for _ in 0..100 { deliver([entry("U1", 1, 1, "S1 install 200")]) }
    expect warnings(since) == [storm, storm]
  })
}

test "conflicting readings count toward a storm" {
  with_server(() => {
    since = checkpoint()
    for exposed in 0..=100 { _ = send(entry("U1", 1, 1, "S1 install {exposed}")) }
    expect warnings(since).count(line => line.contains("duplicate storm")) == 1
  })
}

test "copies of an amendment count toward a storm" {
  with_server(() => {
    since = checkpoint()
    for _ in 0..101 {
      expect warnings(since).is_empty()
      expect send("reading B 1 2026-08-01T00:00:00Z S1 withdraw U1 2")
        == "ack unit=B highest=1 seq=1"
    }

    expect warnings(since) == [`warn: duplicate storm unit="B" duplicates=100 within_seconds=60`]
    expect rows_of("amendments") == ["S1,2026-08-01T00:00:00.000Z,B,1,withdraw,U1,2,,,,waiting"]
  })
}
