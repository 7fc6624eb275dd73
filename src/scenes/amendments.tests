// Putting a reading right, and the table of `amendments`.
import tasks
import server/scenarios { checkpoint, kill, power_loss, start, udp_connect_to }
import ./helpers {
  a_slip, amendment, correction, deliver, entry, reading, readings, rows_of, run, send, status,
  warnings, with_server,
}

with scenarios

fn amendment_outcomes() -> List<Text> {
  rows_of("amendments").map(row => copy (row.cut_last(',').1 else panic("a row has cells")))
}

fn expect_restored_slip() {
  expect rows_of("totals") == ["S1,1,extended,2500,-7700,3,0,0"]
  expect rows_of("history") == [
    "S1,2026-06-01T00:00:00.000Z,U1,1,install,,200,accepted,1,installed,0",
    "S1,2026-06-01T01:00:00.000Z,U1,2,extend,10000,1900,accepted,1,extended,-8300",
    "S1,2026-06-01T02:00:00.000Z,U1,3,measure,,2500,accepted,1,extended,-7700",
  ]
  expect rows_of("amendments") == [
    "S1,2026-07-01T00:00:00.000Z,B,1,correct,U1,2,extend,1000,1900,superseded",
    "S1,2026-07-01T01:00:00.000Z,B,2,withdraw,U1,2,,,,superseded",
    "S1,2026-07-01T02:00:00.000Z,B,3,restore,U1,2,,,,in-force",
  ]
}

test "an amendment is stored and answered like a reading, and shares its unit's numbers" {
  with_server(() => {
    expect send(amendment(2, "withdraw U1 2")) == "ack unit=B highest=2 seq=2"
    expect send(entry("B", 1, 1, "S1 install 200")) == "ack unit=B highest=2 seq=1"
    power_loss()
    start([])
    since = checkpoint()
    expect send(amendment(2, "withdraw U1 2")) == "ack unit=B highest=2 seq=2"
    expect send(amendment(2, "restore U1 2")) == "conflict unit=B highest=2 seq=2"
    expect warnings(since) == [
      `warn: conflicting reading stake="S1" action="restore" made_at=2026-07-01T01:00:00.000Z`
        + ` unit="B" target_unit="U1" seq=2 target_seq=2`,
    ]
    expect send(amendment(1, "withdraw U1 2")) == "conflict unit=B highest=2 seq=1"
    expect send(entry("B", 2, 2, "S1 lost")) == "conflict unit=B highest=2 seq=2"
  })
}

test "a bad action makes a malformed reading, and isn't stored" {
  with_server(() => {
    action = each(
      "withdraw U1",
      "restore U1 2 lost",
      "correct U1 2",
      "correct U1 2 measure 100001",
      "correct U1 2 withdraw U1 1",
    )
    expect send(amendment(1, action)) == "error malformed unit=B highest=none seq=1"
    expect rows_of("amendments").is_empty()
  })
}

test "an amendment waits for its target, and is rejected if that's another stake's or an amendment" {
  with_server(() => {
    since = checkpoint()
    deliver([amendment(1, "withdraw U1 2"), amendment(2, "withdraw U1 3")])
    expect amendment_outcomes() == ["waiting", "waiting"]
    expect run("history S1").exit_code == 1

    deliver(readings(["install 200", "measure 900"]))
    expect warnings(since).is_empty()
    deliver(["reading U1 3 2026-06-01T02:00:00Z S2 install 300"])
    expect warnings(since).size == 1
    deliver([amendment(3, "withdraw B 1")])
    expect warnings(since) == [
      `warn: rejected amendment stake="S1" action="withdraw" made_at=2026-07-01T01:00:00.000Z`
        + ` unit="B" target_unit="U1" seq=2 target_seq=3`,
      `warn: rejected amendment stake="S1" action="withdraw" made_at=2026-07-01T02:00:00.000Z`
        + ` unit="B" target_unit="B" seq=3 target_seq=1`,
    ]
    expect rows_of("totals") == ["S1,1,installed,200,0,1,0,0", "S2,1,installed,300,0,1,0,0"]
    expect rows_of("amendments") == [
      "S1,2026-07-01T00:00:00.000Z,B,1,withdraw,U1,2,,,,in-force",
      "S1,2026-07-01T01:00:00.000Z,B,2,withdraw,U1,3,,,,rejected",
      "S1,2026-07-01T02:00:00.000Z,B,3,withdraw,B,1,,,,rejected",
    ]
  })
}

test "amendments that name themselves or each other are rejected, and each is logged once" {
  with_server(() => {
    since = checkpoint()
    for _ in 0..2 {
      for at, target in [1, 3, 2] { deliver([amendment(at + 1, "withdraw B {target}")]) }
    }

    expect amendment_outcomes() == ["rejected", "rejected", "rejected"]
    expect warnings(since).map(line => copy line.last_bytes(18))
      == ["seq=1 target_seq=1", "seq=3 target_seq=2", "seq=2 target_seq=3"]
  })
}

test "amendments go by stake, time, unit and number, and a rejected one supersedes nothing" {
  with_server(() => {
    deliver([
      entry("U1", 1, 1, "S2 install 200"),
      entry("B", 10, 3, "S2 correct U1 1 lost"),
      entry("A", 1, 4, "S10 withdraw U1 1"),
      entry("B", 9, 3, "S2 restore U1 1"),
      entry("A", 11, 3, "S2 correct U1 1 install 5"),
      entry("C", 12, 2, "S2 withdraw U1 1"),
    ])
    expect rows_of("amendments") == [
      "S10,2027-02-04T12:00:00.000Z,A,1,withdraw,U1,1,,,,rejected",
      "S2,2027-02-02T12:00:00.000Z,C,12,withdraw,U1,1,,,,superseded",
      "S2,2027-02-03T12:00:00.000Z,A,11,correct,U1,1,install,,5,superseded",
      "S2,2027-02-03T12:00:00.000Z,B,9,restore,U1,1,,,,superseded",
      "S2,2027-02-03T12:00:00.000Z,B,10,correct,U1,1,lost,,,in-force",
    ]
  })
}

test "a correction puts the total right, and the history still has what was first sent" {
  with_server(() => {
    deliver(a_slip)
    expect send("reading B 1 2026-07-01T00:00:00Z S1 {correction}") == "ack unit=B highest=1 seq=1"
    expect status("S1")
      == "state=extended life=1 exposed=2500 ablation=1300 accepted=3 rejected=0 postdated=0"
    expect rows_of("amendments")
      == ["S1,2026-07-01T00:00:00.000Z,B,1,correct,U1,2,extend,1000,1900,in-force"]
    expect rows_of("history") == [
      "S1,2026-06-01T00:00:00.000Z,U1,1,install,,200,accepted,1,installed,0",
      "S1,2026-06-01T01:00:00.000Z,U1,2,extend,10000,1900,corrected,1,installed,0",
      "S1,2026-06-01T01:00:00.000Z,B,1,extend,1000,1900,accepted,1,extended,700",
      "S1,2026-06-01T02:00:00.000Z,U1,3,measure,,2500,accepted,1,extended,1300",
    ]
  })
}

test "withdrawing a loss and a second redrilling leaves two lives of three" {
  with_server(() => {
    deliver(readings([
      "install 200", "lost", "measure 900", "redrill 100", "redrill 100", "measure 400",
    ]))
    expect rows_of("totals").size == 3
    deliver([amendment(1, "withdraw U1 2"), amendment(2, "withdraw U1 5")])
    expect rows_of("totals") == ["S1,1,installed,900,700,2,0,0", "S1,2,redrilled,400,300,2,0,0"]
  })
}

test "a stake whose readings are all withdrawn has a history, but no totals" {
  with_server(() => {
    since = checkpoint()
    deliver(readings(["install 200", "measure 500"]))
    deliver([amendment(1, "withdraw U1 1")])
    expect rows_of("totals") == ["S1,0,not-installed,0,0,0,1,0"]
    deliver([amendment(2, "withdraw U1 2")])
    expect warnings(since) == [
      `warn: rejected transition stake="S1" event="measure" taken_at=2026-06-01T01:00:00.000Z`
        + ` unit="U1" state="not-installed" seq=2`,
    ]
    expect rows_of("totals").is_empty()
    expect status("S1")
      == "state=not-installed life=0 exposed=0 ablation=0 accepted=0 rejected=0 postdated=0"
    expect rows_of("history S1") == [
      "S1,2026-06-01T00:00:00.000Z,U1,1,install,,200,withdrawn,0,not-installed,0",
      "S1,2026-06-01T01:00:00.000Z,U1,2,measure,,500,withdrawn,0,not-installed,0",
    ]
  })
}

test "an amended reading keeps its number, and the last amendment is the one that counts" {
  with_server(() => {
    deliver(a_slip)
    deliver([amendment(1, correction)])
    expect send("reading U1 2 2026-06-01T01:00:00Z S1 extend 10000 1900")
      == "ack unit=U1 highest=3 seq=2"
    expect send("reading U1 2 2026-06-01T01:00:00Z S1 extend 1000 1900")
      == "conflict unit=U1 highest=3 seq=2"
    expect rows_of("totals") == ["S1,1,extended,2500,1300,3,0,0"]

    deliver([amendment(2, "withdraw U1 2")])
    expect rows_of("totals") == ["S1,1,installed,2500,2300,2,0,0"]
    deliver([amendment(3, "restore U1 2")])
    expect_restored_slip()
    deliver([amendment(1, correction), amendment(2, "withdraw U1 2")])
    expect_restored_slip()
    kill()
    start([])
    expect_restored_slip()
    expect status("S1")
      == "state=extended life=1 exposed=2500 ablation=-7700 accepted=3 rejected=0 postdated=0"
  })
}

test "the reports are the same if readings and amendments arrive in reverse" {
  with_server(() => {
    for at, action in reverse [correction, "withdraw U1 2", "restore U1 2"] {
      deliver([amendment(at + 1, action)])
    }

    deliver(a_slip.reversed())
    expect_restored_slip()
  })
}

test "the reports are the same however relays that send at once take turns" {
  with_server(() => {
    deliver([reading(1, "install 200"), reading(3, "measure 2500"), amendment(1, correction)])
    datagrams = [
      "reading U1 2 2026-06-01T01:00:00Z S1 extend 10000 1900",
      "reading B 2 2026-07-01T01:00:00Z S1 withdraw U1 2",
      "reading B 3 2026-07-01T02:00:00Z S1 restore U1 2",
    ]
    for i in 0..3 { udp_connect_to("relay-{i}", 8090) }
    replies = simulate(only: [], () => tasks.map_index(3, i => send(datagrams[i], "relay-{i}")))
    expect replies.all(reply => reply.starts_with("ack"))
    expect_restored_slip()
  })
}

test "an amendment from a fast clock counts at once, and only yields to one that's dated later" {
  with_server(() => {
    deliver([reading(1, "install 200"), "reading U1 2 2096-06-01T01:00:00Z S1 measure 500"])
    since = checkpoint()
    deliver([
      "reading B 1 2096-07-01T00:00:00Z S1 withdraw U1 2",
      amendment(2, "restore U1 2"),
      reading(3, "measure 500"),
    ])
    expect rows_of("totals") == ["S1,1,installed,500,300,2,0,0"]
    expect rows_of("amendments") == [
      "S1,2026-07-01T01:00:00.000Z,B,2,restore,U1,2,,,,superseded",
      "S1,2096-07-01T00:00:00.000Z,B,1,withdraw,U1,2,,,,in-force",
    ]
    expect rows_of("history")[2..]
      == ["S1,2096-06-01T01:00:00.000Z,U1,2,measure,,500,withdrawn,1,installed,300"]

    deliver(["reading B 3 2096-07-01T00:00:01Z S1 correct U1 2 measure 600"])
    expect rows_of("totals") == ["S1,1,installed,500,300,2,0,1"]
    expect rows_of("history")[2..] == [
      "S1,2096-06-01T01:00:00.000Z,U1,2,measure,,500,corrected,1,installed,300",
      "S1,2096-06-01T01:00:00.000Z,B,3,measure,,600,postdated,1,installed,300",
    ]
    expect warnings(since).is_empty()
  })
}

test "a corrected reading keeps its place in a tie, whichever unit corrects it" {
  with_server(() => {
    deliver([
      entry("C", 1, 1, "S1 install 200"),
      entry("C", 2, 2, "S1 measure 300"),
      entry("D", 1, 2, "S1 measure 400"),
      entry("A", 1, 3, "S1 correct D 1 measure 450"),
      entry("E", 1, 3, "S1 correct C 2 measure 350"),
    ])
    expect rows_of("totals") == ["S1,1,installed,450,250,3,0,0"]
  })
}
