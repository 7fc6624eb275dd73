// What the server replies to a reading, a copy, a conflict and a malformed datagram.
import tasks
import server/scenarios { udp_connect_to }
import ./helpers { deliver, entry, send, with_server }

with scenarios

test "each reply has the unit's highest recorded number, and the number that it answers" {
  with_server(() => {
    expect send(entry("U1", 1, 1, "S1 install 200")) == "ack unit=U1 highest=1 seq=1"
    expect send(entry("U1", 3, 3, "S1 measure 320")) == "ack unit=U1 highest=3 seq=3"
    expect send(entry("U1", 2, 2, "S1 measure 260")) == "ack unit=U1 highest=3 seq=2"
    expect send(entry("U2", 0, 4, "S1 measure 380")) == "ack unit=U2 highest=0 seq=0"
  })
}

test "a copy is acknowledged again, and a different reading under its number isn't" {
  with_server(() => {
    for _ in 0..2 {
      expect send(entry("U1", 1, 1, "S1 install 200")) == "ack unit=U1 highest=1 seq=1"
      expect send(entry("U1", 1, 1, "S1 install 999")) == "conflict unit=U1 highest=1 seq=1"
    }
  })
}

test "a conflict's reply has the unit's highest number too" {
  with_server(() => {
    for number in [1, 5] { deliver([entry("U1", number, number, "S1 install 200")]) }
    deliver([entry("U2", 9, 1, "S2 install 200")])
    expect send(entry("U1", 1, 1, "S1 install 999")) == "conflict unit=U1 highest=5 seq=1"
  })
}

test "a malformed reading doesn't use up its number" {
  with_server(() => {
    expect send(entry("U1", 1, 1, "S1 install -5")) == "error malformed unit=U1 highest=none seq=1"
    expect send(entry("U1", 1, 1, "S1 install 5")) == "ack unit=U1 highest=1 seq=1"
  })
}

test "a malformed reading's reply says which one it was, and has the unit's highest number" {
  with_server(() => {
    deliver([entry("U1", 1, 1, "S1 install 200")])
    expect send(entry("U1", 2, 2, "S1 measure 30.5")) == "error malformed unit=U1 highest=1 seq=2"
    expect send("reading U2 4 yesterday S1 lost") == "error malformed unit=U2 highest=none seq=4"
    expect send("reading U1 two yesterday S1 lost") == "error malformed"
  })
}

test "a datagram that isn't a request gets no reply" {
  with_server(() => {
    expect send("ack unit=U1 highest=1 seq=1\n") == ""
    expect send("error malformed\n") == ""
    expect send([0xff, 0]) == ""
  })
}

test "of different readings that arrive at once under one number, just one is acknowledged" {
  with_server(() => {
    for i in 0..3 { udp_connect_to("relay-{i}", 8090) }
    replies = simulate(
      only: [],
      () => tasks.map_index(3, i => send(entry("U1", 1, 1, "S1 install {i}"), "relay-{i}")),
    )
    conflict = "conflict unit=U1 highest=1 seq=1"
    expect replies.sorted() == ["ack unit=U1 highest=1 seq=1", conflict, conflict]
  })
}
