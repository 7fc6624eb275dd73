// These tests run the real main on a simulated network, disk and clock.
import server/scenarios { checkpoint, send_sigterm, udp_connect_to, write_bytes }

with scenarios

fn with_server(scenario: fn()) {
  scenarios.run(main, settings: ["serve", "--listen", "127.0.0.1:8090"], () => {
    udp_connect_to("relay", 8090)
    scenario()
  })
}

// Sends a datagram, and returns the reply without its newline, or "" if none comes.
fn send(datagram: [u8], relay: Str = "relay") -> Text {
  write_bytes(relay, datagram, 1s).bytes().utf8_lossy().trim_suffix("\n")
}

// Sends a reading that was taken on this day of February 2027.
fn report(unit: Str, number: Int, day: Int, what: Str, relay: Str = "relay") -> Text {
  send("reading {unit} {number} 2027-02-{day.zero_pad(2)}T12:00:00Z {what}\n", relay)
}

test "each reply has the unit's highest recorded number, and the number that it answers" {
  with_server(() => {
    expect report("U1", 1, 1, "S1 install 200") == "ack unit=U1 highest=1 seq=1"
    expect report("U1", 3, 3, "S1 measure 320") == "ack unit=U1 highest=3 seq=3"
    expect report("U1", 2, 2, "S1 measure 260") == "ack unit=U1 highest=3 seq=2"
    expect report("U2", 0, 4, "S1 measure 380") == "ack unit=U2 highest=0 seq=0"
  })
}

test "a copy is acknowledged again, and a different reading under its number isn't" {
  with_server(() => {
    for _ in 0..2 {
      expect report("U1", 1, 1, "S1 install 200") == "ack unit=U1 highest=1 seq=1"
      expect report("U1", 1, 1, "S1 install 999") == "conflict unit=U1 highest=1 seq=1"
    }
  })
}

test "a malformed reading doesn't use up its number" {
  with_server(() => {
    expect report("U1", 1, 1, "S1 install -5") == "error malformed"
    expect report("U1", 1, 1, "S1 install 5") == "ack unit=U1 highest=1 seq=1"
  })
}

test "a datagram that isn't a request gets no reply" {
  with_server(() => {
    expect send("ack unit=U1 highest=1 seq=1\n") == ""
    expect send("error malformed\n") == ""
    expect send([0xff, 0]) == ""
  })
}

test "a shutdown is prompt" {
  with_server(() => {
    since = checkpoint()
    send_sigterm()
    expect since.exit_codes() == [0] and checkpoint().at - since.at < 1000
  })
}
