// These tests run the real main on a simulated network, disk and clock.
import random
import runtime
import server/scenarios {
  checkpoint, main_host, move_clock, power_loss, run_command, send_sigterm, start,
}
import ./scenes/helpers {
  deliver, entry, rows_of, run, send, serve_again, status, two_stakes, warnings, with_server,
}
import ./model { Amends, Model, Sent }

with scenarios

test "a bad option exits with 2, and a second server on the folder with 3" {
  with_server(() => {
    expect run_command("serve --data other").exit_code == 2
    expect run("serve --listen 127.0.0.1:8091").exit_code == 3
    expect send(entry("U1", 1, 1, "S1 install 200")) == "ack unit=U1 highest=1 seq=1"
  })
}

// With so few names, numbers and times, readings often tie, conflict or rule each other out.
fn random_reading(edit rng: random.Rng, today: Moment) -> Sent {
  kinds = ["install", "measure", "measure", "extend", "melted-out", "lost", "redrill", "redrill"]
  Sent {
    unit: ["U2", "U10"][rng.below(2)],
    number: rng.below(30),
    taken_at: today + 24h * (rng.below(9) - 6) + 12h,
    stake: ["S2", "S2", "S2", "S10", "S3"][rng.below(5)],
    kind: kinds[rng.below(8)],
    section: rng.below(1000),
    exposed: rng.below(3000),
  }
}

// Its target is one of `traffic`, and most often has the same stake.
fn random_amendment(edit rng: random.Rng, today: Moment, traffic: [Sent]) -> Sent {
  sent = random_reading(edit rng, today)
  target = traffic[rng.below(if rng.below(2) == 0 { 4 } else { traffic.size })]
  action = ["withdraw", "correct", "correct", "restore"][rng.below(4)]
  Sent {
    ..sent,
    number: sent.number + 20,
    stake: if rng.below(6) == 0 { sent.stake } else { target.stake },
    amends: Amends { action, unit: target.unit, number: target.number },
  }
}

fn station_time() -> Moment { Moment.from_ms(checkpoint().at) }

test "the replies, warnings and reports agree with a plain model" (seed: u64) {
  with_server(() => {
    today = station_time()
    since = checkpoint()
    var rng = random.new(seed), model = Model {}, traffic = List<Sent>()
    for _ in 0..24 { traffic.push(random_reading(edit rng, today)) }
    traffic.push(Sent { ..traffic[0], number: 30, taken_at: today - 24h * 7, kind: "install" })
    for _ in 0..rng.below(20) { traffic.push(random_amendment(edit rng, today, traffic)) }
    traffic.extend(copy traffic[..8] + traffic.last_items(3))
    rng.shuffle(edit traffic)
    for sent in traffic {
      match rng.below(16) {
        0 => {
          power_loss()
          start([])
        }
        1 => move_clock(24h)
        2 => move_clock(-24h)
        else => {}
      }

      has_room = rng.below(8) > 0
      runtime.simulate_memory_shortage(not has_room)
      expect send(sent.datagram()) == model.receive(sent, station_time(), has_room)
      runtime.simulate_memory_shortage(false)
      expect status(sent.stake) == model.status(sent.stake, station_time())
    }

    expect warnings(since) == model.warnings
    expect rows_of("totals", stderr: model.lacks()) == model.totals(station_time())
    expect rows_of("history") == model.history(station_time())
    expect rows_of("amendments") == model.amendments()
    for _ in 0..4 {
      from = today + 12h * (rng.below(16) - 14)
      to = from + 12h * rng.below(20)
      expect rows_of("melt --from {from} --to {to}", stderr: model.lacks())
        == model.melt(from, to, station_time())
    }
  })
}

test "a server that may not use its folder exits with 2, and a report with 1" {
  with_server(() => {
    deliver(two_stakes)
    send_sigterm()
    main_host().edit_disk(disk => {
      disk.denied = ["season", "season/readings.0", "season/readings.1", "season/readings.count"]
    })

    served = run(serve_again)
    expect (served.exit_code, run("totals").exit_code) == (2, 1)
  })
}
