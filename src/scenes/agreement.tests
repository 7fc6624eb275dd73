// The whole program, against the plain model in model.tests.
import random
import runtime
import server/scenarios { checkpoint, move_clock, power_loss, start }
import ./helpers { rows_of, send, status, warnings, with_server }
import ./model { Amends, Model, Sent }

with scenarios

// With so few names, numbers and times, readings often tie, conflict or rule each other out.
fn random_reading(edit rng: random.Rng, today: Moment) -> Sent {
  kinds = ["install", "measure", "measure", "extend", "melted-out", "lost", "redrill", "redrill"]
  Sent {
    unit: ["U2", "U10"][rng.below(2)],
    number: rng.below(30),
    taken_at: today + 24h * (rng.below(9) - 6) + 12h,
    stake: ["S2", "S2", "S2", "S10", "S3"][rng.below(5)],
    kind: kinds[rng.below(8)],
    section: rng.below(1000),
    exposed: rng.below(3000),
  }
}

// Its target is one of `traffic`, and most often has the same stake.
fn random_amendment(edit rng: random.Rng, today: Moment, traffic: [Sent]) -> Sent {
  sent = random_reading(edit rng, today)
  target = traffic[rng.below(if rng.below(2) == 0 { 4 } else { traffic.size })]
  action = ["withdraw", "correct", "correct", "restore"][rng.below(4)]
  Sent {
    ..sent,
    number: sent.number + 20,
    stake: if rng.below(6) == 0 { sent.stake } else { target.stake },
    amends: Amends { action, unit: target.unit, number: target.number },
  }
}

fn station_time() -> Moment { Moment.from_ms(checkpoint().at) }

test "the replies, warnings and reports agree with a plain model" (seed: u64) {
  with_server(() => {
    today = station_time()
    since = checkpoint()
    var rng = random.new(seed), model = Model {}, traffic = List<Sent>()
    for _ in 0..24 { traffic.push(random_reading(edit rng, today)) }
    traffic.push(Sent { ..traffic[0], number: 30, taken_at: today - 24h * 7, kind: "install" })
    for _ in 0..rng.below(20) { traffic.push(random_amendment(edit rng, today, traffic)) }
    traffic.extend(copy traffic[..8] + traffic.last_items(3))
    rng.shuffle(edit traffic)
    for sent in traffic {
      match rng.below(16) {
        0 => {
          power_loss()
          start([])
        }
        1 => move_clock(24h)
        2 => move_clock(-24h)
        else => {}
      }

      has_room = rng.below(8) > 0
      runtime.simulate_memory_shortage(not has_room)
      expect send(sent.datagram()) == model.receive(sent, station_time(), has_room)
      runtime.simulate_memory_shortage(false)
      expect status(sent.stake) == model.status(sent.stake, station_time())
    }

    expect warnings(since) == model.warnings
    expect rows_of("totals", stderr: model.lacks()) == model.totals(station_time())
    expect rows_of("history") == model.history(station_time())
    expect rows_of("amendments") == model.amendments()
    for _ in 0..4 {
      from = today + 12h * (rng.below(16) - 14)
      to = from + 12h * rng.below(20)
      expect rows_of("melt --from {from} --to {to}", stderr: model.lacks())
        == model.melt(from, to, station_time())
    }
  })
}
