// These tests run the real main on a simulated network, disk and clock.
import file_details
import io
import random
import runtime
import tasks
import server/scenarios {
  checkpoint, kill, main_host, move_clock, power_loss, read_file, run_command, send_sigterm,
  set_disk_fault, start, start_command, udp_connect_to, wait,
}
import ./scenes/helpers {
  FewReadings, by_hand, deliver, entry, files_in, four_readings, is_stored, lengths, lose_all_after,
  rows_despite_loss, rows_of, run, send, serve_again, status, two_holes, two_stakes, warnings,
  with_server,
}
import ./model { Amends, Model, Sent }

with scenarios

test "a shutdown is prompt" {
  with_server(() => {
    since = checkpoint()
    send_sigterm()
    expect since.exit_codes() == [0] and checkpoint().at - since.at < 1000
  })
}

test "a bad option exits with 2, and a second server on the folder with 3" {
  with_server(() => {
    expect run_command("serve --data other").exit_code == 2
    expect run("serve --listen 127.0.0.1:8091").exit_code == 3
    expect send(entry("U1", 1, 1, "S1 install 200")) == "ack unit=U1 highest=1 seq=1"
  })
}

// With so few names, numbers and times, readings often tie, conflict or rule each other out.
fn random_reading(edit rng: random.Rng, today: Moment) -> Sent {
  kinds = ["install", "measure", "measure", "extend", "melted-out", "lost", "redrill", "redrill"]
  Sent {
    unit: ["U2", "U10"][rng.below(2)],
    number: rng.below(30),
    taken_at: today + 24h * (rng.below(9) - 6) + 12h,
    stake: ["S2", "S2", "S2", "S10", "S3"][rng.below(5)],
    kind: kinds[rng.below(8)],
    section: rng.below(1000),
    exposed: rng.below(3000),
  }
}

// Its target is one of `traffic`, and most often has the same stake.
fn random_amendment(edit rng: random.Rng, today: Moment, traffic: [Sent]) -> Sent {
  sent = random_reading(edit rng, today)
  target = traffic[rng.below(if rng.below(2) == 0 { 4 } else { traffic.size })]
  action = ["withdraw", "correct", "correct", "restore"][rng.below(4)]
  Sent {
    ..sent,
    number: sent.number + 20,
    stake: if rng.below(6) == 0 { sent.stake } else { target.stake },
    amends: Amends { action, unit: target.unit, number: target.number },
  }
}

fn station_time() -> Moment { Moment.from_ms(checkpoint().at) }

test "the replies, warnings and reports agree with a plain model" (seed: u64) {
  with_server(() => {
    today = station_time()
    since = checkpoint()
    var rng = random.new(seed), model = Model {}, traffic = List<Sent>()
    for _ in 0..24 { traffic.push(random_reading(edit rng, today)) }
    traffic.push(Sent { ..traffic[0], number: 30, taken_at: today - 24h * 7, kind: "install" })
    for _ in 0..rng.below(20) { traffic.push(random_amendment(edit rng, today, traffic)) }
    traffic.extend(copy traffic[..8] + traffic.last_items(3))
    rng.shuffle(edit traffic)
    for sent in traffic {
      match rng.below(16) {
        0 => {
          power_loss()
          start([])
        }
        1 => move_clock(24h)
        2 => move_clock(-24h)
        else => {}
      }

      has_room = rng.below(8) > 0
      runtime.simulate_memory_shortage(not has_room)
      expect send(sent.datagram()) == model.receive(sent, station_time(), has_room)
      runtime.simulate_memory_shortage(false)
      expect status(sent.stake) == model.status(sent.stake, station_time())
    }

    expect warnings(since) == model.warnings
    expect rows_of("totals", stderr: model.lacks()) == model.totals(station_time())
    expect rows_of("history") == model.history(station_time())
    expect rows_of("amendments") == model.amendments()
    for _ in 0..4 {
      from = today + 12h * (rng.below(16) - 14)
      to = from + 12h * rng.below(20)
      expect rows_of("melt --from {from} --to {to}", stderr: model.lacks())
        == model.melt(from, to, station_time())
    }
  })
}

const no_note_warning = "warn: couldn't note the count of readings"

test "if the disk fails at a stop, the server warns and stops, and the earlier note still holds" {
  with_server(() => {
    deliver(lengths(1, 2))
    start([])
    deliver(lengths(3, 3))
    since = checkpoint()
    set_disk_fault(each(:full, :error, :slow(1h)))
    send_sigterm()
    expect since.exit_codes() == [0] and since.was_logged(no_note_warning)

    set_disk_fault(:ok)
    power_loss()
    expect rows_of("totals") == ["S1,1,installed,220,20,3,0,0"]
    lose_all_after(1, :cut)
    expect rows_despite_loss("totals", 2, 1) == ["S1,1,installed,200,0,1,0,0"]
  })
}

test "a stop notes nothing while the log is in doubt, unless it can repair it" {
  with_server(() => {
    deliver(lengths(1, 2))
    set_disk_fault(:error)
    expect send(entry("U1", 3, 3, "S1 lost")).starts_with("retry")
    is_mended = each(true, false)
    if is_mended { set_disk_fault(:ok) }
    since = checkpoint()
    send_sigterm()
    expect since.exit_codes() == [0] and since.was_logged("the log is in doubt") == not is_mended
    expect read_file("season/readings.count") == if is_mended { some("2\n") } else { none }
  })
}

test "whatever crashes and disk faults there are around a stop, a sound folder raises no alarm" {
  with_server(() => {
    deliver(lengths(1, 1))
    start([])
    udp_connect_to("unlucky", 8090)
    reply = simulate(() => {
      answered = send(entry("U1", 2, 2, "S1 measure 210"), "unlucky")
      send_sigterm()
      answered
    })

    power_loss()
    _ = rows_of("totals")
    start([])
    expect is_stored("U1", 1)
    if reply.starts_with("ack") { expect is_stored("U1", 2) }
  })
}

test "a report raises no alarm if the server takes a reading and stops while it reads" {
  with_server(() => {
    deliver(lengths(1, 1))
    send_sigterm()

    // `send_sigterm` would end the report too.
    server = start_command("{serve_again} --data season")
    wait(1s)
    (printed, _) = simulate(
      only: [],
      () => tasks.all(
        () => run("totals"),
        () => {
          deliver(lengths(2, 2))
          server.signal(:term)
        },
      ),
    )
    expect printed.exit_code == 0 and printed.stderr == ""
    expect server.wait_for_exit(1s) == 0
  })
}

test "a server that may not use its folder exits with 2, and a report with 1" {
  with_server(() => {
    deliver(two_stakes)
    send_sigterm()
    main_host().edit_disk(disk => {
      disk.denied = ["season", "season/readings.0", "season/readings.1", "season/readings.count"]
    })

    served = run(serve_again)
    expect (served.exit_code, run("totals").exit_code) == (2, 1)
  })
}

test "a stop leaves alone the empty folder that the server's link has been pointed at" {
  with_server(() => {
    kill()
    by_hand(() => {
      io.rename("season", "2026")
      file_details.make_symlink("2026", at: "season")
    })

    start([])
    deliver(two_holes)
    by_hand(() => {
      io.make_folders("2027")
      io.remove("season")
      file_details.make_symlink("2027", at: "season")
    })

    since = checkpoint()
    send_sigterm()
    expect since.exit_codes() == [0] and files_in("2027").is_empty()
    expect read_file("2026/readings.count") == "5\n"
    expect run_command("totals --data 2026").exit_code == 0
    start([])
    expect send(entry("U1", 1, 1, "S1 install 200")) == "ack unit=U1 highest=1 seq=1"
  })
}

// Stops the server with this many readings, and moves its folder to "other".
fn put_a_season_aside(readings: Int) {
  deliver(lengths(1, readings))
  send_sigterm()
  by_hand(() => io.rename("season", "other"))
}

fn swap_the_folders() {
  io.rename("season", "moved")
  io.rename("other", "season")
}

test "a stop leaves alone the season that has taken the place of the server's folder" {
  with_server(() => {
    put_a_season_aside(each(20, 2))
    before = files_in("other")
    start([])
    deliver(two_holes)
    by_hand(swap_the_folders)
    if each(true, false) { _ = send(entry("U1", 6, 1, "S1 measure 1700")) }

    since = checkpoint()
    send_sigterm()
    expect since.exit_codes() == [0] and files_in("season") == before
    expect run("totals").exit_code == 0
  })
}

// What's done to "season" while the server runs. The server's own log always ends up in "moved".
type Upheaval = folder_moved | folder_swapped | folder_copied | log_moved | log_swapped

fn move_the_log(from: Path, to: Path) {
  io.make_folders(to)
  for suffix in 0..=1 {
    io.rename("{from}/readings.{suffix}", "{to}/readings.{suffix}")
  }
}

fn Upheaval.carry_out(self) {
  match self {
    :folder_moved => io.rename("season", "moved")
    :folder_swapped => swap_the_folders()
    :folder_copied => {
      io.rename("season", "moved")
      io.make_folders("season")
      for name in io.list_names("moved") { io.copy_file("moved/{name}", "season/{name}") }
    }
    :log_moved => move_the_log("season", "moved")
    :log_swapped => {
      move_the_log("season", "moved")
      move_the_log("other", "season")
    }
  }
}

fn other_folders() -> List<List<(Text, List<u8>)>?> {
  folders: List<Path> = ["season", "other"]
  folders.map(folder => {
    is_there = main_host().run_function(() => io.exists(folder) catch e { panic("{e}") })
    if is_there { some(files_in(folder)) } else { none }
  })
}

test "whatever is moved, a stop changes no other folder, and notes its count by its log or warns" (
  upheaval: Upheaval,
  theirs: FewReadings,
  ours: FewReadings,
  has_power_cut: Bool,
  has_late_reading: Bool,
) {
  with_server(() => {
    put_a_season_aside(theirs)
    start([])
    deliver(lengths(1, ours))
    if has_power_cut {
      power_loss()
      start([])
    }

    by_hand(() => upheaval.carry_out())
    before = other_folders()
    was_acknowledged =
      has_late_reading and send(entry("U2", 1, 1, "S2 install 200")).starts_with("ack")

    since = checkpoint()
    send_sigterm()
    expect since.exit_codes() == [0] and other_folders() == before
    expect read_file("moved/readings.count")
      == if since.was_logged(no_note_warning) {
        none
      } else {
        some("{ours + Int(was_acknowledged)}\n")
      }
  })
}

test "whenever folders are swapped as a server starts or stops, each keeps its own count" {
  with_server(() => {
    put_a_season_aside(3)
    start([])
    deliver(lengths(1, 2))
    send_sigterm()

    simulate(only: [], () => {
      _ = tasks.all(
        () => {
          server = start_command("{serve_again} --data season")
          wait(1s)
          server.signal(:term)
          _ = server.wait_for_exit(1m)
        },
        () => {
          wait(each(0s, 1s))
          by_hand(() => { expect io.swap("season", "other") })
        },
      )
    })

    expect (read_file("season/readings.count"), read_file("other/readings.count")) == ("3\n", "2\n")
  })
}

test "a server doesn't start if its folder is swapped while it opens the log" {
  with_server(() => {
    put_a_season_aside(3)
    start([])
    deliver(lengths(1, 2))
    send_sigterm()

    set_disk_fault(:stalled("season/readings.count"))
    server = start_command("{serve_again} --data season")
    wait(1s)
    by_hand(swap_the_folders)
    set_disk_fault(:ok)
    expect server.wait_for_exit(1m) == 1 and read_file("season/readings.count") == "3\n"
    expect server.stderr().contains("was moved as the server started")
  })
}

test "Ctrl-C is a clean stop, and a closed terminal isn't" {
  with_server(() => {
    kill()
    server = start_command("{serve_again} --data season")
    wait(1s)
    deliver(four_readings)
    if each(true, false) {
      server.signal(:int)
      expect server.wait_for_exit(1s) == 0 and read_file("season/readings.count") == "4\n"
    } else {
      server.signal(:hup)
      expect server.wait_for_exit(1s) == 129 and read_file("season/readings.count") is none
    }

    expect rows_of("totals") == ["S1,1,installed,1650,1150,4,0,0"]
  })
}
