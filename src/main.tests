// These tests run the real main on a simulated network, disk and clock.
import file_details
import io
import random
import runtime
import tasks
import server/scenarios {
  checkpoint, kill, main_host, move_clock, power_loss, read_file, run_command, send_sigterm,
  set_disk_fault, start, start_command, udp_connect_to, wait, write_file,
}
import server/wal
import ./scenes/helpers {
  FewReadings, Loss, Runs, by_hand, deliver, entry, files_in, four_readings, go_through, is_stored,
  larger_log_file, lengths, lose_all_after, lose_end, melt_ever, reading_ends, rows_despite_loss,
  rows_of, run, send, serve_again, status, two_holes, two_stakes, warnings, with_server,
}
import ./model { Amends, Model, Sent }

with scenarios

test "a shutdown is prompt" {
  with_server(() => {
    since = checkpoint()
    send_sigterm()
    expect since.exit_codes() == [0] and checkpoint().at - since.at < 1000
  })
}

fn append_a_stray_record() {
  main_host().run_function(() => {
    var log = wal.open_blocking("season", "readings", _ => true) catch e { panic("{e}") }
    log.append("not a reading") catch e { panic("{e}") }
    wal.ended(log)
  })
}

test "a record that isn't a reading stops the server and the reports, and isn't skipped" {
  with_server(() => {
    deliver(two_stakes)
    send_sigterm()
    append_a_stray_record()
    expect_damage("can't replay its record 8")
  })
}

// Flips a bit in the log's last mention of a name.
fn corrupt(name: Str) {
  (path, sound) = larger_log_file()
  var log = sound
  at = log.find_last_bytes(name) else panic("the log has that name")
  log[at] ^= 1
  write_file(path, log)
}

test "a flipped bit in the first or the last reading stops the server and the reports" {
  with_server(() => {
    deliver(two_stakes)
    send_sigterm()
    corrupt(each("U2", "U1"))
    expect_damage("the journal is damaged")
  })
}

test "after a power cut, a damaged last reading looks like a torn write, and is dropped and logged" {
  with_server(() => {
    deliver([entry("U1", 1, 1, "S1 install 200"), entry("U2", 1, 2, "S1 measure 260")])
    power_loss()
    corrupt("U2")
    since = checkpoint()
    start([])
    expect since.was_logged("readings.torn")
    expect is_stored("U1", 1) and not is_stored("U2", 1)
  })
}

test "a bad option exits with 2, and a second server on the folder with 3" {
  with_server(() => {
    expect run_command("serve --data other").exit_code == 2
    expect run("serve --listen 127.0.0.1:8091").exit_code == 3
    expect send(entry("U1", 1, 1, "S1 install 200")) == "ack unit=U1 highest=1 seq=1"
  })
}

// With so few names, numbers and times, readings often tie, conflict or rule each other out.
fn random_reading(edit rng: random.Rng, today: Moment) -> Sent {
  kinds = ["install", "measure", "measure", "extend", "melted-out", "lost", "redrill", "redrill"]
  Sent {
    unit: ["U2", "U10"][rng.below(2)],
    number: rng.below(30),
    taken_at: today + 24h * (rng.below(9) - 6) + 12h,
    stake: ["S2", "S2", "S2", "S10", "S3"][rng.below(5)],
    kind: kinds[rng.below(8)],
    section: rng.below(1000),
    exposed: rng.below(3000),
  }
}

// Its target is one of `traffic`, and most often has the same stake.
fn random_amendment(edit rng: random.Rng, today: Moment, traffic: [Sent]) -> Sent {
  sent = random_reading(edit rng, today)
  target = traffic[rng.below(if rng.below(2) == 0 { 4 } else { traffic.size })]
  action = ["withdraw", "correct", "correct", "restore"][rng.below(4)]
  Sent {
    ..sent,
    number: sent.number + 20,
    stake: if rng.below(6) == 0 { sent.stake } else { target.stake },
    amends: Amends { action, unit: target.unit, number: target.number },
  }
}

fn station_time() -> Moment { Moment.from_ms(checkpoint().at) }

test "the replies, warnings and reports agree with a plain model" (seed: u64) {
  with_server(() => {
    today = station_time()
    since = checkpoint()
    var rng = random.new(seed), model = Model {}, traffic = List<Sent>()
    for _ in 0..24 { traffic.push(random_reading(edit rng, today)) }
    traffic.push(Sent { ..traffic[0], number: 30, taken_at: today - 24h * 7, kind: "install" })
    for _ in 0..rng.below(20) { traffic.push(random_amendment(edit rng, today, traffic)) }
    traffic.extend(copy traffic[..8] + traffic.last_items(3))
    rng.shuffle(edit traffic)
    for sent in traffic {
      match rng.below(16) {
        0 => {
          power_loss()
          start([])
        }
        1 => move_clock(24h)
        2 => move_clock(-24h)
        else => {}
      }

      has_room = rng.below(8) > 0
      runtime.simulate_memory_shortage(not has_room)
      expect send(sent.datagram()) == model.receive(sent, station_time(), has_room)
      runtime.simulate_memory_shortage(false)
      expect status(sent.stake) == model.status(sent.stake, station_time())
    }

    expect warnings(since) == model.warnings
    expect rows_of("totals", stderr: model.lacks()) == model.totals(station_time())
    expect rows_of("history") == model.history(station_time())
    expect rows_of("amendments") == model.amendments()
    for _ in 0..4 {
      from = today + 12h * (rng.below(16) - 14)
      to = from + 12h * rng.below(20)
      expect rows_of("melt --from {from} --to {to}", stderr: model.lacks())
        == model.melt(from, to, station_time())
    }
  })
}

const no_note_warning = "warn: couldn't note the count of readings"

test "if the disk fails at a stop, the server warns and stops, and the earlier note still holds" {
  with_server(() => {
    deliver(lengths(1, 2))
    start([])
    deliver(lengths(3, 3))
    since = checkpoint()
    set_disk_fault(each(:full, :error, :slow(1h)))
    send_sigterm()
    expect since.exit_codes() == [0] and since.was_logged(no_note_warning)

    set_disk_fault(:ok)
    power_loss()
    expect rows_of("totals") == ["S1,1,installed,220,20,3,0,0"]
    lose_all_after(1, :cut)
    expect rows_despite_loss("totals", 2, 1) == ["S1,1,installed,200,0,1,0,0"]
  })
}

test "a stop notes nothing while the log is in doubt, unless it can repair it" {
  with_server(() => {
    deliver(lengths(1, 2))
    set_disk_fault(:error)
    expect send(entry("U1", 3, 3, "S1 lost")).starts_with("retry")
    is_mended = each(true, false)
    if is_mended { set_disk_fault(:ok) }
    since = checkpoint()
    send_sigterm()
    expect since.exit_codes() == [0] and since.was_logged("the log is in doubt") == not is_mended
    expect read_file("season/readings.count") == if is_mended { some("2\n") } else { none }
  })
}

test "whatever crashes and disk faults there are around a stop, a sound folder raises no alarm" {
  with_server(() => {
    deliver(lengths(1, 1))
    start([])
    udp_connect_to("unlucky", 8090)
    reply = simulate(() => {
      answered = send(entry("U1", 2, 2, "S1 measure 210"), "unlucky")
      send_sigterm()
      answered
    })

    power_loss()
    _ = rows_of("totals")
    start([])
    expect is_stored("U1", 1)
    if reply.starts_with("ack") { expect is_stored("U1", 2) }
  })
}

test "a report raises no alarm if the server takes a reading and stops while it reads" {
  with_server(() => {
    deliver(lengths(1, 1))
    send_sigterm()

    // `send_sigterm` would end the report too.
    server = start_command("{serve_again} --data season")
    wait(1s)
    (printed, _) = simulate(
      only: [],
      () => tasks.all(
        () => run("totals"),
        () => {
          deliver(lengths(2, 2))
          server.signal(:term)
        },
      ),
    )
    expect printed.exit_code == 0 and printed.stderr == ""
    expect server.wait_for_exit(1s) == 0
  })
}

test "a log that's damaged before its lost end gets no table, as with any other damage" {
  with_server(() => {
    deliver(two_stakes)
    send_sigterm()
    corrupt("U2")
    lose_all_after(4, each(Loss.all))
    expect_damage("the journal is damaged")
  })
}

test "a server that may not use its folder exits with 2, and a report with 1" {
  with_server(() => {
    deliver(two_stakes)
    send_sigterm()
    main_host().edit_disk(disk => {
      disk.denied = ["season", "season/readings.0", "season/readings.1", "season/readings.count"]
    })

    served = run(serve_again)
    expect (served.exit_code, run("totals").exit_code) == (2, 1)
  })
}

test "a stop leaves alone the empty folder that the server's link has been pointed at" {
  with_server(() => {
    kill()
    by_hand(() => {
      io.rename("season", "2026")
      file_details.make_symlink("2026", at: "season")
    })

    start([])
    deliver(two_holes)
    by_hand(() => {
      io.make_folders("2027")
      io.remove("season")
      file_details.make_symlink("2027", at: "season")
    })

    since = checkpoint()
    send_sigterm()
    expect since.exit_codes() == [0] and files_in("2027").is_empty()
    expect read_file("2026/readings.count") == "5\n"
    expect run_command("totals --data 2026").exit_code == 0
    start([])
    expect send(entry("U1", 1, 1, "S1 install 200")) == "ack unit=U1 highest=1 seq=1"
  })
}

// Stops the server with this many readings, and moves its folder to "other".
fn put_a_season_aside(readings: Int) {
  deliver(lengths(1, readings))
  send_sigterm()
  by_hand(() => io.rename("season", "other"))
}

fn swap_the_folders() {
  io.rename("season", "moved")
  io.rename("other", "season")
}

test "a stop leaves alone the season that has taken the place of the server's folder" {
  with_server(() => {
    put_a_season_aside(each(20, 2))
    before = files_in("other")
    start([])
    deliver(two_holes)
    by_hand(swap_the_folders)
    if each(true, false) { _ = send(entry("U1", 6, 1, "S1 measure 1700")) }

    since = checkpoint()
    send_sigterm()
    expect since.exit_codes() == [0] and files_in("season") == before
    expect run("totals").exit_code == 0
  })
}

// What's done to "season" while the server runs. The server's own log always ends up in "moved".
type Upheaval = folder_moved | folder_swapped | folder_copied | log_moved | log_swapped

fn move_the_log(from: Path, to: Path) {
  io.make_folders(to)
  for suffix in 0..=1 {
    io.rename("{from}/readings.{suffix}", "{to}/readings.{suffix}")
  }
}

fn Upheaval.carry_out(self) {
  match self {
    :folder_moved => io.rename("season", "moved")
    :folder_swapped => swap_the_folders()
    :folder_copied => {
      io.rename("season", "moved")
      io.make_folders("season")
      for name in io.list_names("moved") { io.copy_file("moved/{name}", "season/{name}") }
    }
    :log_moved => move_the_log("season", "moved")
    :log_swapped => {
      move_the_log("season", "moved")
      move_the_log("other", "season")
    }
  }
}

fn other_folders() -> List<List<(Text, List<u8>)>?> {
  folders: List<Path> = ["season", "other"]
  folders.map(folder => {
    is_there = main_host().run_function(() => io.exists(folder) catch e { panic("{e}") })
    if is_there { some(files_in(folder)) } else { none }
  })
}

test "whatever is moved, a stop changes no other folder, and notes its count by its log or warns" (
  upheaval: Upheaval,
  theirs: FewReadings,
  ours: FewReadings,
  has_power_cut: Bool,
  has_late_reading: Bool,
) {
  with_server(() => {
    put_a_season_aside(theirs)
    start([])
    deliver(lengths(1, ours))
    if has_power_cut {
      power_loss()
      start([])
    }

    by_hand(() => upheaval.carry_out())
    before = other_folders()
    was_acknowledged =
      has_late_reading and send(entry("U2", 1, 1, "S2 install 200")).starts_with("ack")

    since = checkpoint()
    send_sigterm()
    expect since.exit_codes() == [0] and other_folders() == before
    expect read_file("moved/readings.count")
      == if since.was_logged(no_note_warning) {
        none
      } else {
        some("{ours + Int(was_acknowledged)}\n")
      }
  })
}

test "whenever folders are swapped as a server starts or stops, each keeps its own count" {
  with_server(() => {
    put_a_season_aside(3)
    start([])
    deliver(lengths(1, 2))
    send_sigterm()

    simulate(only: [], () => {
      _ = tasks.all(
        () => {
          server = start_command("{serve_again} --data season")
          wait(1s)
          server.signal(:term)
          _ = server.wait_for_exit(1m)
        },
        () => {
          wait(each(0s, 1s))
          by_hand(() => { expect io.swap("season", "other") })
        },
      )
    })

    expect (read_file("season/readings.count"), read_file("other/readings.count")) == ("3\n", "2\n")
  })
}

test "a server doesn't start if its folder is swapped while it opens the log" {
  with_server(() => {
    put_a_season_aside(3)
    start([])
    deliver(lengths(1, 2))
    send_sigterm()

    set_disk_fault(:stalled("season/readings.count"))
    server = start_command("{serve_again} --data season")
    wait(1s)
    by_hand(swap_the_folders)
    set_disk_fault(:ok)
    expect server.wait_for_exit(1m) == 1 and read_file("season/readings.count") == "3\n"
    expect server.stderr().contains("was moved as the server started")
  })
}

const an_extended_stake: List<Text> = [
  entry("U1", 1, 1, "S1 install 200"),
  entry("U1", 2, 2, "S1 measure 900"),
  entry("U1", 3, 3, "S1 extend 1000 1950"),
  entry("U1", 4, 4, "S1 measure 2200"),
  entry("U1", 5, 5, "S1 measure 2500"),
]

// Changes the lines of the file that has the readings. `change` is also told which is U1's reading
// at this position.
fn edit_the_log(position: Int, change: fn(edit List<List<u8>>, Int)) {
  (path, log) = larger_log_file()
  var lines = log.split('\n').map(line => copy line)
  change(edit lines, log[..reading_ends(log)[position]].count(byte => byte == '\n') - 1)
  write_file(path, lines.join("\n"))
}

// Checks that each command refuses the log with this complaint, and neither prints nor changes
// anything.
fn expect_damage(complaint: Str = "is damaged") {
  before = files_in("season")
  for command in ["totals", "history", "amendments", melt_ever, serve_again] {
    printed = run(command)
    expect printed.exit_code == 4 and printed.stdout == ""
    expect printed.stderr.contains(complaint) and not printed.stderr.contains("lost its end")
    expect files_in("season") == before
  }
}

test "a log that lacks a reading before its last is damaged, and gets no table" {
  with_server(() => {
    deliver(an_extended_stake)
    send_sigterm()
    lines_lost = each(1, 2)  // A blank line follows each reading's.
    edit_the_log(each(2, 0, 1, 3), (edit lines, at) => lines.remove_range(at, at + lines_lost))
    expect_damage()
  })
}

test "a log that's cut off after a reading, or only lacks its last one's line, has lost its end" {
  with_server(() => {
    deliver(an_extended_stake)
    send_sigterm()
    edit_the_log(4, (edit lines, at) => lines.remove_range(at, at + 2))
    expect rows_despite_loss("totals", 5, 4) == ["S1,1,extended,2200,1000,4,0,0"]
    lose_all_after(3, :cut)
    expect rows_despite_loss("totals", 5, 3) == ["S1,1,extended,1950,750,3,0,0"]
  })
}

type Mishap = deleted | deleted_with_blank_line | blanked | dashed_out | moved_to_the_end

fn Mishap.befall(self, edit lines: List<List<u8>>, at: Int) {
  match self {
    :deleted => lines.remove_range(at, at + 1)
    :deleted_with_blank_line => lines.remove_range(at, at + 2)
    :blanked => lines[at].fill('\n')
    :dashed_out => lines[at].fill('-')
    :moved_to_the_end => {
      last = lines.find_last_where(line => line.contains("U1")) else panic("it has readings")
      lines.swap(at, last)
    }
  }
}

test "whichever reading a log lacks in its middle, it gets no table, even if its end is lost too" (
  runs: Runs,
  mishap: Mishap,
  loss: Loss?,
  seed: u64,
) {
  with_server(() => {
    _ = go_through(runs)
    sent = rows_of("history").size + 2
    start([])
    deliver(lengths(sent - 1, sent))
    send_sigterm()

    var rng = random.new(seed)
    edit_the_log(rng.below(sent - 2), (edit lines, at) => mishap.befall(edit lines, at))
    if loss is some(kind) {
      ends = reading_ends(larger_log_file().1)
      lose_end(kind, ends[ends.size - 1] - 1)
    } else if mishap is :moved_to_the_end {
      return  // It lacks nothing.
    }

    expect_damage()
  })
}

test "nor does a log get a table if the reading is gone from the copy that a power cut led to" {
  with_server(() => {
    deliver(lengths(1, 300))
    power_loss()
    start([])
    send_sigterm()
    expect larger_log_file().0 == "season/readings.1"

    mishap = each(Mishap.deleted, Mishap.blanked)
    edit_the_log(each(0, 150, 298), (edit lines, at) => mishap.befall(edit lines, at))
    expect_damage()
  })
}

test "a reading's line that's there twice does no harm, unless it's in place of another" {
  with_server(() => {
    deliver(lengths(1, 9))
    send_sigterm()
    edit_the_log(4, (edit lines, at) => lines.insert(at, lines[at] + "\n"))
    expect rows_of("totals") == ["S1,1,installed,280,80,9,0,0"]

    edit_the_log(6, (edit lines, at) => lines.remove_range(at, at + 2))
    printed = run(each("totals", serve_again))
    expect printed.exit_code == 4 and printed.stdout == "" and printed.stderr.contains("is damaged")
  })
}

test "Ctrl-C is a clean stop, and a closed terminal isn't" {
  with_server(() => {
    kill()
    server = start_command("{serve_again} --data season")
    wait(1s)
    deliver(four_readings)
    if each(true, false) {
      server.signal(:int)
      expect server.wait_for_exit(1s) == 0 and read_file("season/readings.count") == "4\n"
    } else {
      server.signal(:hup)
      expect server.wait_for_exit(1s) == 129 and read_file("season/readings.count") is none
    }

    expect rows_of("totals") == ["S1,1,installed,1650,1150,4,0,0"]
  })
}
