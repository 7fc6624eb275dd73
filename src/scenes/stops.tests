// The count that a clean stop notes, whatever has become of the disk or the folder.
import file_details
import io
import tasks
import server/scenarios {
  checkpoint, kill, main_host, power_loss, read_file, run_command, send_sigterm, set_disk_fault,
  start, start_command, udp_connect_to, wait,
}
import ./helpers {
  FewReadings, by_hand, deliver, entry, files_in, four_readings, is_stored, lengths, lose_all_after,
  rows_despite_loss, rows_of, run, send, serve_again, two_holes, with_server,
}

with scenarios

const no_note_warning = "warn: couldn't note the count of readings"

// Stops the server with this many readings, and moves its folder to "other".
fn put_a_season_aside(readings: Int) {
  deliver(lengths(1, readings))
  send_sigterm()
  by_hand(() => io.rename("season", "other"))
}

fn swap_the_folders() {
  io.rename("season", "moved")
  io.rename("other", "season")
}

// What's done to "season" while the server runs. The server's own log always ends up in "moved".
type Upheaval = folder_moved | folder_swapped | folder_copied | log_moved | log_swapped

fn move_the_log(from: Path, to: Path) {
  io.make_folders(to)
  for suffix in 0..=1 {
    io.rename("{from}/readings.{suffix}", "{to}/readings.{suffix}")
  }
}

fn Upheaval.carry_out(self) {
  match self {
    :folder_moved => io.rename("season", "moved")
    :folder_swapped => swap_the_folders()
    :folder_copied => {
      io.rename("season", "moved")
      io.make_folders("season")
      for name in io.list_names("moved") { io.copy_file("moved/{name}", "season/{name}") }
    }
    :log_moved => move_the_log("season", "moved")
    :log_swapped => {
      move_the_log("season", "moved")
      move_the_log("other", "season")
    }
  }
}

fn other_folders() -> List<List<(Text, List<u8>)>?> {
  folders: List<Path> = ["season", "other"]
  folders.map(folder => {
    is_there = main_host().run_function(() => io.exists(folder) catch e { panic("{e}") })
    if is_there { some(files_in(folder)) } else { none }
  })
}

test "a shutdown is prompt" {
  with_server(() => {
    since = checkpoint()
    send_sigterm()
    expect since.exit_codes() == [0] and checkpoint().at - since.at < 1000
  })
}

test "Ctrl-C is a clean stop, and a closed terminal isn't" {
  with_server(() => {
    kill()
    server = start_command("{serve_again} --data season")
    wait(1s)
    deliver(four_readings)
    if each(true, false) {
      server.signal(:int)
      expect server.wait_for_exit(1s) == 0 and read_file("season/readings.count") == "4\n"
    } else {
      server.signal(:hup)
      expect server.wait_for_exit(1s) == 129 and read_file("season/readings.count") is none
    }

    expect rows_of("totals") == ["S1,1,installed,1650,1150,4,0,0"]
  })
}

test "if the disk fails at a stop, the server warns and stops, and the earlier note still holds" {
  with_server(() => {
    deliver(lengths(1, 2))
    start([])
    deliver(lengths(3, 3))
    since = checkpoint()
    set_disk_fault(each(:full, :error, :slow(1h)))
    send_sigterm()
    expect since.exit_codes() == [0] and since.was_logged(no_note_warning)

    set_disk_fault(:ok)
    power_loss()
    expect rows_of("totals") == ["S1,1,installed,220,20,3,0,0"]
    lose_all_after(1, :cut)
    expect rows_despite_loss("totals", 2, 1) == ["S1,1,installed,200,0,1,0,0"]
  })
}

test "a stop notes nothing while the log is in doubt, unless it can repair it" {
  with_server(() => {
    deliver(lengths(1, 2))
    set_disk_fault(:error)
    expect send(entry("U1", 3, 3, "S1 lost")).starts_with("retry")
    is_mended = each(true, false)
    if is_mended { set_disk_fault(:ok) }
    since = checkpoint()
    send_sigterm()
    expect since.exit_codes() == [0] and since.was_logged("the log is in doubt") == not is_mended
    expect read_file("season/readings.count") == if is_mended { some("2\n") } else { none }
  })
}

test "whatever crashes and disk faults there are around a stop, a sound folder raises no alarm" {
  with_server(() => {
    deliver(lengths(1, 1))
    start([])
    udp_connect_to("unlucky", 8090)
    reply = simulate(() => {
      answered = send(entry("U1", 2, 2, "S1 measure 210"), "unlucky")
      send_sigterm()
      answered
    })

    power_loss()
    _ = rows_of("totals")
    start([])
    expect is_stored("U1", 1)
    if reply.starts_with("ack") { expect is_stored("U1", 2) }
  })
}

test "a report raises no alarm if the server takes a reading and stops while it reads" {
  with_server(() => {
    deliver(lengths(1, 1))
    send_sigterm()

    // `send_sigterm` would end the report too.
    server = start_command("{serve_again} --data season")
    wait(1s)
    (printed, _) = simulate(
      only: [],
      () => tasks.all(
        () => run("totals"),
        () => {
          deliver(lengths(2, 2))
          server.signal(:term)
        },
      ),
    )
    expect printed.exit_code == 0 and printed.stderr == ""
    expect server.wait_for_exit(1s) == 0
  })
}

test "a stop leaves alone the empty folder that the server's link has been pointed at" {
  with_server(() => {
    kill()
    by_hand(() => {
      io.rename("season", "2026")
      file_details.make_symlink("2026", at: "season")
    })

    start([])
    deliver(two_holes)
    by_hand(() => {
      io.make_folders("2027")
      io.remove("season")
      file_details.make_symlink("2027", at: "season")
    })

    since = checkpoint()
    send_sigterm()
    expect since.exit_codes() == [0] and files_in("2027").is_empty()
    expect read_file("2026/readings.count") == "5\n"
    expect run_command("totals --data 2026").exit_code == 0
    start([])
    expect send(entry("U1", 1, 1, "S1 install 200")) == "ack unit=U1 highest=1 seq=1"
  })
}

test "a stop leaves alone the season that has taken the place of the server's folder" {
  with_server(() => {
    put_a_season_aside(each(20, 2))
    before = files_in("other")
    start([])
    deliver(two_holes)
    by_hand(swap_the_folders)
    if each(true, false) { _ = send(entry("U1", 6, 1, "S1 measure 1700")) }

    since = checkpoint()
    send_sigterm()
    expect since.exit_codes() == [0] and files_in("season") == before
    expect run("totals").exit_code == 0
  })
}

test "whatever is moved, a stop changes no other folder, and notes its count by its log or warns" (
  upheaval: Upheaval,
  theirs: FewReadings,
  ours: FewReadings,
  has_power_cut: Bool,
  has_late_reading: Bool,
) {
  with_server(() => {
    put_a_season_aside(theirs)
    start([])
    deliver(lengths(1, ours))
    if has_power_cut {
      power_loss()
      start([])
    }

    by_hand(() => upheaval.carry_out())
    before = other_folders()
    was_acknowledged =
      has_late_reading and send(entry("U2", 1, 1, "S2 install 200")).starts_with("ack")

    since = checkpoint()
    send_sigterm()
    expect since.exit_codes() == [0] and other_folders() == before
    expect read_file("moved/readings.count")
      == if since.was_logged(no_note_warning) {
        none
      } else {
        some("{ours + Int(was_acknowledged)}\n")
      }
  })
}

test "whenever folders are swapped as a server starts or stops, each keeps its own count" {
  with_server(() => {
    put_a_season_aside(3)
    start([])
    deliver(lengths(1, 2))
    send_sigterm()

    simulate(only: [], () => {
      _ = tasks.all(
        () => {
          server = start_command("{serve_again} --data season")
          wait(1s)
          server.signal(:term)
          _ = server.wait_for_exit(1m)
        },
        () => {
          wait(each(0s, 1s))
          by_hand(() => { expect io.swap("season", "other") })
        },
      )
    })

    expect (read_file("season/readings.count"), read_file("other/readings.count")) == ("3\n", "2\n")
  })
}

test "a server doesn't start if its folder is swapped while it opens the log" {
  with_server(() => {
    put_a_season_aside(3)
    start([])
    deliver(lengths(1, 2))
    send_sigterm()

    set_disk_fault(:stalled("season/readings.count"))
    server = start_command("{serve_again} --data season")
    wait(1s)
    by_hand(swap_the_folders)
    set_disk_fault(:ok)
    expect server.wait_for_exit(1m) == 1 and read_file("season/readings.count") == "3\n"
    expect server.stderr().contains("was moved as the server started")
  })
}
