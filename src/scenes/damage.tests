// A log that's damaged anywhere but at its end, which gets no table.
import random
import server/scenarios { checkpoint, main_host, power_loss, send_sigterm, start, write_file }
import server/wal
import ./helpers {
  Loss, Runs, deliver, entry, files_in, go_through, is_stored, larger_log_file, lengths,
  lose_all_after, lose_end, melt_ever, reading_ends, rows_despite_loss, rows_of, run, serve_again,
  two_stakes, with_server,
}

with scenarios

// Checks that each command refuses the log with this complaint, and neither prints nor changes
// anything.
fn expect_damage(complaint: Str = "is damaged") {
  before = files_in("season")
  for command in ["totals", "history", "amendments", melt_ever, serve_again] {
    printed = run(command)
    expect printed.exit_code == 4 and printed.stdout == ""
    expect printed.stderr.contains(complaint) and not printed.stderr.contains("lost its end")
    expect files_in("season") == before
  }
}

fn append_a_stray_record() {
  main_host().run_function(() => {
    var log = wal.open_blocking("season", "readings", _ => true) catch e { panic("{e}") }
    log.append("not a reading") catch e { panic("{e}") }
    wal.ended(log)
  })
}

// Flips a bit in the log's last mention of a name.
fn corrupt(name: Str) {
  (path, sound) = larger_log_file()
  var log = sound
  at = log.find_last_bytes(name) else panic("the log has that name")
  log[at] ^= 1
  write_file(path, log)
}

// Changes the lines of the file that has the readings. `change` is also told which is U1's reading
// at this position.
fn edit_the_log(position: Int, change: fn(edit List<List<u8>>, Int)) {
  (path, log) = larger_log_file()
  var lines = log.split('\n').map(line => copy line)
  change(edit lines, log[..reading_ends(log)[position]].count(byte => byte == '\n') - 1)
  write_file(path, lines.join("\n"))
}

type Mishap = deleted | deleted_with_blank_line | blanked | dashed_out | moved_to_the_end

fn Mishap.befall(self, edit lines: List<List<u8>>, at: Int) {
  match self {
    :deleted => lines.remove_range(at, at + 1)
    :deleted_with_blank_line => lines.remove_range(at, at + 2)
    :blanked => lines[at].fill('\n')
    :dashed_out => lines[at].fill('-')
    :moved_to_the_end => {
      last = lines.find_last_where(line => line.contains("U1")) else panic("it has readings")
      lines.swap(at, last)
    }
  }
}

const an_extended_stake: List<Text> = [
  entry("U1", 1, 1, "S1 install 200"),
  entry("U1", 2, 2, "S1 measure 900"),
  entry("U1", 3, 3, "S1 extend 1000 1950"),
  entry("U1", 4, 4, "S1 measure 2200"),
  entry("U1", 5, 5, "S1 measure 2500"),
]

test "a record that isn't a reading stops the server and the reports, and isn't skipped" {
  with_server(() => {
    deliver(two_stakes)
    send_sigterm()
    append_a_stray_record()
    expect_damage("can't replay its record 8")
  })
}

test "a flipped bit in the first or the last reading stops the server and the reports" {
  with_server(() => {
    deliver(two_stakes)
    send_sigterm()
    corrupt(each("U2", "U1"))
    expect_damage("the journal is damaged")
  })
}

test "after a power cut, a damaged last reading looks like a torn write, and is dropped and logged" {
  with_server(() => {
    deliver([entry("U1", 1, 1, "S1 install 200"), entry("U2", 1, 2, "S1 measure 260")])
    power_loss()
    corrupt("U2")
    since = checkpoint()
    start([])
    expect since.was_logged("readings.torn")
    expect is_stored("U1", 1) and not is_stored("U2", 1)
  })
}

test "a log that's damaged before its lost end gets no table, as with any other damage" {
  with_server(() => {
    deliver(two_stakes)
    send_sigterm()
    corrupt("U2")
    lose_all_after(4, each(Loss.all))
    expect_damage("the journal is damaged")
  })
}

test "a log that lacks a reading before its last is damaged, and gets no table" {
  with_server(() => {
    deliver(an_extended_stake)
    send_sigterm()
    lines_lost = each(1, 2)  // A blank line follows each reading's.
    edit_the_log(each(2, 0, 1, 3), (edit lines, at) => lines.remove_range(at, at + lines_lost))
    expect_damage()
  })
}

test "a log that's cut off after a reading, or only lacks its last one's line, has lost its end" {
  with_server(() => {
    deliver(an_extended_stake)
    send_sigterm()
    edit_the_log(4, (edit lines, at) => lines.remove_range(at, at + 2))
    expect rows_despite_loss("totals", 5, 4) == ["S1,1,extended,2200,1000,4,0,0"]
    lose_all_after(3, :cut)
    expect rows_despite_loss("totals", 5, 3) == ["S1,1,extended,1950,750,3,0,0"]
  })
}

test "whichever reading a log lacks in its middle, it gets no table, even if its end is lost too" (
  runs: Runs,
  mishap: Mishap,
  loss: Loss?,
  seed: u64,
) {
  with_server(() => {
    _ = go_through(runs)
    sent = rows_of("history").size + 2
    start([])
    deliver(lengths(sent - 1, sent))
    send_sigterm()

    var rng = random.new(seed)
    edit_the_log(rng.below(sent - 2), (edit lines, at) => mishap.befall(edit lines, at))
    if loss is some(kind) {
      ends = reading_ends(larger_log_file().1)
      lose_end(kind, ends[ends.size - 1] - 1)
    } else if mishap is :moved_to_the_end {
      return  // It lacks nothing.
    }

    expect_damage()
  })
}

test "nor does a log get a table if the reading is gone from the copy that a power cut led to" {
  with_server(() => {
    deliver(lengths(1, 300))
    power_loss()
    start([])
    send_sigterm()
    expect larger_log_file().0 == "season/readings.1"

    mishap = each(Mishap.deleted, Mishap.blanked)
    edit_the_log(each(0, 150, 298), (edit lines, at) => mishap.befall(edit lines, at))
    expect_damage()
  })
}

test "a reading's line that's there twice does no harm, unless it's in place of another" {
  with_server(() => {
    deliver(lengths(1, 9))
    send_sigterm()
    edit_the_log(4, (edit lines, at) => lines.insert(at, lines[at] + "\n"))
    expect rows_of("totals") == ["S1,1,installed,280,80,9,0,0"]

    edit_the_log(6, (edit lines, at) => lines.remove_range(at, at + 2))
    printed = run(each("totals", serve_again))
    expect printed.exit_code == 4 and printed.stdout == "" and printed.stderr.contains("is damaged")
  })
}
