// A note of how many entries the log had at the server's last clean stop. The log alone can't show
// that it has lost its end, since that looks like a torn write. It only ever grows at its end, so
// one that has fewer entries than the note has lost some.
import io
import logging
import tasks
import server/config
import ./journal { Journal, log_name }
import ./season { CurrentSeason }

// The name readings.end is taken, since server/wal reads a file of that name.
const file_name: Text = "{log_name}.count"

// This file stands for the log, which never replaces it.
const log_file: Text = "{log_name}.0"

const time_to_write = 10s

// `unknown` means that there's no note, as before a folder's first clean stop.
pub type LastStop = unknown | had(entries: Int) | garbled

// Returns what's wrong, if anything, with a log that now has this many entries. To users,
// they're all readings.
pub fn LastStop.alarm(self, entries: Int) -> LogLine? {
  claim (result is none) == (self is :unknown or (self is :had(noted) and noted <= entries))

  match self {
    :had(noted) if entries < noted => "the log has lost its end. It had {noted} readings at its last clean stop, and has {entries} now"
    :garbled =>
      "readings.count is damaged, so the log may have lost its end. It has {entries} readings"
    :had(_) | :unknown => none
  }
}

pub fn read(folder: Path) -> LastStop {
  claim never uses files except [files.read]

  parse(io.read("{folder}/{file_name}") catch e {
    if e.reason is :missing { return :unknown }
    fail e.error()
  })
}

// Without its newline, a note that was cut short would pass for a smaller count.
fn parse(note: [u8]) -> LastStop {
  claim result is not :unknown

  if note.strip_suffix("\n")?.parse_digits(10) is some(count) { :had(count) } else { :garbled }
}

// The folder that a server's log is in, and so where its note goes. It's held open, since its name
// may come to mean another.
pub type Home { folder: io.Folder, log: io.Stat }

// Returns none if the folder has no log.
pub fn find_log(folder: Path) -> io.Stat? {
  claim never uses files except [files.read]

  io.stat_no_follow("{folder}/{log_file}") catch e { fail e.error() }
}

// Call it once the log is open. That can take a while, so it checks that the log is still the one
// that `find_log` found beforehand, if there was one.
pub fn Home.open(path: Path, found: io.Stat?) -> Home {
  claim never uses files except [files.read, io.Folder.open_to_edit]

  folder = io.Folder.open_to_edit(path)
  if folder.stat(log_file) is some(log) and log.is_same_file(found else log) {
    return Home { folder, log }
  }

  fail config.exit_error(1, "the log in {path.display()} was moved as the server started")
}

fn Home.has_log(self) -> Bool {
  claim never uses files except [files.read]

  @folder.stat(log_file) is some(log) and log.is_same_file(@log)
}

// A crash or a failure leaves either the old note or the new one.
fn Home.save(self, entries: Int) {
  claim never uses files except [io.Folder.save]
  claim before io.Folder.save(_, name, _) { name == file_name }

  @folder.save(file_name, "{entries}\n")
}

// Notes how many entries the log has, as the server stops cleanly. If it can't, it warns.
pub fn write(home: Home) {
  // While the log is in doubt, a power cut could still take a replayed entry out of it.
  claim before Home.save(_, noted) {
    last Journal.is_sound returned true
      and last CurrentSeason.count returned count
      and noted == count
  }

  // The count is never put beside another log, or in a folder that this one has left.
  claim before Home.save(place, _) { last Home.has_log(place) returned true }

  Journal.repair()
  if not Journal.is_sound() { return warn_of_no_note("the log is in doubt") }
  tasks.limit_waits(time_to_write, () => {
    if not home.has_log() { return warn_of_no_note("the log has left its folder") }
    home.save(CurrentSeason.count())
  }) catch e {
    warn_of_no_note("{e}")
  }
}

fn warn_of_no_note(reason: LogLine) {
  logging.warn("couldn't note the count of readings, so a loss of the latest may go unnoticed", [
    ("reason", reason),
  ])
}
