// Reads the log back into a season, for the server or for a report. A log is one of these:
//
// - Whole, if nothing is wrong with it.
// - Short, if all that's wrong is that it has fewer entries than its last clean stop noted, or that
//   the note is garbled. A report prints what's left, and the server refuses it.
// - Damaged, if server/wal refuses it for more than a lost end, or it has a record that isn't an
//   entry, or it would be short but has a number twice. Nothing goes on from it.
import backoff
import bytes
import error
import server/config
import server/wal
import ./entry { Entry, Record }
import ./journal { DiskJournal, log_name }
import ./last_stop { Home, LastStop }
import ./remnant
import ./season { Season }

pub const damage_exit_code: u8 = 4

// A log that's whole or short.
pub data Loaded { season: Season, last_stop: LastStop }

// Returns what to tell the user if the log is short, and none if it's whole.
pub fn Loaded.alarm(self) -> LogLine? { @last_stop.alarm(@season.count()) }

// What has been read of a log so far.
type Replay { season: Season = Season.new(), records: Int = 0 }

// Returns false if the record isn't an entry, and then the log is damaged.
fn Replay.add(edit self, record: [u8]) -> Bool {
  // No record is passed over in silence, and none that `append` wrote is refused or altered.
  claim result == (bytes.try_decode<Record>(record) is not none)
  claim every stored: Entry {
    if bytes.spells(record, stored.record()) {
      result and @season.entry(stored.id()) == ((old @season).entry(stored.id()) else stored)
    }
  }

  claim every id, earlier in (old @season).readings { @season.readings.get(id) == earlier }
  claim every id, earlier in (old @season).amendments { @season.amendments.get(id) == earlier }

  decoded = bytes.try_decode<Record>(record) else return false
  @season.add(decoded.entry())
  @records += 1
  true
}

pub proof fn an_entry_is_replayed_as_it_was_stored(entry: Entry) {
  claim bytes.try_decode<Record>(bytes.encode(entry.record()))?.entry() == entry
}

// Every replay ends here, and fails if what it read is damaged.
fn Replay.finish(take self, stop: LastStop) -> Loaded {
  has_a_number_twice = @records > @season.count()
  loaded = Loaded { season: take @season, last_stop: stop }

  // The server never stores a number twice. So a short log that has one twice hasn't just lost its
  // end, and that record may be in another's place, which server/wal doesn't notice.
  if has_a_number_twice and loaded.alarm() is not none {
    fail config.exit_error(
      damage_exit_code,
      "the log is damaged. It has a reading twice, and lacks another",
    )
  }

  loaded
}

// Opens the log in `folder` for the server, and makes it if it's missing. Fails unless it's whole.
pub fn open(folder: Path) -> (Season, DiskJournal, Home) {
  // The server never goes on from a short log, so new entries can't make up for lost ones.
  claim if succeeds {
    last last_stop.read(folder) returned stop and stop.alarm(result.0.size()) is none
  }

  (found, stop) = (last_stop.find_log(folder), last_stop.read(folder)) catch e {
    // A folder that this user may not open is a bad option, as it is to server/wal.
    fail if e.cause is :denied { config.exit_error(2, e.detail()) } else { e }
  }

  // Opening the log may rewrite it, so a short one has to be refused before that.
  if stop is not :unknown and count_records(folder) is some(count) { refuse_if_short(stop, count) }
  var replay = Replay {}
  log = wal.open_blocking(folder, log_name, record => replay.add(record))
  season = replay.finish(stop).season
  refuse_if_short(stop, season.count())
  (season, DiskJournal.new(log), Home.open(folder, found))
}

fn refuse_if_short(stop: LastStop, entries: Int) {
  if stop.alarm(entries) is some(alarm) { fail config.exit_error(damage_exit_code, alarm) }
}

// Returns none if the log has other damage than a lost end, which is for opening it to report.
fn count_records(folder: Path) -> Int? {
  var count = 0
  wal.read(folder, log_name, _ => {
    count += 1
    true
  }) catch error.Error { cause: :damaged | :missing, .. } {
    return remnant.records(folder, log_name)?.size
  }

  count
}

// Reads the log in `folder` for a report, without changing it, even while a server has it open.
// Fails if it's damaged.
pub fn load(folder: Path) -> Loaded {
  claim never uses files except [files.read]

  // The log is busy if a server changed what was being read, as it may when it starts or stops.
  backoff.retry(
    () => read_once(folder),
    should_retry: e => e.cause is :busy,
  ) catch error.Error { cause: :missing, .. } {
    fail config.exit_error(
      1,
      "there's no log of readings in {folder.display()}. A log needs both readings.0 and readings.1",
    )
  }
}

fn read_once(folder: Path) -> Loaded {
  // The note comes first. A server that stopped in between could note entries that came after the
  // log was read.
  claim before wal.read(_, _, _) { last_stop.read(folder) returned _ }
  claim last_stop.read.calls.size <= 1
  claim if succeeds {
    last last_stop.read(folder) returned noted and result.last_stop == noted
  }

  stop = last_stop.read(folder)
  var replay = Replay {}
  wal.read(folder, log_name, record => replay.add(record)) catch e {
    if e.cause is not :damaged { fail e }
    return salvage(folder, stop) else fail e
  }

  replay.finish(stop)
}

// Returns what's left of a log that server/wal refuses, or none unless it's only short.
fn salvage(folder: Path, stop: LastStop) -> Loaded? {
  // A damaged log never passes for a whole one.
  claim if succeeds and result is some(left) {
    left.last_stop == stop and stop.alarm(left.season.size()) is not none
  }

  var replay = Replay {}
  for record in try remnant.records(folder, log_name) {
    if not replay.add(record) { return none }
  }

  left = replay.finish(stop)
  if left.alarm() is none { none } else { left }
}
