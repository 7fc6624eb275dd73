// The log on disk. It holds every reading and amendment for good, since all else is worked out from
// them, so it never takes a checkpoint.
import backoff
import bytes
import error
import logging
import tasks
import server/config
import server/wal
import ./entry { Entry, Record }
import ./home { Home }
import ./last_stop { LastStop }
import ./remnant
import ./season { CurrentSeason, Season }

const log_name = "readings"
const repair_interval = 1s
const time_to_note_a_stop = 10s

pub const damage_exit_code: u8 = 4

pub port Journal {
  // Returns `:stored` once the entry would outlast a power cut.
  append(entry: Entry) keeps -> stored | refused

  // Whether a restart would find just the entries that were replayed or stored. That's in doubt
  // after some disk failures, until a `repair` succeeds.
  is_sound() readonly -> Bool

  repair() keeps
}

pub shared type DiskJournal { log: wal.BlockingLog }

pub DiskJournal is Journal {
  fn append(edit self, entry: Entry) -> Journal.append {
    claim if result is :stored {
      wal.BlockingLog.append(record: bytes.encode(entry.record())) returned _
    } else {
      wal.BlockingLog.append failed _
    }

    claim wal.BlockingLog.append.calls.size <= 1

    @log.append(bytes.encode(entry.record())) catch e {
      logging.error("couldn't store a reading", [("reason", "{e}")])
      return :refused
    }

    :stored
  }

  fn is_sound(self) -> Bool {
    claim last wal.BlockingLog.is_ok returned is_ok and result == is_ok

    @log.is_ok()
  }

  fn repair(edit self) { _ = @log.repair() }
}

// Opens the log in `folder`, which is made if it's missing, and adds its entries to `season`.
pub fn open(folder: Path, edit season: Season) -> (DiskJournal, Home) {
  // The server never goes on from a short log, so new readings can't make up for lost ones.
  claim if succeeds {
    last last_stop.read(folder) returned stop and stop.alarm(season.size()) is none
  }

  (found, stop) = (home.log_in(folder), last_stop.read(folder)) catch e {
    // A folder that this user may not open is a bad option, as it is to server/wal.
    fail if e.cause is :denied { config.exit_error(2, e.detail()) } else { e }
  }

  // Opening the log may rewrite it, so a short one has to be refused before that.
  if stop is not :unknown and count_records(folder) is some(count) { refuse_if_short(stop, count) }
  var replayed = 0
  log = wal.open_blocking(folder, log_name, record => {
    replayed += 1
    replay(record, edit season)
  })

  refuse_if_overwritten(stop, replayed, season.count())
  refuse_if_short(stop, season.count())
  (DiskJournal { log }, Home.open(folder, found))
}

fn refuse_if_short(stop: LastStop, entries: Int) {
  if stop.alarm(entries) is some(alarm) { fail config.exit_error(damage_exit_code, alarm) }
}

// The server never stores a number twice. So a short log that has one twice hasn't just lost its
// end, and that record may be in another's place, which server/wal doesn't notice.
fn refuse_if_overwritten(stop: LastStop, records: Int, entries: Int) {
  if records > entries and stop.alarm(entries) is not none {
    fail config.exit_error(
      damage_exit_code,
      "the log is damaged. It has a reading twice, and lacks another",
    )
  }
}

// Returns none if the log has other damage than a lost end, which is for opening it to report.
fn count_records(folder: Path) -> Int? {
  var count = 0
  wal.read(folder, log_name, _ => {
    count += 1
    true
  }) catch error.Error { cause: :damaged | :missing, .. } {
    return remnant.records(folder, log_name)?.size
  }

  count
}

pub data Loaded { season: Season, last_stop: LastStop }

// Reads the log in `folder` without changing it, even while a server has it open.
pub fn load(folder: Path) -> Loaded {
  claim never uses files except [files.read]

  // The log is busy if a server changed what was being read, as it may when it starts or stops.
  backoff.retry(
    () => read_once(folder),
    should_retry: e => e.cause is :busy,
  ) catch error.Error { cause: :missing, .. } {
    fail config.exit_error(
      1,
      "there's no log of readings in {folder.display()}. A log needs both readings.0 and readings.1",
    )
  }
}

fn read_once(folder: Path) -> Loaded {
  // The note comes first. A server that stopped in between could note readings that came after the
  // log was read.
  claim before wal.read(_, _, _) { last_stop.read(folder) returned _ }
  claim last_stop.read.calls.size <= 1
  claim if succeeds {
    last last_stop.read(folder) returned noted and result.last_stop == noted
  }

  stop = last_stop.read(folder)
  var season = Season.new(), replayed = 0
  wal.read(folder, log_name, record => {
    replayed += 1
    replay(record, edit season)
  }) catch e {
    if e.cause is not :damaged { fail e }
    return Loaded { season: salvage(folder, stop) else fail e, last_stop: stop }
  }

  refuse_if_overwritten(stop, replayed, season.count())
  Loaded { season, last_stop: stop }
}

// Returns what's left of a log that server/wal refuses, if all that's wrong is that it has lost its
// end.
fn salvage(folder: Path, stop: LastStop) -> Season? {
  // A damaged log never passes for a whole one.
  claim if succeeds and result is some(left) { stop.alarm(left.size()) is not none }

  records = try remnant.records(folder, log_name)
  var season = Season.new()
  for record in records {
    if not replay(record, edit season) { return none }
  }

  refuse_if_overwritten(stop, records.size, season.count())
  if stop.alarm(season.count()) is none { none } else { season }
}

// Returns false if the record is neither a reading nor an amendment, and then the log counts as
// damaged.
fn replay(record: [u8], edit season: Season) -> Bool {
  // No record is passed over in silence, and none that `append` wrote is refused or altered.
  claim result == (bytes.try_decode<Record>(record) is not none)
  claim every stored: Entry {
    if bytes.spells(record, stored.record()) {
      result and season.entry(stored.id()) == ((old season).entry(stored.id()) else stored)
    }
  }

  claim every id, earlier in (old season).readings { season.readings.get(id) == earlier }
  claim every id, earlier in (old season).amendments { season.amendments.get(id) == earlier }

  decoded = bytes.try_decode<Record>(record) else return false
  season.add(decoded.entry())
  true
}

pub proof fn an_entry_is_replayed_as_it_was_stored(entry: Entry) {
  claim bytes.try_decode<Record>(bytes.encode(entry.record()))?.entry() == entry
}

// Notes how many entries the log has, so that a later loss is noticed. If it can't, it warns.
pub fn note_clean_stop(log_home: Home) {
  // While the log is in doubt, a power cut could still take a replayed reading out of it.
  claim before last_stop.save(_, noted) {
    last Journal.is_sound returned true
      and last CurrentSeason.count returned count
      and noted == count
  }

  // The count is never put beside another log, or in a folder that this one has left.
  claim before last_stop.save(place, _) { last Home.has_log(place) returned true }

  Journal.repair()
  if not Journal.is_sound() { return warn_of_no_note("the log is in doubt") }
  tasks.limit_waits(time_to_note_a_stop, () => {
    if not log_home.has_log() { return warn_of_no_note("the log has left its folder") }
    last_stop.save(log_home, CurrentSeason.count())
  }) catch e {
    warn_of_no_note("{e}")
  }
}

fn warn_of_no_note(reason: LogLine) {
  logging.warn("couldn't note the count of readings, so a loss of the latest may go unnoticed", [
    ("reason", reason),
  ])
}

// Runs until it's canceled.
pub fn keep_repairing() {
  while tasks.sleep(repair_interval) is :woke { Journal.repair() }
}
