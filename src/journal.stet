// The log on disk. It holds every reading and amendment for good, since all else is worked out from
// them, so it never takes a checkpoint. recovery.stet opens it and reads it back.
import bytes
import logging
import tasks
import server/wal
import ./entry { Entry }
import ./home { Home }
import ./last_stop
import ./season { CurrentSeason }

pub const log_name = "readings"
const repair_interval = 1s
const time_to_note_a_stop = 10s

pub port Journal {
  // Returns `:stored` once the entry would outlast a power cut.
  append(entry: Entry) keeps -> stored | refused

  // Whether a restart would find just the entries that were replayed or stored. That's in doubt
  // after some disk failures, until a `repair` succeeds.
  is_sound() readonly -> Bool

  repair() keeps
}

pub shared type DiskJournal { log: wal.BlockingLog }

pub fn DiskJournal.new(take log: wal.BlockingLog) -> DiskJournal { DiskJournal { log } }

pub DiskJournal is Journal {
  fn append(edit self, entry: Entry) -> Journal.append {
    claim if result is :stored {
      wal.BlockingLog.append(record: bytes.encode(entry.record())) returned _
    } else {
      wal.BlockingLog.append failed _
    }

    claim wal.BlockingLog.append.calls.size <= 1

    @log.append(bytes.encode(entry.record())) catch e {
      logging.error("couldn't store a reading", [("reason", "{e}")])
      return :refused
    }

    :stored
  }

  fn is_sound(self) -> Bool {
    claim last wal.BlockingLog.is_ok returned is_ok and result == is_ok

    @log.is_ok()
  }

  fn repair(edit self) { _ = @log.repair() }
}

// Notes how many entries the log has, so that a later loss is noticed. If it can't, it warns.
pub fn note_clean_stop(log_home: Home) {
  // While the log is in doubt, a power cut could still take a replayed reading out of it.
  claim before last_stop.save(_, noted) {
    last Journal.is_sound returned true
      and last CurrentSeason.count returned count
      and noted == count
  }

  // The count is never put beside another log, or in a folder that this one has left.
  claim before last_stop.save(place, _) { last Home.has_log(place) returned true }

  Journal.repair()
  if not Journal.is_sound() { return warn_of_no_note("the log is in doubt") }
  tasks.limit_waits(time_to_note_a_stop, () => {
    if not log_home.has_log() { return warn_of_no_note("the log has left its folder") }
    last_stop.save(log_home, CurrentSeason.count())
  }) catch e {
    warn_of_no_note("{e}")
  }
}

fn warn_of_no_note(reason: LogLine) {
  logging.warn("couldn't note the count of readings, so a loss of the latest may go unnoticed", [
    ("reason", reason),
  ])
}

// Runs until it's canceled.
pub fn keep_repairing() {
  while tasks.sleep(repair_interval) is :woke { Journal.repair() }
}
