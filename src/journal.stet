// The log on disk. It holds every reading and amendment for good, since all else is worked out from
// them, so it never takes a checkpoint. recovery.stet opens it and reads it back.
import bytes
import logging
import tasks
import server/wal
import ./entry { Entry }

pub const log_name = "readings"
const repair_interval = 1s

pub port Journal {
  // Returns `:stored` once the entry would outlast a power cut.
  append(entry: Entry) keeps -> stored | refused

  // Whether a restart would find just the entries that were replayed or stored. That's in doubt
  // after some disk failures, until a `repair` succeeds.
  is_sound() readonly -> Bool

  repair() keeps
}

pub shared type DiskJournal { log: wal.BlockingLog }

pub fn DiskJournal.new(take log: wal.BlockingLog) -> DiskJournal { DiskJournal { log } }

pub DiskJournal is Journal {
  fn append(edit self, entry: Entry) -> Journal.append {
    claim if result is :stored {
      wal.BlockingLog.append(record: bytes.encode(entry.record())) returned _
    } else {
      wal.BlockingLog.append failed _
    }

    claim wal.BlockingLog.append.calls.size <= 1

    @log.append(bytes.encode(entry.record())) catch e {
      logging.error("couldn't store a reading", [("reason", "{e}")])
      return :refused
    }

    :stored
  }

  fn is_sound(self) -> Bool {
    claim last wal.BlockingLog.is_ok returned is_ok and result == is_ok

    @log.is_ok()
  }

  fn repair(edit self) { _ = @log.repair() }
}

// Runs until it's canceled.
pub fn keep_repairing() {
  while tasks.sleep(repair_interval) is :woke { Journal.repair() }
}
