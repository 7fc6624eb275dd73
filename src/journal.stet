// The log on disk. It holds every reading for good, since all else is worked out from them, so it
// never takes a checkpoint.
import backoff
import bytes
import error
import logging
import tasks
import server/config
import server/wal
import ./reading { Reading }
import ./season { Season }

const log_name = "readings"
const repair_interval = 1s

pub port Journal {
  // Returns `:stored` once the reading would outlast a power cut.
  append(reading: Reading) keeps -> stored | refused

  // Whether a restart would find just the readings that were replayed or stored. That's in doubt
  // after some disk failures, until a `repair` succeeds.
  is_sound() readonly -> Bool

  repair() keeps
}

pub shared type DiskJournal { log: wal.BlockingLog }

pub DiskJournal is Journal {
  fn append(edit self, reading: Reading) -> Journal.append {
    claim if result is :stored {
      wal.BlockingLog.append(record: bytes.encode(reading)) returned _
    } else {
      wal.BlockingLog.append failed _
    }

    claim wal.BlockingLog.append.calls.size <= 1

    @log.append(bytes.encode(reading)) catch e {
      logging.error("couldn't store a reading", [("reason", "{e}")])
      return :refused
    }

    :stored
  }

  fn is_sound(self) -> Bool {
    claim last wal.BlockingLog.is_ok returned is_ok and result == is_ok

    @log.is_ok()
  }

  fn repair(edit self) { _ = @log.repair() }
}

// Opens the log in `folder`, which is made if it's missing, and adds its readings to `season`.
pub fn open(folder: Path, edit season: Season) -> DiskJournal {
  DiskJournal { log: wal.open_blocking(folder, log_name, record => replay(record, edit season)) }
}

// Reads the log in `folder` without changing it, even while a server has it open.
pub fn load(folder: Path) -> Season {
  claim never uses files except [files.read]

  // The log is busy if a server changed what was being read, as it may when it starts or stops.
  backoff.retry(
    () => read_once(folder),
    should_retry: e => e.cause is :busy,
  ) catch error.Error { cause: :missing, .. } {
    fail config.exit_error(
      1,
      "there's no log of readings in {folder.display()}. A log needs both readings.0 and readings.1",
    )
  }
}

fn read_once(folder: Path) -> Season {
  var season = Season.new()
  wal.read(folder, log_name, record => replay(record, edit season))
  season
}

// Returns false if the record isn't a reading, and then the log counts as damaged.
fn replay(record: [u8], edit season: Season) -> Bool {
  // No record is passed over in silence, and none that `append` wrote is refused or altered.
  claim result == (bytes.try_decode<Reading>(record) is not none)
  claim every stored: Reading {
    if bytes.spells(record, stored) {
      result
        and season.readings.get(stored.id) == ((old season).readings.get(stored.id) else stored)
    }
  }

  claim every id, earlier in (old season).readings { season.readings.get(id) == earlier }

  season.add(bytes.try_decode<Reading>(record) else return false)
  true
}

pub proof fn a_reading_is_replayed_as_it_was_stored(reading: Reading) {
  claim bytes.try_decode<Reading>(bytes.encode(reading)) == reading
}

// Runs until it's canceled.
pub fn keep_repairing() {
  while tasks.sleep(repair_interval) is :woke { Journal.repair() }
}
