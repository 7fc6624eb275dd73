import sim
import system { FakeDisk }
import server/wal

with Fs, Disk, FileInfo, FileControl = FakeDisk.new()

test "any records that server/wal writes are read back as they were" (drawn: List<List<u8>>) {
  every_byte = List.filled_by(256, byte => u8(byte))
  written = [every_byte] + drawn.filter(record => not record.is_empty())
  var log = wal.open_blocking("season", "log", _ => true)
  for record in written { log.append(record) }

  expect records("season", "log") == written
}

test "whatever crashes and disk faults a log has been through, no line seems to be missing" {
  simulate(() => sim.with_crashes(() => {
    var log = wal.open_blocking("season", "log", _ => true) catch _ { return }
    for record in ["a", "bb", "ccc"] {
      log.append(record) catch _ { _ = log.repair() }
    }
  }))

  Disk.restart(Sim.below(9))  // The power fails, and some or all of what wasn't synced is lost.
  var written = List<List<u8>>()
  var log = wal.open_blocking("season", "log", record => {
    written.push(record)
    true
  })

  log.append("last")
  expect records("season", "log") == written + ["last"]
}
