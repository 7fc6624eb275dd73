import system { FakeDisk }
import server/wal

with Fs, Disk, FileInfo, FileControl = FakeDisk.new()

test "any records that server/wal writes are read back as they were" (drawn: List<List<u8>>) {
  every_byte = List.filled_by(256, byte => u8(byte))
  written = [every_byte] + drawn.filter(record => not record.is_empty())
  var log = wal.open_blocking("season", "log", _ => true)
  for record in written { log.append(record) }

  expect records("season", "log") == written
}
