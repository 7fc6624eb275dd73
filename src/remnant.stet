// What's left of a log that has lost its end, where server/wal refuses all of it. It does that if
// the loss reaches a file's first line, or the copy of the log that it makes after a crash.
//
// It has no call that reads such a file, so this module knows the format. The tests in scenes/
// cut real logs, so they'll show if that changes. Each line has a newline before and after it, and
// is one of these, after its checksum:
//
//     #GENERATION LENGTH    the heading of a copy
//     0 RECORD              a record in that copy
//     COUNT                 the copy's end, with its count of records, or a new log's first line
//     POSITION RECORD       a later record, with where in the file the line before it ended
//     =POSITION             a marker, which the next record is written over
import crc
import io

// In a record, a newline or this byte is written as this byte, and then itself with a bit flipped.
const escape: u8 = 0xfb
const escaped_bit: u8 = 0x40

// Returns the records in whichever of the log's two files has more. A missing file has none.
// Returns none if either is damaged anywhere but at its end, as by a line that's missing.
pub fn records(folder: Path, log_name: Str) -> List<List<u8>>? {
  claim never uses files except [files.read]

  first = try records_in(read_or_empty("{folder}/{log_name}.0"))
  second = try records_in(read_or_empty("{folder}/{log_name}.1"))
  if first.size > second.size { first } else { second }
}

fn read_or_empty(path: Path) -> List<u8> {
  io.read(path) catch e {
    if e.reason is :missing { return [] }
    fail e.error()
  }
}

fn records_in(file: [u8]) -> List<List<u8>>? {
  // The loss is in whatever follows the last newline.
  whole_lines = file[..file.find_last('\n') else 0]
  var found = List<List<u8>>(), line_end = 0, previous_end = 0
  for line in whole_lines.split('\n') {
    line_end += line.size + 1

    // The file that isn't in use has a line of dashes.
    if line.all(byte => byte == '-') { continue }
    (checksum, rest) = line.cut(' ')
    checked = try rest
    if checksum != "{crc.crc32c(0, checked)}".bytes { return none }
    (tag, record) = checked.cut(' ')
    if tag.starts_with("#") or tag.starts_with("=") { continue }

    // A checksum only vouches for its own line. It's the numbers that show if one is missing.
    number = try tag.parse_digits(10)
    if record is some(escaped) and not escaped.is_empty() {
      if number != 0 and number != previous_end { return none }
      found.push(unescape(escaped))
    } else if not found.is_empty() and number != found.size {
      return none
    }

    previous_end = line_end
  }

  found
}

fn unescape(escaped: [u8]) -> List<u8> {
  var record = List<u8>(), follows_escape = false
  for byte in escaped {
    if follows_escape {
      record.push(byte ^ escaped_bit)
    } else if byte != escape {
      record.push(byte)
    }

    follows_escape = not follows_escape and byte == escape
  }

  record
}
