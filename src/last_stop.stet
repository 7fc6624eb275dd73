// A note of how many entries the log had at the server's last clean stop. The log alone can't show
// that it has lost its end, since that looks like a torn write. It only ever grows at its end, so
// one that has fewer entries than the note has lost some.
import io
import ./home { Home }

// `unknown` means that there's no note, as before a folder's first clean stop.
pub type LastStop = unknown | had(entries: Int) | garbled

// The name readings.end is taken, since server/wal reads a file of that name.
const file_name = "readings.count"

// Returns what's wrong, if anything, with a log that now has this many entries. To users,
// they're all readings.
pub fn LastStop.alarm(self, entries: Int) -> LogLine? {
  claim (result is none) == (self is :unknown or (self is :had(noted) and noted <= entries))

  match self {
    :had(noted) if entries < noted => "the log has lost its end. It had {noted} readings at its last clean stop, and has {entries} now"
    :garbled =>
      "readings.count is damaged, so the log may have lost its end. It has {entries} readings"
    :had(_) | :unknown => none
  }
}

pub fn read(folder: Path) -> LastStop {
  claim never uses files except [files.read]

  parse(io.read("{folder}/{file_name}") catch e {
    if e.reason is :missing { return :unknown }
    fail e.error()
  })
}

// Without its newline, a note that was cut short would pass for a smaller count.
fn parse(note: [u8]) -> LastStop {
  claim result is not :unknown

  if note.strip_suffix("\n")?.parse_digits(10) is some(count) { :had(count) } else { :garbled }
}

pub fn save(home: Home, entries: Int) {
  claim never uses files except [Home.save]
  claim before Home.save(_, name, _) { name == file_name }

  home.save(file_name, "{entries}\n")
}
