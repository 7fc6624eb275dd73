// The folder that a server's log is in. It's held open, since its name may come to mean another.
import io
import server/config

// This stands for the log, which never replaces it.
const log_file = "readings.0"

pub type Home { folder: io.Folder, log: io.Stat }

// Returns none if the folder has no log.
pub fn log_in(folder: Path) -> io.Stat? {
  claim never uses files except [files.read]

  io.stat_no_follow("{folder}/{log_file}") catch e { fail e.error() }
}

// Call it once the log is open. That can take a while, so it checks that the log is still the one
// that `log_in` found beforehand, if there was one.
pub fn Home.open(path: Path, found: io.Stat?) -> Home {
  claim never uses files except [files.read, io.Folder.open_to_edit]

  folder = io.Folder.open_to_edit(path)
  if folder.stat(log_file) is some(log) and log.is_same_file(found else log) {
    return Home { folder, log }
  }

  fail config.exit_error(1, "the log in {path.display()} was moved as the server started")
}

pub fn Home.has_log(self) -> Bool {
  claim never uses files except [files.read]

  @folder.stat(log_file) is some(log) and log.is_same_file(@log)
}

// A crash or a failure leaves either the old file or the new one.
pub fn Home.save(self, name: Str, contents: [u8]) {
  claim never uses files except [io.Folder.save]

  @folder.save(name, contents)
}
