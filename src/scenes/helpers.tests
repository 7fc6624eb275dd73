// What the scenes share. A scene is a test that runs the real main on a simulated network, disk and
// clock.
import io
import server/scenarios {
  Checkpoint, CommandResult, kill, main_host, power_loss, read_file_bytes, run_command,
  send_sigterm, start, udp_connect_to, write_bytes, write_file,
}
import ../main

// ---- The server and its relays ----

// Runs a scene with a server on the folder "season", and a relay that's connected to it.
pub fn with_server(scenario: fn()) {
  scenarios.run(
    main.main,
    settings: ["serve", "--listen", "127.0.0.1:8090", "--data", "season"],
    () => {
      udp_connect_to("relay", 8090)
      scenario()
    },
  )
}

// Sends a datagram, and returns the reply without its newline, or "" if none comes.
pub fn send(datagram: [u8], relay: Str = "relay") -> Text {
  write_bytes(relay, datagram, 1s).bytes().utf8_lossy().trim_suffix("\n")
}

// Sends the datagrams in turn, and expects an `ack` for each.
pub fn deliver(datagrams: [Text]) {
  for datagram in datagrams { expect send(datagram).starts_with("ack") }
}

// Returns what the server says of a stake, from its state on.
pub fn status(stake: Str) -> Text { send("status {stake}\n").trim_prefix("stake name={stake} ") }

// Asks by sending another reading under the same number, which only conflicts if one is stored.
pub fn is_stored(unit: Str, number: Int) -> Bool {
  send(entry(unit, number, 28, "Probe lost")).starts_with("conflict")
}

// The server's warnings since then.
pub fn warnings(since: Checkpoint) -> List<Text> {
  since.log_lines().filter(line => line.contains("warn"))
}

// ---- Datagrams ----

// The datagram of a reading or an amendment that's dated on this day of February 2027.
pub fn entry(unit: Str, number: Int, day: Int, what: Str) -> Text {
  "reading {unit} {number} 2027-02-{day.zero_pad(2)}T12:00:00Z {what}\n"
}

const june_first: Moment = Moment.from_seconds(1_780_272_000)  // of 2026
const july_first: Moment = june_first + 24h * 30

// The datagram of U1's reading of S1 with this number. They're taken an hour apart from June 1.
pub fn reading(number: Int, event: Str) -> Text {
  "reading U1 {number} {june_first + 1h * (number - 1)} S1 {event}"
}

// U1's readings of S1 with these events, numbered from 1.
pub fn readings(events: [Str]) -> List<Text> {
  List.filled_by(events.size, at => reading(at + 1, events[at]))
}

// U1's readings of S1 with these numbers. Their lengths go up in tens from 200.
pub fn lengths(first: Int, last: Int) -> List<Text> {
  List.filled_by(last + 1 - first, at => {
    number = first + at
    reading(number, "{if number == 1 { "install" } else { "measure" }} {190 + 10 * number}")
  })
}

// The datagram of B's amendment of S1 with this number. They're made an hour apart from July 1.
pub fn amendment(number: Int, action: Str) -> Text {
  "reading B {number} {july_first + 1h * (number - 1)} S1 {action}"
}

// ---- Sample seasons ----

pub const four_readings: List<Text> = [
  "reading U1 1 2026-07-01T09:00:00Z S1 install 500",
  "reading U1 2 2026-07-10T09:00:00Z S1 measure 1100",
  "reading U1 3 2026-07-20T09:00:00Z S1 measure 1400",
  "reading U1 4 2026-07-30T09:00:00Z S1 measure 1650",
]

// S1 is lost and redrilled, and S2 was never installed. Each has a rejected reading.
pub const two_stakes: List<Text> = [
  entry("U2", 1, 9, "S2 measure 40"),
  entry("U1", 1, 1, "S1 install 200"),
  entry("U1", 3, 3, "S1 lost"),
  entry("U1", 2, 2, "S1 extend 1000 1950"),
  entry("U1", 4, 4, "S1 measure 2000"),
  entry("U1", 5, 5, "S1 redrill 100"),
  entry("U1", 6, 6, "S1 measure 70"),
]

pub const a_summer: List<Text> = [
  "reading U1 1 2026-06-01T09:00:00Z S1 install 200",
  "reading U1 2 2026-07-01T09:00:00Z S1 measure 500",
  "reading U1 3 2026-07-15T09:00:00Z S1 measure 1100",
  "reading U1 4 2026-07-31T09:00:00Z S1 measure 1700",
  "reading U1 5 2026-08-20T09:00:00Z S1 measure 2100",
]

pub const two_holes: List<Text> = [
  "reading U1 1 2026-07-01T09:00:00Z S1 install 500",
  "reading U1 2 2026-07-10T09:00:00Z S1 measure 1100",
  "reading U1 3 2026-07-12T09:00:00Z S1 redrill 100",
  "reading U1 4 2026-07-20T09:00:00Z S1 extend 1000 1400",
  "reading U1 5 2026-07-30T09:00:00Z S1 measure 1650",
]

// The section was 1000 mm, as `correction` says.
pub const a_slip: List<Text> = readings(["install 200", "extend 10000 1900", "measure 2500"])

pub const correction = "correct U1 2 extend 1000 1900"

// ---- Commands and their tables ----

pub const serve_again = "serve --listen 127.0.0.1:8090"

pub const july = "--from 2026-07-01T00:00:00Z --to 2026-08-01T00:00:00Z"

pub const melt_ever = "melt --from 0000-01-01T00:00:00Z --to 9999-12-31T23:59:59Z"

// The scene runs once for each report.
pub fn any_report() -> Str { each("totals", "history", "amendments", melt_ever) }

// Runs a command on the server's folder.
pub fn run(command: Str) -> CommandResult { run_command("{command} --data season") }

const headings: Map<Text, Text> = Map.of_pairs([
  ("totals", "stake,life,state,exposed_mm,ablation_mm,accepted,rejected,postdated"),
  ("melt", "stake,first_at,last_at,ablation_mm"),
  ("history", "stake,taken_at,unit,seq,event,section_mm,exposed_mm,outcome,life,state,ablation_mm"),
  (
    "amendments",
    "stake,made_at,unit,seq,action,target_unit,target_seq,event,section_mm,exposed_mm,outcome",
  ),
])

// Checks that what a report printed is its heading and whole lines, and returns those rows.
fn rows_in(stdout: Str, command: Str) -> List<Text> {
  lines = stdout.split('\n').map(line => copy line)
  expect lines[0] == headings[command.cut(' ').0] and lines.last() == ""
  copy lines[1..lines.size - 1]
}

// Runs a report that has to succeed, write just this on standard error and leave the log as it is.
// Returns its rows.
pub fn rows_of(command: Str, stderr: Str = "") -> List<Text> {
  before = log_files()
  printed = run(command)
  expect printed.exit_code == 0 and printed.stderr == stderr
  expect log_files() == before
  rows_in(printed.stdout, command)
}

// Runs a command that has to notice the loss, and returns the rows that it prints.
pub fn rows_despite_loss(command: Str, had: Int, has: Int) -> List<Text> {
  before = log_files()
  printed = run(command)
  expect printed.exit_code == 4
  expect printed.stderr.contains("had {had} readings at its last clean stop, and has {has} now")
  expect log_files() == before
  if printed.stdout == "" { [] } else { rows_in(printed.stdout, command) }
}

// ---- The station's files ----

// Changes the station's files, as its operator would.
pub fn by_hand(change: fn() fails io.Error) {
  main_host().run_function(() => change() catch e { panic("{e}") })
}

// The name and the bytes of each file in a folder.
pub fn files_in(folder: Path) -> List<(Text, List<u8>)> {
  main_host()
    .run_function(
      () => {
        io.list_names(folder).map(name => (name, io.read("{folder}/{name}")))
      } catch e {
        panic("{e}")
      }
    )
}

// The bytes of the log's two files.
fn log_files() -> List<List<u8>?> {
  [read_file_bytes("season/readings.0"), read_file_bytes("season/readings.1")]
}

// The path and the bytes of the file that has the readings.
pub fn larger_log_file() -> (Text, List<u8>) {
  files = log_files().map(file => file else panic("the server has made a log"))
  larger = if files[0].size > files[1].size { 0 } else { 1 }
  ("season/readings.{larger}", files[larger])
}

// Where each of U1's readings ends in a file of the log, which has a line for each.
pub fn reading_ends(log: [u8]) -> List<Int> {
  var ends = List<Int>(), at = 0
  for line in log.split('\n') {
    at += line.size + 1
    if line.contains("U1") { ends.push(at) }
  }

  ends
}

pub type Loss = cut | zeroed

// Cuts the log off after this many bytes, or zeroes the rest.
pub fn lose_end(loss: Loss, bytes_kept: Int) {
  (path, log) = larger_log_file()
  var left = copy log[..bytes_kept]
  if loss is :zeroed { left.grow_to(log.size, 0) }
  write_file(path, left)
}

// Keeps this many of the lines that mention U1, and all that's before them.
pub fn lose_all_after(count: Int, loss: Loss) {
  lose_end(loss, reading_ends(larger_log_file().1)[count - 1])
}

// ---- Drawn restarts ----

pub type Ending = sigterm | kill | power_cut

pub type FewReadings = Int where 0 <= it <= 3

pub data Run { readings: FewReadings, ending: Ending }

pub type Runs = List<Run> where it.size <= 4

// Takes the server through a clean stop and these runs. Returns how many readings it had at its
// last clean stop.
pub fn go_through(runs: Runs) -> Int {
  var sent = 2, at_last_stop = 2
  deliver(lengths(1, sent))
  send_sigterm()
  for run in runs {
    start([])
    deliver(lengths(sent + 1, sent + run.readings))
    sent += run.readings
    match run.ending {
      :sigterm => {
        send_sigterm()
        at_last_stop = sent
      }
      :kill => kill()
      :power_cut => power_loss()
    }

    expect rows_of("totals") == ["S1,1,installed,{190 + 10 * sent},{10 * sent - 10},{sent},0,0"]
  }

  at_last_stop
}
