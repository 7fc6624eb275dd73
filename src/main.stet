// The base station's server, and the researchers' reports. README.md describes both.
import cli
import io
import net
import serving
import tasks
import server/wal
import ./gaps
import ./journal { Journal }
import ./last_stop
import ./melt { Period }
import ./reading { Name }
import ./recovery { Loaded }
import ./remnant
import ./reports
import ./season { CurrentSeason, Season }
import ./station

// Nothing goes around the station's claims, and nothing takes an entry out of the log, as a
// checkpoint would.
claim never uses Udp.reply except [station.serve]
claim never uses Udp.send
claim never uses wal.BlockingLog.append except [journal.DiskJournal.append]
claim never uses Journal.append except [station.serve]
claim never uses CurrentSeason.add except [station.serve, recovery.Replay.add]
claim never uses last_stop.Home.save except [last_stop.write]

claim never uses files except [
  wal.open_blocking,
  wal.read,
  wal.BlockingLog.append,
  wal.BlockingLog.repair,
  last_stop.read,
  last_stop.find_log,
  last_stop.Home.open,
  last_stop.Home.has_log,
  last_stop.Home.save,
  remnant.records,
]

type Command is cli.Cli =
  | serve(ServeOptions)                         // take readings from the radios
  | totals(ReportOptions)                       // print the ablation in each life of each stake
  | melt(MeltOptions)                           // print each life's melt between two times
  | history(stakes: List<Name>, ReportOptions)  // print the readings of these stakes, or of all
  | amendments(ReportOptions)                   // print each amendment, and what came of it

data ServeOptions {
  listen: net.Address,  // the UDP address that relays send to
  data: cli.File,       // the folder that holds the readings
}

data ReportOptions {
  data: cli.File,  // the folder that holds the readings
}

data MeltOptions {
  data: cli.File,  // the folder that holds the readings
  from: Moment,    // the period's first moment, such as 2026-07-01T00:00:00Z
  to: Moment,      // its last moment
}

fn serve(address: net.Address, folder: Path) -> u8 {
  (season, log, home) = recovery.open(folder)
  _serving = serving.begin()
  socket = net.listen_udp(address.host, address.port)
  port = LocalPort.of_socket(socket.id()) else panic("an open UDP socket has a port")
  Console.line("listening on {address.line_with_port(port)}")
  with CurrentSeason = take season, Journal = take log {
    was_told_to_stop =
      tasks.cancel_when(() => station.serve(socket), keep_repairing_until_told_to_stop)
    if not was_told_to_stop { return io.report(1, "stakelog: the socket failed") }
    last_stop.write(home)
    0
  }
}

fn keep_repairing_until_told_to_stop() {
  tasks.cancel_when(journal.keep_repairing, () => { _ = Signal.wait_for_term() })
}

type Report = totals | melt(Period) | history(asked: List<Name>) | amendments

// Returns the first stake that it's asked for and that has no readings, if there is one.
fn Report.unknown_stake(self, season: Season) -> Name? {
  :history(asked) = self else return none
  asked.first_where(name => not season.by_stake.has(name))
}

fn Report.csv(self, season: Season, now: Moment) -> Text {
  match self {
    :totals => reports.totals(season, now)
    :melt(period) => reports.melts(season, period, now)
    :history(asked) if asked.is_empty() =>
      reports.histories(season, season.by_stake.keys().sorted(), now)
    :history(asked) => reports.histories(season, asked, now)
    :amendments => reports.amendments(season)
  }
}

// The lines that it writes on standard error, after its table.
fn Report.warnings(self, season: Season) -> List<Text> {
  match self {
    :totals | :melt(_) => gaps.warnings(season)
    :history(_) | :amendments => []
  }
}

spec fn has_sound_period(report: Report) -> Bool {
  report is not :melt(period) or period.from <= period.to
}

spec fn has_its_stakes(report: Report, season: Season) -> Bool {
  report is not :history(asked) or asked.all(name => season.by_stake.has(name))
}

// Whether nothing says that the log has lost its end.
spec fn looks_whole(log: Loaded) -> Bool {
  match log.last_stop {
    :unknown => true
    :had(noted) => noted <= log.season.size()
    :garbled => false
  }
}

// Whether this table is all that has been printed.
spec fn is_printed(csv: Str) -> Bool { io.printed() == csv.trim_end() + "\n" }

// Returns the exit code.
fn print_report(report: Report, folder: Path) -> u8 {
  claim never uses files except [files.read]
  claim if succeeds {
    if has_sound_period(report) {
      last recovery.load(folder) returned log
        and result
          == if not looks_whole(log) {
            4
          } else if has_its_stakes(report, log.season) {
            0
          } else {
            1
          }
    } else {
      result == 2 and recovery.load never called
    }
  }

  // What's printed is the table for this folder's log, as of now, even if it has lost its end. It's
  // only left out for a stake that has no readings.
  claim if succeeds and has_sound_period(report) {
    last recovery.load(folder) returned log
      and if has_its_stakes(report, log.season) {
        last Clock.now returned now and is_printed(match report {
          :totals => reports.totals(log.season, now)
          :melt(period) => reports.melts(log.season, period, now)
          :history(asked) => reports.histories(
            log.season,
            if asked.is_empty() { log.season.by_stake.keys().sorted() } else { asked },
            now,
          )
          :amendments => reports.amendments(log.season)
        })
      } else {
        Console.print never called
      }
  }

  if report is :melt(period) and period.from > period.to {
    return cli.report(cli.invalid("stakelog", "--from is later than --to"))
  }

  log = recovery.load(folder)
  if report.unknown_stake(log.season) is some(name) {
    return tell_of_any_loss(
      log,
      if_whole: io.report(1, "stakelog: there are no readings of {name}"),
    )
  }

  Console.print(report.csv(log.season, Clock.now()).trim_end())

  // `logging` would quote a unit's name, and cut a long list short.
  for warning in report.warnings(log.season) { io.print_error("stakelog: {warning}") }
  tell_of_any_loss(log, if_whole: 0)
}

// Returns the report's exit code, which is `if_whole` unless the log has lost its end.
fn tell_of_any_loss(log: Loaded, if_whole: u8) -> u8 {
  alarm = log.alarm() else return if_whole
  io.report(recovery.damage_exit_code, "stakelog: {alarm}")
}

// It's public so that the scenes can run it.
pub fn main() -> u8 {
  match cli.read<Command>("stakelog") catch e { return cli.report(e) } {
    :serve(options) => serve(options.listen, options.data.path())
    :totals(options) => print_report(:totals, options.data.path())
    :melt(options) =>
      print_report(:melt(Period { from: options.from, to: options.to }), options.data.path())
    :history(stakes, options) => print_report(:history(stakes), options.data.path())
    :amendments(options) => print_report(:amendments, options.data.path())
  }
}
