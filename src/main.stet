// The base station's server, and the researchers' reports. README.md describes both.
import cli
import io
import net
import serving
import tasks
import server/wal
import ./gaps
import ./journal { Journal }
import ./last_stop
import ./melt { Period }
import ./reading { Name }
import ./recovery { Loaded }
import ./remnant
import ./reports
import ./season { CurrentSeason, Season }
import ./station

// Nothing goes around the station's claims, and nothing takes a reading out of the log, as a
// checkpoint would.
claim never uses Udp.reply except [station.serve]
claim never uses Udp.send
claim never uses wal.BlockingLog.append except [journal.DiskJournal.append]
claim never uses Journal.append except [station.serve]
claim never uses CurrentSeason.add except [station.serve, recovery.Replay.add]
claim never uses last_stop.Home.save except [last_stop.write]

claim never uses files except [
  wal.open_blocking,
  wal.read,
  wal.BlockingLog.append,
  wal.BlockingLog.repair,
  last_stop.read,
  last_stop.find_log,
  last_stop.Home.open,
  last_stop.Home.has_log,
  last_stop.Home.save,
  remnant.records,
]

type Command is cli.Cli =
  | serve(ServeOptions)                         // take readings from the radios
  | totals(ReportOptions)                       // print the ablation in each life of each stake
  | melt(MeltOptions)                           // print each life's melt between two times
  | history(stakes: List<Name>, ReportOptions)  // print the readings of these stakes, or of all
  | amendments(ReportOptions)                   // print each amendment, and what came of it

data ServeOptions {
  listen: net.Address,  // the UDP address that relays send to
  data: cli.File,       // the folder that holds the readings
}

data ReportOptions {
  data: cli.File,  // the folder that holds the readings
}

data MeltOptions {
  data: cli.File,  // the folder that holds the readings
  from: Moment,    // the period's first moment, such as 2026-07-01T00:00:00Z
  to: Moment,      // its last moment
}

fn serve(address: net.Address, folder: Path) -> u8 {
  (season, log, home) = recovery.open(folder)
  _serving = serving.begin()
  socket = net.listen_udp(address.host, address.port)
  port = LocalPort.of_socket(socket.id()) else panic("an open UDP socket has a port")
  Console.line("listening on {address.line_with_port(port)}")
  with CurrentSeason = take season, Journal = take log {
    was_told_to_stop =
      tasks.cancel_when(() => station.serve(socket), keep_repairing_until_told_to_stop)
    if not was_told_to_stop { return io.report(1, "stakelog: the socket failed") }
    last_stop.write(home)
    0
  }
}

fn keep_repairing_until_told_to_stop() {
  tasks.cancel_when(journal.keep_repairing, () => { _ = Signal.wait_for_term() })
}

// Whether nothing says that the log has lost its end.
spec fn looks_whole(log: Loaded) -> Bool {
  match log.last_stop {
    :unknown => true
    :had(noted) => noted <= log.season.size()
    :garbled => false
  }
}

// Returns the report's exit code, which is `if_whole` unless the log has lost its end.
fn report_any_loss(log: Loaded, if_whole: u8) -> u8 {
  alarm = log.alarm() else return if_whole
  io.report(recovery.damage_exit_code, "stakelog: {alarm}")
}

// A line of the log would quote the unit's name, and cut a long list short.
fn warn_of_gaps(season: Season) {
  for warning in gaps.warnings(season) { io.print_error("stakelog: {warning}") }
}

fn print_totals(folder: Path) -> u8 {
  // What's printed is the table for this folder's log, as of now, even if it has lost its end.
  claim if succeeds {
    last recovery.load(folder) returned log
      and last Clock.now returned now
      and io.printed() == reports.totals(log.season, now).trim_end() + "\n"
      and result == if looks_whole(log) { 0 } else { 4 }
  }

  log = recovery.load(folder)
  Console.print(reports.totals(log.season, Clock.now()).trim_end())
  warn_of_gaps(log.season)
  report_any_loss(log, if_whole: 0)
}

fn print_melts(folder: Path, period: Period) -> u8 {
  claim never uses files except [files.read]
  claim if succeeds {
    if period.from > period.to {
      result == 2 and recovery.load never called
    } else {
      last recovery.load(folder) returned log
        and last Clock.now returned now
        and io.printed() == reports.melts(log.season, period, now).trim_end() + "\n"
        and result == if looks_whole(log) { 0 } else { 4 }
    }
  }

  if period.from > period.to {
    return cli.report(cli.invalid("stakelog", "--from is later than --to"))
  }

  log = recovery.load(folder)
  Console.print(reports.melts(log.season, period, Clock.now()).trim_end())
  warn_of_gaps(log.season)
  report_any_loss(log, if_whole: 0)
}

spec fn has_stakes(season: Season, names: [Name]) -> Bool {
  names.all(name => season.by_stake.has(name))
}

fn print_histories(folder: Path, asked: [Name]) -> u8 {
  claim if succeeds {
    last recovery.load(folder) returned log
      and result
        == if not looks_whole(log) { 4 } else if has_stakes(log.season, asked) { 0 } else { 1 }
  }

  // It only leaves out the table if it's asked for a stake that has no readings.
  claim if succeeds {
    last recovery.load(folder) returned log
      and if has_stakes(log.season, asked) {
        last Clock.now returned now
          and io.printed()
            == reports.histories(
              log.season,
              if asked.is_empty() { log.season.by_stake.keys().sorted() } else { asked },
              now,
            ).trim_end() + "\n"
      } else {
        Console.print never called
      }
  }

  log = recovery.load(folder)
  season = log.season
  if asked.first_where(name => not season.by_stake.has(name)) is some(name) {
    return report_any_loss(log, if_whole: io.report(1, "stakelog: there are no readings of {name}"))
  }

  names = if asked.is_empty() { season.by_stake.keys().sorted() } else { copy asked }
  Console.print(reports.histories(season, names, Clock.now()).trim_end())
  report_any_loss(log, if_whole: 0)
}

fn print_amendments(folder: Path) -> u8 {
  claim if succeeds {
    last recovery.load(folder) returned log
      and io.printed() == reports.amendments(log.season).trim_end() + "\n"
      and result == if looks_whole(log) { 0 } else { 4 }
  }

  log = recovery.load(folder)
  Console.print(reports.amendments(log.season).trim_end())
  report_any_loss(log, if_whole: 0)
}

pub fn main() -> u8 {
  match cli.read<Command>("stakelog") catch e { return cli.report(e) } {
    :serve(options) => serve(options.listen, options.data.path())
    :totals(options) => print_totals(options.data.path())
    :melt(options) =>
      print_melts(options.data.path(), Period { from: options.from, to: options.to })
    :history(stakes, options) => print_histories(options.data.path(), stakes)
    :amendments(options) => print_amendments(options.data.path())
  }
}
