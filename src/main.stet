// The base station's server, and the researchers' reports. README.md describes both.
import cli
import io
import net
import serving
import tasks
import server/wal
import ./journal { Journal }
import ./reading { Name }
import ./reports
import ./season { Records, Season }
import ./station

// Nothing goes around the station's claims, and nothing takes a reading out of the log, as a
// checkpoint would.
claim never uses Udp.reply except [station.serve]
claim never uses Udp.send
claim never uses wal.BlockingLog.append except [journal.DiskJournal.append]
claim never uses Journal.append except [station.serve]
claim never uses Records.add except [station.serve, journal.replay]

claim never uses files except [
  wal.open_blocking,
  wal.read,
  wal.BlockingLog.append,
  wal.BlockingLog.repair,
]

type Command is cli.Cli =
  | serve(ServeOptions)                         // take readings from the radios
  | totals(ReportOptions)                       // print the ablation in each life of each stake
  | history(stakes: List<Name>, ReportOptions)  // print the readings of these stakes, or of all

data ServeOptions {
  listen: net.Address,  // the UDP address that relays send to
  data: cli.File,       // the folder that holds the readings
}

data ReportOptions {
  data: cli.File,  // the folder that holds the readings
}

fn serve(address: net.Address, folder: Path) -> u8 {
  var recorded = Season.new()
  log = journal.open(folder, edit recorded)
  _serving = serving.begin()
  socket = net.listen_udp(address.host, address.port)
  port = LocalPort.of_socket(socket.id()) else panic("an open UDP socket has a port")
  Console.line("listening on {address.line_with_port(port)}")
  with Records = take recorded, Journal = take log {
    was_told_to_stop =
      tasks.cancel_when(() => station.serve(socket), keep_repairing_until_told_to_stop)
    if was_told_to_stop { 0 } else { io.report(1, "stakelog: the socket failed") }
  }
}

fn keep_repairing_until_told_to_stop() {
  tasks.cancel_when(journal.keep_repairing, () => { _ = Signal.wait_for_term() })
}

fn print_totals(folder: Path) -> u8 {
  // What's printed is the table for this folder's log, as of now.
  claim if succeeds {
    last journal.load(folder) returned recorded
      and last Clock.now returned now
      and io.printed() == reports.totals(recorded, now).trim_end() + "\n"
  }

  Console.print(reports.totals(journal.load(folder), Clock.now()).trim_end())
  0
}

fn print_histories(folder: Path, asked: [Name]) -> u8 {
  // It only refuses if it's asked for a stake that has no readings.
  claim if succeeds {
    last journal.load(folder) returned recorded
      and (result == 0) == asked.all(name => recorded.by_stake.has(name))
  }

  claim if succeeds and result == 0 {
    last journal.load(folder) returned recorded
      and last Clock.now returned now
      and io.printed()
        == reports.histories(
          recorded,
          if asked.is_empty() { recorded.by_stake.keys().sorted() } else { asked },
          now,
        ).trim_end() + "\n"
  }

  recorded = journal.load(folder)
  if asked.first_where(name => not recorded.by_stake.has(name)) is some(name) {
    return io.report(1, "stakelog: there are no readings of {name}")
  }

  names = if asked.is_empty() { recorded.by_stake.keys().sorted() } else { copy asked }
  Console.print(reports.histories(recorded, names, Clock.now()).trim_end())
  0
}

fn main() -> u8 {
  match cli.read<Command>("stakelog") catch e { return cli.report(e) } {
    :serve(options) => serve(options.listen, options.data.path())
    :totals(options) => print_totals(options.data.path())
    :history(stakes, options) => print_histories(options.data.path(), stakes)
  }
}
