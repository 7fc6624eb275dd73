// The base station's server. README.md describes its commands and its protocol.
import cli
import io
import net
import serving
import tasks
import ./journal { Journal }
import ./season { Records, Season }
import ./station

type Command is cli.Cli =
  | serve(ServeOptions)  // take readings from the radios

data ServeOptions {
  listen: net.Address,  // the UDP address that relays send to
  data: cli.File,       // the folder that holds the readings
}

fn serve(address: net.Address, folder: Path) -> u8 {
  var recorded = Season.new()
  log = journal.open(folder, edit recorded)
  _serving = serving.begin()
  socket = net.listen_udp(address.host, address.port)
  port = LocalPort.of_socket(socket.id()) else panic("an open UDP socket has a port")
  Console.line("listening on {address.line_with_port(port)}")
  with Records = take recorded, Journal = take log {
    was_told_to_stop =
      tasks.cancel_when(() => station.serve(socket), keep_repairing_until_told_to_stop)
    if was_told_to_stop { 0 } else { io.report(1, "stakelog: the socket failed") }
  }
}

fn keep_repairing_until_told_to_stop() {
  tasks.cancel_when(journal.keep_repairing, () => { _ = Signal.wait_for_term() })
}

fn main() -> u8 {
  match cli.read<Command>("stakelog") catch e { return cli.report(e) } {
    :serve(options) => serve(options.listen, options.data.path())
  }
}
