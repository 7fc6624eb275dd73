// The base station's server. README.md describes its commands and its protocol.
import cli
import io
import net
import serving
import tasks
import ./season { Records, Season }
import ./station

type Command is cli.Cli =
  | serve(ServeOptions)  // take readings from the radios

data ServeOptions {
  listen: net.Address,  // the UDP address that relays send to
}

fn serve(address: net.Address) -> u8 {
  _serving = serving.begin()
  socket = net.listen_udp(address.host, address.port)
  port = LocalPort.of_socket(socket.id()) else panic("an open UDP socket has a port")
  Console.line("listening on {address.line_with_port(port)}")
  with Records = Season.new() {
    was_told_to_stop =
      tasks.cancel_when(() => station.serve(socket), () => { _ = Signal.wait_for_term() })
    if was_told_to_stop { 0 } else { io.report(1, "stakelog: the socket failed") }
  }
}

fn main() -> u8 {
  match cli.read<Command>("stakelog") catch e { return cli.report(e) } {
    :serve(options) => serve(options.listen)
  }
}
