// The base station's loop, which answers one datagram at a time.
import net
import tasks
import ./protocol { Receipt }
import ./reading { Reading }
import ./season { Records }

const max_datagram_size = 512

// Returns true if it was canceled, and false if the socket failed.
pub fn serve(socket: net.Socket) -> Bool {
  loop {
    var datagram = List<u8>()
    match Udp.receive(socket, edit datagram, max_datagram_size) {
      :ok(_, sender) => {
        // If the reply can't be sent, the radio sends its reading again.
        if answer(datagram) is some(reply) { _ = Udp.reply(socket, sender, reply) }
      }
      :refused | :timed_out => {}
      :closed | :canceled | :malformed => return tasks.is_canceled()
    }
  }
}

fn answer(datagram: [u8]) -> Text? {
  match protocol.parse_request(datagram) {
    :reading(reading) => {
      receipt = record(reading)
      protocol.receipt_reply(receipt, reading.id, Records.highest_number(reading.id.unit))
    }
    :malformed => protocol.malformed_reply
    // Two stations that answered each other's replies would never stop.
    :noise => none
  }
}

fn record(reading: Reading) -> Receipt {
  if Records.find(reading.id) is some(first) {
    return if first == reading { :ack } else { :conflict }
  }

  Records.add(reading)
  :ack
}
