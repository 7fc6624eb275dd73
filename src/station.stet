// The base station's loop, which answers one datagram at a time.
import logging
import net
import tasks
import server/config
import ./journal { Journal }
import ./protocol { Receipt }
import ./reading { Reading, word_for }
import ./season { Records }

const max_datagram_size = 512

// Returns true if it was canceled, and false if the socket failed.
pub fn serve(socket: net.Socket) -> Bool {
  loop {
    var datagram = List<u8>()
    match Udp.receive(socket, edit datagram, max_datagram_size) {
      :ok(_, sender) => {
        // If the reply can't be sent, the radio sends its reading again.
        if answer(datagram) is some(reply) { _ = Udp.reply(socket, sender, reply) }
      }
      :refused | :timed_out => {}
      :closed | :canceled | :malformed => return tasks.is_canceled()
    }
  }
}

fn answer(datagram: [u8]) -> Text? {
  match protocol.parse_request(datagram) {
    :reading(reading) => answer_reading(reading)
    :status(stake) => protocol.status_reply(stake, Records.summary(stake))
    :malformed => protocol.malformed_reply
    // Two stations that answered each other's replies would never stop.
    :noise => none
  }
}

fn answer_reading(reading: Reading) -> Text {
  // Even a copy mustn't be acknowledged while it's in doubt that the first one is on the disk.
  if not Journal.is_sound() { return protocol.storage_failure_reply }
  receipt = record(reading)
  protocol.receipt_reply(receipt, reading.id, Records.highest_number(reading.id.unit))
}

fn record(reading: Reading) -> Receipt {
  // The records only take a reading that's on the disk, so all that they hold may be acknowledged.
  claim before Records.add(added) { Journal.append(added) returned :stored }
  claim if result is :ack {
    Journal.append(reading) returned :stored
      or any Records.find(_) returned found { found == reading }
  }

  // A duplicate gets to neither the disk nor the records.
  claim before Journal.append(appended) { last Records.find(appended.id) returned none }

  if Records.find(reading.id) is some(first) {
    return if first == reading { :ack } else { :conflict }
  }

  if not config.has_memory_for_growth() {
    logging.error("couldn't store a reading", [("reason", "memory is short")])
    return :retry
  }

  if Journal.append(reading) is :refused { return :retry }
  Records.add(reading)
  log_rejections_due_to(reading)
  :ack
}

fn log_rejections_due_to(added: Reading) {
  for rejection in Records.rejections_due_to(added) {
    reading = rejection.reading
    logging.log(
      :warn,
      "rejected transition",
      [
        ("stake", "{reading.stake}"),
        ("state", "{rejection.state.label}"),
        ("event", "{word_for(reading.event)}"),
        ("unit", "{reading.id.unit}"),
      ],
      [("seq", reading.id.number)],
    )
  }
}
