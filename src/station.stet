// The base station's loop, which answers one datagram at a time.
import logging
import net
import tasks
import server/config
import ./history
import ./journal { Journal }
import ./protocol { Receipt }
import ./reading { Name, Reading, ReadingId, word_for }
import ./season { Records }
import ./storms { Storms, storm_size, window }

const max_datagram_size = 512

// Returns true if it was canceled, and false if the socket failed.
pub fn serve(socket: net.Socket) -> Bool {
  // So the claims on `record` cover every change to the disk and the records.
  claim never uses Journal.append except [record]
  claim never uses Records.add except [record]

  // What's sent is the answer to the latest datagram, and goes to its sender.
  claim before Udp.reply(_, to, sent) {
    last Udp.receive(_, received) returned :ok(_, sender)
      and to == sender
      and last answer(received) returned some(reply)
      and sent == reply.bytes
  }

  // Every datagram is looked at, and no answer is held back.
  claim after Udp.receive(_, received) returned :ok(_, _) { answer(received) called }
  claim after answer(_) returned some(reply) {
    any Udp.reply(_, _, sent) returned _ { sent == reply.bytes }
  }

  var duplicates = Storms.new()
  loop {
    var datagram = List<u8>()
    match Udp.receive(socket, edit datagram, max_datagram_size) {
      :ok(_, sender) => {
        // If the reply can't be sent, the radio sends its reading again.
        if answer(datagram, edit duplicates) is some(reply) { _ = Udp.reply(socket, sender, reply) }
      }
      :refused | :timed_out => {}
      :closed | :canceled | :malformed => return tasks.is_canceled()
    }
  }
}

fn answer(datagram: [u8], edit duplicates: Storms) -> Text? {
  // Each request gets its own kind of reply, so only a reading's can be an acknowledgment.
  claim match protocol.parse_request(datagram) {
    :reading(reading) => last answer_reading(reading) returned reply and result == reply
    :status(stake) => last Clock.now returned now
      and last Records.summary(stake, now) returned summary
      and result == protocol.status_reply(stake, summary)
    :malformed_reading(id) => last answer_malformed_reading(id) returned reply and result == reply
    :malformed => result == protocol.malformed_reply
    :noise => result is none
  }

  match protocol.parse_request(datagram) {
    :reading(reading) => answer_reading(reading, edit duplicates)
    :status(stake) => protocol.status_reply(stake, Records.summary(stake, Clock.now()))
    :malformed_reading(id) => answer_malformed_reading(id)
    :malformed => protocol.malformed_reply
    // Two stations that answered each other's replies would never stop.
    :noise => none
  }
}

fn answer_reading(reading: Reading, edit duplicates: Storms) -> Text {
  // Whatever the verdict is, the reply has the unit's highest number as the reading left it.
  claim if Journal.is_sound returned false {
    result == protocol.storage_failure_reply
  } else {
    last record(reading) returned receipt
      and last Records.highest_number(reading.id.unit) returned highest
      and result == protocol.receipt_reply(receipt, reading.id, highest)
  }

  claim before record(_, _) {
    last Journal.is_sound returned true and not Records.highest_number called
  }

  // Even a copy mustn't be acknowledged while it's in doubt that the first one is on the disk.
  if not Journal.is_sound() { return protocol.storage_failure_reply }
  receipt = record(reading, edit duplicates)
  protocol.receipt_reply(receipt, reading.id, Records.highest_number(reading.id.unit))
}

fn answer_malformed_reading(id: ReadingId) -> Text {
  // The highest number is only given out while it's sure to be on the disk.
  claim last Journal.is_sound returned is_sound
    and if is_sound {
      last Records.highest_number(id.unit) returned highest
        and result == protocol.malformed_reading_reply(id, highest)
    } else {
      result == protocol.storage_failure_reply
    }

  if not Journal.is_sound() { return protocol.storage_failure_reply }
  protocol.malformed_reading_reply(id, Records.highest_number(id.unit))
}

fn record(reading: Reading, edit duplicates: Storms) -> Receipt {
  // The records only take a reading that's on the disk, so all that they hold may be acknowledged.
  claim before Records.add(added) { Journal.append(added) returned :stored }
  claim if result is :ack {
    Journal.append(reading) returned :stored
      or any Records.find(_) returned found { found == reading }
  }

  // A duplicate gets to neither the disk nor the records.
  claim before Journal.append(appended) { last Records.find(appended.id) returned none }

  // A reading is only turned away for a reason, and one that's stored always reaches the records.
  claim last Records.find(reading.id) returned found and match found {
    some(first) => result == if first == reading { :ack } else { :conflict }
    none => if Journal.append(reading) returned :stored {
      result is :ack
    } else {
      result is :retry
        and (Journal.append(reading) returned :refused
          or config.has_memory_for_growth returned false)
    }
  }

  claim after Journal.append(stored) returned :stored { Records.add(stored) called }

  if Records.find(reading.id) is some(first) {
    if duplicates.count_duplicate(reading.id.unit, Clock.monotonic()) { log_storm(reading.id.unit) }
    if first == reading { return :ack }
    log_reading("conflicting reading", reading)
    return :conflict
  }

  if not config.has_memory_for_growth() {
    logging.error("couldn't store a reading", [("reason", "memory is short")])
    return :retry
  }

  if Journal.append(reading) is :refused { return :retry }
  Records.add(reading)
  log_uncounted_readings(reading)
  :ack
}

fn log_uncounted_readings(added: Reading) {
  now = Clock.now()
  if history.is_postdated(added, now) { log_reading("postdated reading", added) }
  for rejection in Records.rejections_due_to(added, now) {
    log_reading("rejected transition", rejection.reading, [("state", "{rejection.state.label}")])
  }
}

fn log_reading(problem: LogLine, reading: Reading, details: [(LogLine, LogLine)] = []) {
  var fields: List<(LogLine, LogLine)> = [
    ("stake", "{reading.stake}"),
    ("event", "{word_for(reading.event)}"),
    ("taken_at", "{reading.taken_at}"),
    ("unit", "{reading.id.unit}"),
  ]
  fields.extend(details)
  logging.log(:warn, problem, fields, [("seq", reading.id.number)])
}

fn log_storm(unit: Name) {
  logging.log(
    :warn,
    "duplicate storm",
    [("unit", "{unit}")],
    [("duplicates", storm_size), ("within_seconds", window.seconds())],
  )
}
