// The base station's loop, which answers one datagram at a time.
import logging
import net
import tasks
import server/config
import ./amendment { Amendment }
import ./entry { Entry }
import ./history
import ./journal { Journal }
import ./protocol { Receipt }
import ./reading { Name, Reading, EntryId, word_for }
import ./season { CurrentSeason }
import ./storms { Storms, storm_size, window }

const max_datagram_size = 512

// Returns true if it was canceled, and false if the socket failed.
pub fn serve(socket: net.Socket) -> Bool {
  // So the claims on `store_if_new` cover every change to the disk and the season.
  claim never uses Journal.append except [store_if_new]
  claim never uses CurrentSeason.add except [store_if_new]

  // What's sent is the answer to the latest datagram, and goes to its sender.
  claim before Udp.reply(_, to, sent) {
    last Udp.receive(_, received) returned :ok(_, sender)
      and to == sender
      and last answer(received) returned some(reply)
      and sent == reply.bytes
  }

  // Every datagram is looked at, and no answer is held back.
  claim after Udp.receive(_, received) returned :ok(_, _) { answer(received) called }
  claim after answer(_) returned some(reply) {
    any Udp.reply(_, _, sent) returned _ { sent == reply.bytes }
  }

  var duplicates = Storms.new()
  loop {
    var datagram = List<u8>()
    match Udp.receive(socket, edit datagram, max_datagram_size) {
      :ok(_, sender) => {
        // If the reply can't be sent, the radio sends its reading again.
        if answer(datagram, edit duplicates) is some(reply) { _ = Udp.reply(socket, sender, reply) }
      }
      :refused | :timed_out => {}
      :closed | :canceled | :malformed => return tasks.is_canceled()
    }
  }
}

fn answer(datagram: [u8], edit duplicates: Storms) -> Text? {
  // Each request gets its own kind of reply, so only an entry's can be an acknowledgment.
  claim match protocol.parse_request(datagram) {
    :entry(entry) => last answer_entry(entry) returned reply and result == reply
    :status(stake) => last Clock.now returned now
      and last CurrentSeason.summary(stake, now) returned summary
      and result == protocol.status_reply(stake, summary)
    :malformed_entry(id) => last answer_malformed_entry(id) returned reply and result == reply
    :malformed => result == protocol.malformed_reply
    :noise => result is none
  }

  match protocol.parse_request(datagram) {
    :entry(entry) => answer_entry(entry, edit duplicates)
    :status(stake) => protocol.status_reply(stake, CurrentSeason.summary(stake, Clock.now()))
    :malformed_entry(id) => answer_malformed_entry(id)
    :malformed => protocol.malformed_reply
    // Two stations that answered each other's replies would never stop.
    :noise => none
  }
}

fn answer_entry(entry: Entry, edit duplicates: Storms) -> Text {
  // Whatever the verdict is, the reply has the unit's highest number as the entry left it.
  claim if Journal.is_sound returned false {
    result == protocol.storage_failure_reply
  } else {
    last store_if_new(entry) returned receipt
      and last CurrentSeason.highest_number(entry.id().unit) returned highest
      and result == protocol.receipt_reply(receipt, entry.id(), highest)
  }

  claim before store_if_new(_, _) {
    last Journal.is_sound returned true and not CurrentSeason.highest_number called
  }

  // Even a copy mustn't be acknowledged while it's in doubt that the first one is on the disk.
  if not Journal.is_sound() { return protocol.storage_failure_reply }
  receipt = store_if_new(entry, edit duplicates)
  protocol.receipt_reply(receipt, entry.id(), CurrentSeason.highest_number(entry.id().unit))
}

fn answer_malformed_entry(id: EntryId) -> Text {
  // The highest number is only given out while it's sure to be on the disk.
  claim last Journal.is_sound returned is_sound
    and if is_sound {
      last CurrentSeason.highest_number(id.unit) returned highest
        and result == protocol.malformed_entry_reply(id, highest)
    } else {
      result == protocol.storage_failure_reply
    }

  if not Journal.is_sound() { return protocol.storage_failure_reply }
  protocol.malformed_entry_reply(id, CurrentSeason.highest_number(id.unit))
}

fn store_if_new(entry: Entry, edit duplicates: Storms) -> Receipt {
  // The season only takes an entry that's on the disk, so all that it holds may be acknowledged.
  claim before CurrentSeason.add(added) { Journal.append(added) returned :stored }
  claim if result is :ack {
    Journal.append(entry) returned :stored
      or any CurrentSeason.find(_) returned found { found == entry }
  }

  // Its warnings come first, since after a crash a stored entry is only ever seen as a duplicate.
  claim before Journal.append(appended) { log_what_does_not_count(appended) returned _ }

  // A duplicate gets to neither the disk nor the season.
  claim before Journal.append(appended) { last CurrentSeason.find(appended.id()) returned none }

  // An entry is only turned away for a reason, and one that's stored always reaches the season.
  claim last CurrentSeason.find(entry.id()) returned found and match found {
    some(first) => result == if first == entry { :ack } else { :conflict }
    none => if Journal.append(entry) returned :stored {
      result is :ack
    } else {
      result is :retry
        and (Journal.append(entry) returned :refused or config.has_memory_for_growth returned false)
    }
  }

  claim after Journal.append(stored) returned :stored { CurrentSeason.add(stored) called }

  if CurrentSeason.find(entry.id()) is some(first) {
    if duplicates.count_duplicate(entry.id().unit, Clock.monotonic()) { log_storm(entry.id().unit) }
    if first == entry { return :ack }
    log_conflict(entry)
    return :conflict
  }

  if not config.has_memory_for_growth() {
    logging.error("couldn't store a reading", [("reason", "memory is short")])
    return :retry
  }

  log_what_does_not_count(entry)
  if Journal.append(entry) is :refused { return :retry }
  CurrentSeason.add(entry)
  :ack
}

// `added` isn't in the season yet.
fn log_what_does_not_count(added: Entry) {
  now = Clock.now()
  if added is :reading(reading) and history.is_postdated(reading, now) {
    log_reading("postdated reading", reading)
  }

  for rejection in CurrentSeason.rejections_due_to(added, now) {
    log_reading("rejected transition", rejection.reading, [("state", "{rejection.state.label}")])
  }

  for amendment in CurrentSeason.amendments_rejected_due_to(added) {
    log_amendment("rejected amendment", amendment)
  }
}

fn log_conflict(entry: Entry) {
  match entry {
    :reading(reading) => log_reading("conflicting reading", reading)
    :amendment(amendment) => log_amendment("conflicting reading", amendment)
  }
}

fn log_reading(problem: LogLine, reading: Reading, details: [(LogLine, LogLine)] = []) {
  var fields: List<(LogLine, LogLine)> = [
    ("stake", "{reading.stake}"),
    ("event", "{word_for(reading.event)}"),
    ("taken_at", "{reading.taken_at}"),
    ("unit", "{reading.id.unit}"),
  ]
  fields.extend(details)
  logging.log(:warn, problem, fields, [("seq", reading.id.number)])
}

fn log_amendment(problem: LogLine, amendment: Amendment) {
  logging.log(
    :warn,
    problem,
    [
      ("stake", "{amendment.stake}"),
      ("action", "{amendment.action.word()}"),
      ("made_at", "{amendment.made_at}"),
      ("unit", "{amendment.id.unit}"),
      ("target_unit", "{amendment.target.unit}"),
    ],
    [("seq", amendment.id.number), ("target_seq", amendment.target.number)],
  )
}

fn log_storm(unit: Name) {
  logging.log(
    :warn,
    "duplicate storm",
    [("unit", "{unit}")],
    [("duplicates", storm_size), ("within_seconds", window.seconds())],
  )
}
