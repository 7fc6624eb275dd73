// The text of requests and replies. Each is one datagram.

// Anyone can send anything, and a panic here would end the server.
must only panic explicitly

import time
import ./amendment { Action, Amendment }
import ./entry { Entry }
import ./reading { Event, Millimeters, Name, Reading, EntryId, SequenceNumber }
import ./summary { Summary }

pub type Request =
  | entry(Entry)
  | status(stake: Name)
  | malformed_entry(EntryId)  // Its unit and number can be read, but the rest is wrong.
  | malformed                 // It begins as a request does, but the rest is wrong.
  | noise

// What became of a reading or an amendment.
pub type Receipt =
  | ack       // It's stored, from this datagram or from an earlier copy.
  | conflict  // Something else is stored under its sequence number.
  | retry     // It can't be stored just now.

pub const malformed_reply = "error malformed\n"
pub const storage_failure_reply = "error storage\n"

pub fn parse_request(datagram: [u8]) -> Request {
  words = datagram.words().list()
  match words[..] {
    ["reading", unit, number, ..] => {
      id = parse_id(unit, number) else return :malformed
      :entry(parse_entry(id, words[3..]) else return :malformed_entry(id))
    }
    ["status", stake] => :status(parse_name(stake) else return :malformed)
    ["reading" | "status", ..] => :malformed
    else => :noise
  }
}

fn parse_id(unit: [u8], number: [u8]) -> EntryId? {
  EntryId { unit: try parse_name(unit), number: try SequenceNumber.of(try number.parse_digits(10)) }
}

fn parse_entry(id: EntryId, words: [[u8]]) -> Entry? {
  [time_word, stake_word, ..] = words else return none
  at = try time.parse(time_word)
  stake = try parse_name(stake_word)
  if parse_event(words[2..]) is some(event) {
    return :reading(Reading { id, taken_at: at, stake, event })
  }

  (target, action) = try parse_action(words[2..])
  :amendment(Amendment { id, made_at: at, stake, target, action })
}

fn parse_action(words: [[u8]]) -> (EntryId, Action)? {
  match words {
    ["withdraw", unit, number] => (try parse_id(unit, number), :withdraw)
    ["correct", unit, number, ..] =>
      (try parse_id(unit, number), :correct(try parse_event(words[3..])))
    ["restore", unit, number] => (try parse_id(unit, number), :restore)
    else => none
  }
}

fn parse_event(words: [[u8]]) -> Event? {
  match words {
    ["install", exposed] => :install(try parse_length(exposed))
    ["measure", exposed] => :measure(try parse_length(exposed))
    ["extend", section, exposed] => :extend(try parse_length(section), try parse_length(exposed))
    ["melted-out"] => :melt_out
    ["lost"] => :lose
    ["redrill", exposed] => :redrill(try parse_length(exposed))
    else => none
  }
}

fn parse_name(word: [u8]) -> Name? { Name.of(try word.utf8()) }

fn parse_length(word: [u8]) -> Millimeters? { Millimeters.of(try word.parse_digits(10)) }

// `highest` is the highest number that's stored for the entry's unit.
pub fn receipt_reply(receipt: Receipt, id: EntryId, highest: SequenceNumber?) -> Text {
  claim result == match highest {
    some(number) => "{receipt.name} unit={id.unit} highest={number} seq={id.number}\n"
    none => "{receipt.name} unit={id.unit} highest=none seq={id.number}\n"
  }

  // A radio forgets an entry when it's told this, so no other reply may look like it.
  claim result.starts_with("ack") == (receipt is :ack)

  numbered_reply(receipt.name, id, highest)
}

pub fn malformed_entry_reply(id: EntryId, highest: SequenceNumber?) -> Text {
  claim result == match highest {
    some(number) => "error malformed unit={id.unit} highest={number} seq={id.number}\n"
    none => "error malformed unit={id.unit} highest=none seq={id.number}\n"
  }

  numbered_reply("error malformed", id, highest)
}

fn numbered_reply(verdict: Str, id: EntryId, highest: SequenceNumber?) -> Text {
  highest_text = if highest is some(number) { "{number}" } else { "none" }
  "{verdict} unit={id.unit} highest={highest_text} seq={id.number}\n"
}

pub fn status_reply(name: Name, summary: Summary) -> Text {
  claim result
    == [
      "stake",
      "name={name}",
      "state={summary.stake.state.label}",
      "life={summary.stake.life}",
      "exposed={summary.stake.exposed}",
      "ablation={summary.stake.ablation}",
      "accepted={summary.accepted}",
      "rejected={summary.rejected}",
      "postdated={summary.postdated}\n",
    ].join(" ")

  stake = summary.stake
  "stake name={name} state={stake.state.label} life={stake.life} exposed={stake.exposed}"
    + " ablation={stake.ablation} accepted={summary.accepted} rejected={summary.rejected}"
    + " postdated={summary.postdated}\n"
}
