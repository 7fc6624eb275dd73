// A slow, plain station, from SPEC.md, README.md and NOTES.md. It uses none of the program's code.

// An action's word in the protocol, and its target.
pub data Amends { action: Text, unit: Text, number: Int }

// `kind` is the event's word in the protocol. A length that it doesn't have is ignored, and so is
// the event of an amendment that isn't a correction.
pub data Sent {
  unit: Text,
  number: Int,
  taken_at: Moment,
  stake: Text,
  kind: Text,
  section: Int,
  exposed: Int,
  amends: Amends? = none,
}

fn Sent.does(self, action: Str) -> Bool { @amends is some(amends) and amends.action == action }

fn Sent.lengths(self) -> (Text, Text) {
  match @kind[..] {
    "extend" => ("{@section}", "{@exposed}")
    "melted-out" | "lost" => ("", "")
    else => ("", "{@exposed}")
  }
}

pub fn Sent.datagram(self) -> Text {
  (section, exposed) = @lengths()
  action = @amends.map(amends => "{amends.action} {amends.unit} {amends.number}") else ""
  event = if @does("withdraw") or @does("restore") { "" } else { "{@kind} {section} {exposed}" }
  "reading {@unit} {@number} {@taken_at} {@stake} {action} {event}"
}

// It keeps a life's first and latest lengths, where the program adds up changes.
data Pole {
  state: Text = "not-installed",
  life: Int = 0,
  first: Int = 0,
  latest: Int = 0,
  sections: Int = 0,
}

fn Pole.ablation(self) -> Int { @latest - @first - @sections }

fn Pole.after(self, sent: Sent) -> Pole? {
  has_ended = @state == "melted-out" or @state == "lost"
  stands = not has_ended and @state != "not-installed"
  fresh = Pole { life: @life + 1, first: sent.exposed, latest: sent.exposed }
  match sent.kind[..] {
    "install" if @state == "not-installed" => Pole { ..fresh, state: "installed" }
    "redrill" if stands or has_ended => Pole { ..fresh, state: "redrilled" }
    "measure" if stands => Pole { ..self, latest: sent.exposed }
    "extend" if stands => Pole {
      ..self,
      state: "extended",
      latest: sent.exposed,
      sections: @sections + sent.section,
    }
    "melted-out" | "lost" if stands => Pole { ..self, state: sent.kind }
    else => none
  }
}

data Entry { sent: Sent, outcome: Text, pole: Pole }

fn tally(entries: [Entry], outcome: Str) -> Int { entries.count(entry => entry.outcome == outcome) }

fn warning(problem: Str, sent: Sent, details: Str = "") -> Text {
  if sent.amends is some(amends) {
    return "warn: {problem} stake=\"{sent.stake}\" action=\"{amends.action}\""
      + " made_at={sent.taken_at} unit=\"{sent.unit}\" target_unit=\"{amends.unit}\""
      + " seq={sent.number} target_seq={amends.number}"
  }

  "warn: {problem} stake=\"{sent.stake}\" event=\"{sent.kind}\" taken_at={sent.taken_at}"
    + " unit=\"{sent.unit}\"{details} seq={sent.number}"
}

pub data Model { stored: List<Sent> = [], warnings: List<Text> = [] }

fn Model.in_order(self) -> List<Sent> {
  @stored.sorted_by(each => (each.stake[..], each.taken_at, each.unit[..], each.number))
}

fn Model.readings(self, stake: Str) -> List<Sent> {
  @in_order().filter(sent => sent.stake == stake and sent.amends is none)
}

fn Sent.names(self, target: Sent) -> Bool {
  @amends is some(amends) and amends.unit == target.unit and amends.number == target.number
}

fn Model.is_rejected(self, amendment: Sent) -> Bool {
  @stored.any(
    target => amendment.names(target)
      and (target.stake != amendment.stake or target.amends is not none)
  )
}

fn Model.in_force(self, target: Sent) -> Sent? {
  @in_order().filter(sent => sent.names(target) and not @is_rejected(sent)).last()
}

fn Model.outcome(self, amendment: Sent) -> Text {
  target = @stored.first_where(sent => amendment.names(sent)) else return "waiting"
  if @is_rejected(amendment) { return "rejected" }
  if @in_force(target) == amendment { "in-force" } else { "superseded" }
}

// The stake's readings, as if withdrawn ones had never been sent, and corrected ones had been
// right.
fn Model.put_right(self, stake: Str) -> List<Sent> {
  @readings(stake).filter_map(sent => {
    amendment = @in_force(sent) else return some(sent)
    if amendment.does("withdraw") { return none }
    if amendment.does("restore") { return some(sent) }
    some(Sent {
      ..sent,
      kind: amendment.kind,
      section: amendment.section,
      exposed: amendment.exposed,
    })
  })
}

fn Model.entries(self, stake: Str, now: Moment) -> List<Entry> {
  var entries = List<Entry>(), pole = Pole {}
  for sent in @put_right(stake) {
    is_postdated = sent.taken_at > now + 24h
    next = if is_postdated { none } else { pole.after(sent) }
    outcome = if is_postdated {
      "postdated"
    } else if next is none {
      "rejected"
    } else {
      "accepted"
    }

    pole = next else pole
    entries.push(Entry { sent, outcome, pole })
  }

  entries
}

fn Model.rejected(self, stake: Str, now: Moment) -> List<Entry> {
  @entries(stake, now).filter(entry => entry.outcome == "rejected")
}

fn Model.store(edit self, sent: Sent, now: Moment) {
  known = @rejected(sent.stake, now).map(entry => entry.sent.datagram())
  known_amendments = @stored.filter(other => @is_rejected(other))
  @stored.push(sent)
  if sent.amends is none and sent.taken_at > now + 24h {
    @warnings.push(warning("postdated reading", sent))
  }

  for entry in @rejected(sent.stake, now).filter(entry => not known.has(entry.sent.datagram())) {
    @warnings.push(warning("rejected transition", entry.sent, " state=\"{entry.pole.state}\""))
  }

  // The new one comes first, unless it's among those that name it.
  newly_rejected = @stored
    .filter(other => @is_rejected(other) and not known_amendments.has(other))
    .sorted_by(each => (each.names(sent), each.taken_at, each.unit[..], each.number))
  for amendment in newly_rejected { @warnings.push(warning("rejected amendment", amendment)) }
}

// Returns the reply.
pub fn Model.receive(edit self, sent: Sent, now: Moment, has_room: Bool) -> Text {
  first = @stored
    .first_where(other => other.unit == sent.unit and other.number == sent.number)
    ?.datagram()
  verdict = if first is none {
    if has_room { "ack" } else { "retry" }
  } else {
    if first == sent.datagram() { "ack" } else { "conflict" }
  }

  if first is none and has_room { @store(sent, now) }
  if verdict == "conflict" { @warnings.push(warning("conflicting reading", sent)) }
  numbers = @stored.filter(other => other.unit == sent.unit).map(other => other.number)
  highest = numbers.max().map(number => "{number}") else "none"
  "{verdict} unit={sent.unit} highest={highest} seq={sent.number}"
}

// What a status reply says, from the state on.
pub fn Model.status(self, stake: Str, now: Moment) -> Text {
  entries = @entries(stake, now)
  pole = entries.last()?.pole else Pole {}
  "state={pole.state} life={pole.life} exposed={pole.latest} ablation={pole.ablation()}"
    + " accepted={tally(entries, "accepted")} rejected={tally(entries, "rejected")}"
    + " postdated={tally(entries, "postdated")}"
}

fn Model.stakes(self) -> List<Text> { Set.of(@stored.map(sent => sent.stake)).keys().sorted() }

// The rows of `totals`, without the header.
pub fn Model.totals(self, now: Moment) -> List<Text> {
  var rows = List<Text>()
  for stake in @stakes() {
    for life in 0..=@stored.size {
      entries = @entries(stake, now).filter(entry => entry.pole.life == life)
      pole = entries.last()?.pole else continue
      counts = ["accepted", "rejected", "postdated"].map(outcome => "{tally(entries, outcome)}")
      rows.push("{stake},{life},{pole.state},{pole.latest},{pole.ablation()},{counts.join(",")}")
    }
  }

  rows
}

fn Model.history_of(self, stake: Str, now: Moment) -> List<Entry> {
  counted = @entries(stake, now)
  var rows = List<Entry>()
  for sent in @readings(stake) {
    pole = rows.last()?.pole else Pole {}
    entry = counted.first_where(
      each => (each.sent.unit, each.sent.number) == (sent.unit, sent.number)
    ) else {
      rows.push(Entry { sent, outcome: "withdrawn", pole })
      continue
    }

    if @in_force(sent) is some(amendment) and amendment.does("correct") {
      rows.push(Entry { sent, outcome: "corrected", pole })
      rows.push(Entry { ..entry, sent: Sent { ..amendment, taken_at: sent.taken_at } })
    } else {
      rows.push(entry)
    }
  }

  rows
}

// The rows of `history`, without the header.
pub fn Model.history(self, now: Moment) -> List<Text> {
  @stakes().flat_map(stake => @history_of(stake, now)).map(entry => {
    Entry { sent, outcome, pole } = entry
    (section, exposed) = sent.lengths()
    "{sent.stake},{sent.taken_at},{sent.unit},{sent.number},{sent.kind},{section},{exposed},"
      + "{outcome},{pole.life},{pole.state},{pole.ablation()}"
  })
}

// The rows of `melt`, without the header. It picks each life's lengths out of the history, and
// subtracts the first from the last.
pub fn Model.melt(self, from: Moment, to: Moment, now: Moment) -> List<Text> {
  var rows = List<Text>()
  for stake in @stakes() {
    lengths = @history_of(stake, now).filter(
      entry => entry.outcome == "accepted"
        and entry.sent.lengths().1 != ""
        and from <= entry.sent.taken_at <= to
    )
    for life in 1..=@stored.size {
      own = lengths.filter(entry => entry.pole.life == life).map(entry => entry.sent)
      if own.size < 2 { continue }

      (first, last) = (own[0], own[own.size - 1])
      sections = own[1..].filter(sent => sent.kind == "extend").sum(sent => sent.section)
      ablation = last.exposed - first.exposed - sections
      rows.push("{stake},{first.taken_at},{last.taken_at},{ablation}")
    }
  }

  rows
}

// The rows of `amendments`, without the header.
pub fn Model.amendments(self) -> List<Text> {
  @in_order().filter_map(sent => {
    amends = try sent.amends
    (section, exposed) = sent.lengths()
    event = if sent.does("correct") { "{sent.kind},{section},{exposed}" } else { ",," }
    "{sent.stake},{sent.taken_at},{sent.unit},{sent.number},{amends.action},{amends.unit},"
      + "{amends.number},{event},{@outcome(sent)}"
  })
}

// What `totals` and `melt` write on standard error. It tries each number in turn.
pub fn Model.lacks(self) -> Text {
  var lines = ""
  for unit in Set.of(@stored.map(sent => sent.unit)).keys().sorted() {
    numbers = @stored.filter(sent => sent.unit == unit).map(sent => sent.number).sorted()
    var listed = ""
    for number in numbers[0]..numbers[numbers.size - 1] {
      if numbers.has(number) { continue }
      if numbers.has(number - 1) {
        listed.add(", {number}")
      } else if numbers.has(number + 1) {
        listed.add("-{number}")
      }
    }

    if listed != "" { lines.add("stakelog: unit {unit} lacks {listed[2..]}\n") }
  }

  lines
}
