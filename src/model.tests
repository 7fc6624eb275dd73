// A slow, plain station, from SPEC.md, README.md and NOTES.md. It uses none of the program's code.

// `kind` is the event's word in the protocol. A length that it doesn't have is ignored.
pub data Sent {
  unit: Text,
  number: Int,
  taken_at: Moment,
  stake: Text,
  kind: Text,
  section: Int,
  exposed: Int,
}

fn Sent.lengths(self) -> (Text, Text) {
  match @kind[..] {
    "extend" => ("{@section}", "{@exposed}")
    "melted-out" | "lost" => ("", "")
    else => ("", "{@exposed}")
  }
}

pub fn Sent.datagram(self) -> Text {
  (section, exposed) = @lengths()
  "reading {@unit} {@number} {@taken_at} {@stake} {@kind} {section} {exposed}"
}

// It keeps a life's first and latest lengths, where the program adds up changes.
data Pole {
  state: Text = "not-installed",
  life: Int = 0,
  first: Int = 0,
  latest: Int = 0,
  sections: Int = 0,
}

fn Pole.ablation(self) -> Int { @latest - @first - @sections }

fn Pole.after(self, sent: Sent) -> Pole? {
  has_ended = @state == "melted-out" or @state == "lost"
  stands = not has_ended and @state != "not-installed"
  fresh = Pole { life: @life + 1, first: sent.exposed, latest: sent.exposed }
  match sent.kind[..] {
    "install" if @state == "not-installed" => Pole { ..fresh, state: "installed" }
    "redrill" if stands or has_ended => Pole { ..fresh, state: "redrilled" }
    "measure" if stands => Pole { ..self, latest: sent.exposed }
    "extend" if stands => Pole {
      ..self,
      state: "extended",
      latest: sent.exposed,
      sections: @sections + sent.section,
    }
    "melted-out" | "lost" if stands => Pole { ..self, state: sent.kind }
    else => none
  }
}

data Entry { sent: Sent, outcome: Text, pole: Pole }

fn tally(entries: [Entry], outcome: Str) -> Int { entries.count(entry => entry.outcome == outcome) }

fn warning(problem: Str, sent: Sent, details: Str = "") -> Text {
  "warn: {problem} stake=\"{sent.stake}\" event=\"{sent.kind}\" taken_at={sent.taken_at}"
    + " unit=\"{sent.unit}\"{details} seq={sent.number}"
}

pub data Model { stored: List<Sent> = [], warnings: List<Text> = [] }

fn Model.entries(self, stake: Str, now: Moment) -> List<Entry> {
  var entries = List<Entry>(), pole = Pole {}
  own = @stored.filter(sent => sent.stake == stake)
  for sent in own.sorted_by(each => (each.taken_at, each.unit[..], each.number)) {
    is_postdated = sent.taken_at > now + 24h
    next = if is_postdated { none } else { pole.after(sent) }
    outcome = if is_postdated {
      "postdated"
    } else if next is none {
      "rejected"
    } else {
      "accepted"
    }

    pole = next else pole
    entries.push(Entry { sent, outcome, pole })
  }

  entries
}

fn Model.rejected(self, stake: Str, now: Moment) -> List<Entry> {
  @entries(stake, now).filter(entry => entry.outcome == "rejected")
}

fn Model.store(edit self, sent: Sent, now: Moment) {
  known = @rejected(sent.stake, now).map(entry => entry.sent)
  @stored.push(sent)
  if sent.taken_at > now + 24h { @warnings.push(warning("postdated reading", sent)) }
  for entry in @rejected(sent.stake, now).filter(entry => not known.has(entry.sent)) {
    @warnings.push(warning("rejected transition", entry.sent, " state=\"{entry.pole.state}\""))
  }
}

// Returns the reply.
pub fn Model.receive(edit self, sent: Sent, now: Moment, has_room: Bool) -> Text {
  first = @stored
    .first_where(other => other.unit == sent.unit and other.number == sent.number)
    ?.datagram()
  verdict = if first is none {
    if has_room { "ack" } else { "retry" }
  } else {
    if first == sent.datagram() { "ack" } else { "conflict" }
  }

  if first is none and has_room { @store(sent, now) }
  if verdict == "conflict" { @warnings.push(warning("conflicting reading", sent)) }
  numbers = @stored.filter(other => other.unit == sent.unit).map(other => other.number)
  highest = numbers.max().map(number => "{number}") else "none"
  "{verdict} unit={sent.unit} highest={highest} seq={sent.number}"
}

// What a status reply says, from the state on.
pub fn Model.status(self, stake: Str, now: Moment) -> Text {
  entries = @entries(stake, now)
  pole = entries.last()?.pole else Pole {}
  "state={pole.state} life={pole.life} exposed={pole.latest} ablation={pole.ablation()}"
    + " accepted={tally(entries, "accepted")} rejected={tally(entries, "rejected")}"
    + " postdated={tally(entries, "postdated")}"
}

fn Model.stakes(self) -> List<Text> { Set.of(@stored.map(sent => sent.stake)).keys().sorted() }

// The rows of `totals`, without the header.
pub fn Model.totals(self, now: Moment) -> List<Text> {
  var rows = List<Text>()
  for stake in @stakes() {
    for life in 0..=@stored.size {
      entries = @entries(stake, now).filter(entry => entry.pole.life == life)
      pole = entries.last()?.pole else continue
      counts = ["accepted", "rejected", "postdated"].map(outcome => "{tally(entries, outcome)}")
      rows.push("{stake},{life},{pole.state},{pole.latest},{pole.ablation()},{counts.join(",")}")
    }
  }

  rows
}

// The rows of `history`, without the header.
pub fn Model.history(self, now: Moment) -> List<Text> {
  @stakes().flat_map(stake => @entries(stake, now)).map(entry => {
    Entry { sent, outcome, pole } = entry
    (section, exposed) = sent.lengths()
    "{sent.stake},{sent.taken_at},{sent.unit},{sent.number},{sent.kind},{section},{exposed},"
      + "{outcome},{pole.life},{pole.state},{pole.ablation()}"
  })
}
