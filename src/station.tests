// These tests run the station's loop among simulated relays, and watch its ports as it works.
import bytes
import fake_net
import sim
import system { FakeDisk }
import ./recovery
import ./season { Season }

const station_port: net.Port = 7000

shared type FakeJournal { stored: List<Entry> = [] }

FakeJournal is Journal {
  fn append(edit self, entry: Entry) -> Journal.append {
    if sim.should_fail("append") { return :refused }
    @stored.push(entry)
    :stored
  }

  fn is_sound(self) -> Bool { true }

  fn repair(edit self) {}
}

with fake_net, CurrentSeason = Season.new(), Journal = FakeJournal {}
with Fs, Disk, FileInfo, FileControl = FakeDisk.new()

// Each relay passes on some readings more than once, in an order of its own. The third also has
// other readings under the same numbers, as from a unit whose counter was reset. The last has
// amendments, one of which is under a reading's number.
const traffic: List<List<Text>> = [
  [
    "reading U1 1 2027-02-01T12:00:00Z S1 install 200",
    "reading U1 2 2027-02-02T12:00:00Z S1 extend 1000 1300",
    "reading U1 2 2027-02-02T12:00:00Z S1 extend 1000 1300",
  ],
  [
    "reading U2 1 2027-02-03T12:00:00Z S1 lost",
    "reading U1 2 2027-02-02T12:00:00Z S1 extend 1000 1300",
    "reading U1 1 2027-02-01T12:00:00Z S1 install 200",
  ],
  [
    "reading U1 1 2027-02-04T12:00:00Z S1 redrill 50",
    "reading U2 1 2027-02-03T12:00:00Z S1 lost",
    "reading U2 1 2027-02-05T12:00:00Z S2 install 90",
  ],
  [
    "reading B 1 2027-02-06T12:00:00Z S1 correct U1 2 extend 100 1300",
    "reading U2 1 2027-02-07T12:00:00Z S1 withdraw U1 1",
    "reading B 1 2027-02-06T12:00:00Z S1 correct U1 2 extend 100 1300",
  ],
]

fn relay(datagrams: [Text]) {
  :ok(socket) = Udp.connect("127.0.0.1", station_port) else return
  for datagram in datagrams {
    _ = Udp.write(socket, datagram)
    _ = tasks.sleep(10ms)
  }

  _ = tasks.sleep(1s)
}

fn serve_traffic() { serve_relays(traffic) }

fn serve_relays(relays: [List<Text>]) {
  socket = net.listen_udp("127.0.0.1", station_port) catch _ { return }
  tasks.cancel_when(
    () => { _ = tasks.map(relays, datagrams => relay(datagrams)) },
    () => { _ = serve(socket) },
  )
}

fn acknowledges(reply: [u8], id: EntryId) -> Bool {
  reply.starts_with("ack unit={id.unit} ") and reply.ends_with(" seq={id.number}\n")
}

test "storing a reading always precedes its acknowledgment" {
  simulate(serve_traffic)

  expect before Udp.reply(_, _, reply) {
    not reply.starts_with("ack")
      or any Journal.append(entry) returned :stored { acknowledges(reply, entry.id()) }
  }
}

fn held_readings() -> List<Entry> {
  CurrentSeason.readings.map((_, reading) => Entry.reading(reading))
}

fn held_amendments() -> List<Entry> {
  CurrentSeason.amendments.map((_, amendment) => Entry.amendment(amendment))
}

fn held_entries() -> List<Entry> { held_readings() + held_amendments() }

fn entries_acknowledged_by(reply: [u8]) -> List<Entry> {
  held_entries().filter(entry => acknowledges(reply, entry.id()))
}

// Whether the disk has taken the entry's bytes, and the sync that came next has succeeded.
fn is_synced(entry: Entry) -> Bool {
  syncs = Disk.sync.calls
  Disk.write_at.calls.any(
    write => write.result is some(:done)
      and write.args.data.contains(bytes.encode(entry.record()))
      and syncs.first_where(sync => sync.start_index > write.start_index)?.result is some(:done)
  )
}

fn expect_syncs_before_acknowledgments(relays: [List<Text>]) {
  (_, log, _) = recovery.open("season")
  with Journal = take log { simulate(() => serve_relays(relays)) }

  expect before Udp.reply(_, _, reply) {
    not reply.starts_with("ack") or entries_acknowledged_by(reply).any(entry => is_synced(entry))
  }

  Disk.restart(Sim.below(9))  // The power fails, and some or all of what wasn't synced is lost.
  replayed = recovery.load("season").season
  expect held_entries().all(entry => replayed.find(entry.id()) == entry)
}

// Each of these has a copy and a conflict, and few enough datagrams to try every fault.
test "on the real log, a reading is written and synced before its acknowledgment" {
  expect_syncs_before_acknowledgments([traffic[0], [traffic[2][0]]])
}

test "on the real log, an amendment is written and synced before its acknowledgment" {
  expect_syncs_before_acknowledgments([traffic[3], [traffic[1][0]]])
}

test "without faults, every datagram is answered and each number is stored once" {
  serve_traffic()

  expect Udp.reply.calls.size == 12
  expect Udp.reply.calls.count(call => call.args.bytes.starts_with("ack")) >= 4
  expect Journal.stored.size == 4
}

fn holds_just(entries: [Entry]) -> Bool {
  held_readings() == entries.filter(entry => entry is :reading(_))
    and held_amendments() == entries.filter(entry => entry is :amendment(_))
}

// Whether no number has been stored twice, and the season holds the stored entries and no others,
// both by id and by stake. It may lack the latest, for the moment between storing and adding it.
fn holds_only_first_copies() -> Bool {
  stored = Journal.stored
  readings = CurrentSeason.readings.values()
  stored.all(entry => stored.count(other => other.id() == entry.id()) == 1)
    and (holds_just(stored) or holds_just(stored.first_items(max(stored.size - 1, 0))))
    and CurrentSeason.by_stake.values().sum(own => own.size) == readings.size
    and readings.all(
      reading => CurrentSeason.by_stake.get(reading.stake) is some(own) and own.has(reading)
    )
}

test "at every step of relay traffic, a duplicate has changed nothing" {
  always(holds_only_first_copies, () => simulate(serve_traffic))

  expect holds_just(Journal.stored)
}

test "the station goes on after a network's complaint, and gives up when its socket closes" {
  socket = net.listen_udp("127.0.0.1", station_port)
  Udp.receive.answer_next(:refused)
  Udp.receive.answer_next(:closed)

  expect not serve(socket) and Udp.receive.calls.size == 2
}

test "whatever follows a unit and a number, the reply has both, and the unit's highest number" (
  junk: List<u8>,
  is_copy: Bool,
) {
  var duplicates = Storms.new()
  _ = answer("reading U1 5 2027-02-01T12:00:00Z S1 install 200", edit duplicates)
  number = if is_copy { 5 } else { 7 }
  rest = "2027-02-02T12:00:00Z S1 extend 1000 1300"
  for kept in 0..=rest.size {
    reply = answer(concat(["reading U1 {number} ", rest[..kept], junk]), edit duplicates)
    highest = Journal.stored.map(entry => entry.id().number).max() else panic("5 is stored")
    expect reply is some(text) and text.ends_with(" unit=U1 highest={highest} seq={number}\n")
  }
}
