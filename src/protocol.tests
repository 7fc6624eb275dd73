fn event_of(words: Str) -> Event? {
  request = parse_request("reading U1 7 2027-02-01T12:00:00Z S1 {words}")
  if request is :entry(:reading(reading)) { reading.event } else { none }
}

test "a reading's words may be set apart by any spaces, and its time may have an offset" {
  expect parse_request(" reading  U-1\t007 1970-01-01T01:00:00+01:00 s_1.b lost\r\n")
    == :entry(:reading(Reading {
      id: EntryId { unit: "U-1", number: 7 },
      taken_at: Moment.epoch(),
      stake: "s_1.b",
      event: :lose,
    }))
}

test "each event has its own words" {
  expect event_of("install 0") == :install(0)
  expect event_of("measure 100000") == :measure(100_000)
  expect event_of("extend 1000 2400") == :extend(section: 1000, exposed: 2400)
  expect event_of("melted-out") == :melt_out
  expect event_of("lost") == :lose
  expect event_of("redrill 150") == :redrill(150)
}

test "an event with a wrong word or length is refused" {
  words = each("", "measure", "measure -1", "measure 1.5", "measure 100001", "extend 5", "lost 5")
  expect event_of(words) is none
}

test "a reading with a bad unit or number is malformed" {
  head = each(
    "U,1 7 2027-02-01T12:00:00Z S1",
    "U1 -7 2027-02-01T12:00:00Z S1",
    "U1 9223372036854775808 2027-02-01T12:00:00Z S1",
    "U1",
    "",
  )
  expect parse_request("reading {head} lost") is :malformed
}

test "a reading with a bad time or stake is malformed, but keeps its id" {
  middle = each(
    "2027-02-30T12:00:00Z S1",
    "2027-02-01T12:00:00 S1",
    "2027-02-01T12:00:00Z Sé",
    "2027-02-01T12:00:00Z 123456789012345678901234567890123",
    "",
  )
  expect parse_request("reading U1 7 {middle} lost")
    == :malformed_entry(EntryId { unit: "U1", number: 7 })
}

test "whatever follows the first word, a reading isn't taken for noise" (rest: List<u8>) {
  expect parse_request(concat(["reading ", rest])) is not :noise
}

test "a status request names one stake" {
  expect parse_request("status S1\n") == :status("S1")
  expect parse_request(each("status", "status S1 S2", "status S/1")) is :malformed
}

test "each event takes just its own number of lengths" {
  (word, lengths) = each(
    ("install", 1),
    ("measure", 1),
    ("extend", 2),
    ("melted-out", 0),
    ("lost", 0),
    ("redrill", 1),
  )
  given = each(0..=3)
  expect (event_of(word + " 5".repeat(given)) is not none) == (given == lengths)
}

test "a name has just the documented characters, so none can break a reply or a CSV row" {
  allowed = List.filled_by(256, byte => u8(byte)).filter(byte => parse_name([byte]) is not none)
  expect allowed.utf8() == "-.0123456789ABCDEFGHIJKLMNOPQRSTUVWXYZ_abcdefghijklmnopqrstuvwxyz"
}

test "each action names its target by unit and number" {
  (words, action) = each(
    ("withdraw U1 2", Action.withdraw),
    ("correct U1 2 extend 1000 1900", Action.correct(:extend(1000, 1900))),
    ("correct U1 2 melted-out", Action.correct(:melt_out)),
    ("restore U1 2", Action.restore),
  )
  expect parse_request("reading B 1 1970-01-01T00:00:00Z S1 {words}")
    == :entry(:amendment(Amendment {
      id: EntryId { unit: "B", number: 1 },
      made_at: Moment.epoch(),
      stake: "S1",
      target: EntryId { unit: "U1", number: 2 },
      action,
    }))
}

test "an action with a bad target or a word too many makes a malformed reading" {
  words = each("withdraw", "withdraw U,1 2", "restore U1 -2", "withdraw U1 2 3", "correct U1 lost")
  expect parse_request("reading B 1 1970-01-01T00:00:00Z S1 {words}")
    == :malformed_entry(EntryId { unit: "B", number: 1 })
}
