# Stake radio relay log

Glaciologists drill stakes into the ice, and measure how much of each one shows as the ice melts.
Crews send those readings to camp by radio, and relays often pass them on several times. This
program is the base station's UDP server. It stores each reading on disk before it acknowledges it,
ignores duplicates, and prints tables of each stake's history and ablation. NOTES.md has the finer
rules and the rare limits.

## A first season
Run the examples on this page in order, in one bash shell. First build the program and start the
server on a new folder. Anyone who can reach it may report as any unit, since it has no passwords,
so listen only on a network that you trust.

    stet build
    tmp/main serve --listen 127.0.0.1:7400 --data data &
    sleep 1

Now play the radio U1. Its crew installs the stake S1 with 200 mm showing, measures it, adds a
section of 1000 mm, and measures it again.

    exec 3<>/dev/udp/127.0.0.1/7400
    ask() { echo "$1" >&3; head -n 1 <&3; }
    ask 'reading U1 1 2026-06-01T09:00:00Z S1 install 200'
    ask 'reading U1 2 2026-07-01T09:00:00Z S1 measure 900'
    ask 'reading U1 3 2026-07-15T09:00:00Z S1 extend 1000 2300'
    ask 'reading U1 4 2026-07-31T09:00:00Z S1 measure 2700'
    ask 'status S1'

The server replies:

    ack unit=U1 highest=1 seq=1
    ack unit=U1 highest=2 seq=2
    ack unit=U1 highest=3 seq=3
    ack unit=U1 highest=4 seq=4
    stake name=S1 state=extended life=1 exposed=2700 ablation=1500 accepted=4 rejected=0 postdated=0

Then ask for the totals.

    tmp/main totals --data data

The stake shows 2500 mm more than at first, and 1000 of that is the section, so 1500 mm has melted:

    stake,life,state,exposed_mm,ablation_mm,accepted,rejected,postdated
    S1,1,extended,2700,1500,4,0,0

## The protocol
A datagram has up to 512 bytes, and holds one of these:

- `reading UNIT SEQ TIME STAKE EVENT` is a reading.
- `reading UNIT SEQ TIME STAKE ACTION` is an amendment, which puts a reading right.
- `status STAKE` asks how a stake stands.

Readings and amendments are both *entries*, and SEQ is a unit's number for one, from 0 up. A name
has 1 to 32 letters, digits, `-`, `_` or `.`. TIME is when the reading was taken or the amendment
made, in RFC 3339. Lengths are whole millimeters up to 100000, and EXPOSED is measured after any
work.

| EVENT | Allowed when the stake is | Leaves it |
|-|-|-|
| `install EXPOSED` | not-installed | installed |
| `measure EXPOSED` | installed, extended or redrilled | as it was |
| `extend SECTION EXPOSED` | installed, extended or redrilled | extended |
| `melted-out` | installed, extended or redrilled | melted-out |
| `lost` | installed, extended or redrilled | lost |
| `redrill EXPOSED` | anything but not-installed | redrilled, in a new *life* with no ablation |

A stake's readings count in the order they were taken, with ties going by unit name and then by
number. One that isn't allowed is stored, acknowledged and warned of, and shows as `rejected`. One
that's over 24 hours ahead of the station's clock shows as `postdated`, and doesn't count until its
time nears.

An entry's reply is `VERDICT unit=UNIT highest=N seq=SEQ`, where N is the unit's highest safely
stored number, or `none`. Lower numbers may still be missing, so **resend each entry until its own
`seq` is acknowledged**.

| Reply | Meaning |
|-|-|
| `ack …` | This entry is on the disk. That doesn't mean that it counts |
| `conflict …` | A different entry has this number, and stays. Send this one under a new number |
| `retry …` | There's no room for it, or the disk failed. Send it again later |
| `error malformed …` | Its time, stake, event or action is wrong. Mend it, and send it under the same number. Only the radio is told |
| `error storage` | The disk failed, and no number is sure until the log is repaired. Send it again later |
| `error malformed` | It's a bad `status`, or an entry whose unit or number couldn't be read |

## The reports
The reports print CSV. They only read the folder, so they work with or without the server.

| Command | It has a row for |
|-|-|
| `totals` | Each life of each stake |
| `melt --from TIME --to TIME` | Each life that has at least two accepted lengths in that period, which includes both of its ends |
| `history STAKE…` | Each reading of those stakes, or of all if none is named |
| `amendments` | Each amendment |

Here is the melt in July.

    tmp/main melt --data data --from 2026-07-01T00:00:00Z --to 2026-08-01T00:00:00Z

A row has the times of the life's first and last lengths in the period, and the melt between them,
with sections taken off. Nothing is estimated for other days, such as those between two holes.
Postdated lengths are left out, and `melt` doesn't say so.

    stake,first_at,last_at,ablation_mm
    S1,2026-07-01T09:00:00.000Z,2026-07-31T09:00:00.000Z,800

## Putting a reading right
Say that the crew now types 31000 for 3100. Find that reading's unit and number in the history.

    ask 'reading U1 5 2026-08-10T09:00:00Z S1 measure 31000'
    tmp/main history --data data S1

It's U1's number 5:

    ack unit=U1 highest=5 seq=5
    stake,taken_at,unit,seq,event,section_mm,exposed_mm,outcome,life,state,ablation_mm
    S1,2026-06-01T09:00:00.000Z,U1,1,install,,200,accepted,1,installed,0
    S1,2026-07-01T09:00:00.000Z,U1,2,measure,,900,accepted,1,installed,700
    S1,2026-07-15T09:00:00.000Z,U1,3,extend,1000,2300,accepted,1,extended,1100
    S1,2026-07-31T09:00:00.000Z,U1,4,measure,,2700,accepted,1,extended,1500
    S1,2026-08-10T09:00:00.000Z,U1,5,measure,,31000,accepted,1,extended,29800

Send an amendment from any radio, with that radio's next number, the time now and the reading's
stake. Then check that it worked.

    ask 'reading B 1 2026-08-11T09:00:00Z S1 correct U1 5 measure 3100'
    tmp/main amendments --data data
    tmp/main history --data data S1 | tail -n 2

The history still shows what was first sent, and then the correction:

    ack unit=B highest=1 seq=1
    stake,made_at,unit,seq,action,target_unit,target_seq,event,section_mm,exposed_mm,outcome
    S1,2026-08-11T09:00:00.000Z,B,1,correct,U1,5,measure,,3100,in-force
    S1,2026-08-10T09:00:00.000Z,U1,5,measure,,31000,corrected,1,extended,1500
    S1,2026-08-10T09:00:00.000Z,B,1,measure,,3100,accepted,1,extended,1900

| ACTION | The reading then |
|-|-|
| `correct UNIT SEQ EVENT` | Counts with this event, at its own time |
| `withdraw UNIT SEQ` | Doesn't count, and shows as `withdrawn` |
| `restore UNIT SEQ` | Counts as it was first sent |

| Outcome in `amendments` | The first of these that fits |
|-|-|
| `waiting` | Its target isn't stored yet |
| `rejected` | Its target is another stake's, or is an amendment. The server warns of this |
| `in-force` | It's the last of its target's that aren't rejected, by time, then unit, then number. Only this one has an effect |
| `superseded` | Any other |

- For a wrong time or stake, withdraw the reading under the stake that it was sent with, and send a
  new reading under a new number.
- To undo or change an amendment, name the reading again, which is `U1 5` here and not `B 1`. If the
  first came from a fast clock, date yours after its `made_at`.
- A mistyped target may wait, and then hit a later reading. If yours is `waiting` by mistake, send a
  `restore` with the same target.

## When a unit lacks a number
Say that U1's number 6 never arrives.

    ask 'reading U1 7 2026-08-30T09:00:00Z S1 measure 3400'
    tmp/main totals --data data

`totals` and `melt` print their tables as usual, and tell of it on standard error:

    ack unit=U1 highest=7 seq=7
    stake,life,state,exposed_mm,ablation_mm,accepted,rejected,postdated
    S1,1,extended,3400,2200,6,0,0
    stakelog: unit U1 lacks 6

Doubt the figures of any stake that this crew visited, since the missing entry may be an `extend` or
a `redrill`. Ask them to send it again, with its first time and number. If the radio only skipped a
number, the figures are right, and the line stays. A number that's lost before a unit's lowest or
after its highest can't be seen, so check those two with the crew.

## Stopping and copying a season
Stop the server with SIGTERM or Ctrl-C. That's a *clean stop*, which a kill, a power cut and SIGHUP,
as from a closed terminal, are not. Then copy the whole folder, and check that the copy gives the
same totals.

    kill $! && wait
    cp -r data season-2026
    tmp/main totals --data season-2026

A copy needs three files. The *log* of entries is both `readings.0` and `readings.1`, and
`readings.count` notes how many it had at the last clean stop. Without that file, or for entries
that came after that stop, a lost end isn't noticed.

- If the log has fewer entries than its count, the reports print what's left, say so and exit with
  4, and the server won't start on it. Keep that folder, and either restore a whole copy or give the
  server a new folder.
- If the log is damaged anywhere but at its end, the reports print no table, and they and the server
  exit with 4. So never delete a line from it. Send a `withdraw` instead.
- If a stop warns that it `couldn't note the count of readings`, the earlier count stays. Mend the
  disk, and start and stop the server again.
- Always stop the server before you move, remove or restore its files.

## What a crew needs to know
A slip in any of these can give a wrong total, often with no warning.

- **Measure a standing stake before you redrill it.** The old life keeps its last state, length and
  ablation, and melt since that length isn't guessed.
- **Send `redrill` for a new hole.** An `install` is rejected, and the next length is then compared
  with the old hole's.
- **Add a section on top.** It's taken to lengthen the exposed part by its own length.
- **Report each `extend` and `redrill` from just one radio.** Each is a new section or a new life,
  though copies that relays make do no harm.
- **Give a stake's events different times if two radios report them.** If A's `redrill` and B's
  `lost` tie, it's the new life that's lost.
- **Keep the clocks right.** A slow radio puts its readings too early in the history. A fast one's
  hide the true lengths once their time nears. If the station's clock falls behind, good readings
  are left out as postdated until it's set.
- **Check the lengths in `history`.** A datagram that's cut inside its last number is stored as if
  it were whole.

## What's proved
`stet prove` checks the rules below. The proofs start from a datagram or a command line that's been
parsed, and from the entries that were read from the log. The *season* is the entries that the
program holds in memory. It isn't proved that the program never crashes or hangs.

- **Acknowledging.** An entry gets `ack` just when the log has confirmed storing it, or the season
  already has that same entry, and `conflict` just when it has another under that number. It gets
  `retry` only if memory is short or the log refused it, and `error storage` while the log is in
  doubt. The server adds an entry to the season just when the log confirms it. That the log keeps it
  rests on `server/wal`, on a disk that keeps what it syncs, and on nobody changing the folder.
- **Replies.** The server tries to send each request's reply to whoever asked. Each `ack`,
  `conflict`, `retry` and `error malformed …` has the number that it answers, and the unit's highest
  in the season.
- **Duplicates.** An entry whose number is in the season changes neither the log nor the season, and
  no entry in the season is ever dropped or replaced.
- **Restarts.** A record in the log decodes to just the entry that was stored. Replaying it adds that
  entry unless its number is there already, and a record that isn't an entry is refused.
- **Order.** Each stake has all of its readings, once each, in the order they were taken. The same
  entries give the same season, in whatever order they came.
- **Transitions.** Each reading moves its stake as the table of events says, or changes nothing if
  it's rejected, withdrawn or postdated. A new life has none of the old lengths.
- **Ablation.** A stake's ablation is the sum of the changes in its life's accepted lengths, less
  the section of each accepted `extend`.
- **Amendments.** Each has the outcome in the table above, and only the one in force has an effect.
  A stake's states, ablation and counts are just what they'd be if withdrawn readings had never been
  sent, and corrected ones had been sent right.
- **Figures.** `status` and the reports show what these rules give at the clock's time, with each
  row that's described above, in order. No `melt` row spans two holes, and its period doesn't change
  what's accepted. Once the log is read, a table is only left out if `history` is asked for a stake
  with no readings. A period that runs backward exits with 2.
- **Lacking numbers.** The ranges that are found in a unit's numbers have just those that are
  missing between its lowest and its highest.
- **A lost end.** Once a report has read the log and its count, it exits with 4 just when the log
  has fewer entries, or the count isn't a number. The server refuses such a log. A stop only notes
  the season's own count, and never while the log is in doubt or without looking for the log.
- **Rejections.** Before it stores an entry, the server finds just the readings and amendments that
  this will cause to be rejected, and the history then shows each of those readings as rejected.

The compiler also checks that no other code replies, adds to the season or writes to the log, that
the log is never compacted, and that a report only reads.

## What's only tested
`stet test --scripts` tests the rules below. Most of the tests are in src/scenes/, by subject, and
run the real program on a simulated network, disk and clock.

- Parsing and reading the folder's files are only tested. So are the column headings, the words for
  states and outcomes, the two bare `error` replies, and the exit codes for other failures.
- Acknowledged entries come back after kills, power cuts and disk faults, and each is synced before
  its `ack`. Every record in the log gets replayed, and the server and the reports go on from that.
- Rejections and postdated readings are warned of by their `ack`, and not again at a restart.
  Conflicts, duplicate storms and lacking numbers are told of.
- A damaged log stops the server and the reports. A loss at any byte is noticed, the reports print
  just what's left, and the log is left as it is. Where `server/wal` refuses such a log,
  src/remnant.stet reads it, and relies on that library's file format.
- A stop writes its count beside its own log or else warns, and changes no other folder. A sound
  folder raises no alarm, and those that two earlier versions wrote still open.
- A server whose memory is full says `retry`, goes on answering and can start again.
- Each life's ablation is the ice that melted in its hole, for drawn visits by a crew. `melt` over a
  whole season adds up to `totals`, and the order of arrival changes no printed report.
- The replies, warnings and reports agree with the plain model in src/scenes/model.tests.

As it runs, the program checks the log's checksums, the range of each name, number and length, and
that no total overflows.
