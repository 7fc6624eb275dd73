# Stake radio relay log

A base station's UDP server for ablation stake readings. It stores each reading on disk before it
acknowledges it, ignores duplicate sequence numbers, and tracks each stake's state and ablation.
Crews can put a wrong reading right by radio. NOTES.md has the finer rules.

## Running it
Build it with `stet build`, and start the server. SIGTERM stops it. It has no passwords, and anyone
who can reach it may report as any unit, so listen only on a network that you trust.

    tmp/main serve --listen 127.0.0.1:7400 --data data

Play a radio, in bash:

    exec 3<>/dev/udp/127.0.0.1/7400
    ask() { echo "$1" >&3; head -n 1 <&3; }
    ask 'reading U1 1 2026-06-01T09:00:00Z S1 install 200'
    ask 'reading U1 2 2026-07-01T09:00:00Z S1 extend 1000 1950'
    ask 'status S1'

It replies:

    ack unit=U1 highest=1 seq=1
    ack unit=U1 highest=2 seq=2
    stake name=S1 state=extended life=1 exposed=1950 ablation=750 accepted=2 rejected=0 postdated=0

The reports print CSV. They only read the folder, so they work with or without the server.

    tmp/main totals --data data        # a row for each life of each stake
    tmp/main history --data data S1    # a row for each reading, of all stakes if none is named
    tmp/main amendments --data data    # a row for each amendment
    tmp/main melt --data data --from TIME --to TIME    # each life's melt in a period

Each new reading, amendment and `status` goes through all of that stake's readings, which suits up
to some tens of thousands for a stake. So do as many amendments of one reading.

## Melt between two dates
`melt` gives the melt in each life of each stake in a period, which includes both of its ends. TIME
is written as in a reading. If S1 showed 500 mm on July 1, 1100 on July 15 and 1700 on July 31, then

    tmp/main melt --data data --from 2026-07-01T00:00:00Z --to 2026-08-01T00:00:00Z

prints:

    stake,first_at,last_at,ablation_mm
    S1,2026-07-01T09:00:00.000Z,2026-07-31T09:00:00.000Z,1200

A life's lengths are the exposed lengths that were taken in the period, and that `history` shows as
`accepted`. It has a row if it has at least two. Rows go by stake, and then by life. `first_at` and
`last_at` are the times of the first and the last, and `ablation_mm` is the melt between them, which
new snow can make negative. Nothing is estimated for the days outside those times.

The melt is the last length less the first, but a crew may have worked on the stake in the period:
- **A section isn't melt.** It's taken off, as in `totals`. So 900, then `extend 1000 1950`, then
  2200 is 300 mm of melt.
- **Lengths from two holes are never compared.** So 500, 1100, then `redrill 100`, then 400 is a row
  of 600 mm and a row of 300. Melt between the old hole's last length and the redrilling isn't
  guessed, so no row covers those days.

If no stake has a row, it prints only the heading. A missing or bad TIME, or a `--from` that's later
than `--to`, gets no table and exits with 2.

## When a unit lacks a number
`totals` and `melt` write a line on standard error for each unit that lacks a number between its
lowest and highest stored ones. Every stored reading and amendment counts, whatever its stake, time
or outcome, and whatever the period. The table and the exit code are as usual.

    stakelog: unit U1 lacks 3, 6-8

The station can't know what it missed, so doubt the figures of any stake that this crew visited. A
missing `redrill` can turn 2750 mm into 200. Ask the crew to resend each of those numbers until it
gets its own `ack`, or to send it again from their field book, with its first time and number. If
the radio only skipped a number, the figures are right, and the line stays.

**A number that was lost before a unit's lowest or after its highest can't be seen.** So check those
two with the crew, in the `seq` columns of `history` and `amendments`.

## What a crew needs to know
- **Measure a standing stake before you redrill it.** The old life keeps its last state, length and
  ablation, and melt since that length isn't guessed.
- **Add a section on top.** It's taken to lengthen the exposed part by its own length, which isn't
  melt. If you add it below and sink the stake, the total is wrong.
- **Report each `extend` and `redrill` from just one radio.** Each `extend` is a new section, so if
  two radios send `extend 1000 1950`, the total is 1000 too low, with no warning. A second `redrill`
  starts yet another life. Copies that relays make do no harm.
- **Check a reading before you send it.** An `extend` that's doubled, mistyped or wrongly dated
  spoils that life's total until you put it right, as the next section shows.
- **Give a stake's events different times if two radios report them.** Ties go by unit name and then
  by number. So if A's `redrill` and B's `lost` have the same time, it's the new life that's lost.
- **Keep the clocks right.** A reading that's over 24 hours ahead of the station shows as
  `postdated`, and doesn't count. Once its time nears it does, and if it's last it hides the true
  lengths. If the station's clock falls behind, as after a power cut, the totals leave out good
  readings until it's set, and their rejections are never logged.
- **Watch the radio's replies.** Only a reading's own `ack` says that it's stored, and a higher
  `highest` doesn't. The station doesn't log a malformed reading, so only the radio learns of it.
- **Don't count on a warning of every duplicate storm.** It takes 100 duplicates from a unit within
  a fixed minute, so a burst of up to 198 can go unlogged.

## Putting a reading right
First find the reading's unit and number. They're in the `ack` that the radio got for it, and in the
`unit` and `seq` columns of `tmp/main history --data data S1`. Here U1's reading 2 has 10000 for a
section of 1000 mm:

    stake,taken_at,unit,seq,event,section_mm,exposed_mm,outcome,life,state,ablation_mm
    S1,2026-06-01T00:00:00.000Z,U1,1,install,,200,accepted,1,installed,0
    S1,2026-06-01T01:00:00.000Z,U1,2,extend,10000,1900,accepted,1,extended,-8300

Then send an amendment from any radio, with that radio's next number, the time now and the reading's
stake. These are the three kinds:

    reading B 1 2026-07-01T00:00:00Z S1 correct U1 2 extend 1000 1900
    reading B 2 2026-07-01T01:00:00Z S1 withdraw U1 2
    reading B 3 2026-07-01T02:00:00Z S1 restore U1 2

After `correct` the reading counts with the new event, at its own time. After `withdraw` it doesn't
count, and after `restore` it counts as first sent. Only a reading's last amendment has an effect.

`history` still shows what was first sent, as `withdrawn` or `corrected`. A `corrected` row is
followed by one with the correction's unit, number and event. After the first amendment above:

    S1,2026-06-01T01:00:00.000Z,U1,2,extend,10000,1900,corrected,1,installed,0
    S1,2026-06-01T01:00:00.000Z,B,1,extend,1000,1900,accepted,1,extended,700

- **Check that it worked,** by `status` or in `amendments`. An `ack` only says that it's stored.
- **For a wrong time or stake,** withdraw the reading under the stake that it was sent with, and
  send a new reading under a new number.
- **To undo or change an amendment, name the reading again.** That's `U1 2` here, and not `B 1`.
- **An amendment from a fast clock only yields to one that's dated later.** It counts at once, and
  one with the true time can't undo it. Look up its `made_at` in `amendments`, and date yours after.
- **A mistyped target may wait, and then hit a later reading of that stake.** If `amendments` shows
  yours as `waiting` by mistake, send a `restore` with that same target.

| Outcome in `amendments` | The first of these that fits |
|-|-|
| `waiting` | Its target isn't stored yet |
| `rejected` | Its target is another stake's, or is itself an amendment. The server logs this |
| `in-force` | It's the last of its target's that aren't rejected, by time, then unit, then number |
| `superseded` | Any other |

## Copying a season
To keep a season or take it home, stop the server with SIGTERM, and copy the whole folder. A copy
needs three files. The log is both `readings.0` and `readings.1`, and either may be the one with the
readings. `readings.count` notes how many readings it had at the server's last clean stop, and
amendments count among them. A version from before amendments takes a log that has one for damaged.

Run `totals` on the copy. If the log's end was cut off or zeroed, so that it has fewer readings than
that, the reports print what's left, give both numbers on standard error and exit with 4. The server
says the same, exits with 4 and leaves the log as it is. Keep that folder, and either restore a
whole copy or give the server a new folder.

The check has these limits:
- It doesn't cover readings that came after the last clean stop. A kill or a power cut isn't one.
- A copy without `readings.count` isn't checked at all, so see that it's there. A folder from an
  earlier version gets one at its next clean stop. One that's older than the log, or was altered,
  only covers as many readings as it says.
- If the disk fails or is full at a stop, the server warns that it `couldn't note the count of
  readings`, and the earlier note stays. Mend the disk, and start and stop the server again.
- Stop the server before you move or restore its files. If you rename its folder, or point a link at
  another, the count still goes beside its own log. If you move the log out, it gives that warning.
  But it can't tell if you copy over the log in place, and then notes its own count there.

A log that lacks a reading anywhere but at its end is damaged. The reports print no table, and they
and the server say so and exit with 4. So never delete a line from it. Send a `withdraw` instead.
Two kinds of editing get past this:
- A line that's been written over with a copy of another is only noticed if the log then has fewer
  readings than its count.
- After a power cut, the server copies its log. If a line is deleted from that part, and the log is
  also cut off within it, the reports only notice the lost end, and print a table (NOTES.md).

## The protocol
A datagram of up to 512 bytes holds `status STAKE`, `reading UNIT SEQ TIME STAKE EVENT`, or an
amendment, which is `reading UNIT SEQ TIME STAKE ACTION`. A name has 1 to 32 letters, digits, `-`,
`_` or `.`. SEQ is 0 or more. TIME is when the reading was taken or the amendment made, in RFC 3339.
Lengths are whole millimeters up to 100000, and EXPOSED is measured after any work. An ACTION is
`withdraw UNIT SEQ`, `correct UNIT SEQ EVENT` or `restore UNIT SEQ`.

| EVENT | Allowed when the stake is | Leaves it |
|-|-|-|
| `install EXPOSED` | not-installed | installed |
| `measure EXPOSED` | installed, extended or redrilled | as it was |
| `extend SECTION EXPOSED` | installed, extended or redrilled | extended |
| `melted-out` | installed, extended or redrilled | melted-out |
| `lost` | installed, extended or redrilled | lost |
| `redrill EXPOSED` | anything but not-installed | redrilled, in a new life with no ablation |

A stake's readings count in the order they were taken. One that isn't allowed is stored,
acknowledged and logged, and shows in the history as `rejected`. Ablation is the sum of the changes
in exposed length, less the sections that were added.

A reading's reply is `VERDICT unit=UNIT highest=N seq=SEQ`, where N is the unit's highest safely
recorded number, or `none`. Lower numbers may still be missing, so **resend each reading until its
own `seq` is acknowledged**. An amendment is answered in the same way.

| Reply | Meaning |
|-|-|
| `ack …` | This reading is on the disk |
| `conflict …` | A different reading has this number, and stays. Send this one under a new number |
| `retry …` | There's no room for it, or the disk failed. Send it again later |
| `error malformed …` | Its time, stake, event or action is wrong, so resending won't help. Mend it, and send it under the same number |
| `error storage` | The disk failed, and no number is sure until the log is repaired. Send it again later |
| `error malformed` | It's a bad `status`, or a reading whose unit or number couldn't be read |

## What's proved
`stet prove` checks the rules below. In them, the *records* are the readings and amendments that the
program holds in memory, and the *log* is their copy on disk. Under Acknowledging, Replies,
Duplicates, Restarts and A lost end, a reading may also be an amendment.

The proofs start from a datagram or a command line that's been parsed, and from the entries that
were read from the log. Parsing, reading the log, the column headings and the words for states and
outcomes are only tested. Nor is it proved that the program never crashes or hangs.

- **Acknowledging.** A reading gets `ack` just when the log has confirmed storing it, or the records
  already have that same reading. It gets `conflict` just when they have another under its number,
  and `retry` only if memory is short or the log refused it. While the log reports that a disk
  failure has left it in doubt, a reading gets `error storage`. The server adds a reading to the
  records just when the log confirms it. That the log keeps it rests on `server/wal`, on a disk that
  keeps what it syncs, and on nobody moving or changing the folder while the server runs.
- **Replies.** The server tries to send a reply to each request that it receives, and sends it to
  whoever asked. Each `ack`, `conflict`, `retry` and `error malformed …` has the number that it
  answers, and the unit's highest number in the records.
- **Duplicates.** A reading whose number is in the records isn't written to the log, and leaves the
  records as they were. No reading in the records is ever dropped or replaced.
- **Restarts.** An entry in the log decodes to just the reading that was stored. Replaying it puts
  that reading in the records, unless its number is there already, and an entry that isn't a reading
  is refused. That every entry gets replayed, that a refusal stops the program, and that the server
  and the reports go on from what was replayed, are only tested.
- **Order.** Each stake has all of its recorded readings, once each, in the order they were taken.
  The same readings and amendments give the same records, in whatever order they came. Of two that
  conflict, the first to come is kept. That the printed reports are then the same is only tested.
- **Amendments.** Each amendment has the outcome that "Putting a reading right" gives, and only the
  one that's in force affects its reading. A stake's states and ablation, and the counts in `status`
  and `totals`, are just what they'd be if withdrawn readings had never been sent, and corrected
  ones had been sent right.
- **Transitions.** Each reading, with any correction, moves its stake as the table of events says.
  It changes nothing if the table doesn't allow it, or it's withdrawn or over 24 hours ahead. A stake
  that's melted out or lost can only be redrilled. Any stake that's been installed can be redrilled,
  and its new life starts with no ablation and none of the old lengths.
- **Ablation.** A stake's ablation is the sum of the changes in its life's accepted lengths, less
  the section of each accepted `extend`. That's the true melt only if each section went on top, and
  has exactly one accepted `extend`.
- **Figures.** `status`, `totals` and `history` show the states and ablation that these rules give
  at the clock's time, with no row left out. `history` has each reading as it was sent, and
  `amendments` has each amendment as it was sent, in order and with its outcome. Stakes are listed
  by name, or in the order that you give `history`. Once the log is read, `history` only leaves out
  its table if it's asked for a stake with no readings.
- **Melt.** `melt` prints a row for just those lives that have at least two accepted lengths in the
  period, by stake and then by life. The period doesn't change what's accepted. The row has the
  times of that life's first and last lengths, and the sum of the changes from each length to the
  next, with sections taken off. No row spans two holes. If every length after the first is a
  `measure`, that's the last less the first. A period that runs backward exits with 2, and `melt`
  only reads.
- **Lacking numbers.** A unit's numbers are just those of its readings and amendments. The ranges
  that are found in them have just the numbers that are missing between the lowest and the highest,
  go upward, and couldn't be joined. That `totals` and `melt` print them is only tested.
- **A lost end.** Once a report has read the log and `readings.count`, it exits with 4 just when the
  log has fewer readings than that count, or the count is unreadable as a number. The server refuses
  the log in those cases. Any count that a stop writes is the number of readings in the records, and
  none is written while the log is in doubt, or without a check that the folder still has the log.
  That check, which folder it is, writing and reading the count, and leaving a short log as it is,
  are only tested.
- **Rejections.** Before a new reading or amendment is written to the log, the server finds just the
  readings that it will cause to be rejected, and the stake's history then shows each as rejected.
  It also finds whether the new one is a rejected amendment, and each rejected amendment that was
  waiting for it. Logging what it found, and not logging it again, are only tested.

The compiler also checks that no other code replies, adds to the records or writes to the log, that
the log is never compacted by a checkpoint, and that loading it for a report only reads.

## What's only tested
- That acknowledged readings come back after kills, power cuts and disk faults, and that the real
  log writes and syncs a reading before its `ack` is sent. These are simulated, but for a few kills.
- That what doesn't count is warned of by its `ack`, through kills, power cuts and disk faults.
- That a damaged log stops the server and the reports, as does one that lacks a reading in its
  middle, and the exit codes for that, for a bad option, for a busy folder and for an unknown stake.
- That a loss at any byte of the log is noticed after later starts, kills and power cuts, and that
  the reports print just what's left. Where `server/wal` refuses such a log, src/remnant.stet reads
  it, and relies on that library's file format.
- That a sound folder raises no alarm, through crashes and disk faults at a stop or in a report that
  runs meanwhile, and that a stop that can't write its note warns and exits with 0.
- That a stop changes no other folder, after a link is changed, or a folder or a log is moved.
- That each life's ablation equals the melt in its hole, for drawn visits by a crew, and that `melt`
  over a whole season is the sum of a stake's `totals`.
- That folders which two earlier versions wrote still open.
- That a server whose memory is full says `retry`, goes on answering and can start again.
- The parsing of datagrams, the text of the two bare `error` replies, duplicate storms and the log
  lines.
- That the whole program's replies, warnings and reports agree with the plain model in
  src/scenes/model.tests, through power cuts, short memory and changes of the clock.

## What's checked as it runs
- The log's checksums and its count of readings, at each start and report.
- That a reading's names, number and lengths are in range, as it's parsed and as it's replayed.
- That no count or total overflows.
