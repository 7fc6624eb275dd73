# Reviews

## 2027-01-07, at 75c869c

### What was tried
All of this was on the built program. Real power cuts weren't tried.
- Odd datagrams, names and times, including leap seconds, offsets, microseconds and years 0 and 9999.
- `totals` and `melt` against a new model, on 300 drawn seasons with ties, amendments, postdated
  readings, shuffled copies and a kill or a stop partway. They always agreed.
- Each file cut, zeroed or changed at each byte, or missing, after six mixes of kills and stops.
- The folder moved, removed, written over, nested, or reached through a link, while in use.
- Two reports running through 150 restarts, a stop during a flood, a file size limit, and full memory.
- 40,000 readings of one stake, and 40,000 amendments of one reading, sent newest first. Sending
  takes under 30 s, and each report or restart then takes 4 to 6 s.

### Bug: a stop writes its count into a folder whose log it never had
**Input.** Serve with `--data current`, where `current` is a link to the folder `2026`, and store 5
readings. Point the link at another folder, and then stop the server with SIGTERM. It's the same
with no link, if the folder is renamed and another is put in its place.

**Right answer.** The other folder is sound, so it should open as it did before, and keep its own
count. By rule 7 in NOTES.md, a sound folder never raises the alarm, and no report exits with 0 once
a log has lost a reading that it had at its last clean stop. README.md's limits don't cover this.

**What it did.** The server exited with 0, and wrote 5 in the other folder's `readings.count` with no
warning. `2026` got no count. What followed depended on the other folder:

| The other folder | What followed |
|-|-|
| A whole season of 20 readings | Its count fell from 20 to 5. With its log then cut to 12 readings, `totals` gave 110 mm for 190 and exited with 0, and the server started on it |
| A whole season of 2 readings | `totals` had exited with 0. Now it and the server exit with 4: "It had 5 readings at its last clean stop, and has 2 now" |
| Empty, for a new season | The server won't start, and exits with 4: "It had 5 readings at its last clean stop, and has 0 now" |

If a reading comes between the swap and the stop, it gets `retry`, and the server's log advises
"restart this program to use what's there now". That restart fails in the same way.

### For the owner to decide
These aren't counted as bugs. README.md or NOTES.md names all but the last. Each was tried, and could
leave a researcher with a wrong figure and no warning.
1. **Two radios report one `extend`.** After `install 900`, both send `extend 1000 1950` with the
   same time. The total is -950 for 50, and nothing is logged. Should that be warned of?
2. **An `extend` never arrives.** `install 900` as number 6 and `measure 2000` as number 8 give 1100.
   If number 7 added 1000, it should be 100. No report points out a gap in a unit's numbers.
3. **`melt` hides a redrilling.** `install 500` on July 1, `melted-out` on July 20 and `redrill 100`
   on July 30 give a row of 0 mm from July 1 to 30, though the stake melted out. This is the open
   question in NOTES.md.
4. **A postdated reading comes due.** It then counts, and hides a length that was really measured
   after it. A total of 800 became 100, with nothing new sent or logged.
5. **An amendment misses its mark.** A `withdraw` dated 2062 outranked a `restore` dated 2026. One
   whose target hadn't come yet withdrew a good reading later. Neither was logged.
6. **A `redrill` and a `lost` from two radios tie.** If the `redrill` is A's and the `lost` is B's,
   the new life is lost. Only its later lengths are logged, as rejected.
7. **A cut log passes for whole** if the lost readings came after the last clean stop, or the copy
   lacks `readings.count`. The reports exit with 0 and say nothing. A server that only ever ends by
   power cuts has no check at all.
8. **A stranger can change any figure.** A `correct` from a new unit turned a total of 600 into -95,
   and wasn't logged. It does show in `history` and `amendments`.
9. **The server only notices that its log is gone when a new reading comes.** After its folder was
   removed, a copy of an earlier reading still got `ack`, so a radio could drop the last copy.

## 2027-01-07, second review, at ec0e91d

### What was tried
All of this was on the built program, whose code is as in the review above, so that bug is still
open. Real power cuts, a change of the station's clock and a second user's permissions weren't tried.
- About 1,000 runs in which `strace` failed a read, write, sync, rename or socket call, or killed the
  server at one, on new, stopped, torn and copied logs. Each restart had every acknowledged reading.
  Failed reads in a report never gave a short table. A sync that took 45 s only delayed its `ack`.
- Eight radios competing for the same numbers through 40 kills and stops. No number had two winners.
- Whole lines of the log removed, doubled or zeroed, the log twice over, and a copy with CRLF.
- 665 reports while 300,000 readings came in. None raised an alarm or lacked an acknowledged reading.
- Memory filled at 25 limits from 16 to 64 MB, followed by copies, reports, a restart and a cut log.
- Odd folder names, linked files, backups of a running folder, stakes named like options, closed
  standard streams, a second server on the port, and 5,000 warnings at once into a stalled pipe.
- Correcting every reading of a stake takes 7 s in all for 17,000 readings, and 40 s for 40,000.

It found four small bugs. Each is an answer that NOTES.md or README.md rules out. None loses an
acknowledged reading from a sound disk, and the owner may prefer to change the rule.

### Bug 1: a damaged last reading can be dropped with no power cut, and the reports exit with 0
**Input.** In a new folder, send `reading U1 1 2026-06-01T00:01:00Z S1 install 0`. Then send numbers
2 to 39, a minute apart, with `measure 20` up to `measure 390` in tens. After the last `ack`, kill
the server with SIGKILL. Flip the lowest bit of the `S` in the last `S1` of `readings.0`.

**Right answer.** No table, and exit code 4, which is what the same damage gives with 38 readings.
NOTES.md says that damage stops the server and the reports, and only excuses damage to the last
reading after a power cut.

**What it did.** `totals` gave 380 mm for 390, said nothing and exited with 0. The server started,
and moved the reading to `readings.torn` with a notice. It depends on the log's length: the reports
exited with 0 at 34 of the first 1,000 readings. After SIGTERM, the count does catch it.

### Bug 2: a rejected reading is never logged if the server dies while storing it
**Input.** Send S1 `install 200`, `lost` and `measure 900`, and kill the server while it syncs the
third, as `strace -f -e inject=fdatasync:signal=KILL:when=3` does. Start it, and resend the third.

**Right answer.** One `rejected transition` warning, from either run. README.md says that a reading
that isn't allowed is "stored, acknowledged and logged", and NOTES.md that a warning tells of each.

**What it did.** The resend got `ack`, and `history` shows it as `rejected`, but neither run warned
of it. Without `strace`, 20 kills during a stream of rejected readings left 6 that were never logged.
With SIGTERM none was missed.

### Bug 3: a log that lacks a reading in the middle gets a table, and is said to have lost its end
**Input.** Send S1 `install 200`, `measure 900`, `extend 1000 1950`, `measure 2200` and
`measure 2500`, and stop with SIGTERM. Delete the third reading's line from `readings.0`, with the
blank line after it, as someone might who tries to take out a reading by hand.

**Right answer.** No table, and a message that the log is damaged. NOTES.md gives no table to a log
that has other damage than a lost end.

**What it did.** `totals` printed 2300 mm, where the season had 1300 and never more. It did exit with
4, but said "the log has lost its end", so the figure looks like a true total up to an earlier day.

### Bug 4: a report that can't write its table exits with 101
**Input.** `totals --data data > /dev/full`, as when the CSV goes to a full disk.

**Right answer.** Exit code 1, which NOTES.md gives for other failures.

**What it did.** It said "The program couldn't write its standard output", and exited with 101.

### For the owner to decide
These go on from the nine above, and aren't counted as bugs. Each was tried.

10. **A `redrill` never arrives.** `install 200`, `measure 2700` and `measure 400`, numbered 1, 2
    and 4, give 200 mm in `totals` and `melt`, with no warning. If number 3 was `redrill 150`, the
    melt was 2750. NOTES.md only warns of a missing `extend` or `measure`.
11. **A crew sends `install` for a new hole.** With `install 150` as that number 3, it's rejected and
    logged, but the next length is compared with the old hole's, which gives 200 mm again. `melt`
    shows no sign of it.
12. **A radio's clock is slow.** After 200, 500 and then 1100 on July 15, a last length of 1700 that's
    dated July 5 is accepted. The total is 900 for 1500, and nothing is logged.
13. **`melt` doesn't say that it left out postdated lengths,** as it would if the station's clock were
    behind. It gave 300 mm for 900, and exited with 0. Unlike `totals`, it has no count of them.
14. **A datagram that's cut short can be stored as whole.** `measure 1700` cut to `measure 17` got
    `ack`, and made the total -183. Only a whole copy, which gets `conflict`, gives it away.
15. **A conflicting reading's length is kept nowhere.** If a radio's numbers start again, the warning
    has the stake, time and event, but no length. It's lost unless the radio renumbers it.
16. **Closing the server's terminal isn't a clean stop.** SIGHUP ends it with no `readings.count`, so
    item 7 applies. README.md only names a kill and a power cut.
