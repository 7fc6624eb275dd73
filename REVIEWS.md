# Reviews

## 2027-01-07, at 75c869c

### What was tried
All of this was on the built program. Real power cuts weren't tried.
- Odd datagrams, names and times, including leap seconds, offsets, microseconds and years 0 and 9999.
- `totals` and `melt` against a new model, on 300 drawn seasons with ties, amendments, postdated
  readings, shuffled copies and a kill or a stop partway. They always agreed.
- Each file cut, zeroed or changed at each byte, or missing, after six mixes of kills and stops.
- The folder moved, removed, written over, nested, or reached through a link, while in use.
- Two reports running through 150 restarts, a stop during a flood, a file size limit, and full memory.
- 40,000 readings of one stake, and 40,000 amendments of one reading, sent newest first. Sending
  takes under 30 s, and each report or restart then takes 4 to 6 s.

### Bug: a stop writes its count into a folder whose log it never had
**Input.** Serve with `--data current`, where `current` is a link to the folder `2026`, and store 5
readings. Point the link at another folder, and then stop the server with SIGTERM. It's the same
with no link, if the folder is renamed and another is put in its place.

**Right answer.** The other folder is sound, so it should open as it did before, and keep its own
count. By rule 7 in NOTES.md, a sound folder never raises the alarm, and no report exits with 0 once
a log has lost a reading that it had at its last clean stop. README.md's limits don't cover this.

**What it did.** The server exited with 0, and wrote 5 in the other folder's `readings.count` with no
warning. `2026` got no count. What followed depended on the other folder:

| The other folder | What followed |
|-|-|
| A whole season of 20 readings | Its count fell from 20 to 5. With its log then cut to 12 readings, `totals` gave 110 mm for 190 and exited with 0, and the server started on it |
| A whole season of 2 readings | `totals` had exited with 0. Now it and the server exit with 4: "It had 5 readings at its last clean stop, and has 2 now" |
| Empty, for a new season | The server won't start, and exits with 4: "It had 5 readings at its last clean stop, and has 0 now" |

If a reading comes between the swap and the stop, it gets `retry`, and the server's log advises
"restart this program to use what's there now". That restart fails in the same way.

### For the owner to decide
These aren't counted as bugs. README.md or NOTES.md names all but the last. Each was tried, and could
leave a researcher with a wrong figure and no warning.
1. **Two radios report one `extend`.** After `install 900`, both send `extend 1000 1950` with the
   same time. The total is -950 for 50, and nothing is logged. Should that be warned of?
2. **An `extend` never arrives.** `install 900` as number 6 and `measure 2000` as number 8 give 1100.
   If number 7 added 1000, it should be 100. No report points out a gap in a unit's numbers.
3. **`melt` hides a redrilling.** `install 500` on July 1, `melted-out` on July 20 and `redrill 100`
   on July 30 give a row of 0 mm from July 1 to 30, though the stake melted out. This is the open
   question in NOTES.md.
4. **A postdated reading comes due.** It then counts, and hides a length that was really measured
   after it. A total of 800 became 100, with nothing new sent or logged.
5. **An amendment misses its mark.** A `withdraw` dated 2062 outranked a `restore` dated 2026. One
   whose target hadn't come yet withdrew a good reading later. Neither was logged.
6. **A `redrill` and a `lost` from two radios tie.** If the `redrill` is A's and the `lost` is B's,
   the new life is lost. Only its later lengths are logged, as rejected.
7. **A cut log passes for whole** if the lost readings came after the last clean stop, or the copy
   lacks `readings.count`. The reports exit with 0 and say nothing. A server that only ever ends by
   power cuts has no check at all.
8. **A stranger can change any figure.** A `correct` from a new unit turned a total of 600 into -95,
   and wasn't logged. It does show in `history` and `amendments`.
9. **The server only notices that its log is gone when a new reading comes.** After its folder was
   removed, a copy of an earlier reading still got `ack`, so a radio could drop the last copy.
