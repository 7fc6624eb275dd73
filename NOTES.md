# Notes

An *entry* is a reading or an amendment, as in README.md.

## Rules that must always hold
1. An entry is acknowledged only after it's durably stored. After a kill or a power cut, the server
   starts by itself with every entry that it acknowledged.
2. An entry whose sequence number has already been seen for that unit never changes anything.
3. A stake moves only along its allowed transitions. One that's melted out or lost can only be
   redrilled.
4. A redrilled stake starts a fresh history. Each life's ablation comes from that life's own lengths
   alone, so no row of `totals` or `melt` spans two holes.
5. In `totals` and in `melt`, ablation is the sum of the measured length changes, and the section of
   an accepted `extend` never counts as melt.
6. The order in which relays deliver entries makes no difference to any report.
7. `status` and `totals` are just what they'd be if withdrawn readings had never been sent, and
   corrected ones had been sent right.
8. No amendment erases anything: every stored entry shows in a report as it was sent.
9. `melt` only reads, and only takes lengths from accepted readings. Its period only picks among
   them, and never changes which are accepted.
10. A report's table is always for the whole log, or for its beginning. No report exits with 0 once
    the log has lost an entry that it had at its last clean stop, and a sound folder never raises
    that alarm. This has these limits:
    - A log that's cut off inside the copy that's made after a power cut gets a table and exit code
      4, even if a line was deleted from that copy too.
    - A line that's written over with a copy of another is only noticed if the log is then short of
      its count.
    - A `readings.count` that's missing covers nothing, and one that's old or altered only covers as
      many entries as it says. The next clean stop writes a new one.
    - A stop can't tell if its log was copied over in place, and notes its own count there.
11. A stop changes no folder but its own log's.
12. A rejected reading, a rejected amendment or a postdated reading is warned of by the time it's
    acknowledged. The warning is only repeated after a kill, a power cut or a `retry`.

## Other rules

### Datagrams
- A datagram that's over 512 bytes, or whose first word isn't `reading` or `status`, gets no reply,
  so that two servers can't answer each other forever.
- Names are case-sensitive. Sequence numbers never wrap or start again, and nothing is ever deleted,
  so a new season with new numbers needs a new folder.
- Once the season fills 70% of the memory limit, which `STET_MEMORY` sets, a new entry gets `retry`.
  Copies, conflicts and `status` are still answered.
- After a kill or a power cut, the server may need room on the disk for a second copy of the log.
  Until there is, entries get `error storage`. `status` and the reports still answer in that state.
- If the folder is removed while the server runs, a copy of an earlier entry still gets `ack`, until
  a new entry has failed to be stored.
- Each new entry and each `status` goes through all of that stake's readings, which suits up to some
  tens of thousands for a stake. So do as many amendments of one reading.

### Stakes and amendments
- A late reading can change what came of later ones. A late `install` lets in the lengths that
  followed it, and a late `lost` rules them out. A missing `measure` only matters if it's the last.
- A length may fall, as under new snow, so ablation may be negative.
- A stake with no accepted `install` is `not-installed`, in life 0, with lengths of 0. One that has
  only amendments has no readings.
- An amendment's time only ranks it, so it's never postdated.
- A corrected reading keeps its time, its number and its place in ties. So it's postdated if it
  would have been, and only a copy of it as first sent gets `ack`.

### Reports
- The counts in `status` cover all of a stake's lives, and in `totals` just that row's. They leave
  out amendments and withdrawn readings, and have a corrected reading once.
- `history` shows a withdrawn or corrected reading as such even if it's postdated.
- Stakes are listed by name, byte by byte, so `S10` comes before `S2`, and lives in their order. If
  `history` is given names, it keeps their order. A table with no rows still has its heading.
- In `melt`, an `install`, `measure`, `extend` or `redrill` gives a length, and a corrected reading
  gives its correction's. Two lengths with the same time are still two. If a row's first length is
  an `extend`, its section went on before it was measured, and isn't taken off.
- `--from` and `--to` may have a space for the `T`, as RFC 3339 allows, though a datagram can't.
- Each unit that lacks numbers gets one line, with ranges as in `3, 6-8`. Every stored entry counts,
  whatever its stake, time or outcome, and whatever the period. If the log has lost its end, those
  lines are about what's left, and come before the one about the loss.
- A report may show an entry that's been written but not yet acknowledged. It starts again if a
  server that's starting or stopping changes the log under it.

### Warnings
- Warnings go to standard error, just before an entry is stored. So after a kill, a power cut or a
  `retry` from the disk, there may be one for an entry that isn't stored, or that counts once it's
  resent. Lines that are waiting for a full pipe are lost in a kill.
- A rejected transition is warned of unless that reading was already rejected with that same event.
  The warning has the event that counts, and the reading's own unit and number.
- A postdated reading is warned of as it arrives, even if an amendment was waiting for it. If it's
  rejected once its time nears, that isn't warned of.
- A conflicting entry is warned of, but without its lengths, which are kept nowhere.
- A unit's duplicate, conflicting or not, starts a minute unless one is running. The 100th in that
  minute is warned of as a duplicate storm, so a burst of up to 198 that straddles two isn't.

### The folder
- A log that's damaged, or has a record that isn't an entry, is left as it is. It gets no table even
  if it has lost its end too. A version from before amendments takes a log with one for damaged.
- An end that's cut off or zeroed can pass for a torn write, and after a kill or a power cut so can
  damage to the last entry. If all of those entries came after the last clean stop, they're dropped,
  and the reports say nothing. If part of one is left, the server says so and saves it in
  `readings.torn`. If such a loss reaches the copy that's made after a crash, it counts as damage.
- A log that only lacks its last entry's line has lost its end, unless that entry ended the copy
  that's made after a crash. A line that's there twice counts once, but makes a short log damaged.
- A log that lacks one of its files gets no table. The server refuses a folder whose log is gone
  while its `readings.count` isn't 0.
- A `readings.count` that's cut, zeroed or not a number counts as a lost end, since it could hide
  one.
- A stop waits up to 10 seconds for the disk to take its count, and exits with 0 either way. The
  count goes to the folder that the server opened, whatever that's called by then. If `readings.0`
  has left that folder or been replaced, the stop only warns.

### Exit codes
- It's 2 for a bad option, such as a missing or bad time, even if the log is damaged too.
- It's 3 if another server has the folder, or the log changes under a report four times in a row.
- It's 101 if a report can't write its table.
- It's 1 for other failures that README.md doesn't give, such as a `history` of an unknown stake, or
  a log that's moved while the server starts.
