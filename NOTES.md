# Notes

## Rules that must always hold
1. A reading is acknowledged only after it's durably stored, and no power cut loses it.
2. A reading whose sequence number has already been seen for that unit never changes anything.
3. A stake moves only along its allowed transitions. One that's melted out or lost can only be
   redrilled.
4. A redrilled stake starts a fresh history. Each life's ablation comes from that life's own lengths
   alone.
5. A stake's total ablation is the sum of its measured length changes, and the section of an
   accepted `extend` never counts as melt.
6. The order in which relays deliver readings and amendments makes no difference to any report.
7. Within README.md's limits, no report exits with 0 once the log has lost a reading that it had at
   its last clean stop. A sound folder never raises that alarm.
8. After a kill or a power cut, the server starts by itself with every reading that it acknowledged.
9. `status` and `totals` are just what they'd be if withdrawn readings had never been sent, and
   corrected ones had been sent right.
10. No amendment erases anything: every stored reading and amendment shows in a report as it was
    sent.
11. A reading that's rejected, postdated or withdrawn gives `melt` no length.
12. The period of `melt` only picks lengths. It never changes which readings are accepted.
13. `melt` only reads.
14. No `melt` row spans two holes.
15. A stop changes no folder but its own log's.
16. Within README.md's limits, a report's table is always for the whole log, or for its beginning.
    One limit is a log that's cut off inside the copy that's made after a power cut. It gets a table
    and exit code 4 even if a line was deleted from that copy too.
17. A rejected reading, a rejected amendment or a postdated reading is warned of by the time it's
    acknowledged. The warning is only repeated after a kill, a power cut or a `retry`.

Rules 1, 2, 7 and 8 hold for amendments as they do for readings. Rules 4 and 5 hold for `melt` as
they do for `totals`.

## Other rules
- A section goes on top, and isn't melt. Each `extend` is a new section, whichever unit reports it.
- `highest` doesn't vouch for lower numbers. Only a reading whose unit and number can be read gets
  it, and `error storage` has no number. Malformed readings aren't logged.
- The time taken orders a history. Ties go by the unit's name, and then by sequence number.
- There are no passwords. Anyone who can reach the port may report as any unit.
- A late reading can change what came of later ones. A late `install` lets in the lengths that
  followed it, and a late `lost` rules them out. So `ack` means stored, and not accepted.
- A total is only right once the `redrill` that ends that life, and every `extend` in it, have
  arrived and been accepted. A missing `measure` does no harm unless it's the last.
- If a log has lost its end, `totals` and `melt` tell of the numbers that are lacking in what's
  left, and then of the loss.
- A reading that's dated over 24 hours ahead of the clock is stored and acknowledged, but shows as
  `postdated` and doesn't count until then. If it's rejected then, that isn't logged.
- A length may fall, as under new snow, so ablation may be negative.
- A stake with no accepted `install` is `not-installed`, in life 0, with lengths of 0.
- In `status` the counts cover all of a stake's lives, and in `totals` just that row's.
- Names are case-sensitive. Sequence numbers never wrap or start again, even in a new season.
- Nothing is ever deleted. For a new season with new numbers, use a new folder.
- An amendment withdraws, corrects or restores a reading of its stake, from any unit. It's stored,
  answered and counted toward a storm or a lost end like a reading, and shares its unit's numbers
  with the readings. Its time only ranks it, so it's never postdated.
- Of a reading's amendments that aren't rejected, only the last by time, unit and number has an
  effect. One is rejected if its target is another stake's or is an amendment, even itself.
- A corrected reading keeps its time, its number and its place in ties. So it's postdated if it
  would have been, and only a copy of it as first sent gets `ack`.
- The counts in `status` and `totals` leave out amendments and withdrawn readings, and have a
  corrected reading once. `history` shows a withdrawn or corrected reading as such even if it's
  postdated, and a stake that has only amendments has no readings.
- In `melt`, an `install`, `measure`, `extend` or `redrill` gives a length, and a corrected reading
  gives its correction's. Two lengths with the same time are still two. If a row's first length is
  an `extend`, its section went on before it was measured, and isn't taken off.
- `--from` and `--to` may have a space for the `T`, as RFC 3339 allows, though a datagram can't.
- A bad option is refused before the log is read, so it exits with 2 even if the log is damaged.
- A datagram that's over 512 bytes, or whose first word isn't `reading` or `status`, gets no reply,
  so that two servers can't answer each other forever.
- Once the records fill 70% of the memory limit, which `STET_MEMORY` sets, a new reading gets
  `retry`. Copies, conflicts and `status` are still answered.
- The reports list stakes by name, byte by byte, so `S10` comes before `S2`. If `history` is given
  names, it keeps their order.
- After a kill or a power cut, the server may need room on the disk for a second copy of the log.
  Until there is, readings get `error storage`.
- While readings get `error storage`, `status` and the reports still answer. A report may also show
  a reading that's been written but not yet acknowledged.
- A report starts again if a server that's starting or stopping changes the log under it. If that
  happens four times in a row, it exits with 3.
- A warning on standard error tells of each rejected transition, rejected amendment, conflicting
  reading and postdated reading as it arises, but not again at a restart. A unit's duplicate,
  conflicting or not, starts a minute unless one is running. The 100th in that minute is logged as a
  duplicate storm, so a burst of up to 198 that straddles two such minutes isn't.
- An entry's warnings are written just before it's stored. So after a kill, a power cut or a `retry`
  from the disk, there may be one for an entry that isn't stored, or that counts once it's resent.
  Lines that are waiting for a full pipe are still lost in a kill.
- A transition is newly rejected unless that reading was already rejected with that same event. So
  correcting a rejected reading to another event that isn't allowed is logged. The warning has the
  event that counts, and the reading's own unit and number, which a further amendment has to name.
- A postdated reading is logged as it arrives, even if an amendment was waiting for it.
- A log that's damaged, or has a record that's neither a reading nor an amendment, stops the server
  and the reports, and is left as it is. But an end that's cut off or zeroed can look like a torn
  write, and after a kill or a power cut so can damage to the last reading. If all of those readings
  came after the last clean stop, they're dropped. If part of one is left, the server says so and
  saves it in `readings.torn`. The reports say nothing. If such a loss reaches the copy of the log
  that's made after a crash, it counts as damage.
- A log that has other damage as well as a lost end gets no table. Nor does one that lacks a file.
  The server refuses a folder whose log is gone while its `readings.count` isn't 0.
- A log that only lacks its last reading's line has lost its end, unless that reading ended the copy
  that's made after a crash. A line that's there twice counts once, but makes a short log damaged.
- A `readings.count` that's cut, zeroed or not a number counts as a lost end, since it could hide
  one. Removing it turns the check off until the next clean stop.
- Ctrl-C is a clean stop too, but SIGHUP, as from a closed terminal, isn't. A stop waits up to 10
  seconds for the disk to take its note, and exits with 0 either way.
- A stop's note goes to the folder that the server opened, whatever that's called by then. If
  `readings.0` has left that folder or been replaced, the stop only warns. A server whose log is
  moved while it starts exits with 1.
- The exit code is 2 for a bad option, 3 if another server has the folder, 4 if the log is damaged
  or has lost its end, and 1 for other failures, such as a `history` of an unknown stake. A report
  that can't write its table exits with 101.
- A radio's slow clock, an `install` that's sent for a new hole, or a datagram that's cut inside its
  last number can give a wrong total.
- `melt` doesn't say that it left out postdated lengths, and a conflict's warning has no length.
- If the folder is removed while the server runs, a copy of an earlier reading still gets `ack`,
  until a new one has failed to be stored.
