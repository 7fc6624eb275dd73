# Notes

## Open questions about the spec
- **Which way does a new section move the exposed length?** The spec extends a stake "when melt
  exposes too much", but a section that's added on top exposes more. We take it to be added on top:
  it lengthens the exposed part by its own length, and that isn't melt. If crews add it below and
  sink the stake, the totals need the opposite sign for sections.
- **Does "the highest sequence number" vouch for the lower ones?** Datagrams get lost, so here it
  doesn't. A reply gives the highest number that's recorded and also the number that it answers, and
  a radio has to resend each reading until that one is acknowledged.
- **May a stake that's still standing be redrilled?** We say no. It has to be reported melted out or
  lost first. Until that report comes, which may be late, the redrilling is rejected and later
  lengths count toward the old history.
- **What orders the readings of a stake?** The spec gives them no time, but relays reorder them and
  two radios may visit one stake. So each reading carries the time it was taken, and that decides.
- **Who may send?** The spec has no keys, so anyone who can reach the port may report as any unit.

## Rules that must always hold
1. A reading is acknowledged only after it's durably stored, and no power cut loses it.
2. A reading whose sequence number has already been seen for that unit never changes anything.
3. A stake moves only along its allowed transitions. One that's melted out or lost can only be
   redrilled.
4. A redrilled stake starts a fresh history.
5. A stake's total ablation is the sum of its measured length changes, and an added section never
   counts as melt.
6. The order in which relays deliver the readings makes no difference to a history.
