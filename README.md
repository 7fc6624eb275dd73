# Stake radio relay log

A base station's UDP server for ablation stake readings. It stores each reading on disk before it
acknowledges it, ignores duplicate sequence numbers, and tracks each stake's state and ablation.
NOTES.md has the open questions and the finer rules.

## Running it
Build it with `stet build`, and start the server. SIGTERM stops it. It has no passwords, so listen
only on a network that you trust.

    tmp/main serve --listen 127.0.0.1:7400 --data data

Play a radio, in bash:

    exec 3<>/dev/udp/127.0.0.1/7400
    ask() { echo "$1" >&3; head -n 1 <&3; }
    ask 'reading U1 1 2026-06-01T09:00:00Z S1 install 200'
    ask 'reading U1 2 2026-07-01T09:00:00Z S1 extend 1000 1950'
    ask 'status S1'

It replies:

    ack unit=U1 highest=1 seq=1
    ack unit=U1 highest=2 seq=2
    stake name=S1 state=extended life=1 exposed=1950 ablation=750 accepted=2 rejected=0 postdated=0

The reports print CSV. They only read the folder, so they work with or without the server.

    tmp/main totals --data data        # a row for each life of each stake
    tmp/main history --data data S1    # a row for each reading, of all stakes if none is named

## The protocol
A datagram of up to 512 bytes holds `status STAKE` or `reading UNIT SEQ TIME STAKE EVENT`. A name
has 1 to 32 letters, digits, `-`, `_` or `.`. SEQ is 0 or more. TIME is when the reading was taken,
in RFC 3339. Lengths are whole millimeters up to 100000, and EXPOSED is measured after any work.

| EVENT | Allowed when the stake is | Leaves it |
|-|-|-|
| `install EXPOSED` | not-installed | installed |
| `measure EXPOSED` | installed, extended or redrilled | as it was |
| `extend SECTION EXPOSED` | installed, extended or redrilled | extended |
| `melted-out` | installed, extended or redrilled | melted-out |
| `lost` | installed, extended or redrilled | lost |
| `redrill EXPOSED` | melted-out or lost | redrilled, in a new life with no ablation |

A stake's readings count in the order they were taken. One that isn't allowed is stored,
acknowledged and logged, and shows in the history as `rejected`. Ablation is the sum of the changes
in exposed length, less the sections that were added.

A reading's reply is `WORD unit=UNIT highest=N seq=SEQ`, where N is the unit's highest safely
recorded number, or `none`. Lower numbers may still be missing, so **resend each reading until its
own `seq` is acknowledged**.

| Reply | Meaning |
|-|-|
| `ack …` | This reading is on the disk |
| `conflict …` | A different reading has this number, and stays. Send this one under a new number |
| `retry …` | There's no room for it, or the disk failed. Send it again later |
| `error storage` | The disk failed, and no number is sure until the log is repaired. Send it again later |
| `error malformed` | The request couldn't be read, and nothing was stored |

## What's proved
- A reading gets the verdict `ack` only if the log has confirmed storing it, or the records already
  have that same reading. While serving, the records take only readings that the log has confirmed.
- A reading whose number is in the records isn't written to the log, and adding it changes nothing.
  No reading replaces another, and a unit's highest number is the highest in the records.
- Each stake has all of its recorded readings, once each, in the order they were taken.
- Each step of a history makes an allowed transition or changes nothing. A stake that's melted out
  or lost can only be redrilled, and a redrilling drops the earlier lengths and ablation.
- A stake's ablation is the sum of the length changes in its life, and a section isn't melt.

## What's only tested
- That acknowledged readings come back after kills, power cuts and disk faults, which are simulated,
  and that the reply datagram follows the storing. This relies on a disk that keeps what it syncs.
- That the order of delivery makes no difference, and that the transitions are those in the table.
- The parsing of datagrams, the log lines, and that replies and reports show the proved figures.
