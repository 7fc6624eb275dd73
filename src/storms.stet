// Notices when a unit's duplicates come far faster than relaying explains, as in a loop of relays.
import ./reading { Name }

pub const window = 1m
pub const storm_size = 100

data Tally { since: MonotonicTime, duplicates: Int = 0 }

// Only a unit with a stored entry can have duplicates, so this is no larger than the season.
pub type Storms { tallies: Map<Name, Tally> = Map() }

pub fn Storms.new() -> Storms { Storms {} }

// Counts a duplicate, and returns true if it makes a storm. That's at most once in a unit's window.
pub fn Storms.count_duplicate(edit self, unit: Name, now: MonotonicTime) -> Bool {
  edit tally = @tallies.get_or_insert(unit, Tally { since: now })
  if now - tally.since >= window { tally = Tally { since: now } }
  tally.duplicates += 1
  tally.duplicates == storm_size
}
