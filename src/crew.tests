// A crew's drawn visits to a stake, for tests that compare its figures with the ice that melted.
import ./reading { Event, Reading, EntryId }

pub type Length = Int where 0 <= it <= 1000
pub type Work = measure | extend(Length) | redrill(Length) | replace_lost(Length)

// How much ice has melted since the day before, and what the crew then does.
pub data Visit { melt: Length, work: Work }
pub type Visits = List<Visit> where it.size <= 40

pub fn Visit.starts_a_hole(self) -> Bool { @work is :redrill(_) | :replace_lost(_) }

pub fn day(number: Int) -> Moment { Moment.epoch() + 24h * number }

// U1's readings of S1, given the day and the event of each.
pub fn readings_of(events: [(Int, Event)]) -> List<Reading> {
  List.filled_by(events.size, number => {
    (on_day, event) = events[number]
    Reading { id: EntryId { unit: "U1", number }, taken_at: day(on_day), stake: "S1", event }
  })
}

// What a crew sends that installs the stake on day 0, and then makes one visit a day.
pub fn readings_from(visits: [Visit]) -> List<Reading> {
  var events: List<(Int, Event)> = [(0, :install(0))], exposed = 0
  for at, visit in visits {
    today = at + 1
    exposed += visit.melt
    if visit.work is :replace_lost(_) { events.push((today, :lose)) }
    match visit.work {
      :measure => events.push((today, :measure(exposed)))
      :extend(section) => {
        exposed += section
        events.push((today, :extend(section, exposed)))
      }
      :redrill(length) | :replace_lost(length) => {
        exposed = length
        events.push((today, :redrill(exposed)))
      }
    }
  }

  readings_of(events)
}
