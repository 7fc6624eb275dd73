import ./crew { Visits, day }

// Returns the days of each row's first and last lengths, and its melt.
fn melt_of(readings: [Reading], from: Int, to: Int) -> List<(Int, Int, Int)> {
  now = readings.last()?.taken_at else day(0)
  during(Period { from: day(from), to: day(to) }, readings, Map(), now)
    .map(melt => (melt.first_at.seconds() / 86_400, melt.last_at.seconds() / 86_400, melt.ablation))
}

// There's one event a day, from day 0.
fn daily(events: [Event]) -> List<Reading> {
  crew.readings_of(List.filled_by(events.size, at => (at, events[at])))
}

test "it takes two lengths, and both ends of the period count" {
  readings = daily([:install(200), :measure(500), :measure(450), :measure(900)])
  expect melt_of(readings, 1, 2) == [(1, 2, -50)]
  expect melt_of(readings, -9, 9) == [(0, 3, 700)]
  expect melt_of(readings, 1, 1).is_empty() and melt_of(readings, 4, 9).is_empty()
  expect melt_of([], 0, 9).is_empty()
}

test "the end of a stake gives no length, nor does what it rules out in a later period" {
  readings = daily([
    :install(200),
    :measure(500),
    each(Event.melt_out, Event.lose),
    :measure(700),
    :measure(900),
  ])
  expect melt_of(readings, 0, 4) == [(0, 1, 300)]
  expect melt_of(readings, 1, 4).is_empty() and melt_of(readings, 3, 4).is_empty()
}

test "a section isn't melt, and one that went on before the first length isn't taken off" {
  readings = daily([:install(200), :measure(900), :extend(1000, 1950), :measure(2200)])
  expect melt_of(readings, 1, 3) == [(1, 3, 300)]
  expect melt_of(readings, 1, 2) == [(1, 2, 50)]
  expect melt_of(readings, 2, 3) == [(2, 3, 250)]
}

test "each life has its own row, and lengths from two holes are never compared" {
  readings = daily([
    :install(200),
    :measure(2700),
    :redrill(150),
    :measure(1900),
    :lose,
    :redrill(50),
    :measure(60),
  ])
  expect melt_of(readings, 0, 6) == [(0, 1, 2500), (2, 3, 1750), (5, 6, 10)]
  expect melt_of(readings, 0, 2) == [(0, 1, 2500)]
  expect melt_of(readings, 1, 3) == [(2, 3, 1750)]
  expect melt_of(readings, 1, 2).is_empty() and melt_of(readings, 3, 5).is_empty()
}

test "between any two visits, each row has the ice that melted while the stake stood in one hole" (
  visits: Visits,
) {
  readings = crew.readings_from(visits)
  for to in 1..=visits.size {
    for from in 0..to {
      var rows = List<(Int, Int, Int)>(), first = from
      for last in from..=to {
        is_last_in_hole = last == to or visits[last].starts_a_hole()
        if not is_last_in_hole { continue }
        if first < last {
          rows.push((first, last, visits[first..last].sum(visit => visit.melt)))
        }

        first = last + 1
      }

      expect melt_of(readings, from, to) == rows
    }
  }
}
