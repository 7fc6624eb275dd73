// The numbers that a unit lacks between its lowest and its highest. The station can't know what was
// sent under them, and any of them may have spoiled a total.
import ./reading { Name, EntryId, SequenceNumber }
import ./season { Season }

// It includes both of its ends.
data Gap { first: Int, last: Int }

// A line for each unit that lacks a number, by name.
pub fn warnings(season: Season) -> List<Text> {
  by_unit = numbers_by_unit(season)
  var lines = List<Text>()
  for unit in by_unit.keys().sorted() {
    gaps = gaps_in(by_unit[unit].sorted())
    if not gaps.is_empty() {
      lines.push("unit {unit} lacks {gaps.map(gap => gap.text()).join(", ")}")
    }
  }

  lines
}

fn Gap.text(self) -> Text {
  if @first == @last { "{@first}" } else { "{@first}-{@last}" }
}

type ByUnit = Map<Name, List<SequenceNumber>>

spec fn lists(by_unit: ByUnit, id: EntryId) -> Bool {
  by_unit.get(id.unit) is some(numbers) and numbers.has(id.number)
}

fn numbers_by_unit(season: Season) -> ByUnit {
  // Every reading and amendment counts, whatever has come of it.
  claim every id: EntryId { lists(result, id) == (season.entry(id) is not none) }

  var by_unit: ByUnit = Map()
  for id, _ in season.readings { add_number(edit by_unit, id) }
  for id, _ in season.amendments { add_number(edit by_unit, id) }

  by_unit
}

fn add_number(edit by_unit: ByUnit, added: EntryId) {
  claim every id: EntryId {
    lists(by_unit, id) == (id == added or lists(old by_unit, id))
  }

  by_unit.get_or_insert(added.unit, []).push(added.number)
}

fn gaps_in(numbers: [SequenceNumber]) -> List<Gap> {
  proved require numbers.is_sorted()
  claim every number: Int {
    (any gap in result { gap.first <= number <= gap.last })
      == (numbers.size > 0
        and numbers[0] < number < numbers[numbers.size - 1]
        and not any stored in numbers { stored == number })
  }

  // They go upward, and no two could be one range.
  claim every gap in result { gap.first <= gap.last }
  claim every i in 1..result.size { result[i - 1].last + 1 < result[i].first }

  var gaps = List<Gap>()
  for at in 1..numbers.size {
    (below, above) = (numbers[at - 1], numbers[at])
    if above - below > 1 { gaps.push(Gap { first: below + 1, last: above - 1 }) }
  }

  gaps
}
