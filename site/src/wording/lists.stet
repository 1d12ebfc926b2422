// Says lists as a person would.
import ../rules/name { Name }
import ../rules/platform { zone_letter }

// Gives "A", "A and B" or "A, B and C".
pub fn listed(items: [Text]) -> Text {
  if items.size < 2 { return items.join("") }
  "{items[..items.size - 1].join(", ")} and {items[items.size - 1]}"
}

pub fn towns_listed(towns: [Name]) -> Text { listed(towns.map(town => town.text)) }

// Gives "coach 4" or "coaches 1 to 3 and 6".
pub fn coaches_named(numbers: [Int]) -> Text {
  named(numbers, "coach", "coaches", number => "{number}")
}

// Gives "zone B" or "zones A to D".
pub fn zones_named(zones: [Int]) -> Text {
  named(zones, "zone", "zones", zone => zone_letter(zone))
}

fn named(numbers: [Int], one: Str, many: Str, name: fn(Int) -> Text) -> Text {
  distinct = Set.of(numbers).keys().sorted()
  var items = List<Text>()
  for (first, last) in runs(distinct) {
    if last - first >= 2 {
      items.push("{name(first)} to {name(last)}")
    } else {
      for number in first..=last { items.push(name(number)) }
    }
  }

  "{if distinct.size == 1 { one } else { many }} {listed(items)}"
}

// The first and the last of each run of consecutive numbers.
fn runs(ascending: [Int]) -> List<(Int, Int)> {
  var found = List<(Int, Int)>()
  for number in ascending {
    if found.last()?.1 == number - 1 {
      found[found.size - 1].1 = number
    } else {
      found.push((number, number))
    }
  }

  found
}

expect coaches_named([4]) == "coach 4"
expect coaches_named([10, 9, 8, 6, 2, 1]) == "coaches 1, 2, 6 and 8 to 10"
expect zones_named([1, 1]) == "zone B"
expect zones_named([3, 2, 2, 1, 0]) == "zones A to D"
