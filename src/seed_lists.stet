// Lists of seeds and ranges, such as 35,3,10..12.
import ./soups { Seeds }

// The items as they were written, so they may overlap.
pub data SeedList { items: List<Seeds> } where items.size > 0

pub SeedList is Shown {
  fn text(self) -> Text { @items.map(item => "{item}").join(",") }
}

pub SeedList is FromText {
  misfit =
    "has to be A or A..B, from 0 to 2^63 - 1 and with A at most B, or several joined by commas"

  fn read(text: Str) -> SeedList? {
    var items = List<Seeds>()
    for item in text.split(',') { items.push(try Seeds.read(item)) }
    SeedList { items }
  }
}

// The seeds of each range in turn.
pub spec fn seeds_in(ranges: [Seeds]) -> [Int] { ranges.flat_map(range => range.all()) }

// Returns ranges that have each of the list's seeds once, where it first comes. Only their ends are
// looked at, so a long range takes no more time or memory than a short one.
pub fn SeedList.without_repeats(self) -> List<Seeds> {
  var ranges = List<Seeds>(), earlier = List<Seeds>()
  for item in @items {
    ranges.append(parts_outside(item, earlier))
    earlier.insert(earlier.partition_point(other => other.first <= item.first), item)
  }

  ranges
}

// The parts of `item` that none of the others has, rising. The others are sorted by their first
// seeds.
fn parts_outside(item: Seeds, others: [Seeds]) -> List<Seeds> {
  var parts = List<Seeds>(), next = item.first
  for other in others {
    if other.first > item.last { break }
    if other.last < next { continue }
    if other.first > next { parts.push(Seeds { first: next, last: other.first - 1 }) }
    if other.last >= item.last { return parts }
    next = other.last + 1
  }

  parts.push(Seeds { first: next, last: item.last })
  parts
}
