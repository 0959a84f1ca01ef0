fn spelled(range: SeedRange) -> Text { "{range.first}..{range.last}" }

test "an item is a range or just one seed" (range: SeedRange) {
  expect parse_range(spelled(range)) == range
  expect parse_range("{range.last}") == SeedRange { first: range.last, last: range.last }
}

test "any other item is refused" {
  text = each(
    "",
    "..",
    "1..",
    "..1",
    "2..1",
    "-1..1",
    "1...2",
    "1..2..3",
    "1,2",
    "0..9223372036854775808",
  )
  expect parse_range(text) is none
}

fn to_run(text: Str) -> Text { parse(text).map(range => spelled(range)).join(" ") }

test to_run {
  "35,3,10..12"     => "35..35 3..3 10..12"
  "21..40,1..20"    => "21..40 1..20"
  "007,7,7..007"    => "7..7"
  "5,3..6,3"        => "5..5 3..4 6..6"
  "4..8,6..10,2..4" => "4..8 9..10 2..3"
  "1..9,3..4,8..12" => "1..9 10..12"
  "5,0"             => "5..5 0..0"
  "5,0..3"          => "5..5 0..3"
  "1..2,500"        => "1..2 500..500"
  "8,2,5..6,0..9"   => "8..8 2..2 5..6 0..1 3..4 7..7 9..9"
}

test "ranges can overlap at the first seed and at the last" {
  last = Int.max_value()
  expect to_run("{last},0,0..{last},{last},0") == "{last}..{last} 0..0 1..{last - 1}"
  expect to_run("0..{last},0..{last}") == "0..{last}"
}

test "a list reads back from its text" (first: SeedRange, others: List<SeedRange>) {
  items = [first] + others
  expect parse_items(items.map(item => spelled(item)).join(",")) == items
}

test "a list with a blank item, a space or a bad item is refused" {
  text = each(
    "",
    ",",
    "3,",
    ",3",
    "3,,5",
    "3, 5",
    "3 ,5",
    "3;5",
    "1..3,9..7",
    "0..9,5..4",
    "3,-1",
    "3,+5",
    "1..,3",
    "3,9223372036854775808",
  )
  expect parse(text) fails :bad_item
}

fn failure_of(text: Str) -> BadList? {
  _ = parse(text) catch e { return e }
  none
}

test "the first item with a leading zero after a comma is named, whatever else is wrong" {
  (text, item) = each(
    ("7,007,7..7", "007"),
    ("00,00", "00"),
    ("1,0,01..5,02", "01..5"),
    ("9..7,,x,000", "000"),
    ("1,00x", "00x"),
  )
  expect failure_of(text) == BadList.leading_zero(item)
}

type Group = Int where 0 <= it <= 999

// A group of 100 or more can't be told from a seed, so a number with only those is still a list.
test "a number with separators is refused, wherever it is, if any later group is under 100" (
  first: Group,
  groups: [Group; 3],
) {
  later = groups[..each(1..=3)]
  number = "{first}," + later.map(group => group.zero_pad(3)).join(",")
  text = each("", "7,", "0..") + number + each("", ",7", "..1000")
  expect (text, failure_of(text) is not none) == (text, later.any(group => group < 100))
}

// Items are drawn from just a few seeds, so that they often overlap.
type Offset = Int where 0 <= it <= 20
data Drawn { one_end: Offset, other_end: Offset }

test "a list has each seed once, where it first comes" (first: Drawn, others: List<Drawn>) {
  base = each(0, Int.max_value() - 20)
  items = ([first] + others).map(drawn => SeedRange {
    first: base + min(drawn.one_end, drawn.other_end),
    last: base + max(drawn.one_end, drawn.other_end),
  })

  var expected = List<Seed>(), actual = List<Seed>()
  for item in items {
    for seed in item.first..=item.last { expected.push_unique(seed) }
  }

  for range in without_duplicates(items) {
    for seed in range.first..=range.last { actual.push(seed) }
  }

  expect actual == expected
}
