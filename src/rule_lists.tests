fn listed(text: Str) -> Text { parse(text).map(rule => rule.canonical()).join(" ") }

test listed {
  "s32b3"                            => "B3/S23"
  "B3/S23..s32b3"                    => "B3/S23"
  "B/S..B0/S8"                       => "B/S B/S8 B0/S B0/S8"
  "B3/S..B3/S012"                    => "B3/S B3/S0 B3/S01 B3/S012 B3/S02 B3/S1 B3/S12 B3/S2"
  "B2/S,B12/S,B1/S8"                 => "B1/S8 B12/S B2/S"
  "s32b63,B3/S2..B36/S23,b3s23,B3/S" => "B3/S B3/S2 B3/S23 B36/S2 B36/S23"
}

test "a range with no rules is refused" {
  text = each("B36/S2..B3/S23", "B3/S23..B36/S2", "B3/S23,B1/S..B2/S", "B/S8..B/S,B3/S23")
  expect parse(text) fails EmptyRange {}
}

test "a list with anything else in it is refused" {
  text = each(
    "",
    ",",
    "B3/S23,",
    ",B3/S23",
    "B3/S23,,B2/S",
    "B3/S23, B2/S",
    "B3/S23,B9/S",
    "B3/S..",
    "..B3/S",
    "B3/S.B3/S2",
    "B3/S...B3/S2",
    "B/S..B3/S..B3/S2",
  )
  expect parse(text) fails rules.BadRule {}
}

// A range is drawn from just a few counts, so that ranges often overlap.
type Pick = Int where 0 <= it < 6
data Drawn { low: List<Pick>, more: List<Pick> }

// Picks 0 to 2 stand for B038, and 3 to 5 for S028.
fn spelled(chosen: [Pick]) -> Text {
  var birth = "", survival = ""
  for pick in chosen {
    digit = "038028"[pick..pick + 1]
    if pick < 3 { birth.add(digit) } else { survival.add(digit) }
  }

  "B{birth}/S{survival}"
}

test "a list has each rule of its ranges once, in order" (first: Drawn, others: List<Drawn>) {
  var items = List<Text>(), expected = Set<Text>()
  for range in [first] + others {
    items.push("{spelled(range.low)}..{spelled(range.more + range.low)}")
    for bits in 0..64 {
      var chosen = List<Pick>()
      for pick in 0..6 {
        if range.low.has(pick) or range.more.has(pick) and (bits >> pick) & 1 == 1 {
          chosen.push(pick)
        }
      }

      expected.add(spelled(chosen))
    }
  }

  expect listed(items.join(",")) == expected.keys().sorted().join(" ")
}
