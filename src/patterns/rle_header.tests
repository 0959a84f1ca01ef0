import ../samples { glider, glider_rle }

type RunCount = Int where 1 <= it <= 12

table Tag | symbol: Str {
  dead    | "b"
  live    | "o"
  row_end | "$"
}

data Run { count: RunCount, tag: Tag }

fn Run.spelling(self) -> Text { "{if @count == 1 { "" } else { "{@count}" }}{@tag.symbol}" }

test "the header's box is what gets centered" {
  expect picture_of("x = 128, y = 3\no!", 3) == [row_with(0, "O"), blank, blank]
  expect picture_of("x = 0, y = 0\n!", 1) == [blank]
}

test "a header may have a rule in another program's notation" {
  rest = each(
    "",
    ",",
    ", rule =",
    ",rule=s23/b3",
    ", rule = 23/3",
    ", rule = B2-a/S12",
    ", rule = LifeHistory",
    ", rule = B3/S23:T128,64 \t",
    ", rule = R5,C0,M1,S34..58,B34..45,NM",
  )
  expect parse("x = 3, y = 3{rest}\n{glider_rle}", 3) == parse(glider, 3)
}

test "a damaged header is refused" {
  expect failure_of(each("x = 3\no!", "x = -1, y = 1\no!", "x = 1, z = 1\no!"), 4)
    == refusal(:bad_header, 1)
}

test "cells on the header's line are refused, and not passed over" {
  rest = each(
    "rule = B3/S23 bo$2bo$",
    "rule = B3/S23\tbo",
    "rule = B3/S23 2",
    "rule = B3/S23bo$2bo$",
    "rule = B3/S23bo",
    "rule = B3/S23b",
    "rule = B3/S23ob2",
    "rule = B3/S23,o",
    "rule = Life3o!",
    "rule = o",
    "bo$2bo$",
    "3",
    "o = 3",
  )
  expect failure_of("x = 3, y = 3, {rest}\n3o!", 9) == refusal(:after_header, 1)
  expect failure_of("x = 3, y = 3 bo$2bo$\n3o!", 9) == refusal(:bad_header, 1)
}

test "a dead cell and a count on the header's line are refused, and not passed over" {
  expect failure_of("x = 3, y = 3, rule = B3/S23b2\no$2o$bo!", 9) == refusal(:after_header, 1)
}

test "RLE whose header loses its line break keeps all its cells, or is refused" {
  header = each("x = 3, y = 3", "x = 3, y = 3, rule = B3/S23", "x = 3, y = 3, rule = Life")
  glue = each("", " ", "\t", ",", "\r")
  runs: Str = "o$b2o$2o!"
  for at in 0..=runs.size {
    text = "{header}{glue}{runs[..at]}\n{runs[at..]}"
    if read_or_none(text, 3) is some(grid) { expect grid == parse("O\n.OO\nOO", 3) }
  }
}

// Digits alone are left out, since they can't be told from the header's own. See README.md.
test "whatever runs are joined to a header, it's refused" (rule: rules.Rule, drawn: List<Run>) {
  (birth, some(survival)) = rule.canonical().cut('/') else panic("a rule has a slash")
  spelling = each(
    "{birth}/{survival}",
    "{survival}/{birth}",
    "{birth}{survival}",
    "{survival}{birth}",
    "{survival[1..]}/{birth[1..]}",
    "Seeds",
    "B3/S23:T8,8",
    "",
  )
  runs = drawn.first_items(5).map(run => run.spelling()).join("") + "!"
  for ending in ["", ",", ", rule = {spelling}", ", rule = {spelling.lower_ascii()}"] {
    header = "x = 0, y = 0{ending}"

    // On its own line it's accepted, unless it's one such as s23/b, which ends as a cell would.
    if not header.ends_with("b") {
      expect parse("{header}\n{runs}", 64) == parse("#C\n{runs}", 64)
    }

    for at in 1..=runs.size {
      if runs[..at].bytes.all(byte => byte.is_digit()) { continue }
      text = "{header}{runs[..at]}\n{runs[at..]}"
      expect (text, failure_of(text, 64)?.line_number) == (text, some(1))
    }
  }
}
