test "every spelling prints in the canonical form" {
  spelling = each("B36/S23", "b36/s23", "S23/B36", "B63/S32", "b36s23", "s32B63", "B336/S2323")
  expect parse(spelling).canonical() == "B36/S23"
  expect parse(spelling) == parse("B36/S23")
}

test "a set may be empty or full" {
  text = each("B/S", "B2/S", "B/S0", "B012345678/S012345678")
  expect parse(text).canonical() == text
}

test "the digits are the counts" {
  expect parse("B08/S1") == Rule {
    birth: [true, false, false, false, false, false, false, false, true],
    survival: [false, true, false, false, false, false, false, false, false],
  }
}

test "anything else is refused" {
  text = each(
    "",
    "/",
    "B3",
    "B3/",
    "S23",
    "23/3",
    "B9/S23",
    "B3/S29",
    "B3/B3",
    "S2/S3",
    "B3//S23",
    "B3/S23/",
    "B3/S23/G4",
    "B3/S23H",
    " B3/S23",
    "B3 S23",
    "B2-a/S12",
    "B3S2S3",
    "B٣/S23",
    "Life",
  )
  expect parse(text) fails BadRule {}
}

type Digit = Int where 0 <= it <= 8

test "a rule prints as its sorted sets" (
  birth: List<Digit>,
  survival: List<Digit>,
  is_swapped: Bool,
  has_slash: Bool,
  is_lower_case: Bool,
) {
  var halves: List<Text> = ["B{joined(birth)}", "S{joined(survival)}"]
  if is_swapped { halves.reverse() }
  spelling = halves.join(if has_slash { "/" } else { "" })
  rule = parse(if is_lower_case { spelling.lower_ascii() } else { spelling })
  expect rule.canonical() == "B{joined(sorted_set(birth))}/S{joined(sorted_set(survival))}"
}

fn joined(digits: [Digit]) -> Text { digits.map(digit => "{digit}").join("") }
fn sorted_set(digits: [Digit]) -> List<Digit> { Set.of(digits).keys().sorted() }
