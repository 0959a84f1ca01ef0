// Rules in birth/survival notation, such as B3/S23.

// A set of neighbor counts. Item n says whether n is in the set.
pub type Counts = [Bool; 9]

// A rule is only its two sets, so `==` can't tell how it was spelled.
pub data Rule { birth: Counts, survival: Counts }

pub type BadRule {}

BadRule is Shown {
  fn text(self) -> LogLine { "a rule looks like B3/S23, with neighbor counts from 0 to 8" }
}

// The canonical form: capital letters, B first, a slash, and each set's digits in rising order.
pub fn Rule.canonical(self) -> Text {
  claim result.bytes == "B".bytes + rising_digits(@birth) + "/S".bytes + rising_digits(@survival)

  "B{digits_of(@birth)}/S{digits_of(@survival)}"
}

pub spec fn rising_digits(counts: Counts) -> [u8] {
  range_list(0, 9).filter(n => 0 <= n < 9 and counts[n]).map(n => u8.wrap('0' + n))
}

fn digits_of(counts: Counts) -> Text {
  claim result.bytes == rising_digits(counts)

  // These follow from the first, but without them `canonical_form_reads_back` takes a long search.
  claim every i in 1..result.size { result[i - 1] < result[i] }
  claim every byte in result.bytes { '0' <= byte <= '8' }
  claim every n in 0..9 { result.bytes.has(u8('0' + n)) == counts[n] }

  var digits = ""
  for n in 0..9 {
    if counts[n] { digits.push(u8('0' + n)) }
  }

  digits
}

// Whether a half is one of `letters` and then digits, which are just those of `counts`.
spec fn spells_half(half: [u8], letters: Str, counts: Counts) -> Bool {
  half.size > 0
    and letters.has(half[0])
    and (every byte in half[1..] { '0' <= byte <= '8' })
    and every n in 0..9 { counts[n] == half[1..].has(u8('0' + n)) }
}

spec fn spells_halves(first: [u8], second: [u8], rule: Rule) -> Bool {
  spells_half(first, "Bb", rule.birth) and spells_half(second, "Ss", rule.survival)
    or spells_half(first, "Ss", rule.survival) and spells_half(second, "Bb", rule.birth)
}

// Whether the text is the rule's two halves, in either order, with or without a slash between them.
pub spec fn spells(text: [u8], rule: Rule) -> Bool {
  any at in 0..text.size {
    spells_halves(text[..at], if text[at] == '/' { text[at + 1..] } else { text[at..] }, rule)
  }
}

// Accepts either case, the halves and their digits in any order, and a missing slash.
pub fn parse(text: Str) -> Rule {
  claim if succeeds { spells(text.bytes, result) }
  claim every rule: Rule {
    if spells(text.bytes, rule) { succeeds and result == rule }
  }

  (first, second) = halves(text.bytes) else fail BadRule {}
  (birth, survival) = match (first.first(), second.first()) {
    (some('B' | 'b'), some('S' | 's')) => (first, second)
    (some('S' | 's'), some('B' | 'b')) => (second, first)
    else => fail BadRule {}
  }

  rule = Rule { birth: parse_counts(birth[1..]), survival: parse_counts(survival[1..]) }
  prove spells_halves(first, second, rule)
  rule
}

pub fn is_valid(text: Str) -> Bool {
  claim result == any rule: Rule { spells(text.bytes, rule) }

  _ = parse(text) catch _ { return false }
  true
}

// Splits a rule at its slash, or else before its second letter.
fn halves(text: [u8]) -> ([u8], [u8])? {
  if text.find('/') is some(slash) { return (text[..slash], text[slash + 1..]) }
  letter = try text.find_last_where(byte => byte.is_letter())
  (text[..letter], text[letter..])
}

fn parse_counts(digits: [u8]) -> Counts {
  claim succeeds == every byte in digits { '0' <= byte <= '8' }
  claim if succeeds {
    every n in 0..9 { result[n] == digits.has(u8('0' + n)) }
  }

  var counts = [false; 9]
  for digit in digits {
    if digit is not '0'..='8' { fail BadRule {} }
    counts[digit - '0'] = true
  }

  counts
}

// What's printed is accepted, and is the same rule. So different rules never print alike.
pub proof fn canonical_form_reads_back(rule: Rule) { claim parse(rule.canonical()) == rule }
