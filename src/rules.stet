// Rules in birth/survival notation, such as B3/S23.

// A set of neighbor counts. Item n says whether n is in the set.
pub type Counts = [Bool; 9]

// A rule is only its two sets, so `==` can't tell how it was spelled.
pub data Rule { birth: Counts, survival: Counts }

pub type BadRule {}

BadRule is Shown {
  fn text(self) -> LogLine { "a rule looks like B3/S23, with neighbor counts from 0 to 8" }
}

// The canonical form: capital letters, B first, a slash, and each set's digits in rising order.
pub fn Rule.canonical(self) -> Text { "B{digits_of(@birth)}/S{digits_of(@survival)}" }

fn digits_of(counts: Counts) -> Text {
  claim every byte in result.bytes { '0' <= byte <= '8' }
  claim every n in 0..9 { result.bytes.has(u8('0' + n)) == counts[n] }

  var digits = ""
  for n in 0..9 {
    if counts[n] { digits.push(u8('0' + n)) }
  }

  digits
}

// Accepts either case, the halves and their digits in any order, and a missing slash.
pub fn parse(text: Str) -> Rule {
  (first, second) = halves(text.bytes) else fail BadRule {}
  (birth, survival) = match (first.first(), second.first()) {
    (some('B' | 'b'), some('S' | 's')) => (first, second)
    (some('S' | 's'), some('B' | 'b')) => (second, first)
    else => fail BadRule {}
  }

  Rule { birth: parse_counts(birth[1..]), survival: parse_counts(survival[1..]) }
}

// Splits a rule at its slash, or else before its second letter.
fn halves(text: [u8]) -> ([u8], [u8])? {
  if text.find('/') is some(slash) { return (text[..slash], text[slash + 1..]) }
  letter = try text.find_last_where(byte => byte.is_letter())
  (text[..letter], text[letter..])
}

fn parse_counts(digits: [u8]) -> Counts {
  claim succeeds == every byte in digits { '0' <= byte <= '8' }
  claim if succeeds {
    every n in 0..9 { result[n] == digits.has(u8('0' + n)) }
  }

  var counts = [false; 9]
  for digit in digits {
    if digit is not '0'..='8' { fail BadRule {} }
    counts[digit - '0'] = true
  }

  counts
}

// What's printed is accepted, and is the same rule. So different rules never print alike.
pub proof fn canonical_form_reads_back(rule: Rule) { claim parse(rule.canonical()) == rule }
