// Lists of rules and ranges, such as B2/S,B3/S2..B36/S23.
import ./rules { Counts, Rule }

pub type EmptyRange {}

EmptyRange is Shown {
  fn text(self) -> LogLine {
    "a range LOW..HIGH has no rules unless HIGH has all of LOW's counts"
  }
}

// A rule by itself is the range from it to itself.
data Range { low: Rule, high: Rule }

// Returns each rule that the list names, once, in the order of their canonical forms.
pub fn parse(text: Str) -> List<Rule> {
  ranges = text.split(',').list().map(item => parse_range(item))
  rules_in(ranges).sorted_by(rule => rule.canonical())
}

fn parse_range(text: Str) -> Range {
  (first, last) = text.cut_text("..")
  low = rules.parse(first)
  high = rules.parse(last else first)
  if not (is_subset(low.birth, high.birth) and is_subset(low.survival, high.survival)) {
    fail EmptyRange {}
  }

  Range { low, high }
}

// This looks at each rule once, so ranges that overlap give no repeats and take no more memory.
fn rules_in(ranges: [Range]) -> List<Rule> {
  var found = List<Rule>()
  for birth in all_sets {
    with_birth = ranges.filter(range => is_between(range.low.birth, birth, range.high.birth))
    if with_birth.is_empty() { continue }
    for survival in all_sets {
      if with_birth.any(range => is_between(range.low.survival, survival, range.high.survival)) {
        found.push(Rule { birth, survival })
      }
    }
  }

  found
}

const all_sets: List<Counts> = List.filled_by(512, bits => set_of(bits))

fn set_of(bits: Int) -> Counts {
  var counts = [false; 9]
  for n in 0..9 { counts[n] = (bits >> n) & 1 == 1 }
  counts
}

fn is_between(low: Counts, counts: Counts, high: Counts) -> Bool {
  is_subset(low, counts) and is_subset(counts, high)
}

fn is_subset(inner: Counts, outer: Counts) -> Bool {
  for n in 0..9 {
    if inner[n] and not outer[n] { return false }
  }

  true
}
