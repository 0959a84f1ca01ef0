// Lists of rules and ranges, such as B2/S,B3/S2..B36/S23.
import ./rules { Counts, Rule }

pub type EmptyRange {}

EmptyRange is Shown {
  fn text(self) -> LogLine {
    "a range LOW..HIGH has no rules unless HIGH has all of LOW's counts"
  }
}

// Whether the rule's sets contain those of `low`, and are contained in those of `high`.
pub spec fn lies_between(low: Rule, rule: Rule, high: Rule) -> Bool {
  every n in 0..9 {
    Int(low.birth[n]) <= Int(rule.birth[n]) <= Int(high.birth[n])
      and Int(low.survival[n]) <= Int(rule.survival[n]) <= Int(high.survival[n])
  }
}

// Whether an item of a list is this rule, or a range that has it.
pub spec fn names(item: Str, rule: Rule) -> Bool {
  (first, last) = item.cut_text("..")
  any low: Rule, high: Rule {
    rules.spells(first.bytes, low)
      and rules.spells((last else first).bytes, high)
      and lies_between(low, rule, high)
  }
}

// A rule by itself is the range from it to itself.
data Range { low: Rule, high: Rule }

spec fn Range.has(self, rule: Rule) -> Bool { lies_between(@low, rule, @high) }

pub spec fn has_no_duplicates(list: [Rule]) -> Bool {
  every i in 0..list.size, j in 0..i { list[i] != list[j] }
}

// Returns each rule that the list names, once, in the order of their canonical forms.
pub fn parse(text: Str) -> List<Rule> {
  spec items = text.split(',').list()
  claim succeeds == every item in items {
    any rule: Rule { names(item, rule) }
  }

  claim if succeeds {
    every rule: Rule {
      result.has(rule) == any item in items { names(item, rule) }
    }
  }

  claim if succeeds { has_no_duplicates(result) }
  claim if succeeds {
    every i in 1..result.size { result[i - 1].canonical() <= result[i].canonical() }
  }

  ranges = text.split(',').list().map(item => parse_range(item))
  rules_in(ranges).sorted_by(rule => rule.canonical())
}

fn parse_range(text: Str) -> Range {
  claim succeeds == any rule: Rule { names(text, rule) }
  claim if succeeds {
    every rule: Rule { names(text, rule) == result.has(rule) }
  }

  (first, last) = text.cut_text("..")
  low = rules.parse(first)
  high = rules.parse(last else first)
  if not (is_subset(low.birth, high.birth) and is_subset(low.survival, high.survival)) {
    fail EmptyRange {}
  }

  Range { low, high }
}

// This looks at each rule once, so ranges that overlap give no duplicates and take no more memory.
fn rules_in(ranges: [Range]) -> List<Rule> {
  claim every rule: Rule {
    result.has(rule) == any range in ranges { range.has(rule) }
  }

  claim has_no_duplicates(result)

  var found = List<Rule>()
  for b in 0..set_count {
    invariant every rule: Rule {
      found.has(rule) == (bits_of(rule.birth) < b and any range in ranges { range.has(rule) })
    }

    birth = set_of(b)
    with_birth = ranges.filter(range => is_between(range.low.birth, birth, range.high.birth))
    if with_birth.is_empty() { continue }
    for s in 0..set_count {
      invariant every rule: Rule {
        found.has(rule)
          == ((bits_of(rule.birth) < b or bits_of(rule.birth) == b and bits_of(rule.survival) < s)
            and any range in ranges { range.has(rule) })
      }

      survival = set_of(s)
      if with_birth.any(range => is_between(range.low.survival, survival, range.high.survival)) {
        found.push(Rule { birth, survival })
      }
    }
  }

  found
}

const set_count = 512

// The number whose bit n says whether n is in the set.
spec fn bits_of(counts: Counts) -> Int {
  claim 0 <= result < set_count

  Int(counts[0])
    + 2 * Int(counts[1])
    + 4 * Int(counts[2])
    + 8 * Int(counts[3])
    + 16 * Int(counts[4])
    + 32 * Int(counts[5])
    + 64 * Int(counts[6])
    + 128 * Int(counts[7])
    + 256 * Int(counts[8])
}

proof fn bits_tell_counts(counts: Counts) {
  claim every n in 0..9 { counts[n] == ((bits_of(counts) >> n) & 1 == 1) }
}

fn set_of(bits: Int) -> Counts {
  require 0 <= bits < set_count
  claim every counts: Counts { (bits_of(counts) == bits) == (counts == result) } by {
    bits_tell_counts(counts)
  }

  var counts = [false; 9]
  for n in 0..9 { counts[n] = (bits >> n) & 1 == 1 }
  counts
}

fn is_between(low: Counts, counts: Counts, high: Counts) -> Bool {
  is_subset(low, counts) and is_subset(counts, high)
}

fn is_subset(inner: Counts, outer: Counts) -> Bool {
  claim result == every n in 0..9 { Int(inner[n]) <= Int(outer[n]) }

  for n in 0..9 {
    if inner[n] and not outer[n] { return false }
  }

  true
}
