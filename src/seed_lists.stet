// Lists of seeds and ranges, such as 35,3,10..12.
part proofs/seed_lists

import ./soups { Seed }

// The seeds from `first` to `last`, both included. A seed by itself is the range from it to itself.
pub data SeedRange { first: Seed, last: Seed } where first <= last

pub spec fn SeedRange.all(self) -> [Int] { range_list(@first, @last + 1) }

pub type BadList = bad_item | leading_zero(Text)

// The option's name goes in front of this.
BadList is Shown {
  fn text(self) -> LogLine {
    match self {
      :bad_item =>
        "has to be A or A..B, from 0 to 2^63 - 1 and with A at most B, or several joined by commas"
      :leading_zero(item) => "has {quoted_line(item)} after a comma; numbers have no thousands separators, and only the first item may have a leading zero"
    }
  }
}

// Returns ranges that have each seed that the list names, once, in the order in which they're run.
pub fn parse(text: Str) -> List<SeedRange> {
  spec written = text.split(',').list()
  claim succeeds == is_list(written)
  claim if succeeds { gives(written, result) }

  without_duplicates(parse_items(text))
}

// Returns the items as they were written, so they may overlap.
fn parse_items(text: Str) -> List<SeedRange> {
  spec written = text.split(',').list()
  claim succeeds == is_list(written)
  claim if succeeds { spells(written, result) }

  // This comes first, since separators can make a bad item too, as they do the 5..1 of 5..1,000.
  items = text.split(',').list()
  for item in items[1..] {
    if item.bytes is ['0', '0'..='9', ..] { fail BadList.leading_zero(item) }
  }

  items.map(item => parse_range(item) else fail BadList.bad_item)
}

fn parse_range(text: Str) -> SeedRange? {
  (before, after) = text.cut_text("..")
  first = try before.parse_digits(10)
  last = try (after else before).parse_digits(10)
  if first <= last { SeedRange { first, last } } else { none }
}

// Whether item `at` follows a comma and starts as the 050 of 1,050 does, with a 0 and then a digit.
pub spec fn looks_like_thousands(written: [Str], at: Int) -> Bool {
  0 < at < written.size and written[at].bytes is ['0', '0'..='9', ..]
}

pub spec fn is_list(written: [Str]) -> Bool {
  every at, item in written {
    parse_range(item) is not none and not looks_like_thousands(written, at)
  }
}

// Whether the items are just those that were written, in the same order.
pub spec fn spells(written: [Str], items: [SeedRange]) -> Bool {
  items.size == written.size and every at, item in items { parse_range(written[at]) == item }
}

// Whether the ranges have just the seeds that the written items name, in their running order.
pub spec fn gives(written: [Str], ranges: [SeedRange]) -> Bool {
  any items: [SeedRange] {
    spells(written, items) and seeds_in(ranges) == running_order(items)
  }
}

// The seeds of each range in turn.
pub spec fn seeds_in(ranges: [SeedRange]) -> [Int] { ranges.flat_map(range => range.all()) }

pub spec fn names(items: [SeedRange], seed: Int) -> Bool {
  any item in items { item.first <= seed <= item.last }
}

// The seeds from `first` up to `end` that none of the items names.
pub spec fn unnamed(items: [SeedRange], first: Int, end: Int) -> [Int] {
  claim every seed: Int {
    result.has(seed) == (first <= seed < end and not names(items, seed))
  }

  claim every i in 0..result.size, j in 0..i { result[j] < result[i] }
  decreases max(end - first, 0)

  if end <= first { return [] }
  unnamed(items, first, end - 1) + if names(items, end - 1) { [] } else { [end - 1] }
}

// Each item's seeds in turn, rising, but for those that an earlier item names.
pub spec fn running_order(items: [SeedRange]) -> [Int] {
  // No seed is lost, made up or run twice.
  claim every seed: Int { result.has(seed) == names(items, seed) }
  claim every i in 0..result.size, j in 0..i { result[i] != result[j] }

  item = items.last() else return []
  earlier = items[..items.size - 1]
  running_order(earlier) + unnamed(earlier, item.first, item.last + 1)
}

// Returns ranges that have each of the items' seeds once, where it first comes. Only their ends are
// looked at, so a long range takes no more time or memory than a short one.
fn without_duplicates(items: [SeedRange]) -> List<SeedRange> {
  claim seeds_in(result) == running_order(items)

  var ranges = List<SeedRange>(), earlier = List<SeedRange>()
  for at, item in items {
    // `earlier` has the items that are done, sorted so that one pass finds the gaps between them.
    invariant are_sorted(earlier)

    // Sorting them doesn't change which seeds they name.
    invariant every seed: Int { names(earlier, seed) == names(items[..at], seed) }

    proof name_alike(earlier, items[..at], item.first, item.last + 1)
    ranges.append(parts_outside(item, earlier))
    earlier.insert(earlier.partition_point(other => other.first <= item.first), item)
  }

  ranges
}

spec fn are_sorted(ranges: [SeedRange]) -> Bool {
  every i in 0..ranges.size, j in 0..i { ranges[j].first <= ranges[i].first }
}

// The parts of `item` that none of the others has, rising.
fn parts_outside(item: SeedRange, others: [SeedRange]) -> List<SeedRange> {
  proved require are_sorted(others)
  claim seeds_in(result) == unnamed(others, item.first, item.last + 1)

  var parts = List<SeedRange>(), next = item.first
  for other in others {
    invariant item.first <= next <= item.last
    invariant seeds_in(parts) == unnamed(others, item.first, next)

    if other.first > item.last { break }
    if other.last < next { continue }
    proof pass_gap(others, item.first, next, max(next, other.first))
    proof pass_named(others, item.first, max(next, other.first), min(other.last, item.last) + 1)
    if other.first > next { parts.push(SeedRange { first: next, last: other.first - 1 }) }
    if other.last >= item.last { return parts }
    next = other.last + 1
  }

  proof pass_gap(others, item.first, next, item.last + 1)
  parts.push(SeedRange { first: next, last: item.last })
  parts
}
