// Facts about the seeds that a list leaves out, for the proofs in seed_lists.stet.
part of seed_lists

proof fn pass_gap(items: [SeedRange], first: Int, middle: Int, end: Int) {
  require first <= middle <= end, every seed in middle..end { not names(items, seed) }
  claim unnamed(items, first, end) == unnamed(items, first, middle) + range_list(middle, end)
  decreases end - middle

  if middle < end { pass_gap(items, first, middle, end - 1) }
}

proof fn pass_named(items: [SeedRange], first: Int, middle: Int, end: Int) {
  require first <= middle <= end, every seed in middle..end { names(items, seed) }
  claim unnamed(items, first, end) == unnamed(items, first, middle)
  decreases end - middle

  if middle < end { pass_named(items, first, middle, end - 1) }
}

proof fn name_alike(a: [SeedRange], b: [SeedRange], first: Int, end: Int) {
  require every seed: Int { names(a, seed) == names(b, seed) }
  claim unnamed(a, first, end) == unnamed(b, first, end)
  decreases max(end - first, 0)

  if first < end { name_alike(a, b, first, end - 1) }
}
