// One step of the automaton. A grid is a list of rows, and each row's cells are worked out at once.
import u128
import ./rows { Column, Row }
import ./rules { Rule }

// Whether a cell is alive, where a position past an edge wraps around to the other side.
pub spec fn cell(grid: [Row], y: Int, x: Int) -> Bool {
  grid.size > 0 and rows.is_alive(grid[y.floor_mod(grid.size)], x.floor_mod(rows.width))
}

pub spec fn live_neighbors(grid: [Row], y: Int, x: Int) -> Int {
  Int(cell(grid, y - 1, x - 1))
    + Int(cell(grid, y - 1, x))
    + Int(cell(grid, y - 1, x + 1))
    + Int(cell(grid, y, x - 1))
    + Int(cell(grid, y, x + 1))
    + Int(cell(grid, y + 1, x - 1))
    + Int(cell(grid, y + 1, x))
    + Int(cell(grid, y + 1, x + 1))
}

// Whether a cell is alive after a step.
pub spec fn fate(rule: Rule, is_alive: Bool, neighbors: Int) -> Bool {
  0 <= neighbors <= 8 and if is_alive { rule.survival[neighbors] } else { rule.birth[neighbors] }
}

// The grid one step later. `follows_the_rule` says what that means for each cell.
pub spec fn evolved(rule: Rule, grid: [Row]) -> [Row] {
  opaque

  claim result.size == grid.size

  range_list(0, grid.size).map(
    y => next_row(
      rule,
      grid[if y == 0 { grid.size - 1 } else { y - 1 }],
      grid[y],
      grid[if y == grid.size - 1 { 0 } else { y + 1 }],
    )
  )
}

pub proof fn follows_the_rule(rule: Rule, grid: [Row], y: Int, x: Column) {
  require 0 <= y < grid.size
  claim cell(evolved(rule, grid), y, x) == fate(rule, cell(grid, y, x), live_neighbors(grid, y, x))

  spec up = if y == 0 { grid.size - 1 } else { y - 1 }
  spec down = if y == grid.size - 1 { 0 } else { y + 1 }
  prove (y - 1).floor_mod(grid.size) == up
  prove y.floor_mod(grid.size) == y
  prove (y + 1).floor_mod(grid.size) == down
  counts_are_right(grid[up], grid[y], grid[down], x)

  // The adders count the neighbors, and `next_row` looks that count up in the rule.
  prove count_neighbors(grid[up], grid[y], grid[down]).at(x) == live_neighbors(grid, y, x)
  prove evolved(rule, grid)[y] == next_row(rule, grid[up], grid[y], grid[down]) by {
    unfold evolved(rule, grid)
  }
}

// Overwrites `next` with the grid one step later.
pub simd fn evolve(rule: Rule, grid: [Row], edit next: [Row]) {
  require grid.size > 0, next.size == grid.size
  claim next == evolved(rule, grid)

  // The two rows that wrap are done apart, so that the loop has no branch and can be vectorized.
  last = grid.size - 1
  next[0] = next_row(rule, grid[last], grid[0], grid[min(1, last)])
  for y in 1..last { next[y] = next_row(rule, grid[y - 1], grid[y], grid[y + 1]) }
  if last > 0 {
    next[last] = next_row(rule, grid[last - 1], grid[last], grid[0])
  }
}

inline fn next_row(rule: Rule, above: Row, row: Row, below: Row) -> Row {
  claim every x in 0..rows.width {
    neighbors = count_neighbors(above, row, below).at(x)
    if neighbors <= 8 {
      rows.is_alive(result, x) == fate(rule, rows.is_alive(row, x), neighbors)
    }
  }

  counts = count_neighbors(above, row, below)
  choose(row, cells_with(rule.survival, counts), cells_with(rule.birth, counts))
}

// A number from 0 to 8 for each column, with each binary digit in a row of its own.
data NeighborCounts { ones: Row, twos: Row, fours: Row, eights: Row }

inline fn count_neighbors(above: Row, row: Row, below: Row) -> NeighborCounts {
  (above_ones, above_twos) = add(rows.shifted_right(above), above, rows.shifted_left(above))
  (beside_ones, beside_twos) = add(rows.shifted_right(row), rows.empty, rows.shifted_left(row))
  (below_ones, below_twos) = add(rows.shifted_right(below), below, rows.shifted_left(below))

  (ones, carried_twos) = add(above_ones, beside_ones, below_ones)
  (other_twos, other_fours) = add(above_twos, beside_twos, below_twos)
  (twos, carried_fours) = add(carried_twos, other_twos, rows.empty)
  (fours, eights) = add(carried_fours, other_fours, rows.empty)
  NeighborCounts { ones, twos, fours, eights }
}

// Adds three bits in each column, and returns the sum's low digit and its carry.
inline fn add(a: Row, b: Row, c: Row) -> (Row, Row) {
  differ = a.bit_xor(b)
  (differ.bit_xor(c), a.bit_and(b).bit_or(differ.bit_and(c)))
}

// The columns whose number is in the set.
inline fn cells_with(set: rules.Counts, counts: NeighborCounts) -> Row {
  claim every x in 0..rows.width {
    if counts.at(x) <= 8 { rows.is_alive(result, x) == set[counts.at(x)] }
  }

  zero_or_one = choose(counts.ones, filled(set[1]), filled(set[0]))
  two_or_three = choose(counts.ones, filled(set[3]), filled(set[2]))
  four_or_five = choose(counts.ones, filled(set[5]), filled(set[4]))
  six_or_seven = choose(counts.ones, filled(set[7]), filled(set[6]))
  below_four = choose(counts.twos, two_or_three, zero_or_one)
  four_to_seven = choose(counts.twos, six_or_seven, four_or_five)
  choose(counts.eights, filled(set[8]), choose(counts.fours, four_to_seven, below_four))
}

// In each column, the cell of `if_set` where `mask` has a 1, and otherwise that of `if_clear`.
inline fn choose(mask: Row, if_set: Row, if_clear: Row) -> Row {
  claim every x in 0..rows.width {
    rows.is_alive(result, x)
      == if rows.is_alive(mask, x) { rows.is_alive(if_set, x) } else { rows.is_alive(if_clear, x) }
  }

  if_clear.bit_xor(mask.bit_and(if_set.bit_xor(if_clear)))
}

inline fn filled(is_alive: Bool) -> Row {
  claim every x in 0..rows.width { rows.is_alive(result, x) == is_alive }

  u128.wrap(-Int(is_alive))
}

spec fn bit(row: Row, x: Column) -> Int { Int(rows.is_alive(row, x)) }

spec fn NeighborCounts.at(self, x: Column) -> Int {
  bit(@ones, x) + 2 * bit(@twos, x) + 4 * bit(@fours, x) + 8 * bit(@eights, x)
}

proof fn counts_are_right(above: Row, row: Row, below: Row, x: Column) {
  spec left = (x - 1).floor_mod(rows.width)
  spec right = (x + 1).floor_mod(rows.width)
  claim count_neighbors(above, row, below).at(x)
    == bit(above, left)
      + bit(above, x)
      + bit(above, right)
      + bit(row, left)
      + bit(row, right)
      + bit(below, left)
      + bit(below, x)
      + bit(below, right)
}
