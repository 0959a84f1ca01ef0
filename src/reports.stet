// Exactly what `find` and `show` have to print. The claims in main.stet say that they do.
import ./rows { Row }
import ./worlds { World }

pub spec fn found(start: World, preperiod: Int, period: Int) -> [u8] {
  heading(start)
    + "preperiod: {preperiod}\nperiod: {period}\npopulation:".bytes
    + populations(start, preperiod, period)
    + "\n".bytes
}

pub spec fn not_found(start: World, limit: Int) -> [u8] {
  heading(start) + "no repeat found by generation {limit}\n".bytes
}

pub spec fn heading(start: World) -> [u8] {
  "rule: {start.rule.canonical()}\ngrid: 128x{start.grid.size}\n".bytes
}

// The populations of `count` generations from `first` on, each after a space.
pub spec fn populations(start: World, first: Int, count: Int) -> [u8] {
  if count <= 0 { return [] }
  populations(start, first, count - 1)
    + " {worlds.live_cells(start.after(first + count - 1))}".bytes
}

pub spec fn shown(start: World, n: Int) -> [u8] {
  grid = start.after(n)
  "!{start.rule.canonical()}, generation {n}, population {worlds.live_cells(grid)}\n".bytes
    + drawing(grid)
}

pub spec fn drawing(grid: [Row]) -> [u8] { grid.flat_map(row => rows.drawing(row) + ['\n']) }

// A world that has run to generation `first` has the same populations from there on.
pub proof fn populations_from(start: World, entry: World, first: Int, count: Int) {
  require first >= 0, entry.rule == start.rule, entry.grid == start.after(first)
  claim populations(entry, 0, count) == populations(start, first, count)

  if count > 0 {
    worlds.steps_add_up(start.rule, start.grid, first, count - 1)
    populations_from(start, entry, first, count - 1)
  }
}
