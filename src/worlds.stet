// A grid that runs under a rule.
import ./rows { Row }
import ./rules { Rule }
import ./step

pub type Steps = Int where it >= 0, "can't be negative"

// The grid after n steps.
pub spec fn generation(rule: Rule, start: [Row], n: Int) -> [Row] {
  if n <= 0 { start } else { step.evolved(rule, generation(rule, start, n - 1)) }
}

pub proof fn steps_add_up(rule: Rule, start: [Row], a: Int, b: Int) {
  require a >= 0, b >= 0
  claim generation(rule, generation(rule, start, a), b) == generation(rule, start, a + b)
}

// Each step writes to `spare` and swaps it with `grid`, so that it allocates nothing.
pub type World { pub readonly rule: Rule, pub readonly grid: List<Row>, spare: List<Row> }
  where grid.size > 0, spare.size == grid.size

pub fn World.new(rule: Rule, take grid: List<Row>) -> World {
  require grid.size > 0
  claim result.rule == rule and result.grid == old grid

  spare = List.filled(grid.size, rows.empty)
  World { rule, grid, spare }
}

// What the grid will be in n steps.
pub spec fn World.after(self, n: Int) -> [Row] { generation(@rule, @grid, n) }

pub fn World.step(edit self) {
  claim @rule == old @rule and @grid == step.evolved(@rule, old @grid)

  step.evolve(@rule, @grid, edit @spare)
  swap(edit @grid, edit @spare)
}

pub fn World.advance(edit self, steps: Steps) {
  claim @rule == old @rule and @grid == (old self).after(steps)

  for done in 0..steps {
    invariant @rule == old @rule and @grid == (old self).after(done)

    @step()
  }
}

// The number of cells that are alive.
pub spec fn live_cells(grid: [Row]) -> Int { grid.sum(row => rows.live_cells(row)) }

pub fn World.population(self) -> Int {
  claim result == live_cells(@grid)

  @grid.sum(row => rows.population(row))
}
