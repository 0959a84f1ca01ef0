// Exactly what `find`, `show` and `survey` have to print. Claims in printing.stet and main.stet
// say that they do.
import ./rows { Row }
import ./rules { Rule }
import ./soups { Seed }
import ./surveys { Run, Survey }
import ./tallies { Group }
import ./worlds { World }

pub spec fn found(start: World, preperiod: Int, period: Int) -> [u8] {
  heading(start)
    + "preperiod: {preperiod}\nperiod: {period}\npopulation:".bytes
    + populations(start, preperiod, period)
    + "\n".bytes
}

pub spec fn not_found(start: World, limit: Int) -> [u8] {
  heading(start) + "no repeat found by generation {limit}\n".bytes
}

pub spec fn heading(start: World) -> [u8] {
  "rule: {start.rule.canonical()}\ngrid: 128x{start.grid.size}\n".bytes
}

// The populations of `count` generations from `first` on, each after a space.
pub spec fn populations(start: World, first: Int, count: Int) -> [u8] {
  if count <= 0 { return [] }
  populations(start, first, count - 1)
    + " {worlds.live_cells(start.after(first + count - 1))}".bytes
}

pub spec fn shown(start: World, n: Int) -> [u8] {
  grid = start.after(n)
  "!{start.rule.canonical()}, generation {n}, population {worlds.live_cells(grid)}\n".bytes
    + drawing(grid)
}

pub spec fn drawing(grid: [Row]) -> [u8] { grid.flat_map(row => rows.drawing(row) + ['\n']) }

// A world that has run to generation `first` has the same populations from there on.
pub proof fn populations_from(start: World, entry: World, first: Int, count: Int) {
  require first >= 0, entry.rule == start.rule, entry.grid == start.after(first)
  claim populations(entry, 0, count) == populations(start, first, count)

  if count > 0 {
    worlds.steps_add_up(start.rule, start.grid, first, count - 1)
    populations_from(start, entry, first, count - 1)
  }
}

pub spec fn run_table(survey: Survey, chosen: [Rule]) -> [u8] {
  "rule\tseed\tpreperiod\tperiod\tmin\tmax\n".bytes
    + chosen.flat_map(rule => run_rows(rule, survey.runs(rule)))
}

pub spec fn run_rows(rule: Rule, runs: [Run]) -> [u8] { runs.flat_map(run => run_row(rule, run)) }

pub spec fn run_row(rule: Rule, run: Run) -> [u8] {
  "{rule.canonical()}\t".bytes + seed_field(run.seed) + match run.finding {
    some(found) => "\t{found.preperiod}\t{found.period}\t{found.least}\t{found.greatest}\n".bytes
    none => "\t-\t-\t-\t-\n".bytes
  }
}

pub spec fn seed_field(seed: Seed?) -> [u8] {
  if seed is some(number) { "{number}".bytes } else { "-".bytes }
}

pub spec fn tally_table(survey: Survey, chosen: [Rule]) -> [u8] {
  "rule\toutcome\truns\tpreperiod\tseed\n".bytes
    + chosen.flat_map(rule => tally_rows(rule, tallies.tally(survey, rule)))
}

pub spec fn tally_rows(rule: Rule, groups: [Group]) -> [u8] {
  groups.flat_map(group => tally_row(rule, group))
}

pub spec fn tally_row(rule: Rule, group: Group) -> [u8] {
  fields = match group.outcome {
    :empty => "\tempty\t{group.runs}\t{group.preperiod}\t".bytes
    :period(period) => "\t{period}\t{group.runs}\t{group.preperiod}\t".bytes
    :no_repeat => "\tnone\t{group.runs}\t-\t".bytes
  }

  rule.canonical().bytes + fields + seed_field(group.seed) + ['\n']
}
