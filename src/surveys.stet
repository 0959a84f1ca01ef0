// The runs of a survey, each of which is one rule on one pattern.
import ./cycles { Period }
import ./formats
import ./patterns { Height }
import ./reports
import ./rows { Row }
import ./rules { Rule }
import ./seed_lists { SeedRange }
import ./soups { Density, Dimensions, Seed, Soup }
import ./worlds { Steps, World }

// What `find` would report of a cycle, with just the least and greatest of its populations.
pub data Finding { preperiod: Steps, period: Period, least: Int, greatest: Int }

// The populations of `count` generations from `first` on.
pub spec fn populations(start: World, first: Int, count: Int) -> [Int] {
  range_list(first, first + count).map(n => worlds.live_cells(start.after(n)))
}

pub spec fn are_extremes(least: Int, greatest: Int, numbers: [Int]) -> Bool {
  numbers.has(least) and numbers.has(greatest) and every n in numbers { least <= n <= greatest }
}

// Returns none if generations 0 to `limit` are all different.
fn examine(start: World, limit: Steps) -> Finding? {
  claim match cycles.find(start, limit) {
    some(cycle) => result is some(found)
      and found.preperiod == cycle.preperiod
      and found.period == cycle.period
      and are_extremes(
        found.least,
        found.greatest,
        populations(start, cycle.preperiod, cycle.period),
      )
    none => result is none
  }

  cycle = try cycles.find(start, limit)
  var world = copy cycle.entry, least = world.population(), greatest = least
  for done in 1..cycle.period {
    invariant world.rule == start.rule and world.grid == start.after(cycle.preperiod + done - 1)
    invariant are_extremes(least, greatest, populations(start, cycle.preperiod, done))

    world.step()
    population = world.population()
    prove populations(start, cycle.preperiod, done + 1)
      == populations(start, cycle.preperiod, done) + [population]
    least = min(least, population)
    greatest = max(greatest, population)
  }

  Finding { preperiod: cycle.preperiod, period: cycle.period, least, greatest }
}

pub type Grid = List<Row> where it.size > 0

// What every rule is run on.
pub type Starts = pattern(Grid) | soups(Batch)

// Soups that differ only in their seeds, and the height of the grid that they're put in.
pub data Batch { ranges: List<SeedRange>, size: Dimensions, density: Density, height: Height }
  where size.height <= height

pub type SoupTooTall {}

SoupTooTall is Shown {
  fn text(self) -> LogLine { "the pattern is taller than the grid; raise --height" }
}

pub fn Batch.new(
  take ranges: List<SeedRange>,
  size: Dimensions,
  density: Density,
  height: Height,
) -> Batch {
  if size.height > height { fail SoupTooTall {} }
  Batch { ranges, size, density, height }
}

// A soup is made again for each rule, so that memory doesn't grow with the number of seeds.
fn Batch.grid(self, seed: Seed) -> Grid {
  spec soup = Soup { seed, size: @size, density: @density }
  claim result.size == @height
  claim formats.meaning(soup.text()) is some(drawn) and drawn.is_centered_in(result)

  Soup { seed, size: @size, density: @density }.grid(@height)
}

// Only a soup's run has a seed, and only a run that repeated within its limit has a finding.
pub data Run { seed: Seed?, finding: Finding? }

// The reports' claims call this and `run_soup`, so only the claims here say what a run has to be.
pub fn run_pattern(rule: Rule, grid: Grid, limit: Steps) -> Run {
  claim result.seed is none and result.finding == examine(World.new(rule, grid), limit)

  Run { seed: none, finding: examine(World.new(rule, grid), limit) }
}

pub fn run_soup(rule: Rule, batch: Batch, seed: Seed, limit: Steps) -> Run {
  claim result.seed == seed and result.finding == examine(World.new(rule, batch.grid(seed)), limit)

  Run { seed, finding: examine(World.new(rule, batch.grid(seed)), limit) }
}

// The run of each seed in turn. A proof's numbers have no limit, but a list only has those that are
// seeds.
pub spec fn soup_runs(rule: Rule, batch: Batch, seeds: [Int], limit: Steps) -> [Run] {
  seeds.map(seed => if 0 <= seed <= Int.max_value() {
    run_soup(rule, batch, seed, limit)
  } else {
    Run { seed: none, finding: none }
  })
}

pub data Survey { starts: Starts, limit: Steps }

// All of a rule's runs, in order.
pub spec fn Survey.runs(self, rule: Rule) -> [Run] {
  match @starts {
    :pattern(grid) => [run_pattern(rule, grid, @limit)]
    :soups(batch) => soup_runs(rule, batch, seed_lists.seeds_in(batch.ranges), @limit)
  }
}

pub const heading: Str = "rule\tseed\tpreperiod\tperiod\tmin\tmax\n"

pub fn row(rule: Rule, run: Run) -> Text {
  claim result.bytes == reports.run_row(rule, run)

  fields = match run.finding {
    some(found) => "{found.preperiod}\t{found.period}\t{found.least}\t{found.greatest}"
    none => "-\t-\t-\t-"
  }

  "{rule.canonical()}\t{seed_field(run.seed)}\t{fields}\n"
}

pub fn seed_field(seed: Seed?) -> Text {
  if seed is some(number) { "{number}" } else { "-" }
}
