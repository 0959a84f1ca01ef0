// The runs of a survey, each of which is one rule on one pattern.
import ./cycles { Period }
import ./formats
import ./patterns { Height }
import ./reports
import ./rows { Row }
import ./rules { Rule }
import ./seed_lists { SeedRange }
import ./soups { Density, Dimensions, Seed, Soup }
import ./worlds { Steps, World }

// What `find` would report of a cycle, with just the least and greatest of its populations.
pub data Finding { preperiod: Steps, period: Period, least: Int, greatest: Int }

// The populations of `count` generations from `first` on.
pub spec fn populations(start: World, first: Int, count: Int) -> [Int] {
  range_list(first, first + count).map(n => worlds.live_cells(start.after(n)))
}

pub spec fn are_extremes(least: Int, greatest: Int, numbers: [Int]) -> Bool {
  numbers.has(least) and numbers.has(greatest) and every n in numbers { least <= n <= greatest }
}

// Returns none if generations 0 to `limit` are all different.
fn examine(start: World, limit: Steps) -> Finding? {
  claim match cycles.find(start, limit) {
    some(cycle) => result is some(found)
      and found.preperiod == cycle.preperiod
      and found.period == cycle.period
      and are_extremes(
        found.least,
        found.greatest,
        populations(start, cycle.preperiod, cycle.period),
      )
    none => result is none
  }

  cycle = try cycles.find(start, limit)
  var world = copy cycle.entry, least = world.population(), greatest = least
  for done in 1..cycle.period {
    invariant world.rule == start.rule and world.grid == start.after(cycle.preperiod + done - 1)
    invariant are_extremes(least, greatest, populations(start, cycle.preperiod, done))

    world.step()
    population = world.population()
    prove populations(start, cycle.preperiod, done + 1)
      == populations(start, cycle.preperiod, done) + [population]
    least = min(least, population)
    greatest = max(greatest, population)
  }

  Finding { preperiod: cycle.preperiod, period: cycle.period, least, greatest }
}

pub type Grid = List<Row> where it.size > 0

// What every rule is run on.
pub type Starts = pattern(Grid) | soups(Batch)

// Soups that differ only in their seeds, and the height of the grid that they're put in.
pub data Batch { seeds: List<SeedRange>, size: Dimensions, density: Density, height: Height }
  where size.height <= height

pub type SoupTooTall {}

SoupTooTall is Shown {
  fn text(self) -> LogLine { "the pattern is taller than the grid; raise --height" }
}

pub fn Batch.new(
  take seeds: List<SeedRange>,
  size: Dimensions,
  density: Density,
  height: Height,
) -> Batch {
  if size.height > height { fail SoupTooTall {} }
  Batch { seeds, size, density, height }
}

pub data Survey { starts: Starts, limit: Steps }

// Each rule has a run for each of these. A pattern's one run has the seed 0, which is never shown.
pub fn Survey.seeds(self) -> List<SeedRange> {
  match @starts {
    :pattern(_) => [SeedRange { first: 0, last: 0 }]
    :soups(batch) => batch.seeds
  }
}

pub fn Survey.seed_field(self, seed: Seed) -> Text {
  match @starts {
    :pattern(_) => "-"
    :soups(_) => "{seed}"
  }
}

// A soup is made again for each rule, so that memory doesn't grow with the number of seeds.
fn Survey.grid(self, seed: Seed) -> Grid {
  claim if @starts is :pattern(grid) { result == grid }
  claim if @starts is :soups(batch) {
    soup = Soup { seed, size: batch.size, density: batch.density }
    result.size == batch.height
      and formats.meaning(soup.text()) is some(drawn)
      and drawn.is_centered_in(result)
  }

  match @starts {
    :pattern(grid) => grid
    :soups(batch) => Soup { seed, size: batch.size, density: batch.density }.grid(batch.height)
  }
}

pub fn Survey.run(self, rule: Rule, seed: Seed) -> Finding? {
  claim result == examine(World.new(rule, @grid(seed)), @limit)

  examine(World.new(rule, @grid(seed)), @limit)
}

// `run`, for a proof's numbers, which have no limit.
pub spec fn Survey.finding(self, rule: Rule, seed: Int) -> Finding? {
  if 0 <= seed <= Int.max_value() { @run(rule, seed) } else { none }
}

pub const heading: Str = "rule\tseed\tpreperiod\tperiod\tmin\tmax\n"

// Makes a run, and returns its row of the table.
pub fn Survey.row(self, rule: Rule, seed: Seed) -> Text {
  claim result.bytes == reports.run_row(self, rule, seed)

  fields = match @run(rule, seed) {
    some(found) => "{found.preperiod}\t{found.period}\t{found.least}\t{found.greatest}"
    none => "-\t-\t-\t-"
  }

  "{rule.canonical()}\t{@seed_field(seed)}\t{fields}\n"
}
