// The runs of a survey, each of which is one rule on one pattern.
import ./cycles { Period }
import ./patterns { Height }
import ./rows { Row }
import ./rules { Rule }
import ./soups { Density, Dimensions, Seed, Seeds, Soup }
import ./worlds { Steps, World }

// What `find` would report of a cycle, with just the least and greatest of its populations.
pub data Finding { preperiod: Steps, period: Period, least: Int, greatest: Int }

// Returns none if generations 0 to `limit` are all different.
fn examine(start: World, limit: Steps) -> Finding? {
  cycle = try cycles.find(start, limit)
  var world = copy cycle.entry, least = world.population(), greatest = least
  for _ in 1..cycle.period {
    world.step()
    population = world.population()
    least = min(least, population)
    greatest = max(greatest, population)
  }

  Finding { preperiod: cycle.preperiod, period: cycle.period, least, greatest }
}

pub type Grid = List<Row> where it.size > 0

// What every rule is run on.
pub type Starts = pattern(Grid) | soups(Batch)

// Soups that differ only in their seeds, and the height of the grid that they're put in.
pub data Batch { seeds: Seeds, size: Dimensions, density: Density, height: Height }
  where size.height <= height

pub data Survey { starts: Starts, limit: Steps }

// Each rule has a run for each of these. A pattern's one run has the seed 0, which is never shown.
pub fn Survey.seeds(self) -> Seeds {
  match @starts {
    :pattern(_) => Seeds { first: 0, last: 0 }
    :soups(batch) => batch.seeds
  }
}

pub fn Survey.seed_field(self, seed: Seed) -> Text {
  match @starts {
    :pattern(_) => "-"
    :soups(_) => "{seed}"
  }
}

// A soup is made again for each rule, so that memory doesn't grow with the number of seeds.
fn Survey.grid(self, seed: Seed) -> Grid {
  match @starts {
    :pattern(grid) => grid
    :soups(batch) => Soup { seed, size: batch.size, density: batch.density }.grid(batch.height)
  }
}

pub fn Survey.run(self, rule: Rule, seed: Seed) -> Finding? {
  examine(World.new(rule, @grid(seed)), @limit)
}

pub const heading: Str = "rule\tseed\tpreperiod\tperiod\tmin\tmax\n"

// Makes a run, and returns its row of the table.
pub fn Survey.row(self, rule: Rule, seed: Seed) -> Text {
  fields = match @run(rule, seed) {
    some(found) => "{found.preperiod}\t{found.period}\t{found.least}\t{found.greatest}"
    none => "-\t-\t-\t-"
  }

  "{rule.canonical()}\t{@seed_field(seed)}\t{fields}\n"
}
