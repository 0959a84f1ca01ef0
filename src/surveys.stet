// The runs of a survey, each of which is one rule on one pattern.
import ./cycles { Period }
import ./rows { Row }
import ./rules { Rule }
import ./worlds { Steps, World }

// What `find` would report of a cycle, with just the least and greatest of its populations.
pub data Finding { preperiod: Steps, period: Period, least: Int, greatest: Int }

// Returns none if generations 0 to `limit` are all different.
fn examine(start: World, limit: Steps) -> Finding? {
  cycle = try cycles.find(start, limit)
  var world = copy cycle.entry, least = world.population(), greatest = least
  for _ in 1..cycle.period {
    world.step()
    population = world.population()
    least = min(least, population)
    greatest = max(greatest, population)
  }

  Finding { preperiod: cycle.preperiod, period: cycle.period, least, greatest }
}

pub type Grid = List<Row> where it.size > 0

// What every rule is run on, and for how long.
pub data Survey { grid: Grid, limit: Steps }

pub fn Survey.run(self, rule: Rule) -> Finding? { examine(World.new(rule, @grid), @limit) }

pub const heading: Str = "rule\tseed\tpreperiod\tperiod\tmin\tmax\n"

// Makes a run, and returns its row of the table.
pub fn Survey.row(self, rule: Rule) -> Text {
  found = @run(rule) else return "{rule.canonical()}\t-\t-\t-\t-\t-\n"
  "{rule.canonical()}\t-\t{found.preperiod}\t{found.period}\t{found.least}\t{found.greatest}\n"
}
