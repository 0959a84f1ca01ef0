// Prints each command's report. Each public function is followed by those that print its parts.
import io
import ./cycles
import ./reports
import ./rows
import ./rules { Rule }
import ./seed_lists { SeedRange, seeds_in }
import ./soups { Soup }
import ./surveys { Batch, Survey, soup_runs }
import ./tallies
import ./worlds { Steps, World }

pub data OutputLost { cause: io.Error }

// All output goes through here, so that losing it is never mistaken for an answer or for bad input.
fn write(fill: fn(fn([u8]) fails io.Error) fails io.Error) {
  io.with_stdout(fill) catch cause { fail OutputLost { cause } }
}

pub fn print(text: Str) {
  claim if succeeds { io.printed() == text.bytes }

  write(add => add(text))
}

// Searches for a cycle, prints what was found, and returns whether there was one.
pub fn print_search(start: World, limit: Steps) -> Bool {
  claim if succeeds {
    match cycles.find(start, limit) {
      some(cycle) => result and io.printed() == reports.found(start, cycle.preperiod, cycle.period)
      none => not result and io.printed() == reports.not_found(start, limit)
    }
  }

  print("rule: {start.rule.canonical()}\ngrid: {rows.width}x{start.grid.size}\n")
  prove io.printed() == reports.heading(start)
  cycle = cycles.find(start, limit) else {
    print("no repeat found by generation {limit}\n")
    return false
  }

  print("preperiod: {cycle.preperiod}\nperiod: {cycle.period}\npopulation:")
  proof reports.populations_from(start, cycle.entry, cycle.preperiod, cycle.period)
  print_populations(cycle.entry, cycle.period)
  print("\n")
  true
}

const batch_bytes = 16_384

// A period can run to billions, so the populations are printed in batches as they're counted.
fn print_populations(entry: World, period: cycles.Period) {
  claim if succeeds { io.printed() == reports.populations(entry, 0, period) }

  var world = copy entry, batch = ""
  for done in 0..period {
    invariant world.rule == entry.rule and world.grid == entry.after(done)
    invariant io.printed() is some(out) and out + batch.bytes == reports.populations(entry, 0, done)

    batch.add(" {world.population()}")
    world.step()
    if batch.size >= batch_bytes {
      print(batch)
      batch.clear()
    }
  }

  print(batch)
}

// Prints a picture that can be read back as a pattern.
pub fn print_generation(take start: World, generation: Steps) {
  claim if succeeds { io.printed() == reports.shown(old start, generation) }

  var world = start
  _ = cycles.fast_forward(edit world, generation)
  print("!{world.rule.canonical()}, generation {generation}, population {world.population()}\n")
  print_grid(world.grid)
}

fn print_grid(grid: [rows.Row]) {
  claim if succeeds { io.printed() == reports.drawing(grid) }

  write(add => for row in grid { add("{rows.draw(row)}\n") })
}

// A soup may be too tall to hold, so it's printed a row at a time.
pub fn print_soup(soup: Soup) {
  claim if succeeds { io.printed() == soup.picture() }

  print("{soup.title()}\n")
  print_soup_cells(soup)
}

fn print_soup_cells(soup: Soup) {
  claim if succeeds { io.printed() == soup.drawing(soup.size.height) }

  write(add => for y in 0..soup.size.height { add("{soup.line(y)}\n") })
}

// Each row is a write of its own, so that it's seen as soon as its run ends.
pub fn print_run_table(survey: Survey, chosen: [Rule]) {
  claim if succeeds { io.printed() == reports.run_table(survey, chosen) }

  print(surveys.heading)
  for at, rule in chosen {
    invariant io.printed() == reports.run_table(survey, chosen[..at])

    print_runs_of_rule(survey, rule)
  }
}

fn print_runs_of_rule(survey: Survey, rule: Rule) {
  claim if succeeds { io.printed() == reports.run_rows(rule, survey.runs(rule)) }

  match survey.starts {
    :pattern(grid) => print(surveys.row(rule, surveys.run_pattern(rule, grid, survey.limit)))
    :soups(batch) => for at, range in batch.ranges {
      invariant io.printed() == reports.run_rows(
        rule,
        soup_runs(rule, batch, seeds_in(batch.ranges[..at]), survey.limit),
      )

      print_runs_of_range(rule, batch, range, survey.limit)
    }
  }
}

fn print_runs_of_range(rule: Rule, batch: Batch, range: SeedRange, limit: Steps) {
  claim if succeeds {
    io.printed() == reports.run_rows(rule, soup_runs(rule, batch, range.all(), limit))
  }

  for seed in range.first..=range.last {
    invariant io.printed()
      == reports.run_rows(rule, soup_runs(rule, batch, range_list(range.first, seed), limit))

    print(surveys.row(rule, surveys.run_soup(rule, batch, seed, limit)))
  }
}

pub fn print_tally_table(survey: Survey, chosen: [Rule]) {
  claim if succeeds { io.printed() == reports.tally_table(survey, chosen) }

  print(tallies.heading)
  for rule in chosen { print_tally_of_rule(rule, tallies.tally(survey, rule)) }
}

fn print_tally_of_rule(rule: Rule, groups: [tallies.Group]) {
  claim if succeeds { io.printed() == reports.tally_rows(rule, groups) }

  write(add => for group in groups { add(tallies.row(rule, group)) })
}
