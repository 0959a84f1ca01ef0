// The command line of torus, which finds the cycles of cellular automata.
must only panic explicitly

import cli
import io
import ./cycles
import ./formats
import ./patterns { Height }
import ./rows
import ./reports
import ./rule_lists
import ./rules { Rule }
import ./seed_lists
import ./soups { Density, Dimensions, Seed, Seeds, Soup }
import ./surveys { Batch, Starts, Survey }
import ./tallies
import ./worlds { Steps, World }

// Runs a cellular automaton on a torus that's 128 columns wide.
// RULE is in birth/survival notation, such as B3/S23.
// RULES is rules and ranges joined by commas, such as B2/S,B3/S2..B36/S23.
// PATTERN is a file with RLE or a picture of dots and O's, or - for standard input.
// The exit code is 1 if `find` reaches its limit, 2 for bad input, and 3 if output is lost.
type Command =
  // find the preperiod, the period and the populations
  | find(rule: Text, pattern: cli.FileOrDash, Find)
  | show(rule: Text, pattern: cli.FileOrDash, Show)  // print one generation
  | rule(rule: Text)                                 // print a rule in its canonical form
  | soup(seed: Seed, SoupOptions)                    // print a random picture
  // run many rules on a pattern or on soups, and print a table
  | survey(rules: Text, pattern: cli.FileOrDash?, SurveyOptions)

data Find {
  height: Height,     // the number of rows in the grid
  max_steps: Steps?,  // give up if generations 0 to N are all different
}

data Show {
  height: Height,         // the number of rows in the grid
  generation: Steps = 0,  // the generation to print
}

data SoupOptions {
  size: Dimensions = soups.default_size,     // the soup's width and height
  density: Density = soups.default_density,  // the percent chance that a cell is alive
}

data SurveyOptions {
  height: Height,     // the number of rows in the grid
  max_steps: Steps,   // give up on a run if generations 0 to N are all different
  seeds: Text?,       // run the soups of these seeds, such as 35,3,10..12, in place of a PATTERN
  size: Dimensions?,  // each soup's width and height (16x16 by default)
  density: Density?,  // the percent chance that a soup's cell is alive (50 by default)
  tally: Bool,        // count each rule's runs by their outcome
}

Command is cli.Cli

Find is cli.Cli {
  height as "-H --height ROWS", max_steps as "-n --max-steps N"
}

Show is cli.Cli {
  height as "-H --height ROWS", generation as "-g --generation N"
}

SoupOptions is cli.Cli { size as "--size WxH", density as "--density D" }

SurveyOptions is cli.Cli {
  height as "-H --height ROWS",
  max_steps as "-n --max-steps N",
  seeds as "--seeds LIST",
  size as "--size WxH",
  density as "--density D"
}

fn load(rule_text: Str, pattern: cli.FileOrDash, height: Height) -> World {
  claim if succeeds {
    rules.spells(rule_text.bytes, result.rule) and result.grid.size == height
  }

  claim if succeeds {
    any read_text(source) returned text {
      identical(source, pattern)
        and formats.meaning(text) is some(written)
        and written.is_centered_in(result.grid)
    }
  }

  rule = rules.parse(rule_text)
  World.new(rule, patterns.parse(read_text(pattern), height))
}

// A comment may be in any encoding. Anywhere else, the parser refuses what isn't ASCII.
fn read_text(pattern: cli.FileOrDash) -> Text {
  io.reader_or_stdin(pattern.path()).read_all().utf8_lossy()
}

type OutputLost { cause: io.Error }

// All output goes through here, so that losing it is never mistaken for an answer or for bad input.
fn write(fill: fn(fn([u8]) fails io.Error) fails io.Error) {
  io.with_stdout(fill) catch cause { fail OutputLost { cause } }
}

fn print(text: Str) {
  claim if succeeds { io.printed() == text.bytes }

  write(add => add(text))
}

// Returns whether there was a cycle to report.
fn find(start: World, limit: Steps) -> Bool {
  claim if succeeds {
    match cycles.find(start, limit) {
      some(cycle) => result and io.printed() == reports.found(start, cycle.preperiod, cycle.period)
      none => not result and io.printed() == reports.not_found(start, limit)
    }
  }

  print("rule: {start.rule.canonical()}\ngrid: {rows.width}x{start.grid.size}\n")
  prove io.printed() == reports.heading(start)
  cycle = cycles.find(start, limit) else {
    print("no repeat found by generation {limit}\n")
    return false
  }

  print("preperiod: {cycle.preperiod}\nperiod: {cycle.period}\npopulation:")
  proof reports.populations_from(start, cycle.entry, cycle.preperiod, cycle.period)
  print_populations(cycle.entry, cycle.period)
  print("\n")
  true
}

const batch_bytes = 16_384

// A period can run to billions, so the populations are printed in batches as they're counted.
fn print_populations(entry: World, period: cycles.Period) {
  claim if succeeds { io.printed() == reports.populations(entry, 0, period) }

  var world = copy entry, batch = ""
  for done in 0..period {
    invariant world.rule == entry.rule and world.grid == entry.after(done)
    invariant io.printed() is some(out) and out + batch.bytes == reports.populations(entry, 0, done)

    batch.add(" {world.population()}")
    world.step()
    if batch.size >= batch_bytes {
      print(batch)
      batch.clear()
    }
  }

  print(batch)
}

// Prints a picture that can be read back as a pattern.
fn show(take start: World, generation: Steps) {
  claim if succeeds { io.printed() == reports.shown(old start, generation) }

  var world = start
  _ = cycles.fast_forward(edit world, generation)
  print("!{world.rule.canonical()}, generation {generation}, population {world.population()}\n")
  print_grid(world.grid)
}

fn print_grid(grid: [rows.Row]) {
  claim if succeeds { io.printed() == reports.drawing(grid) }

  write(add => for row in grid { add("{rows.draw(row)}\n") })
}

// A soup may be too tall to hold, so it's printed a row at a time.
fn print_soup(soup: Soup) {
  claim if succeeds { io.printed() == soup.picture() }

  print("{soup.title()}\n")
  print_cells(soup)
}

fn print_cells(soup: Soup) {
  claim if succeeds { io.printed() == soup.drawing(soup.size.height) }

  write(add => for y in 0..soup.size.height { add("{soup.line(y)}\n") })
}

fn load_starts(pattern: cli.FileOrDash?, options: SurveyOptions) -> Starts {
  claim if succeeds and pattern is some(file) {
    options.seeds is none
      and options.size is none
      and options.density is none
      and result is :pattern(grid)
      and grid.size == options.height
      and any read_text(source) returned text {
        identical(source, file)
          and formats.meaning(text) is some(written)
          and written.is_centered_in(grid)
      }
  }

  claim if succeeds and pattern is none {
    result is :soups(batch)
      and options.seeds is some(list)
      and seed_lists.is_list(list.split(',').list())
      and seed_lists.seeds_in(batch.seeds) == seed_lists.running_order(seed_lists.parse(list).items)
      and batch.size == (options.size else Dimensions { width: 16, height: 16 })
      and batch.density == (options.density else 50)
      and batch.height == options.height
  }

  match (pattern, options.seeds) {
    (some(source), none) => {
      if options.size is not none or options.density is not none {
        fail cli.invalid("torus", "--size and --density are only allowed with --seeds")
      }

      :pattern(patterns.parse(read_text(source), options.height))
    }
    (none, some(list)) => {
      seeds = seed_lists.parse(list).without_repeats()
      size = options.size else soups.default_size
      density = options.density else soups.default_density
      if size.height > options.height { fail patterns.BadPattern { problem: :too_tall } }
      :soups(Batch { seeds, size, density, height: options.height })
    }
    else => fail cli.invalid("torus", "a survey needs either a PATTERN or --seeds, and not both")
  }
}

// Each row is a write of its own, so that it's seen as soon as its run ends.
fn print_runs(survey: Survey, chosen: [Rule]) {
  claim if succeeds { io.printed() == reports.runs_table(survey, chosen) }

  print(surveys.heading)
  for at, rule in chosen {
    invariant io.printed() == reports.runs_table(survey, chosen[..at])

    print_rows(survey, rule)
  }
}

fn print_rows(survey: Survey, rule: Rule) {
  claim if succeeds {
    io.printed() == reports.run_rows(survey, rule, reports.seeds(survey))
  }

  ranges = survey.seeds()
  for at, seeds in ranges {
    invariant io.printed() == reports.run_rows(survey, rule, seed_lists.seeds_in(ranges[..at]))

    print_range(survey, rule, seeds)
  }
}

fn print_range(survey: Survey, rule: Rule, seeds: Seeds) {
  claim if succeeds { io.printed() == reports.run_rows(survey, rule, seeds.all()) }

  for seed in seeds.first..=seeds.last {
    invariant io.printed() == reports.run_rows(survey, rule, range_list(seeds.first, seed))

    print(survey.row(rule, seed))
  }
}

fn print_tallies(survey: Survey, chosen: [Rule]) {
  claim if succeeds { io.printed() == reports.tally_table(survey, chosen) }

  print(tallies.heading)
  for rule in chosen { print_groups(survey, rule, tallies.tally(survey, rule)) }
}

fn print_groups(survey: Survey, rule: Rule, groups: [tallies.Group]) {
  claim if succeeds { io.printed() == reports.tally_rows(survey, rule, groups) }

  write(add => for group in groups { add(tallies.row(survey, rule, group)) })
}

// The claims say that each command prints the report for the rule, pattern and options it was
// given.
fn run(command: Command) -> u8 {
  claim if succeeds and command is :find(rule, pattern, options) {
    limit = options.max_steps else Int.max_value()
    any load(rule_text, source, height) returned start {
      rule_text == rule
        and identical(source, pattern)
        and height == options.height
        and match cycles.find(start, limit) {
          some(cycle) =>
            result == 0 and io.printed() == reports.found(start, cycle.preperiod, cycle.period)
          none => result == 1 and io.printed() == reports.not_found(start, limit)
        }
    }
  }

  claim if succeeds and command is :show(rule, pattern, options) {
    any load(rule_text, source, height) returned start {
      rule_text == rule
        and identical(source, pattern)
        and height == options.height
        and result == 0
        and io.printed() == reports.shown(start, options.generation)
    }
  }

  claim if succeeds and command is :rule(text) {
    result == 0 and io.printed() == rules.parse(text).canonical().bytes + ['\n']
  }

  claim if succeeds and command is :soup(seed, options) {
    result == 0
      and io.printed() == Soup { seed, size: options.size, density: options.density }.picture()
  }

  claim if succeeds and command is :survey(list, pattern, options) {
    any load_starts(source, given) returned starts {
      survey = Survey { starts, limit: options.max_steps }
      chosen = rule_lists.parse(list)
      identical(source, pattern)
        and given == options
        and result == 0
        and io.printed()
          == if options.tally {
            reports.tally_table(survey, chosen)
          } else {
            reports.runs_table(survey, chosen)
          }
    }
  }

  // Bad input is refused before anything is printed.
  claim if fails and not (fails OutputLost(_)) { io.printed() == [] }

  match command {
    :find(rule, pattern, options) => {
      // No run could live to reach the largest Int, so that's as good as no limit.
      limit = options.max_steps else Int.max_value()
      if not find(load(rule, pattern, options.height), limit) { return 1 }
    }
    :show(rule, pattern, options) => show(load(rule, pattern, options.height), options.generation)
    :rule(text) => print("{rules.parse(text).canonical()}\n")
    :soup(seed, options) => print_soup(Soup { seed, size: options.size, density: options.density })
    :survey(list, pattern, options) => {
      chosen = rule_lists.parse(list)
      survey = Survey { starts: load_starts(pattern, options), limit: options.max_steps }
      if options.tally { print_tallies(survey, chosen) } else { print_runs(survey, chosen) }
    }
  }

  0
}

// The help is printed here and not by `cli.read`, so that losing it is like losing any other
// output.
fn run_command_line() -> u8 {
  command = cli.read<Command>("torus", prints_help: false) catch e {
    if e.reason is not :help { return cli.report(e) }
    for line in e.help { print("{line.unquoted()}\n") }
    return 0
  }

  run(command)
}

fn main() -> u8 {
  run_command_line() catch e {
    match e {
      OutputLost(lost) => io.report(3, "torus: {lost.cause}")
      cli.Error(usage) => cli.report(usage)
      io.Error(reason) => io.report(2, "torus: {reason}")
      rules.BadRule(reason) => io.report(2, "torus: {reason}")
      rule_lists.EmptyRange(reason) => io.report(2, "torus: {reason}")
      seed_lists.BadList(reason) => cli.report(cli.invalid("torus", "--seeds {reason}"))
      patterns.BadPattern(reason) => io.report(2, "torus: {reason}")
    }
  }
}
