// The command line of torus, which finds the cycles of cellular automata.
must only panic explicitly

import cli
import io
import ./cycles
import ./patterns { Height }
import ./rows
import ./rules
import ./worlds { Steps, World }

// Runs a cellular automaton on a torus that's 128 columns wide.
// RULE is in birth/survival notation, such as B3/S23.
// PATTERN is a file with RLE or a picture of dots and O's, or - for standard input.
// The exit code is 1 if `find` reaches its limit, and 2 for bad input.
type Command =
  // find the preperiod, the period and the populations
  | find(rule: Text, pattern: cli.FileOrDash, Find)
  | show(rule: Text, pattern: cli.FileOrDash, Show)  // print one generation
  | rule(rule: Text)                                 // print a rule in its canonical form

data Find {
  height: Height,     // the number of rows in the grid
  max_steps: Steps?,  // give up if generations 0 to N are all different
}

data Show {
  height: Height,         // the number of rows in the grid
  generation: Steps = 0,  // the generation to print
}

Command is cli.Cli

Find is cli.Cli {
  height as "-H --height ROWS", max_steps as "-n --max-steps N"
}

Show is cli.Cli {
  height as "-H --height ROWS", generation as "-g --generation N"
}

fn load(rule_text: Str, pattern: cli.FileOrDash, height: Height) -> World {
  rule = rules.parse(rule_text)

  // A comment may be in any encoding. Anywhere else, the parser refuses what isn't ASCII.
  text = io.reader_or_stdin(pattern.path()).read_all().utf8_lossy()
  World.new(rule, patterns.parse(text, height))
}

// Returns whether there was a cycle to report.
fn find(start: World, limit: Steps) -> Bool {
  Console.print("rule: {start.rule.canonical()}")
  Console.print("grid: {rows.width}x{start.grid.size}")
  cycle = cycles.find(start, limit) else {
    Console.print("no repeat found within {limit.with_noun("step", "steps")}")
    return false
  }

  Console.print("preperiod: {cycle.preperiod}")
  Console.print("period: {cycle.period}")
  print_populations(cycle.entry, cycle.period)
  true
}

// A period can run to billions, so each population is printed as it's counted.
fn print_populations(take entry: World, period: cycles.Period) {
  var world = entry
  io.with_stdout(add => {
    add("population:")
    for _ in 0..period {
      add(" {world.population()}")
      world.step()
    }

    add("\n")
  })
}

// Prints a picture that can be read back as a pattern.
fn show(take start: World, generation: Steps) {
  var world = start
  _ = cycles.fast_forward(edit world, generation)
  Console.print(
    "!{world.rule.canonical()}, generation {generation}, population {world.population()}"
  )
  for row in world.grid { Console.print(rows.draw(row)) }
}

fn run(command: Command) -> u8 {
  match command {
    :find(rule, pattern, options) => {
      // No run could live to reach the largest Int, so that's as good as no limit.
      limit = options.max_steps else Int.max_value()
      if not find(load(rule, pattern, options.height), limit) { return 1 }
    }
    :show(rule, pattern, options) => show(load(rule, pattern, options.height), options.generation)
    :rule(text) => Console.print(rules.parse(text).canonical())
  }

  0
}

fn main() -> u8 {
  command = cli.read<Command>("torus") catch e { return cli.report(e) }
  run(command) catch e { io.report(2, "torus: {e}") }
}
