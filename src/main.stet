// The command line of torus, which finds the cycles of cellular automata.
import cli
import io
import ./patterns { Height }
import ./rows
import ./rules
import ./worlds { Steps, World }

// Runs a cellular automaton on a torus that's 128 columns wide.
// RULE is in birth/survival notation, such as B3/S23.
// PATTERN is a file with a picture of dots and O's, or - for standard input.
type Command =
  | show(rule: Text, pattern: cli.FileOrDash, Show)  // print one generation
  | rule(rule: Text)                                 // print a rule in its canonical form

data Show {
  height: Height,         // the number of rows in the grid
  generation: Steps = 0,  // the generation to print
}

Command is cli.Cli

Show is cli.Cli {
  height as "-H --height ROWS", generation as "-g --generation N"
}

fn load(rule_text: Str, pattern: cli.FileOrDash, height: Height) -> World {
  rule = rules.parse(rule_text)

  // A comment may be in any encoding. Anywhere else, the parser refuses what isn't ASCII.
  text = io.reader_or_stdin(pattern.path()).read_all().utf8_lossy()
  World.new(rule, patterns.parse(text, height))
}

// Prints a picture that can be read back as a pattern.
fn show(take start: World, generation: Steps) {
  var world = start
  world.advance(generation)
  population = world.grid.sum(row => rows.population(row))
  Console.print("!{world.rule.canonical()}, generation {generation}, population {population}")
  for row in world.grid { Console.print(rows.draw(row)) }
}

fn run(command: Command) {
  match command {
    :show(rule, pattern, options) => show(load(rule, pattern, options.height), options.generation)
    :rule(text) => Console.print(rules.parse(text).canonical())
  }
}

fn main() -> u8 {
  command = cli.read<Command>("torus") catch e { return cli.report(e) }
  run(command) catch e { return io.report(2, "torus: {e}") }
  0
}
