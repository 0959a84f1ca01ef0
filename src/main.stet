// The command line of torus, which finds the cycles of cellular automata.
import cli
import io
import ./rules

// Runs a cellular automaton on a torus that's 128 columns wide.
type Command =
  | rule(rule: Text)  // print a rule in its canonical form

Command is cli.Cli

fn run(command: Command) {
  match command {
    :rule(text) => Console.print(rules.parse(text).canonical())
  }
}

fn main() -> u8 {
  command = cli.read<Command>("torus") catch e { return cli.report(e) }
  run(command) catch e { return io.report(2, "torus: {e}") }
  0
}
