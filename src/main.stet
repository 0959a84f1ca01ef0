// Runs a command of torus, which finds the cycles of cellular automata, and gives its exit code.
must only panic explicitly

import cli
import io
import ./command_line { Command }
import ./cycles
import ./loading { load_starts, load_world }
import ./patterns
import ./printing {
  OutputLost, print, print_generation, print_run_table, print_search, print_soup, print_tally_table,
}
import ./reports
import ./rule_lists
import ./rules
import ./seed_lists
import ./soups { Soup }
import ./surveys { Survey }

// The claims say that each command prints the report for the rule, pattern and options it was
// given.
fn run(command: Command) -> u8 {
  claim if succeeds and command is :find(rule, pattern, options) {
    limit = options.max_steps else Int.max_value()
    any load_world(rule_text, source, height) returned start {
      rule_text == rule
        and identical(source, pattern)
        and height == options.height
        and match cycles.find(start, limit) {
          some(cycle) =>
            result == 0 and io.printed() == reports.found(start, cycle.preperiod, cycle.period)
          none => result == 1 and io.printed() == reports.not_found(start, limit)
        }
    }
  }

  claim if succeeds and command is :show(rule, pattern, options) {
    any load_world(rule_text, source, height) returned start {
      rule_text == rule
        and identical(source, pattern)
        and height == options.height
        and result == 0
        and io.printed() == reports.shown(start, options.generation)
    }
  }

  claim if succeeds and command is :rule(text) {
    result == 0 and io.printed() == rules.parse(text).canonical().bytes + ['\n']
  }

  claim if succeeds and command is :soup(seed, options) {
    result == 0
      and io.printed() == Soup { seed, size: options.size, density: options.density }.picture()
  }

  claim if succeeds and command is :survey(list, pattern, options) {
    any load_starts(source, given) returned starts {
      survey = Survey { starts, limit: options.max_steps }
      chosen = rule_lists.parse(list)
      identical(source, pattern)
        and given == options
        and result == 0
        and io.printed()
          == if options.tally {
            reports.tally_table(survey, chosen)
          } else {
            reports.run_table(survey, chosen)
          }
    }
  }

  // Bad input is refused before anything is printed.
  claim if fails and not (fails OutputLost(_)) { io.printed() == [] }

  match command {
    :find(rule, pattern, options) => {
      // No run could live to reach the largest Int, so that's as good as no limit.
      limit = options.max_steps else Int.max_value()
      if not print_search(load_world(rule, pattern, options.height), limit) { return 1 }
    }
    :show(rule, pattern, options) =>
      print_generation(load_world(rule, pattern, options.height), options.generation)
    :rule(text) => print("{rules.parse(text).canonical()}\n")
    :soup(seed, options) => print_soup(Soup { seed, size: options.size, density: options.density })
    :survey(list, pattern, options) => {
      chosen = rule_lists.parse(list)
      survey = Survey { starts: load_starts(pattern, options), limit: options.max_steps }
      if options.tally {
        print_tally_table(survey, chosen)
      } else {
        print_run_table(survey, chosen)
      }
    }
  }

  0
}

// The help is printed here and not by `cli.read`, so that losing it is like losing any other
// output.
fn run_command_line() -> u8 {
  command = cli.read<Command>("torus", prints_help: false) catch e {
    if e.reason is not :help { return cli.report(e) }
    for line in e.help { print("{line.unquoted()}\n") }
    return 0
  }

  run(command)
}

fn main() -> u8 {
  run_command_line() catch e {
    match e {
      OutputLost(lost) => io.report(3, "torus: {lost.cause}")
      cli.Error(usage) => cli.report(usage)
      io.Error(reason) => io.report(2, "torus: {reason}")
      rules.BadRule(reason) => io.report(2, "torus: {reason}")
      rule_lists.EmptyRange(reason) => io.report(2, "torus: {reason}")
      seed_lists.BadList(reason) => cli.report(cli.invalid("torus", "--seeds {reason}"))
      surveys.SoupTooTall(reason) => io.report(2, "torus: {reason}")
      patterns.BadPattern(reason) => io.report(2, "torus: {reason}")
    }
  }
}
