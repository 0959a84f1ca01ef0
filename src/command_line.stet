// The commands and their options. The comments on them are what --help prints.
import cli
import ./patterns { Height }
import ./soups { Density, Dimensions, Seed }
import ./worlds { Steps }

// Runs a cellular automaton on a torus that's 128 columns wide.
// RULE is in birth/survival notation, such as B3/S23.
// RULES is rules and ranges joined by commas, such as B2/S,B3/S2..B36/S23.
// PATTERN is a file with RLE or a picture of dots and O's, or - for standard input.
// The exit code is 1 if `find` reaches its limit, 2 for bad input, and 3 if output is lost.
pub type Command =
  // find the preperiod, the period and the populations
  | find(rule: Text, pattern: cli.FileOrDash, Find)
  | show(rule: Text, pattern: cli.FileOrDash, Show)  // print one generation
  | rule(rule: Text)                                 // print a rule in its canonical form
  | soup(seed: Seed, SoupOptions)                    // print a random picture
  // run many rules on a pattern or on soups, and print a table
  | survey(rules: Text, pattern: cli.FileOrDash?, SurveyOptions)

pub data Find {
  height: Height,     // the number of rows in the grid
  max_steps: Steps?,  // give up if generations 0 to N are all different
}

pub data Show {
  height: Height,         // the number of rows in the grid
  generation: Steps = 0,  // the generation to print
}

pub data SoupOptions {
  size: Dimensions = soups.default_size,     // the soup's width and height
  density: Density = soups.default_density,  // the percent chance that a cell is alive
}

pub data SurveyOptions {
  height: Height,     // the number of rows in the grid
  max_steps: Steps,   // give up on a run if generations 0 to N are all different
  seeds: Text?,       // run the soups of these seeds, such as 35,3,10..12, in place of a PATTERN
  size: Dimensions?,  // each soup's width and height (16x16 by default)
  density: Density?,  // the percent chance that a soup's cell is alive (50 by default)
  tally: Bool,        // count each rule's runs by their outcome
}

pub Command is cli.Cli

pub Find is cli.Cli {
  height as "-H --height ROWS", max_steps as "-n --max-steps N"
}

pub Show is cli.Cli {
  height as "-H --height ROWS", generation as "-g --generation N"
}

pub SoupOptions is cli.Cli { size as "--size WxH", density as "--density D" }

pub SurveyOptions is cli.Cli {
  height as "-H --height ROWS",
  max_steps as "-n --max-steps N",
  seeds as "--seeds LIST",
  size as "--size WxH",
  density as "--density D"
}

// Where a survey's starting grids come from.
pub type Source = pattern(cli.FileOrDash) | seeds(Text)

// Refuses a mix of PATTERN and options that doesn't name just one source.
pub fn SurveyOptions.source(self, pattern: cli.FileOrDash?) -> Source {
  match (pattern, @seeds) {
    (some(file), none) => {
      if @size is not none or @density is not none {
        fail cli.invalid("torus", "--size and --density are only allowed with --seeds")
      }

      :pattern(file)
    }
    (none, some(list)) => :seeds(list)
    else => fail cli.invalid("torus", "a survey needs either a PATTERN or --seeds, and not both")
  }
}

// A survey's own fields have no defaults, so that `source` can tell whether they were given.
pub fn SurveyOptions.soup_options(self) -> SoupOptions {
  SoupOptions { size: @size else soups.default_size, density: @density else soups.default_density }
}
