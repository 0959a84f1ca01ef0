// Turns a command's arguments, and the file that they name, into what it runs.
import cli
import io
import ./command_line { SurveyOptions }
import ./formats
import ./patterns { Height }
import ./rules
import ./seed_lists
import ./soups { Dimensions }
import ./surveys { Batch, Starts }
import ./worlds { World }

pub fn load_world(rule_text: Str, pattern: cli.FileOrDash, height: Height) -> World {
  claim if succeeds {
    rules.spells(rule_text.bytes, result.rule) and result.grid.size == height
  }

  claim if succeeds {
    any read_text(source) returned text {
      identical(source, pattern)
        and formats.meaning(text) is some(written)
        and written.is_centered_in(result.grid)
    }
  }

  rule = rules.parse(rule_text)
  World.new(rule, patterns.parse(read_text(pattern), height))
}

pub fn load_starts(pattern: cli.FileOrDash?, options: SurveyOptions) -> Starts {
  claim if succeeds and pattern is some(file) {
    options.seeds is none
      and options.size is none
      and options.density is none
      and result is :pattern(grid)
      and grid.size == options.height
      and any read_text(source) returned text {
        identical(source, file)
          and formats.meaning(text) is some(written)
          and written.is_centered_in(grid)
      }
  }

  claim if succeeds and pattern is none {
    result is :soups(batch)
      and options.seeds is some(list)
      and seed_lists.is_list(list.split(',').list())
      and seed_lists.gives(list.split(',').list(), batch.ranges)
      and batch.size == (options.size else Dimensions { width: 16, height: 16 })
      and batch.density == (options.density else 50)
      and batch.height == options.height
  }

  match options.source(pattern) {
    :pattern(file) => :pattern(patterns.parse(read_text(file), options.height))
    :seeds(list) => {
      soup = options.soup_options()
      :soups(Batch.new(seed_lists.parse(list), soup.size, soup.density, options.height))
    }
  }
}

// A comment may be in any encoding. Anywhere else, the parser refuses what isn't ASCII.
fn read_text(pattern: cli.FileOrDash) -> Text {
  io.reader_or_stdin(pattern.path()).read_all().utf8_lossy()
}
