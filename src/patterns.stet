// Reads a starting pattern, and puts it in the middle of a grid.
part patterns/canvas, patterns/comments, patterns/picture, patterns/rle, patterns/rle_header
part proofs/patterns

import ./formats { Pattern, Rle }
import ./rows { Row }
import ./rules

pub type Height = Int where it >= 1, "has to be at least 1"

pub table Problem | message: LogLine {
  no_rows         | "the pattern is blank; for an empty grid, write one dot"
  too_wide        | "the pattern is wider than 128 columns"
  too_tall        | "the pattern is taller than the grid; raise --height"
  bad_line_end    | "a line has to end with LF or CR LF, and not with CR alone or another kind of break"
  bad_picture     | "a picture has only . for a dead cell, and O or * for a live one"
  bad_header      | "an RLE header looks like x = 3, y = 2"
  after_header    | "an RLE header ends with its size or its rule, and the cells start on the next line"
  bad_run         | "RLE has only b, o, $ and !, and a picture starts with ., O, * or !"
  bad_count       | "a run's count has to be from 1 to 2^56, and be followed by b, o or $"
  no_end          | "the RLE pattern has no ! at its end, so it may have been cut short"
  early_end       | "a ! that starts a line ends an RLE pattern, but more follows; start every note with # in RLE, or with ! in a picture, or else delete what follows"
}

pub data BadPattern { problem: Problem, line_number: Int? = none }

BadPattern is Shown {
  fn text(self) -> LogLine {
    if @line_number is some(number) {
      "line {number}: {@problem.message}"
    } else {
      @problem.message
    }
  }
}

// The first symbol tells a picture from RLE, since neither can start as the other does.
pub fn parse(text: Str, height: Height) -> List<Row> {
  claim if succeeds { result.size == height }
  claim if formats.meaning(text) is some(pattern) and pattern.fits(height) {
    succeeds and pattern.is_centered_in(result)
  } else {
    fails
  }

  first = text.trim_prefix("\u{feff}").trim_start().get(0)
  is_picture = first is none | some('.' | 'O' | '*' | '!')
  canvas = if is_picture {
    read_picture(text.lines(), height)
  } else {
    read_rle(text.lines(), height)
  }

  canvas.centered()
}
