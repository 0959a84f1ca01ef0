// Reads a starting pattern, and puts it in the middle of a grid.
part proofs/patterns

import ./formats { Pattern, Rle }
import ./rows { Row }
import ./rules

pub type Height = Int where it >= 1, "has to be at least 1"

pub table Problem | message: LogLine {
  no_rows         | "the pattern is blank; for an empty grid, write one dot"
  too_wide        | "the pattern is wider than 128 columns"
  too_tall        | "the pattern is taller than the grid; raise --height"
  bad_line_end    | "a line has to end with LF or CR LF, and not with CR alone or another kind of break"
  bad_picture     | "a picture has only . for a dead cell, and O or * for a live one"
  bad_header      | "an RLE header looks like x = 3, y = 2"
  after_header    | "an RLE header ends with its size or its rule, and the cells start on the next line"
  bad_run         | "RLE has only b, o, $ and !, and a picture starts with ., O, * or !"
  bad_count       | "a run's count has to be from 1 to 2^56, and be followed by b, o or $"
  no_end          | "the RLE pattern has no ! at its end, so it may have been cut short"
  early_end       | "a ! that starts a line ends an RLE pattern, but more follows; start every note with # in RLE, or with ! in a picture, or else delete what follows"
}

pub data BadPattern { problem: Problem, line_number: Int? = none }

BadPattern is Shown {
  fn text(self) -> LogLine {
    if @line_number is some(number) {
      "line {number}: {@problem.message}"
    } else {
      @problem.message
    }
  }
}

// The first symbol tells a picture from RLE, since neither can start as the other does.
pub fn parse(text: Str, height: Height) -> List<Row> {
  claim if succeeds { result.size == height }
  claim if formats.meaning(text) is some(pattern) and pattern.fits(height) {
    succeeds and pattern.is_centered_in(result)
  } else {
    fails
  }

  first = text.trim_prefix("\u{feff}").trim_start().get(0)
  is_picture = first is none | some('.' | 'O' | '*' | '!')
  canvas = if is_picture {
    read_picture(text.lines(), height)
  } else {
    read_rle(text.lines(), height)
  }

  canvas.centered()
}

// The box of cells that a pattern has written so far, whether alive or dead.
type Canvas { grid_height: Height, width: Size = 0, rows: List<Row> = [] }
  claim @width <= rows.width and @rows.size <= @grid_height

// Makes the box at least this large. It fails before it allocates, if that wouldn't fit the grid.
fn Canvas.grow_to(edit self, width: Int, height: Int) {
  claim succeeds == (width <= rows.width and height <= @grid_height)
  claim @grid_height == old @grid_height
  claim if succeeds {
    @width == max(old @width, width) and @rows.size == max(old @rows.size, height)
  }

  claim every y: Int, x: Int { @is_alive(y, x) == (old self).is_alive(y, x) }

  if width > rows.width { fail Problem.too_wide }
  if height > @grid_height { fail Problem.too_tall }
  @width = max(@width, width)
  if height > @rows.size { @rows.grow_to(height, rows.empty) }
}

fn Canvas.put(edit self, y: Size, x: Size, is_alive: Bool) {
  claim succeeds == (x < rows.width and y < @grid_height)
  claim @grid_height == old @grid_height
  claim if succeeds {
    @width == max(old @width, x + 1) and @rows.size == max(old @rows.size, y + 1)
  }

  claim if succeeds {
    every row: Int, column: Int {
      @is_alive(row, column)
        == ((old self).is_alive(row, column) or is_alive and row == y and column == x)
    }
  }

  @grow_to(x + 1, y + 1)
  if is_alive { @rows[y] = rows.with_live_cell(@rows[y], x) }
}

fn Canvas.put_run(edit self, y: Size, x: Size, count: Size, symbol: u8) {
  proved require count > 0, symbol is 'b' | 'o'
  claim @grid_height == old @grid_height
  claim succeeds == (x + count <= rows.width and y < @grid_height)
  claim if succeeds { @has_added(old self, y, x, repeated_byte(symbol, count)) }

  for column in x..x + count {
    invariant @has_added(old self, y, x, repeated_byte(symbol, column - x))

    @put(y, column, symbol == 'o')
  }
}

fn Canvas.centered(self) -> List<Row> {
  claim result.size == @grid_height
  claim every y in 0..@grid_height, x in 0..rows.width {
    rows.is_alive(result[y], x)
      == @is_alive(y - (@grid_height - @rows.size) / 2, x - (rows.width - @width) / 2)
  }

  top = (@grid_height - @rows.size) / 2
  left = (rows.width - @width) / 2
  var grid = List.filled(@grid_height, rows.empty)
  for y, row in @rows { grid[top + y] = rows.indented(row, left) }

  grid
}

// An editor may show any of these as a line break, and then the cells after it in a comment would
// be lost unseen.
const other_line_breaks: [Str; 6] = ["\r", "\u{b}", "\u{c}", "\u{85}", "\u{2028}", "\u{2029}"]

fn check_comment(line: Str) {
  claim succeeds == formats.is_one_line(line.bytes)

  if other_line_breaks.any(line_break => line.contains(line_break)) { fail Problem.bad_line_end }
}

// Reads the plaintext format, which has a line for each row, and comments that start with a !.
fn read_picture(lines: [Str], grid_height: Height) -> Canvas {
  claim if succeeds {
    result.grid_height == grid_height
      and formats.picture(lines) is some(pattern)
      and result.holds(pattern)
  }

  claim if formats.picture(lines) is some(pattern) and pattern.fits(grid_height) { succeeds }

  var canvas = Canvas { grid_height }, y = 0
  for index, line in lines {
    spec drawn = formats.picture_rows(lines[..index])

    invariant canvas.grid_height == grid_height and y == drawn.size
    invariant canvas.holds(Pattern { rows: drawn })
    invariant every at in 0..index { formats.is_picture_line(lines[at]) }

    proof formats.picture_has_line(lines, index)
    {
      if line.starts_with("!") {
        check_comment(line.trim_end())
      } else {
        read_picture_row(edit canvas, y, line.trim_end())
        y += 1
      }
    } catch problem {
      fail BadPattern { problem, line_number: index + 1 }
    }
  }

  if canvas.rows.is_empty() { fail BadPattern { problem: :no_rows } }
  canvas
}

fn read_picture_row(edit canvas: Canvas, y: Size, line: Str) {
  claim canvas.grid_height == old canvas.grid_height
  claim succeeds
    == (line.size <= rows.width
      and (line.size == 0 or y < canvas.grid_height)
      and every symbol in line.bytes { symbol is '.' | 'O' | '*' })

  claim if succeeds { canvas.has_added(old canvas, y, 0, line.bytes) }

  for x, symbol in line.bytes {
    if symbol is not '.' | 'O' | '*' { fail Problem.bad_picture }
    canvas.put(y, x, symbol != '.')
  }
}

// Reads the run-length format, which has comments that start with a #, an optional header, and runs
// such as 3o$2bo. Whatever follows the closing ! is a comment too.
fn read_rle(lines: [Str], grid_height: Height) -> Canvas {
  claim if formats.rle(lines) is some(pattern) and pattern.fits(grid_height) {
    succeeds and result.grid_height == grid_height and result.holds(pattern)
  } else {
    fails
  }

  var reader = RleReader { canvas: Canvas { grid_height } }
  for index, line in lines {
    spec so_far = formats.rle_parts(lines[..index])

    // The canvas has just the cells of the lines so far.
    invariant reader.has_read(so_far) and reader.stage == stage_of(so_far)

    proof formats.more_lines_mend_nothing(lines, index + 1, grid_height)
    reader.read_line(line.trim(), proof_only(so_far)) catch problem {
      fail BadPattern { problem, line_number: index + 1 }
    }

    if reader.stage is :ended {
      proof formats.closing_line_decides(lines, index)

      // A picture's notes start with a !, so this may be a note and not the end.
      if line.trim().starts_with("!") and not has_only_comments_below(lines, index) {
        fail BadPattern { problem: :early_end, line_number: index + 1 }
      }

      return reader.canvas
    }
  }

  fail BadPattern { problem: :no_end }
}

fn has_only_comments_below(lines: [Str], at: Size) -> Bool {
  require at < lines.size
  claim result == formats.has_only_comments_below(lines, at)

  shown_lines(lines[at].trim())[1..].all(shown => is_blank_or_comment(shown))
    and lines[at + 1..].all(line => shown_lines(line).all(shown => is_blank_or_comment(shown)))
}

// The lines that an editor may show for one line.
fn shown_lines(line: Str) -> List<Text> {
  claim result == formats.shown_lines(line.bytes)

  var text: Text = line
  for line_break in other_line_breaks { text = text.replace(line_break, "\n") }
  text.split('\n').map(shown => "{shown}")
}

fn is_blank_or_comment(line: Str) -> Bool { line.trim().get(0) is none | some('#') }

type Stage = before_header | in_runs | ended

// `count` has the digits so far of the next run, which a line break may split.
type RleReader {
  canvas: Canvas,
  stage: Stage = :before_header,
  y: Size = 0,
  x: Size = 0,
  count: Size? = none,
}

// Here and below, `so_far` is the text that has been read, which only the proofs need.
fn RleReader.read_line(edit self, line: Str, so_far: ProofOnly<Rle>) {
  proved require @has_read(so_far), @stage == stage_of(so_far), not so_far.is_closed
  spec next = so_far.with_line(line.bytes)
  claim @canvas.grid_height == old @canvas.grid_height
  claim succeeds == next.is_readable(@canvas.grid_height)
  claim if succeeds { @has_read(next) and @stage == stage_of(next) }

  if line.is_empty() { return }
  if line.starts_with("#") { return check_comment(line) }
  if @stage is :before_header and line.starts_with("x") {
    (width, height) = read_header(line)
    @canvas.grow_to(width, height)
    @stage = :in_runs
    return
  }

  (runs, after_end) = line.cut('!')
  @read_runs(runs.bytes, so_far)
  if after_end is not none and @count is not none { fail Problem.bad_count }
  @stage = if after_end is none { :in_runs } else { :ended }
}

// Returns the width and the height. The rule isn't used, since a survey runs one pattern under many
// rules.
fn read_header(line: Str) -> (Size, Size) {
  claim if formats.header_size(line.bytes) is some(size) {
    succeeds and result.0 == size.0 and result.1 == size.1
  } else {
    fails
  }

  (x, some(after_x)) = line.cut(',') else fail Problem.bad_header
  (y, after_y) = after_x.cut(',')
  width = header_number(x, "x") else fail Problem.bad_header
  height = header_number(y, "y") else fail Problem.bad_header
  if after_y is some(rest) and not rest.is_empty() {
    rule = header_field(rest, "rule") else fail Problem.after_header
    if may_hide_cells(rule) { fail Problem.after_header }
  }

  (width, height)
}

fn header_field(field: Str, name: Str) -> Str? {
  (key, value) = field.cut('=')
  if key.trim() != name { return none }
  (try value).trim()
}

fn header_number(field: Str, name: Str) -> Size? {
  Size.of(try (try header_field(field, name)).parse_digits(10))
}

const digits = ascii_set("0123456789")
const counts_and_dead_cells = ascii_set("0123456789b")

// Other programs have many notations and names for a rule, so any word will do, unless it looks as
// if a lost line break has joined runs to it. In s23/b3, the b3 is the rule's own.
fn may_hide_cells(rule: Str) -> Bool {
  claim result == not formats.is_rule_name(rule.bytes)

  rule.bytes.any(byte => byte <= ' ' or byte is '$' | '!')
    or rule.ends_with("b")
    or rule.trim_end_chars(counts_and_dead_cells).ends_with("o")
    or rule.trim_end_chars(digits).ends_with("b") and not rules.is_valid(rule)
}

fn RleReader.read_runs(edit self, runs: [u8], so_far: ProofOnly<Rle>) {
  proved require @has_read(so_far), not so_far.is_closed
  claim @canvas.grid_height == old @canvas.grid_height
  claim succeeds == so_far.with_runs(runs).is_readable(@canvas.grid_height)
  claim if succeeds { @has_read(so_far.with_runs(runs)) }

  for at, symbol in runs {
    spec done = so_far.with_runs(runs[..at])

    proof formats.more_runs_mend_nothing(so_far, runs, at + 1, @canvas.grid_height)
    @read_symbol(symbol, proof_only(done))
  }
}

fn RleReader.read_symbol(edit self, symbol: u8, so_far: ProofOnly<Rle>) {
  proved require @has_read(so_far), not so_far.is_closed
  claim @canvas.grid_height == old @canvas.grid_height
  claim succeeds == so_far.with_runs([symbol]).is_readable(@canvas.grid_height)
  claim if succeeds { @has_read(so_far.with_runs([symbol])) }

  proof formats.rows_after_symbol(so_far.runs, symbol)
  prove (so_far.runs + [symbol])[..so_far.runs.size] == so_far.runs
  match symbol {
    '0'..='9' =>
      @count = Size.of(10 * (@count else 0) + Int(symbol - '0')) else fail Problem.bad_count
    'b' | 'o' => {
      count = @take_count()
      @canvas.put_run(@y, @x, count, symbol)
      @x += count
    }
    '$' => {
      count = @take_count()
      @y = Size.of(@y + count) else fail Problem.too_tall
      @x = 0
    }
    ' ' | '\t' => if @count is not none { fail Problem.bad_count }
    else => fail Problem.bad_run
  }
}

fn RleReader.take_count(edit self) -> Size {
  count = @count.take() else 1
  if count == 0 { fail Problem.bad_count }
  count
}
