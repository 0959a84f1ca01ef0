// Reads a starting pattern, and puts it in the middle of a grid.
import ./rows { Row }

pub type Height = Int where it >= 1, "has to be at least 1"

pub table Problem | message: LogLine {
  no_rows         | "the pattern is blank; for an empty grid, write one dot"
  too_wide        | "the pattern is wider than 128 columns"
  too_tall        | "the pattern is taller than the grid; raise --height"
  bad_line_end    | "a line has to end with LF or CR LF, and not with CR alone"
  bad_picture     | "a picture has only . for a dead cell, and O or * for a live one"
  bad_header      | "an RLE header looks like x = 3, y = 2"
  after_header    | "an RLE header ends with its size or its rule, and the cells start on the next line"
  bad_run         | "RLE has only b, o, $ and !, and a picture starts with ., O, * or !"
  bad_count       | "a run's count has to be from 1 to 2^56, and be followed by b, o or $"
  no_end          | "the RLE pattern has no ! at its end, so it may have been cut short"
}

pub data BadPattern { problem: Problem, line_number: Int? = none }

BadPattern is Shown {
  fn text(self) -> LogLine {
    if @line_number is some(number) {
      "line {number}: {@problem.message}"
    } else {
      @problem.message
    }
  }
}

// The first symbol tells a picture from RLE, since neither can start as the other does.
pub fn parse(text: Str, height: Height) -> List<Row> {
  claim if succeeds { result.size == height }

  first = text.trim_prefix("\u{feff}").trim_start().get(0)
  is_picture = first is none | some('.' | 'O' | '*' | '!')
  canvas = if is_picture { read_picture(text, height) } else { read_rle(text, height) }
  canvas.centered()
}

// The box of cells that a pattern has written so far, whether alive or dead.
type Canvas { grid_height: Height, width: Size = 0, rows: List<Row> = [] }
  claim @width <= rows.width and @rows.size <= @grid_height

// Makes the box at least this large. It fails before it allocates, if that wouldn't fit the grid.
fn Canvas.grow_to(edit self, width: Int, height: Int) {
  claim if succeeds { @width >= width and @rows.size >= height }

  if width > rows.width { fail Problem.too_wide }
  if height > @grid_height { fail Problem.too_tall }
  @width = max(@width, width)
  if height > @rows.size { @rows.grow_to(height, rows.empty) }
}

fn Canvas.put(edit self, y: Size, x: Size, is_alive: Bool) {
  @grow_to(x + 1, y + 1)
  if is_alive { @rows[y] = rows.with_live_cell(@rows[y], x) }
}

fn Canvas.centered(self) -> List<Row> {
  top = (@grid_height - @rows.size) / 2
  left = (rows.width - @width) / 2
  var grid = List.filled(@grid_height, rows.empty)
  for y, row in @rows { grid[top + y] = row.shl(left) }
  grid
}

// An editor may show a lone CR as a line break, and then the cells after it would be lost unseen.
fn check_comment(line: Str) {
  if line.has('\r') { fail Problem.bad_line_end }
}

// Reads the plaintext format, which has a line for each row, and comments that start with a !.
fn read_picture(text: Str, grid_height: Height) -> Canvas {
  var canvas = Canvas { grid_height }, y = 0
  for index, line in text.lines() {
    {
      if line.starts_with("!") {
        check_comment(line.trim_end())
      } else {
        read_picture_row(edit canvas, y, line.trim_end())
        y += 1
      }
    } catch problem {
      fail BadPattern { problem, line_number: index + 1 }
    }
  }

  if canvas.rows.is_empty() { fail BadPattern { problem: :no_rows } }
  canvas
}

fn read_picture_row(edit canvas: Canvas, y: Size, line: Str) {
  for x, symbol in line.bytes {
    if symbol is not '.' | 'O' | '*' { fail Problem.bad_picture }
    canvas.put(y, x, symbol != '.')
  }
}

// Reads the run-length format, which has comments that start with a #, an optional header, and runs
// such as 3o$2bo. Whatever follows the closing ! is a comment too.
fn read_rle(text: Str, grid_height: Height) -> Canvas {
  var reader = RleReader { canvas: Canvas { grid_height } }
  for index, line in text.lines() {
    reader.read_line(line.trim()) catch problem {
      fail BadPattern { problem, line_number: index + 1 }
    }

    if reader.stage is :ended { return reader.canvas }
  }

  fail BadPattern { problem: :no_end }
}

type Stage = before_header | in_runs | ended

// `count` has the digits so far of the next run, which a line break may split.
type RleReader {
  canvas: Canvas,
  stage: Stage = :before_header,
  y: Size = 0,
  x: Size = 0,
  count: Size? = none,
}

fn RleReader.read_line(edit self, line: Str) {
  if line.is_empty() { return }
  if line.starts_with("#") { return check_comment(line) }
  is_header = @stage is :before_header and line.starts_with("x")
  @stage = :in_runs
  if is_header {
    (width, height) = read_header(line)
    @canvas.grow_to(width, height)
    return
  }

  for symbol in line.bytes {
    @read_symbol(symbol)
    if @stage is :ended { return }
  }
}

// Returns the width and the height. The rule isn't used, since a survey runs one pattern under many
// rules.
fn read_header(line: Str) -> (Size, Size) {
  (x, some(after_x)) = line.cut(',') else fail Problem.bad_header
  (y, after_y) = after_x.cut(',')
  width = header_number(x, "x") else fail Problem.bad_header
  height = header_number(y, "y") else fail Problem.bad_header
  if after_y is some(rest) and not rest.is_empty() {
    rule = header_field(rest, "rule") else fail Problem.after_header
    if may_hide_cells(rule) { fail Problem.after_header }
  }

  (width, height)
}

fn header_field(field: Str, name: Str) -> Str? {
  (key, value) = field.cut('=')
  if key.trim() != name { return none }
  (try value).trim()
}

fn header_number(field: Str, name: Str) -> Size? {
  Size.of(try (try header_field(field, name)).parse_digits(10))
}

const counts_and_dead_cells = ascii_set("0123456789b")

// Other programs have many notations and names for a rule, so any word will do, unless it looks as
// if a lost line break has joined runs to it.
fn may_hide_cells(rule: Str) -> Bool {
  rule.bytes.any(byte => byte <= ' ' or byte is '$' | '!')
    or rule.ends_with("b")
    or rule.trim_end_chars(counts_and_dead_cells).ends_with("o")
}

fn RleReader.read_symbol(edit self, symbol: u8) {
  match symbol {
    '0'..='9' =>
      @count = Size.of(10 * (@count else 0) + Int(symbol - '0')) else fail Problem.bad_count
    'b' | 'o' => for _ in 0..@take_count() {
      @canvas.put(@y, @x, symbol == 'o')
      @x += 1
    }
    '$' => {
      count = @take_count()
      @y = Size.of(@y + count) else fail Problem.too_tall
      @x = 0
    }
    '!' | ' ' | '\t' if @count is not none => fail Problem.bad_count
    '!' => @stage = :ended
    ' ' | '\t' => {}
    else => fail Problem.bad_run
  }
}

fn RleReader.take_count(edit self) -> Size {
  count = @count.take() else 1
  if count == 0 { fail Problem.bad_count }
  count
}
