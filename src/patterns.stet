// Reads a starting pattern, and puts it in the middle of a grid.
import ./rows { Row }

pub type Height = Int where it >= 1, "has to be at least 1"

pub table Problem | message: LogLine {
  no_rows         | "the pattern is blank; for an empty grid, write one dot"
  too_wide        | "the pattern is wider than 128 columns"
  too_tall        | "the pattern is taller than the grid; raise --height"
  bad_picture     | "a picture has only . for a dead cell, and O or * for a live one"
}

pub data BadPattern { problem: Problem, line_number: Int? = none }

BadPattern is Shown {
  fn text(self) -> LogLine {
    if @line_number is some(number) {
      "line {number}: {@problem.message}"
    } else {
      @problem.message
    }
  }
}

pub fn parse(text: Str, height: Height) -> List<Row> {
  claim if succeeds { result.size == height }

  read_picture(text, height).centered()
}

// The box of cells that a pattern has written so far, whether alive or dead.
type Canvas { grid_height: Height, width: Int = 0, rows: List<Row> = [] }

// Makes the box at least this large. It fails before it allocates, if that wouldn't fit the grid.
fn Canvas.grow_to(edit self, width: Int, height: Int) {
  if width > rows.width { fail Problem.too_wide }
  if height > @grid_height { fail Problem.too_tall }
  @width = max(@width, width)
  if height > @rows.size { @rows.grow_to(height, rows.empty) }
}

fn Canvas.put(edit self, y: Int, x: Int, is_alive: Bool) {
  @grow_to(x + 1, y + 1)
  if is_alive { @rows[y] = rows.with_live_cell(@rows[y], x) }
}

fn Canvas.centered(self) -> List<Row> {
  top = (@grid_height - @rows.size) / 2
  left = (rows.width - @width) / 2
  var grid = List.filled(@grid_height, rows.empty)
  for y, row in @rows { grid[top + y] = row.shl(left) }
  grid
}

// Reads the plaintext format, which has a line for each row, and comments that start with a !.
fn read_picture(text: Str, grid_height: Height) -> Canvas {
  var canvas = Canvas { grid_height }, y = 0
  for index, line in text.lines() {
    if line.starts_with("!") { continue }
    read_picture_row(edit canvas, y, line.trim_end()) catch problem {
      fail BadPattern { problem, line_number: index + 1 }
    }

    y += 1
  }

  if canvas.rows.is_empty() { fail BadPattern { problem: :no_rows } }
  canvas
}

fn read_picture_row(edit canvas: Canvas, y: Int, line: Str) {
  for x, symbol in line.bytes {
    if symbol is not '.' | 'O' | '*' { fail Problem.bad_picture }
    canvas.put(y, x, symbol != '.')
  }
}
