// What a pattern's text means, whatever the size of the grid. This is only for claims, and shares
// no code with the reader in patterns.stet.
import ./rows { Row }

// Each row has a symbol for each cell that's written in it. Only RLE has a header.
pub spec data Pattern { rows: List<List<u8>>, header_width: Int = 0, header_height: Int = 0 }

pub spec fn Pattern.is_alive(self, y: Int, x: Int) -> Bool {
  0 <= y < @rows.size and 0 <= x < @rows[y].size and @rows[y][x] is 'O' | '*' | 'o'
}

pub spec fn Pattern.width(self) -> Int { max(@header_width, widest(@rows)) }
pub spec fn Pattern.height(self) -> Int { max(@header_height, rows_in_use(@rows)) }

pub spec fn widest(lines: [List<u8>]) -> Int {
  claim result >= 0 and every line in lines { line.size <= result }

  last = lines.last() else return 0
  max(widest(lines[..lines.size - 1]), last.size)
}

// The number of rows up to the last one that has a cell.
pub spec fn rows_in_use(lines: [List<u8>]) -> Int {
  claim 0 <= result <= lines.size and every y in result..lines.size { lines[y].size == 0 }

  last = lines.last() else return 0
  if last.size > 0 { lines.size } else { rows_in_use(lines[..lines.size - 1]) }
}

pub spec fn Pattern.fits(self, grid_height: Int) -> Bool {
  @width() <= 128 and @height() <= grid_height
}

// Whether the grid has the whole pattern in its middle, and nothing else.
pub spec fn Pattern.is_centered_in(self, grid: [Row]) -> Bool {
  top = (grid.size - @height()) / 2
  left = (128 - @width()) / 2
  @fits(grid.size) and every y in 0..grid.size, x in 0..128 {
    rows.is_alive(grid[y], x) == @is_alive(y - top, x - left)
  }
}

// However it's centered, no live cell falls off the grid or lands on another.
pub proof fn no_cell_is_lost(pattern: Pattern, grid: [Row], y: Int, x: Int) {
  require pattern.is_centered_in(grid), pattern.is_alive(y, x)

  spec row = y + (grid.size - pattern.height()) / 2
  spec column = x + (128 - pattern.width()) / 2
  claim 0 <= row < grid.size and 0 <= column < 128 and rows.is_alive(grid[row], column)
}

pub spec fn is_picture(text: Str) -> Bool {
  text.trim_prefix("\u{feff}").trim_start().get(0) is none | some('.' | 'O' | '*' | '!')
}

// The lines that aren't comments, without their trailing spaces.
pub spec fn picture_rows(lines: [Str]) -> List<List<u8>> {
  last = lines.last() else return []
  picture_rows(lines[..lines.size - 1]) + if last.starts_with("!") { [] } else { [last.trim_end()] }
}

pub spec fn is_picture_line(line: Str) -> Bool {
  if line.starts_with("!") {
    not line.trim_end().has('\r')
  } else {
    every symbol in line.trim_end() { symbol is '.' | 'O' | '*' }
  }
}

// The pattern that the lines of a picture draw, or none if they aren't one.
pub spec fn picture(lines: [Str]) -> Pattern? {
  pattern = Pattern { rows: picture_rows(lines) }
  if (every line in lines { is_picture_line(line) }) and pattern.height() > 0 {
    pattern
  } else {
    none
  }
}

pub proof fn picture_has_line(lines: [Str], index: Int) {
  require 0 <= index < lines.size

  spec y = picture_rows(lines[..index]).size
  claim if not lines[index].starts_with("!") {
    y < picture_rows(lines).size and picture_rows(lines)[y] == lines[index].trim_end()
  }

  if index < lines.size - 1 { picture_has_line(lines[..lines.size - 1], index) }
}
