// How the reader's state stands to the text that it has read, for the proofs in patterns/.
part of patterns

spec fn Canvas.is_alive(self, y: Int, x: Int) -> Bool {
  0 <= y < @rows.size and 0 <= x < rows.width and rows.is_alive(@rows[y], x)
}

// Whether the canvas has just the pattern's box and cells.
spec fn Canvas.holds(self, pattern: Pattern) -> Bool {
  @width == pattern.width()
    and @rows.size == pattern.height()
    and every y: Int, x: Int { @is_alive(y, x) == pattern.is_alive(y, x) }
}

// Whether the canvas is `before`, with these cells written in row y from column x on.
spec fn Canvas.has_added(self, before: Canvas, y: Int, x: Int, cells: [u8]) -> Bool {
  @width == (if cells.size == 0 { before.width } else { max(before.width, x + cells.size) })
    and @rows.size
      == (if cells.size == 0 { before.rows.size } else { max(before.rows.size, y + 1) })
    and every row: Int, column: Int {
      @is_alive(row, column)
        == (before.is_alive(row, column)
          or row == y and x <= column < x + cells.size and cells[column - x] is 'O' | '*' | 'o')
    }
}

// Whether the reader has drawn just this much, and is at the end of it.
spec fn RleReader.has_read(self, rle: Rle) -> Bool {
  rle.is_sound()
    and @canvas.holds(rle.pattern())
    and @y == rle.rows().size - 1
    and @x == rle.rows()[@y].size
    and @count == formats.last_count(rle.runs)
}

spec fn stage_of(rle: Rle) -> Stage {
  if rle.is_closed {
    :ended
  } else if rle.header is none and rle.runs.size == 0 {
    :before_header
  } else {
    :in_runs
  }
}
