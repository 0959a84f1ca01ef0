// The cells that a reader has found so far, and how they're centered in the grid.
part of patterns

// The box of cells that a pattern has written so far, whether alive or dead.
type Canvas { grid_height: Height, width: Size = 0, rows: List<Row> = [] }
  claim @width <= rows.width and @rows.size <= @grid_height

// Makes the box at least this large. It fails before it allocates, if that wouldn't fit the grid.
fn Canvas.grow_to(edit self, width: Int, height: Int) {
  claim succeeds == (width <= rows.width and height <= @grid_height)
  claim @grid_height == old @grid_height
  claim if succeeds {
    @width == max(old @width, width) and @rows.size == max(old @rows.size, height)
  }

  claim every y: Int, x: Int { @is_alive(y, x) == (old self).is_alive(y, x) }

  if width > rows.width { fail Problem.too_wide }
  if height > @grid_height { fail Problem.too_tall }
  @width = max(@width, width)
  if height > @rows.size { @rows.grow_to(height, rows.empty) }
}

fn Canvas.put(edit self, y: Size, x: Size, is_alive: Bool) {
  claim succeeds == (x < rows.width and y < @grid_height)
  claim @grid_height == old @grid_height
  claim if succeeds {
    @width == max(old @width, x + 1) and @rows.size == max(old @rows.size, y + 1)
  }

  claim if succeeds {
    every row: Int, column: Int {
      @is_alive(row, column)
        == ((old self).is_alive(row, column) or is_alive and row == y and column == x)
    }
  }

  @grow_to(x + 1, y + 1)
  if is_alive { @rows[y] = rows.with_live_cell(@rows[y], x) }
}

fn Canvas.put_run(edit self, y: Size, x: Size, count: Size, symbol: u8) {
  proved require count > 0, symbol is 'b' | 'o'
  claim @grid_height == old @grid_height
  claim succeeds == (x + count <= rows.width and y < @grid_height)
  claim if succeeds { @has_added(old self, y, x, repeated_byte(symbol, count)) }

  for column in x..x + count {
    invariant @has_added(old self, y, x, repeated_byte(symbol, column - x))

    @put(y, column, symbol == 'o')
  }
}

fn Canvas.centered(self) -> List<Row> {
  claim result.size == @grid_height
  claim every y in 0..@grid_height, x in 0..rows.width {
    rows.is_alive(result[y], x)
      == @is_alive(y - (@grid_height - @rows.size) / 2, x - (rows.width - @width) / 2)
  }

  top = (@grid_height - @rows.size) / 2
  left = (rows.width - @width) / 2
  var grid = List.filled(@grid_height, rows.empty)
  for y, row in @rows { grid[top + y] = rows.indented(row, left) }

  grid
}
