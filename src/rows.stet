// A row of 128 cells, kept as one word. Bit n is column n, counted from the left.
import u128 { U128 }

pub const width = 128

pub type Row = U128
pub type Column = Int where 0 <= it < width

pub const empty: Row = u128.zero

pub inline fn is_alive(row: Row, column: Column) -> Bool {
  half = if column < 64 { row.low } else { row.high }
  (half >> (column % 64)) & 1 == 1
}

pub fn with_live_cell(row: Row, column: Column) -> Row {
  claim every other in 0..width {
    is_alive(result, other) == (other == column or is_alive(row, other))
  }

  row.bit_or(U128 { low: 1 }.shl(column))
}

// Moves every cell to the right. Unlike a shift, this doesn't wrap, so the row has to have room.
pub fn indented(row: Row, columns: Int) -> Row {
  require 0 <= columns <= width
  claim every column in 0..width {
    is_alive(result, column) == (column >= columns and is_alive(row, column - columns))
  }

  row.shl(columns)
}

// The number of columns whose cell is alive.
pub spec fn live_cells(row: Row) -> Int {
  range_list(0, width).count(column => 0 <= column < width and is_alive(row, column))
}

pub inline fn population(row: Row) -> Int {
  claim result == live_cells(row) by { ones_are_live_cells(row) }

  row.count_ones()
}

proof fn ones_are_live_cells(row: Row) {
  claim row.count_ones() == live_cells(row)

  // The low half has columns 0 to 63.
  ones_are_set_bits(row.low)

  // The high half has the rest.
  ones_are_set_bits(row.high)
  counts_by_halves(row, 64)
}

proof fn ones_are_set_bits(word: u64) {
  claim word.count_ones() == range_list(0, 64).count(bit => has_bit(word, bit))
}

proof fn counts_by_halves(row: Row, n: Int) {
  require 0 <= n <= 64
  claim range_list(0, n).count(column => 0 <= column < width and is_alive(row, column))
    == range_list(0, n).count(bit => has_bit(row.low, bit))
  claim range_list(64, 64 + n).count(column => 0 <= column < width and is_alive(row, column))
    == range_list(0, n).count(bit => has_bit(row.high, bit))

  if n > 0 { counts_by_halves(row, n - 1) }
}

// Moves every cell one column to the right, and the last cell around to the first column.
pub inline fn shifted_right(row: Row) -> Row {
  claim every column in 0..width {
    is_alive(result, (column + 1) % width) == is_alive(row, column)
  }

  claim live_cells(result) == live_cells(row) by {
    prove result.count_ones() == row.count_ones()
    ones_are_live_cells(row)
  }

  row.shl(1).bit_or(row.shr(width - 1))
}

// Moves every cell one column to the left, and the first cell around to the last column.
pub inline fn shifted_left(row: Row) -> Row {
  claim every column in 0..width {
    is_alive(result, column) == is_alive(row, (column + 1) % width)
  }

  claim live_cells(result) == live_cells(row) by {
    prove result.count_ones() == row.count_ones()
    ones_are_live_cells(row)
  }

  row.shr(1).bit_or(row.shl(width - 1))
}

// A shift loses nothing, since the other one brings the row back.
pub proof fn shifts_undo_each_other(row: Row) {
  claim shifted_left(shifted_right(row)) == row
  claim shifted_right(shifted_left(row)) == row
}

// The row with O for a live cell and a dot for a dead one.
pub spec fn drawing(row: Row) -> [u8] {
  range_list(0, width)
    .map(column => if 0 <= column < width and is_alive(row, column) { 'O' } else { '.' })
}

pub fn draw(row: Row) -> Text {
  claim result.bytes == drawing(row)

  var line = ""
  for column in 0..width {
    line.push(if is_alive(row, column) { 'O' } else { '.' })
  }

  line
}
