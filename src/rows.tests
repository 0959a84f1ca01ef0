fn only(column: Column) -> Row { with_live_cell(empty, column) }

test "a cell crosses the edge, and the middle of the word" {
  (from, to) = each((0, 1), (63, 64), (127, 0))
  expect shifted_right(only(from)) == only(to)
  expect shifted_left(only(to)) == only(from)
}

test "a shift rotates the row's picture" (row: Row) {
  picture = draw(row)
  expect draw(shifted_right(row)) == picture[127..] + picture[..127]
  expect draw(shifted_left(row)) == picture[1..] + picture[..1]
}

test "the population is the number of live cells" (row: Row) {
  expect population(row) == draw(row).count("O")
}

expect draw(only(1)) == ".O" + ".".repeat(126)
expect population(u128.max_value) == 128
