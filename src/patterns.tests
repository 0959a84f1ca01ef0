import ./model

fn picture_of(text: Str, height: Height) -> model.Picture {
  parse(text, height).map(row => rows.draw(row))
}

// A whole row, with these cells at this column.
fn row_with(column: Int, cells: Str) -> Text { (".".repeat(column) + cells).pad_end(128, '.') }

fn refusal(problem: Problem, line_number: Int?) -> BadPattern {
  BadPattern { problem, line_number }
}

fn failure_of(text: Str, height: Height) -> BadPattern? {
  _ = parse(text, height) catch e { return e }
  none
}

const blank: Text = ".".repeat(128)

test "a picture is put in the middle" {
  text = each(
    ".O.\n..O\nOOO\n",
    "!Name: Glider\r\n.*  \r\n..*\r\n!\r\n***\r\n\r\n\r\n",
    "\u{feff}.O\n..O\nOOO",
  )
  expect picture_of(text, 5)
    == [blank, row_with(62, ".O."), row_with(62, "..O"), row_with(62, "OOO"), blank]
}

test "a blank line is a dead row, unless no cells follow it" {
  expect picture_of("\nO\n\nO\n\n", 4) == [blank, row_with(63, "O"), blank, row_with(63, "O")]
}

type SmallHeight = Int where 1 <= it <= 8

test "a picture of the whole grid stays where it is" (seed: u32, height: SmallHeight) {
  picture = model.soup(seed, height, 128)
  expect parse(picture.join("\n"), height) == model.grid_of(picture)
}

test "a picture that doesn't fit is refused" {
  expect failure_of("O\n" + ".".repeat(128) + "O", 9) == refusal(:too_wide, 2)
  expect failure_of("!tall\nO\n\nO", 2) == refusal(:too_tall, 4)
}

test "a picture with other symbols, or with no cells, is refused" {
  expect failure_of(".O.\n" + each("###", " O", "O0", "é"), 9) == refusal(:bad_picture, 2)
  expect failure_of(each("", " \n\n", "!only a comment\n"), 9) == refusal(:no_rows, none)
}
