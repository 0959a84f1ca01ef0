import ../model
import ../samples { HeightUpTo8, glider }

test "a picture is put in the middle" {
  text = each(
    "{glider}\n",
    "!Name: Glider\r\n.*  \r\n..*\r\n!\r\n***\r\n\r\n\r\n",
    "\u{feff}.O\n..O\nOOO",
  )
  expect picture_of(text, 5)
    == [blank, row_with(62, ".O."), row_with(62, "..O"), row_with(62, "OOO"), blank]
}

test "a blank line is a dead row, unless no cells follow it" {
  expect picture_of("\nO\n\nO\n\n", 4) == [blank, row_with(63, "O"), blank, row_with(63, "O")]
}

test "a picture of the whole grid stays where it is" (seed: u32, height: HeightUpTo8) {
  picture = model.random_picture(seed, height, 128)
  expect parse(picture.join("\n"), height) == model.grid_of(picture)
}

test "a picture that doesn't fit is refused" {
  expect failure_of("O\n" + ".".repeat(128) + "O", 9) == refusal(:too_wide, 2)
  expect failure_of("!tall\nO\n\nO", 2) == refusal(:too_tall, 4)
}

test "a picture with other symbols, or with no cells, is refused" {
  expect failure_of(".O.\n" + each("###", " O", "O0", "é"), 9) == refusal(:bad_picture, 2)
  expect failure_of(each("", " \n\n", "!only a comment\n"), 9) == refusal(:no_rows, none)
}
