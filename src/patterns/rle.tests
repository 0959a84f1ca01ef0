import ../model
import ../samples { HeightUpTo8, glider, glider_rle }

test "RLE gives the same grid as a picture" {
  text = each(
    glider_rle,
    "#N Glider\r\n\r\nx = 3, y = 3, rule = B36/S23:T8,8\r\nbob$2b\r\no$3o$! 9o\r\nmore words",
    "\u{feff}x=0,y=0\n 1b o $\n#C between runs\nbbo$ooo!",
  )
  expect parse(text, 3) == parse(glider, 3)
}

test "a count may skip rows, and be split by a line break" {
  expect parse("1\n2o2$o!", 3) == parse("OOOOOOOOOOOO\n\nO", 3)
}

test "a grid reads back from its runs" (seed: u32, height: HeightUpTo8) {
  picture = model.random_picture(seed, height, 128)
  lines = picture.map(line => {
    line.bytes
      .chunks_by(cell => cell)
      .map(run => "{run.size}{if run[0] == 'O' { "o" } else { "b" }}")
      .join("")
  })

  expect parse(lines.join("$\n") + "!", height) == model.grid_of(picture)
}

test "RLE that doesn't fit is refused, however large its numbers are" {
  expect failure_of(each("129o!", "128bo!", "x = 129, y = 1\no!", "72057594037927936o!"), 4)
    == refusal(:too_wide, 1)
  expect failure_of(each("4$o!", "x = 1, y = 5\no!", "$72057594037927936$o!"), 4)
    == refusal(:too_tall, 1)
}

test "damaged RLE is refused" {
  expect failure_of("o$\n" + each("2A!", "x = 1, y = 1\no!", ".O"), 4) == refusal(:bad_run, 2)
  expect failure_of(each("0o!", "o2!", "1 2o!", "99999999999999999999o!"), 4)
    == refusal(:bad_count, 1)
  expect failure_of(each("bo$2bo$3o", "###\n#.#"), 4) == refusal(:no_end, none)
}
