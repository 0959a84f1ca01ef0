import ./model
import ./plain_reader
import ./samples { HeightUpTo8, glider, glider_rle }

fn picture_of(text: Str, height: Height) -> model.Picture {
  parse(text, height).map(row => rows.draw(row))
}

// A whole row, with these cells at this column.
fn row_with(column: Int, cells: Str) -> Text { (".".repeat(column) + cells).pad_end(128, '.') }

fn refusal(problem: Problem, line_number: Int?) -> BadPattern {
  BadPattern { problem, line_number }
}

fn failure_of(text: Str, height: Height) -> BadPattern? {
  _ = parse(text, height) catch e { return e }
  none
}

const blank: Text = ".".repeat(128)

test "a picture is put in the middle" {
  text = each(
    "{glider}\n",
    "!Name: Glider\r\n.*  \r\n..*\r\n!\r\n***\r\n\r\n\r\n",
    "\u{feff}.O\n..O\nOOO",
  )
  expect picture_of(text, 5)
    == [blank, row_with(62, ".O."), row_with(62, "..O"), row_with(62, "OOO"), blank]
}

test "a blank line is a dead row, unless no cells follow it" {
  expect picture_of("\nO\n\nO\n\n", 4) == [blank, row_with(63, "O"), blank, row_with(63, "O")]
}

test "a picture of the whole grid stays where it is" (seed: u32, height: HeightUpTo8) {
  picture = model.random_picture(seed, height, 128)
  expect parse(picture.join("\n"), height) == model.grid_of(picture)
}

test "a picture that doesn't fit is refused" {
  expect failure_of("O\n" + ".".repeat(128) + "O", 9) == refusal(:too_wide, 2)
  expect failure_of("!tall\nO\n\nO", 2) == refusal(:too_tall, 4)
}

test "a picture with other symbols, or with no cells, is refused" {
  expect failure_of(".O.\n" + each("###", " O", "O0", "é"), 9) == refusal(:bad_picture, 2)
  expect failure_of(each("", " \n\n", "!only a comment\n"), 9) == refusal(:no_rows, none)
}

test "RLE gives the same grid as a picture" {
  text = each(
    glider_rle,
    "#N Glider\r\n\r\nx = 3, y = 3, rule = B36/S23:T8,8\r\nbob$2b\r\no$3o$! 9o\r\nmore words",
    "\u{feff}x=0,y=0\n 1b o $\n#C between runs\nbbo$ooo!",
  )
  expect parse(text, 3) == parse(glider, 3)
}

test "a count may skip rows, and be split by a line break" {
  expect parse("1\n2o2$o!", 3) == parse("OOOOOOOOOOOO\n\nO", 3)
}

test "the header's box is what gets centered" {
  expect picture_of("x = 128, y = 3\no!", 3) == [row_with(0, "O"), blank, blank]
  expect picture_of("x = 0, y = 0\n!", 1) == [blank]
}

test "a grid reads back from its runs" (seed: u32, height: HeightUpTo8) {
  picture = model.random_picture(seed, height, 128)
  lines = picture.map(line => {
    line.bytes
      .chunks_by(cell => cell)
      .map(run => "{run.size}{if run[0] == 'O' { "o" } else { "b" }}")
      .join("")
  })

  expect parse(lines.join("$\n") + "!", height) == model.grid_of(picture)
}

test "RLE that doesn't fit is refused, however large its numbers are" {
  expect failure_of(each("129o!", "128bo!", "x = 129, y = 1\no!", "72057594037927936o!"), 4)
    == refusal(:too_wide, 1)
  expect failure_of(each("4$o!", "x = 1, y = 5\no!", "$72057594037927936$o!"), 4)
    == refusal(:too_tall, 1)
}

test "damaged RLE is refused" {
  expect failure_of(each("x = 3\no!", "x = -1, y = 1\no!", "x = 1, z = 1\no!"), 4)
    == refusal(:bad_header, 1)
  expect failure_of("o$\n" + each("2A!", "x = 1, y = 1\no!", ".O"), 4) == refusal(:bad_run, 2)
  expect failure_of(each("0o!", "o2!", "1 2o!", "99999999999999999999o!"), 4)
    == refusal(:bad_count, 1)
  expect failure_of(each("bo$2bo$3o", "###\n#.#"), 4) == refusal(:no_end, none)
}

test "cells on the header's line are refused, and not passed over" {
  rest = each(
    "rule = B3/S23 bo$2bo$",
    "rule = B3/S23\tbo",
    "rule = B3/S23 2",
    "rule = B3/S23bo$2bo$",
    "rule = B3/S23bo",
    "rule = B3/S23b",
    "rule = B3/S23ob2",
    "rule = B3/S23,o",
    "rule = Life3o!",
    "rule = o",
    "bo$2bo$",
    "3",
    "o = 3",
  )
  expect failure_of("x = 3, y = 3, {rest}\n3o!", 9) == refusal(:after_header, 1)
  expect failure_of("x = 3, y = 3 bo$2bo$\n3o!", 9) == refusal(:bad_header, 1)
}

test "a dead cell and a count on the header's line are refused, and not passed over" {
  expect failure_of("x = 3, y = 3, rule = B3/S23b2\no$2o$bo!", 9) == refusal(:after_header, 1)
}

test "a header may have a rule in another program's notation" {
  rest = each(
    "",
    ",",
    ", rule =",
    ",rule=s23/b3",
    ", rule = 23/3",
    ", rule = B2-a/S12",
    ", rule = LifeHistory",
    ", rule = B3/S23:T128,64 \t",
    ", rule = R5,C0,M1,S34..58,B34..45,NM",
  )
  expect parse("x = 3, y = 3{rest}\n{glider_rle}", 3) == parse(glider, 3)
}

test "a comment that ends with a lone CR doesn't swallow the next row" {
  expect failure_of(each("#N Glider\rbo$\n2bo$3o!", "!Glider\r{glider}"), 9)
    == refusal(:bad_line_end, 1)
  expect parse(each("#N Dot\r\r\no!", "!Dot\r\r\nO", "o! a\rdot"), 1) == parse("O", 1)
}

test "a comment that ends with a Unicode line separator doesn't swallow the next row" {
  expect failure_of(each("#N Glider\u{2028}bo$\n2bo$3o!", "!Glider\u{2028}{glider}"), 9)
    == refusal(:bad_line_end, 1)
}

test "only blank lines and # comments may follow a closing ! that starts its line" {
  closing = each("!", " \t! 2o!")
  for rest in ["", "\n", "\r\n \t\r\n", "\n\n  #C 2o!\n#", "\r\r\n#C a\r#C b\u{2028}\u{b}"] {
    expect parse("o\n{closing}{rest}", 1) == parse("O", 1)
  }

  for rest in ["\no!", "\n!", "\nwords", "\n\n#C a\n.O\n#C b", "\ro!", "\n#C a\u{2028}o!"] {
    expect failure_of("o\n{closing}{rest}", 1) == refusal(:early_end, 2)
  }
}

test "anything may follow a closing ! that doesn't start its line" {
  expect parse(each("o!", "o !", "o\n$!", "#C !\no!") + "\n! a block\n2o$2o!", 1) == parse("O", 1)
}

fn read_or_none(text: Str, height: Height) -> List<Row>? {
  parse(text, height) catch _ { return none }
}

fn plainly_read(text: Str, height: Height) -> List<Row>? {
  plain_reader.read(text, height).map(picture => model.grid_of(picture))
}

// Well-formed patterns, for the tests below to damage.
const intact: List<Text> = [
  "#C a\nx = 12, y = 3\n12o2$\nbo!",
  "x = 3, y = 3, rule = B3/S23\r\nbo$2bo$\r\n3o! a",
  "!a\n.O\n\n*O",
  "x=1,y=1,rule=s23/b3\no!",
  "#a\n2o\n ! b\n\n#C o\r\n #",
]

test "a damaged pattern is read as the plain reader reads it, or refused by both" (
  position: u8,
  byte: u8?,
) {
  var bytes = copy intact[each(0..intact.size)].bytes
  index = Int(position) % bytes.size
  if byte is some(new) { bytes[index] = new } else { bytes.truncate(index) }
  text = bytes.utf8_lossy()
  expect read_or_none(text, 4) == plainly_read(text, 4)
}

test "so is one with any symbol dropped, added or changed" {
  sample = intact[each(0..intact.size)]
  for at in 0..sample.size {
    for symbol in [
      "", "0", "9", "b", "o", "$", "!", "#", "x", ",", "=", ".", "O", " ", "\r", "\n",
    ] {
      for rest in [sample[at..], sample[at + 1..]] {
        text = "{sample[..at]}{symbol}{rest}"
        expect (text, read_or_none(text, 4)) == (text, plainly_read(text, 4))
      }
    }
  }
}

test "RLE whose line breaks are lost or changed keeps all its cells, or is refused" {
  header = each("x = 3, y = 3", "x = 3, y = 3, rule = B3/S23", "x = 3, y = 3, rule = Life")
  glue = each("", " ", "\t", ",", "\r")
  runs: Str = "o$b2o$2o!"
  for at in 0..=runs.size {
    text = "{header}{glue}{runs[..at]}\n{runs[at..]}"
    if read_or_none(text, 3) is some(grid) { expect grid == parse("O\n.OO\nOO", 3) }
  }
}

type RunCount = Int where 1 <= it <= 12

table Tag | symbol: Str {
  dead    | "b"
  live    | "o"
  row_end | "$"
}

data Run { count: RunCount, tag: Tag }

fn Run.spelling(self) -> Text { "{if @count == 1 { "" } else { "{@count}" }}{@tag.symbol}" }

// Digits alone are left out, since they can't be told from the header's own. See NOTES.md.
test "whatever runs are joined to a header, it's refused" (rule: rules.Rule, drawn: List<Run>) {
  (birth, some(survival)) = rule.canonical().cut('/') else panic("a rule has a slash")
  spelling = each(
    "{birth}/{survival}",
    "{survival}/{birth}",
    "{birth}{survival}",
    "{survival}{birth}",
    "{survival[1..]}/{birth[1..]}",
    "Seeds",
    "B3/S23:T8,8",
    "",
  )
  runs = drawn.first_items(5).map(run => run.spelling()).join("") + "!"
  for ending in ["", ",", ", rule = {spelling}", ", rule = {spelling.lower_ascii()}"] {
    header = "x = 0, y = 0{ending}"

    // On its own line it's accepted, unless it's one such as s23/b, which ends as a cell would.
    if not header.ends_with("b") {
      expect parse("{header}\n{runs}", 64) == parse("#C\n{runs}", 64)
    }

    for at in 1..=runs.size {
      if runs[..at].bytes.all(byte => byte.is_digit()) { continue }
      text = "{header}{runs[..at]}\n{runs[at..]}"
      expect (text, failure_of(text, 64)?.line_number) == (text, some(1))
    }
  }
}

// Unicode's list of the characters that always break a line.
const line_breaks: List<Text> = [
  "\n",
  "\r\n",
  "\r",
  "\u{b}",
  "\u{c}",
  "\u{85}",
  "\u{2028}",
  "\u{2029}",
]

test "whichever way each line is broken, a pattern keeps all its cells or is refused" {
  lines: [Str; 5] = each(
    ["!Glider", ".O.", "!between rows", "..O", "OOO"],
    ["#N Glider", "x = 3, y = 3, rule = B3/S23", "bo$", "#C between rows", "2bo$3o!"],
    ["#N Glider", "bo$", "2bo$", "#C between rows", "3o!"],
  )
  var texts: List<Text> = [lines[0]]
  for line in lines[1..] {
    texts = texts.flat_map(text => line_breaks.map(line_break => "{text}{line_break}{line}"))
  }

  for text in texts {
    if read_or_none(text, 3) is some(grid) { expect (text, grid) == (text, parse(glider, 3)) }
  }
}

const gliders: List<List<Text>> = [
  [".O.", "..O", "OOO"],
  ["x = 3, y = 3", "bo$", "2bo$", "3o!"],
  ["bo$", "2bo$", "3o", "!"],
]

const notes: List<Text> = ["!", "! a glider", " \t!soup 35, 6x5", "!!", "#", "#C a glider!", " # 9"]

data Note { place: u8, text: u8, line_break: u8 }

test "whatever notes come between its lines, a pattern keeps all its cells or is refused" (
  drawn: [Note; 3],
) {
  var lines = gliders[each(0..gliders.size)].map(line => "{line}\n")
  for note in drawn {
    ending = line_breaks[Int(note.line_break) % line_breaks.size]
    lines.insert(Int(note.place) % (lines.size + 1), notes[Int(note.text) % notes.size] + ending)
    text = lines.join("")
    if read_or_none(text, 3) is some(grid) { expect (text, grid) == (text, parse(glider, 3)) }

    expect (text, read_or_none(text, 3)) == (text, plainly_read(text, 3))
  }
}
