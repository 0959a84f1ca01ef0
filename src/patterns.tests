// The helpers that the tests in patterns/ share, and the tests that damage both formats.
import ./model
import ./plain_reader

const blank: Text = ".".repeat(128)

fn picture_of(text: Str, height: Height) -> model.Picture {
  parse(text, height).map(row => rows.draw(row))
}

// A whole row, with these cells at this column.
fn row_with(column: Int, cells: Str) -> Text { (".".repeat(column) + cells).pad_end(128, '.') }

fn refusal(problem: Problem, line_number: Int?) -> BadPattern {
  BadPattern { problem, line_number }
}

fn failure_of(text: Str, height: Height) -> BadPattern? {
  _ = parse(text, height) catch e { return e }
  none
}

fn read_or_none(text: Str, height: Height) -> List<Row>? {
  parse(text, height) catch _ { return none }
}

fn plainly_read(text: Str, height: Height) -> List<Row>? {
  plain_reader.read(text, height).map(picture => model.grid_of(picture))
}

// Well-formed patterns, for the tests below to damage.
const intact: List<Text> = [
  "#C a\nx = 12, y = 3\n12o2$\nbo!",
  "x = 3, y = 3, rule = B3/S23\r\nbo$2bo$\r\n3o! a",
  "!a\n.O\n\n*O",
  "x=1,y=1,rule=s23/b3\no!",
  "#a\n2o\n ! b\n\n#C o\r\n #",
]

test "a damaged pattern is read as the plain reader reads it, or refused by both" (
  position: u8,
  byte: u8?,
) {
  var bytes = copy intact[each(0..intact.size)].bytes
  index = Int(position) % bytes.size
  if byte is some(new) { bytes[index] = new } else { bytes.truncate(index) }
  text = bytes.utf8_lossy()
  expect read_or_none(text, 4) == plainly_read(text, 4)
}

test "a pattern with any symbol dropped, added or changed is read as the plain reader reads it" {
  sample = intact[each(0..intact.size)]
  for at in 0..sample.size {
    for symbol in [
      "", "0", "9", "b", "o", "$", "!", "#", "x", ",", "=", ".", "O", " ", "\r", "\n",
    ] {
      for rest in [sample[at..], sample[at + 1..]] {
        text = "{sample[..at]}{symbol}{rest}"
        expect (text, read_or_none(text, 4)) == (text, plainly_read(text, 4))
      }
    }
  }
}
