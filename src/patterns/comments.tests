import ../samples { glider }

// Unicode's list of the characters that always break a line.
const line_breaks: List<Text> = [
  "\n",
  "\r\n",
  "\r",
  "\u{b}",
  "\u{c}",
  "\u{85}",
  "\u{2028}",
  "\u{2029}",
]

const gliders: List<List<Text>> = [
  [".O.", "..O", "OOO"],
  ["x = 3, y = 3", "bo$", "2bo$", "3o!"],
  ["bo$", "2bo$", "3o", "!"],
]

const notes: List<Text> = ["!", "! a glider", " \t!soup 35, 6x5", "!!", "#", "#C a glider!", " # 9"]

data Note { place: u8, text: u8, line_break: u8 }

test "a comment that ends with a lone CR doesn't swallow the next row" {
  expect failure_of(each("#N Glider\rbo$\n2bo$3o!", "!Glider\r{glider}"), 9)
    == refusal(:bad_line_end, 1)
  expect parse(each("#N Dot\r\r\no!", "!Dot\r\r\nO", "o! a\rdot"), 1) == parse("O", 1)
}

test "a comment that ends with a Unicode line separator doesn't swallow the next row" {
  expect failure_of(each("#N Glider\u{2028}bo$\n2bo$3o!", "!Glider\u{2028}{glider}"), 9)
    == refusal(:bad_line_end, 1)
}

test "whichever way each line is broken, a pattern keeps all its cells or is refused" {
  lines: [Str; 5] = each(
    ["!Glider", ".O.", "!between rows", "..O", "OOO"],
    ["#N Glider", "x = 3, y = 3, rule = B3/S23", "bo$", "#C between rows", "2bo$3o!"],
    ["#N Glider", "bo$", "2bo$", "#C between rows", "3o!"],
  )
  var texts: List<Text> = [lines[0]]
  for line in lines[1..] {
    texts = texts.flat_map(text => line_breaks.map(line_break => "{text}{line_break}{line}"))
  }

  for text in texts {
    if read_or_none(text, 3) is some(grid) { expect (text, grid) == (text, parse(glider, 3)) }
  }
}

test "only blank lines and # comments may follow a closing ! that starts its line" {
  closing = each("!", " \t! 2o!")
  for rest in ["", "\n", "\r\n \t\r\n", "\n\n  #C 2o!\n#", "\r\r\n#C a\r#C b\u{2028}\u{b}"] {
    expect parse("o\n{closing}{rest}", 1) == parse("O", 1)
  }

  for rest in ["\no!", "\n!", "\nwords", "\n\n#C a\n.O\n#C b", "\ro!", "\n#C a\u{2028}o!"] {
    expect failure_of("o\n{closing}{rest}", 1) == refusal(:early_end, 2)
  }
}

test "anything may follow a closing ! that doesn't start its line" {
  expect parse(each("o!", "o !", "o\n$!", "#C !\no!") + "\n! a block\n2o$2o!", 1) == parse("O", 1)
}

test "whatever notes come between its lines, a pattern keeps all its cells or is refused" (
  drawn: [Note; 3],
) {
  var lines = gliders[each(0..gliders.size)].map(line => "{line}\n")
  for note in drawn {
    ending = line_breaks[Int(note.line_break) % line_breaks.size]
    lines.insert(Int(note.place) % (lines.size + 1), notes[Int(note.text) % notes.size] + ending)
    text = lines.join("")
    if read_or_none(text, 3) is some(grid) { expect (text, grid) == (text, parse(glider, 3)) }

    expect (text, read_or_none(text, 3)) == (text, plainly_read(text, 3))
  }
}
