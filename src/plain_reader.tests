// A slow, plain reader of patterns for the tests to compare with, written from README.md and
// NOTES.md. It turns the text into rows of dots and O's, and only then looks at their size.
import ./model { Picture }

// Returns the whole grid, or none if the text has to be refused.
pub fn read(text: Str, height: Int) -> Picture? {
  lines = text.lines()
  first = lines.join("").trim().get(0) else '.'
  box = try if ".O*!".has(first) { picture_box(lines) } else { rle_box(lines) }
  width = box.map(row => row.size).max() else 0
  if width > 128 or box.size > height { return none }

  var grid: Picture = List.filled((height - box.size) / 2, "")
  for row in box { grid.push(".".repeat((128 - width) / 2) + row) }
  grid.grow_to(height, "")
  grid.map(row => row.pad_end(128, '.'))
}

fn picture_box(lines: [Str]) -> Picture? {
  var box = Picture()
  for line in lines {
    if has_line_break(line.trim_end()) { return none }
    if not line.starts_with("!") { box.push(line.trim_end().replace("*", "O")) }
  }

  drop_blank_rows(edit box)
  if box.is_empty() or not box.join("").bytes.all(cell => cell is '.' | 'O') { return none }
  box
}

fn rle_box(lines: [Str]) -> Picture? {
  var size: (Int, Int)? = none, runs = ""
  for index, untrimmed in lines {
    line = untrimmed.trim()
    if runs.has('!') { break }
    if line.starts_with("!") and has_more_than_comments(line, lines[index + 1..]) { return none }
    if line.starts_with("#") {
      if has_line_break(line) { return none }
    } else if line.starts_with("x") and size is none and runs.is_empty() {
      size = try header_size(line)
    } else {
      runs.add(line)
    }
  }

  var box = try drawn(runs[..try runs.bytes.find('!')])
  drop_blank_rows(edit box)
  (width, height) = size else (0, 0)
  box.grow_to(max(height, box.size), "")

  // A box of no rows has no row to carry its width.
  if width > 128 { return none }
  box.map(row => row.pad_end(width, '.'))
}

fn is_line_break(char: Char) -> Bool { Int(char) is 0x0a..=0x0d | 0x85 | 0x2028 | 0x2029 }

fn has_line_break(line: Str) -> Bool { line.char_list().any(is_line_break) }

fn has_more_than_comments(closing_line: Str, later: [Str]) -> Bool {
  var is_in_comment = true
  for char in "{closing_line}\n{later.join("\n")}".chars {
    if is_line_break(char) {
      is_in_comment = false
      continue
    }

    if char == '#' { is_in_comment = true }
    if not is_in_comment and char is not ' ' | '\t' { return true }
  }

  false
}

fn drawn(runs: Str) -> Picture? {
  var cells = "", digits = ""
  for symbol in runs.bytes {
    if symbol.is_digit() {
      digits.push_char(Char(symbol))
    } else if symbol is 'b' | 'o' | '$' {
      count = if digits.is_empty() { 1 } else { try digits.to_int() }
      if count == 0 { return none }
      cells.add((if symbol == 'b' { "." } else if symbol == 'o' { "O" } else { "$" }).repeat(count))
      digits.clear()
    } else if symbol is not ' ' | '\t' or not digits.is_empty() {
      return none
    }
  }

  if not digits.is_empty() { return none }
  cells.split('$').map(row => "{row}")
}

fn header_size(line: Str) -> (Int, Int)? {
  fields = line.split(',').list()
  rest = fields[min(2, fields.size)..].join(",")
  if not rest.is_empty() {
    rule = try value_of("rule", rest)
    last_runs = rule[rule.trim_end_chars(run_symbols).size..]
    if rule.bytes.any(byte => byte <= ' ' or "$!".has(byte)) { return none }
    if last_runs.has('o') or last_runs.ends_with("b") { return none }
    if last_runs.has('b') and not is_survival_then_birth(rule) { return none }
  }

  width = try (try value_of("x", fields[0])).parse_digits(10)
  height = try (try value_of("y", try fields.get(1))).parse_digits(10)
  (width, height)
}

const run_symbols = ascii_set("0123456789bo")

fn is_survival_then_birth(rule: Str) -> Bool {
  letters = rule.lower_ascii().replace("/b", "b").bytes.filter(byte => byte is not '0'..='8')
  rule.lower_ascii().starts_with("s") and letters == "sb".bytes
}

fn value_of(name: Str, field: Str) -> Text? {
  after_name = try field.trim().strip_prefix(name)
  "{(try after_name.trim().strip_prefix("=")).trim()}"
}

fn drop_blank_rows(edit box: Picture) {
  while box.last() is some(row) and row.is_empty() { _ = box.pop() }
}
