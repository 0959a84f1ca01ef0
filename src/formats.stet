// What a pattern's text means, whatever the size of the grid. This is only for claims, and shares
// no code with the readers in patterns.stet and its parts.
part proofs/formats

import ./rows { Row }
import ./rules { Rule }

// Each row has a symbol for each cell that's written in it. Only RLE has a header.
pub spec data Pattern { rows: List<List<u8>>, header_width: Int = 0, header_height: Int = 0 }

pub spec fn Pattern.is_alive(self, y: Int, x: Int) -> Bool {
  0 <= y < @rows.size and 0 <= x < @rows[y].size and @rows[y][x] is 'O' | '*' | 'o'
}

pub spec fn Pattern.width(self) -> Int { max(@header_width, widest(@rows)) }
pub spec fn Pattern.height(self) -> Int { max(@header_height, rows_in_use(@rows)) }

pub spec fn widest(lines: [List<u8>]) -> Int {
  claim result >= 0 and every line in lines { line.size <= result }

  last = lines.last() else return 0
  max(widest(lines[..lines.size - 1]), last.size)
}

// The number of rows up to the last one that has a cell.
pub spec fn rows_in_use(lines: [List<u8>]) -> Int {
  claim 0 <= result <= lines.size and every y in result..lines.size { lines[y].size == 0 }

  last = lines.last() else return 0
  if last.size > 0 { lines.size } else { rows_in_use(lines[..lines.size - 1]) }
}

pub spec fn Pattern.fits(self, grid_height: Int) -> Bool {
  @width() <= 128 and @height() <= grid_height
}

// Whether the grid has the whole pattern in its middle, and nothing else.
pub spec fn Pattern.is_centered_in(self, grid: [Row]) -> Bool {
  top = (grid.size - @height()) / 2
  left = (128 - @width()) / 2
  @fits(grid.size) and every y in 0..grid.size, x in 0..128 {
    rows.is_alive(grid[y], x) == @is_alive(y - top, x - left)
  }
}

// However it's centered, no live cell falls off the grid or lands on another.
pub proof fn no_cell_is_lost(pattern: Pattern, grid: [Row], y: Int, x: Int) {
  require pattern.is_centered_in(grid), pattern.is_alive(y, x)

  spec row = y + (grid.size - pattern.height()) / 2
  spec column = x + (128 - pattern.width()) / 2
  claim 0 <= row < grid.size and 0 <= column < 128 and rows.is_alive(grid[row], column)
}

pub spec fn is_picture(text: Str) -> Bool {
  text.trim_prefix("\u{feff}").trim_start().get(0) is none | some('.' | 'O' | '*' | '!')
}

// The lines that aren't comments, without their trailing spaces.
pub spec fn picture_rows(lines: [Str]) -> List<List<u8>> {
  last = lines.last() else return []
  picture_rows(lines[..lines.size - 1]) + if last.starts_with("!") { [] } else { [last.trim_end()] }
}

// Whether a comment is free of the characters besides LF that Unicode counts as line breaks.
pub spec fn is_one_line(comment: [u8]) -> Bool {
  not (comment.contains("\r")
    or comment.contains("\u{b}")
    or comment.contains("\u{c}")
    or comment.contains("\u{85}")
    or comment.contains("\u{2028}")
    or comment.contains("\u{2029}"))
}

pub spec fn is_picture_line(line: Str) -> Bool {
  if line.starts_with("!") {
    is_one_line(line.trim_end())
  } else {
    every symbol in line.trim_end() { symbol is '.' | 'O' | '*' }
  }
}

// The pattern that the lines of a picture draw, or none if they aren't one.
pub spec fn picture(lines: [Str]) -> Pattern? {
  pattern = Pattern { rows: picture_rows(lines) }
  if (every line in lines { is_picture_line(line) }) and pattern.height() > 0 {
    pattern
  } else {
    none
  }
}

// RLE text, sorted into its parts. `runs` is all the other lines joined, up to the closing !.
pub spec data Rle {
  comments: List<List<u8>> = [],
  header: List<u8>? = none,
  runs: List<u8> = [],
  is_closed: Bool = false,
}

pub spec fn rle_parts(lines: [Str]) -> Rle {
  last = lines.last() else return Rle {}
  rle_parts(lines[..lines.size - 1]).with_line(last.trim())
}

pub spec fn Rle.with_line(self, line: [u8]) -> Rle {
  if @is_closed { return self }
  if line.starts_with("#") { return Rle { ..self, comments: @comments + [line] } }
  if line.starts_with("x") and @header is none and @runs.size == 0 {
    return Rle { ..self, header: line }
  }

  (runs, after_end) = line.cut('!')
  Rle { ..self, runs: @runs + runs, is_closed: after_end is not none }
}

// The number that the text ends with.
pub spec fn last_count(runs: [u8]) -> Int? {
  claim if result is some(count) { count >= 0 }

  last = try runs.last()
  if last is not '0'..='9' { return none }
  10 * (last_count(runs[..runs.size - 1]) else 0) + (last - '0')
}

// Repeats each b, o and $ by the count in front of it, so that 2b3o becomes bbooo.
pub spec fn spelled_out(runs: [u8]) -> [u8] {
  last = runs.last() else return []
  before = runs[..runs.size - 1]
  spelled_out(before)
    + if last is 'b' | 'o' | '$' { repeated_byte(last, last_count(before) else 1) } else { [] }
}

// Whether the text has only runs with counts from 1 to 2^56, and spaces between them. It may stop
// partway through one.
pub spec fn are_runs(runs: [u8]) -> Bool {
  last = runs.last() else return true
  before = runs[..runs.size - 1]
  are_runs(before) and match last {
    '0'..='9' => (last_count(runs) else 0) <= 1 << 56
    'b' | 'o' | '$' => last_count(before) != some(0)
    ' ' | '\t' => last_count(before) is none
    else => false
  }
}

// The value in a field such as `x = 3`.
pub spec fn value_of(name: [u8], field: [u8]) -> [u8]? {
  (key, value) = field.cut('=')
  if key.trim() == name { (try value).trim() } else { none }
}

pub spec fn size_of(name: [u8], field: [u8]) -> Int? {
  size = try (try value_of(name, field)).parse_digits(10)
  if size <= 1 << 56 { size } else { none }
}

// One word, which doesn't end as runs would. Only a rule such as s23/b3 may end in b and digits.
pub spec fn is_rule_name(word: [u8]) -> Bool {
  (every byte in word { byte > ' ' and byte != '$' and byte != '!' })
    and not word.ends_with("b")
    and (not ends_in_b_and_digits(word) or any rule: Rule { rules.spells(word, rule) })
    and every at, byte in word {
      if byte == 'o' {
        any later in at + 1..word.size { word[later] is not '0'..='9' | 'b' }
      }
    }
}

pub spec fn ends_in_b_and_digits(word: [u8]) -> Bool {
  any at, byte in word {
    byte == 'b' and every later in at + 1..word.size { word[later] is '0'..='9' }
  }
}

// The width and the height in a header such as `x = 3, y = 2, rule = Life`.
pub spec fn header_size(line: [u8]) -> (Int, Int)? {
  (x, after_x) = line.cut(',')
  (y, after_y) = (try after_x).cut(',')
  if after_y is some(rest) and rest.size > 0 and not is_rule_name(try value_of("rule", rest)) {
    return none
  }

  (try size_of("x", x), try size_of("y", y))
}

pub spec fn Rle.rows(self) -> List<List<u8>> { spelled_out(@runs).parts('$') }

pub spec fn Rle.pattern(self) -> Pattern {
  size = if @header is some(line) { header_size(line) else (0, 0) } else { (0, 0) }
  Pattern { rows: @rows(), header_width: size.0, header_height: size.1 }
}

// Whether there's nothing wrong with it so far.
pub spec fn Rle.is_sound(self) -> Bool {
  (every comment in @comments { is_one_line(comment) })
    and (if @header is some(line) { header_size(line) is not none } else { true })
    and are_runs(@runs)
    and @rows().size - 1 <= 1 << 56
    and not (@is_closed and last_count(@runs) is not none)
}

pub spec fn Rle.is_readable(self, grid_height: Int) -> Bool {
  @is_sound() and @pattern().fits(grid_height)
}

// The lines that an editor may show for one line.
pub spec fn shown_lines(line: [u8]) -> List<List<u8>> {
  line
    .replace("\r", "\n")
    .replace("\u{b}", "\n")
    .replace("\u{c}", "\n")
    .replace("\u{85}", "\n")
    .replace("\u{2028}", "\n")
    .replace("\u{2029}", "\n")
    .parts('\n')
}

pub spec fn are_blank_or_comments(lines: [List<u8>]) -> Bool {
  every line in lines { line.trim().size == 0 or line.trim().starts_with("#") }
}

// Whether all that an editor may show below line `at` is blank lines and # comments.
pub spec fn has_only_comments_below(lines: [Str], at: Int) -> Bool {
  require 0 <= at < lines.size

  are_blank_or_comments(shown_lines(lines[at].trim())[1..])
    and every later in at + 1..lines.size { are_blank_or_comments(shown_lines(lines[later].bytes)) }
}

// Whether the closing ! starts its line and has more than comments below it, so may be a note.
pub spec fn may_end_at_note(lines: [Str]) -> Bool {
  any at, line in lines {
    not rle_parts(lines[..at]).is_closed
      and line.trim().starts_with("!")
      and not has_only_comments_below(lines, at)
  }
}

// The pattern that lines of RLE stand for, or none if they aren't RLE.
pub spec fn rle(lines: [Str]) -> Pattern? {
  parts = rle_parts(lines)
  if parts.is_closed and parts.is_sound() and not may_end_at_note(lines) {
    parts.pattern()
  } else {
    none
  }
}

// The pattern that a text stands for, in either format.
pub spec fn meaning(text: Str) -> Pattern? {
  if is_picture(text) { picture(text.lines()) } else { rle(text.lines()) }
}

// A header's line is the only one that's neither a comment nor read as runs. It never has a row's
// end or the closing !, and it never ends with a cell.
pub proof fn header_hides_no_runs(line: [u8]) {
  require header_size(line) is not none
  claim not line.has('$') and not line.has('!')
  claim not line.ends_with("o") and not line.ends_with("b")

  (x, after_x) = line.cut(',')
  if after_x is some(others) {
    (y, after_y) = others.cut(',')
    field_hides_no_runs("x", x)
    field_hides_no_runs("y", y)
    if after_y is some(rest) { field_hides_no_runs("rule", rest) }
  }
}

// A line that starts with ! never hides cells. A line of RLE only goes unread if it's blank or a
// comment, or if it's below a ! that ends a line of runs.
pub proof fn notes_hide_no_cells(lines: [Str], unread: Int) {
  require rle(lines) is not none
  require 0 <= unread < lines.size, rle_parts(lines[..unread]).is_closed
  claim are_blank_or_comments(shown_lines(lines[unread].bytes)) or any line in lines[..unread] {
    line.trim().has('!') and not line.trim().starts_with("!") and not line.trim().starts_with("#")
  }

  some_line_closes(lines, unread)
}
