// Facts about the formats, for the proofs in patterns/.
part of formats

pub proof fn picture_has_line(lines: [Str], index: Int) {
  require 0 <= index < lines.size

  spec y = picture_rows(lines[..index]).size
  claim if not lines[index].starts_with("!") {
    y < picture_rows(lines).size and picture_rows(lines)[y] == lines[index].trim_end()
  }

  if index < lines.size - 1 { picture_has_line(lines[..lines.size - 1], index) }
}

// Cells with no $ among them go on the end of the last row.
proof fn cells_extend_last_row(text: [u8], cells: [u8]) {
  require not cells.has('$')

  spec before = text.parts('$')

  decreases text.size

  claim (text + cells).parts('$') == before[..before.size - 1] + [before[before.size - 1] + cells]

  if text.find('$') is some(at) { cells_extend_last_row(text[at + 1..], cells) }
}

proof fn row_ends_add_empty_rows(text: [u8], count: Int) {
  require count >= 0

  spec before = text.parts('$')
  spec after = (text + repeated_byte('$', count)).parts('$')
  claim after.size == before.size + count and after[..before.size] == before
  claim every y in before.size..after.size { after[y].size == 0 }
  claim widest(after) == widest(before) and rows_in_use(after) == rows_in_use(before)

  if count > 0 {
    spec shorter = text + repeated_byte('$', count - 1)
    row_ends_add_empty_rows(text, count - 1)
    parts_join(shorter, '$', [])
  }
}

// What one more symbol does to the rows.
pub proof fn rows_after_symbol(runs: [u8], symbol: u8) {
  spec before = spelled_out(runs).parts('$')
  spec after = spelled_out(runs + [symbol]).parts('$')
  spec count = last_count(runs) else 1
  spec y = before.size - 1
  claim if symbol is 'b' | 'o' {
    after == before[..y] + [before[y] + repeated_byte(symbol, count)]
      and widest(after) == max(widest(before), before[y].size + count)
      and rows_in_use(after) == if count > 0 { y + 1 } else { rows_in_use(before) }
  }

  claim if symbol == '$' {
    after.size == before.size + count
      and after[..before.size] == before
      and widest(after) == widest(before)
      and rows_in_use(after) == rows_in_use(before)
      and every row in before.size..after.size { after[row].size == 0 }
  }

  claim if symbol is not 'b' | 'o' | '$' { after == before }

  if symbol is 'b' | 'o' {
    cells_extend_last_row(spelled_out(runs), repeated_byte(symbol, count))
  }

  if symbol == '$' { row_ends_add_empty_rows(spelled_out(runs), count) }
}

// More runs can't mend a fault, or make the pattern smaller.
pub proof fn more_runs_mend_nothing(rle: Rle, runs: [u8], done: Int, grid_height: Int) {
  require 0 <= done <= runs.size
  decreases runs.size - done
  claim if rle.with_runs(runs).is_readable(grid_height) {
    rle.with_runs(runs[..done]).is_readable(grid_height)
  }

  if done < runs.size {
    more_runs_mend_nothing(rle, runs, done + 1, grid_height)
    prove rle.runs + runs[..done + 1] == rle.runs + runs[..done] + [runs[done]]
    prove (rle.runs + runs[..done + 1])[..rle.runs.size + done] == rle.runs + runs[..done]
    rows_after_symbol(rle.runs + runs[..done], runs[done])
  }
}

pub spec fn Rle.with_runs(self, more: [u8]) -> Rle {
  Rle { ..self, runs: @runs + more, is_closed: false }
}

proof fn a_line_mends_nothing(rle: Rle, line: [u8], grid_height: Int) {
  claim if rle.with_line(line).is_readable(grid_height) { rle.is_readable(grid_height) }

  more_runs_mend_nothing(rle, line.cut('!').0, 0, grid_height)
}

// Nor can more lines, and those after the closing ! change nothing at all.
pub proof fn more_lines_mend_nothing(lines: [Str], done: Int, grid_height: Int) {
  require 0 <= done <= lines.size

  spec so_far = rle_parts(lines[..done])

  decreases lines.size - done

  claim if rle_parts(lines).is_readable(grid_height) { so_far.is_readable(grid_height) }
  claim if so_far.is_closed { rle_parts(lines) == so_far }

  if done < lines.size {
    more_lines_mend_nothing(lines, done + 1, grid_height)
    a_line_mends_nothing(so_far, lines[done].trim(), grid_height)
  }
}

// Only one line closes RLE, so it alone settles whether the end may be a note.
pub proof fn closing_line_decides(lines: [Str], at: Int) {
  require 0 <= at < lines.size
  require not rle_parts(lines[..at]).is_closed, rle_parts(lines[..at + 1]).is_closed
  claim may_end_at_note(lines)
    == (lines[at].trim().starts_with("!") and not has_only_comments_below(lines, at))

  prove every later in at + 1..lines.size { rle_parts(lines[..later]).is_closed }

  prove every earlier in 0..at { not rle_parts(lines[..earlier + 1]).is_closed } by {
    more_lines_mend_nothing(lines[..at], earlier + 1, 0)
  }

  prove every earlier in 0..at { not lines[earlier].trim().starts_with("!") }
}

proof fn some_line_closes(lines: [Str], done: Int) {
  require 0 <= done <= lines.size, rle_parts(lines[..done]).is_closed
  claim any at in 0..done {
    not rle_parts(lines[..at]).is_closed
      and lines[at].trim().has('!')
      and not lines[at].trim().starts_with("#")
  }

  decreases done

  if done > 0 and rle_parts(lines[..done - 1]).is_closed { some_line_closes(lines, done - 1) }
}

proof fn field_hides_no_runs(name: [u8], field: [u8]) {
  require not name.has('$'), not name.has('!')
  claim if value_of(name, field) is some(value)
      and (is_rule_name(value) or value.parse_digits(10) is not none) {
    not field.has('$')
      and not field.has('!')
      and not field.ends_with("o")
      and not field.ends_with("b")
  }
}
