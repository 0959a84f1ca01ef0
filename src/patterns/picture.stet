// The reader of plaintext pictures.
part of patterns

// Reads the plaintext format, which has a line for each row, and comments that start with a !.
fn read_picture(lines: [Str], grid_height: Height) -> Canvas {
  claim if succeeds {
    result.grid_height == grid_height
      and formats.picture(lines) is some(pattern)
      and result.holds(pattern)
  }

  claim if formats.picture(lines) is some(pattern) and pattern.fits(grid_height) { succeeds }

  var canvas = Canvas { grid_height }, y = 0
  for index, line in lines {
    spec drawn = formats.picture_rows(lines[..index])

    invariant canvas.grid_height == grid_height and y == drawn.size
    invariant canvas.holds(Pattern { rows: drawn })
    invariant every at in 0..index { formats.is_picture_line(lines[at]) }

    proof formats.picture_has_line(lines, index)
    {
      if line.starts_with("!") {
        check_comment(line.trim_end())
      } else {
        read_picture_row(edit canvas, y, line.trim_end())
        y += 1
      }
    } catch problem {
      fail BadPattern { problem, line_number: index + 1 }
    }
  }

  if canvas.rows.is_empty() { fail BadPattern { problem: :no_rows } }
  canvas
}

fn read_picture_row(edit canvas: Canvas, y: Size, line: Str) {
  claim canvas.grid_height == old canvas.grid_height
  claim succeeds
    == (line.size <= rows.width
      and (line.size == 0 or y < canvas.grid_height)
      and every symbol in line.bytes { symbol is '.' | 'O' | '*' })

  claim if succeeds { canvas.has_added(old canvas, y, 0, line.bytes) }

  for x, symbol in line.bytes {
    if symbol is not '.' | 'O' | '*' { fail Problem.bad_picture }
    canvas.put(y, x, symbol != '.')
  }
}
