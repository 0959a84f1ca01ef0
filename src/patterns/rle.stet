// The reader of run-length encoded (RLE) patterns.
part of patterns

// Reads the run-length format, which has comments that start with a #, an optional header, and runs
// such as 3o$2bo up to a closing !. No cells are read after that, so the pattern is refused if the
// ! may have been meant as a note.
fn read_rle(lines: [Str], grid_height: Height) -> Canvas {
  claim if formats.rle(lines) is some(pattern) and pattern.fits(grid_height) {
    succeeds and result.grid_height == grid_height and result.holds(pattern)
  } else {
    fails
  }

  (canvas, closing) = read_to_closing_line(lines, grid_height)
  proof formats.closing_line_decides(lines, closing)
  if may_be_note(lines, closing) {
    fail BadPattern { problem: :early_end, line_number: closing + 1 }
  }

  canvas
}

// Returns the cells, and the index of the line that has the closing !.
fn read_to_closing_line(lines: [Str], grid_height: Height) -> (Canvas, Size) {
  spec parts = formats.rle_parts(lines)
  claim succeeds == (parts.is_closed and parts.is_readable(grid_height))
  claim if succeeds {
    (canvas, closing) = result
    canvas.grid_height == grid_height
      and canvas.holds(parts.pattern())
      and closing < lines.size
      and not formats.rle_parts(lines[..closing]).is_closed
      and formats.rle_parts(lines[..closing + 1]).is_closed
  }

  var reader = RleReader { canvas: Canvas { grid_height } }
  for index, line in lines {
    spec so_far = formats.rle_parts(lines[..index])

    // The canvas has just the cells of the lines so far.
    invariant reader.has_read(so_far) and reader.stage == stage_of(so_far)

    proof formats.more_lines_mend_nothing(lines, index + 1, grid_height)
    reader.read_line(line.trim(), proof_only(so_far)) catch problem {
      fail BadPattern { problem, line_number: index + 1 }
    }

    if reader.stage is :ended { return (reader.canvas, index) }
  }

  fail BadPattern { problem: :no_end }
}

type Stage = before_header | in_runs | ended

// `count` has the digits so far of the next run, which a line break may split.
type RleReader {
  canvas: Canvas,
  stage: Stage = :before_header,
  y: Size = 0,
  x: Size = 0,
  count: Size? = none,
}

// Here and below, `so_far` is the text that has been read, which only the proofs need.
fn RleReader.read_line(edit self, line: Str, so_far: ProofOnly<Rle>) {
  proved require @has_read(so_far), @stage == stage_of(so_far), not so_far.is_closed
  spec next = so_far.with_line(line.bytes)
  claim @canvas.grid_height == old @canvas.grid_height
  claim succeeds == next.is_readable(@canvas.grid_height)
  claim if succeeds { @has_read(next) and @stage == stage_of(next) }

  if line.is_empty() { return }
  if line.starts_with("#") { return check_comment(line) }
  if @stage is :before_header and line.starts_with("x") {
    (width, height) = read_header(line)
    @canvas.grow_to(width, height)
    @stage = :in_runs
    return
  }

  (runs, after_end) = line.cut('!')
  @read_runs(runs.bytes, so_far)
  if after_end is not none and @count is not none { fail Problem.bad_count }
  @stage = if after_end is none { :in_runs } else { :ended }
}

fn RleReader.read_runs(edit self, runs: [u8], so_far: ProofOnly<Rle>) {
  proved require @has_read(so_far), not so_far.is_closed
  claim @canvas.grid_height == old @canvas.grid_height
  claim succeeds == so_far.with_runs(runs).is_readable(@canvas.grid_height)
  claim if succeeds { @has_read(so_far.with_runs(runs)) }

  for at, symbol in runs {
    spec done = so_far.with_runs(runs[..at])

    proof formats.more_runs_mend_nothing(so_far, runs, at + 1, @canvas.grid_height)
    @read_symbol(symbol, proof_only(done))
  }
}

fn RleReader.read_symbol(edit self, symbol: u8, so_far: ProofOnly<Rle>) {
  proved require @has_read(so_far), not so_far.is_closed
  claim @canvas.grid_height == old @canvas.grid_height
  claim succeeds == so_far.with_runs([symbol]).is_readable(@canvas.grid_height)
  claim if succeeds { @has_read(so_far.with_runs([symbol])) }

  proof formats.rows_after_symbol(so_far.runs, symbol)
  prove (so_far.runs + [symbol])[..so_far.runs.size] == so_far.runs
  match symbol {
    '0'..='9' =>
      @count = Size.of(10 * (@count else 0) + Int(symbol - '0')) else fail Problem.bad_count
    'b' | 'o' => {
      count = @take_count()
      @canvas.put_run(@y, @x, count, symbol)
      @x += count
    }
    '$' => {
      count = @take_count()
      @y = Size.of(@y + count) else fail Problem.too_tall
      @x = 0
    }
    ' ' | '\t' => if @count is not none { fail Problem.bad_count }
    else => fail Problem.bad_run
  }
}

fn RleReader.take_count(edit self) -> Size {
  count = @count.take() else 1
  if count == 0 { fail Problem.bad_count }
  count
}
