// The rules that keep a comment from hiding cells.
part of patterns

// An editor may show any of these as a line break, and then the cells after it in a comment would
// be lost unseen.
const other_line_breaks: [Str; 6] = ["\r", "\u{b}", "\u{c}", "\u{85}", "\u{2028}", "\u{2029}"]

fn check_comment(line: Str) {
  claim succeeds == formats.is_one_line(line.bytes)

  if other_line_breaks.any(line_break => line.contains(line_break)) { fail Problem.bad_line_end }
}

// The lines that an editor may show for one line.
fn shown_lines(line: Str) -> List<Text> {
  claim result == formats.shown_lines(line.bytes)

  var text: Text = line
  for line_break in other_line_breaks { text = text.replace(line_break, "\n") }
  text.split('\n').map(shown => "{shown}")
}

// Whether the ! that closes RLE on line `at` may be a note with more of the pattern below it, since
// a picture's notes start with a !.
fn may_be_note(lines: [Str], at: Size) -> Bool {
  require at < lines.size

  lines[at].trim().starts_with("!") and not has_only_comments_below(lines, at)
}

fn has_only_comments_below(lines: [Str], at: Size) -> Bool {
  require at < lines.size
  claim result == formats.has_only_comments_below(lines, at)

  shown_lines(lines[at].trim())[1..].all(shown => is_blank_or_comment(shown))
    and lines[at + 1..].all(line => shown_lines(line).all(shown => is_blank_or_comment(shown)))
}

fn is_blank_or_comment(line: Str) -> Bool { line.trim().get(0) is none | some('#') }
