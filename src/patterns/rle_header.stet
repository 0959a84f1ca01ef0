// The line such as x = 3, y = 2, rule = B3/S23 that may come before RLE's runs.
part of patterns

// Returns the width and the height. The rule isn't used, since a survey runs one pattern under many
// rules.
fn read_header(line: Str) -> (Size, Size) {
  claim if formats.header_size(line.bytes) is some(size) {
    succeeds and result.0 == size.0 and result.1 == size.1
  } else {
    fails
  }

  (x, some(after_x)) = line.cut(',') else fail Problem.bad_header
  (y, after_y) = after_x.cut(',')
  width = header_number(x, "x") else fail Problem.bad_header
  height = header_number(y, "y") else fail Problem.bad_header
  if after_y is some(rest) and not rest.is_empty() {
    rule = header_field(rest, "rule") else fail Problem.after_header
    if may_hide_cells(rule) { fail Problem.after_header }
  }

  (width, height)
}

fn header_field(field: Str, name: Str) -> Str? {
  (key, value) = field.cut('=')
  if key.trim() != name { return none }
  (try value).trim()
}

fn header_number(field: Str, name: Str) -> Size? {
  Size.of(try (try header_field(field, name)).parse_digits(10))
}

const digits = ascii_set("0123456789")
const counts_and_dead_cells = ascii_set("0123456789b")

// Other programs have many notations and names for a rule, so any word will do, unless it looks as
// if a lost line break has joined runs to it. In s23/b3, the b3 is the rule's own.
fn may_hide_cells(rule: Str) -> Bool {
  claim result == not formats.is_rule_name(rule.bytes)

  rule.bytes.any(byte => byte <= ' ' or byte is '$' | '!')
    or rule.ends_with("b")
    or rule.trim_end_chars(counts_and_dead_cells).ends_with("o")
    or rule.trim_end_chars(digits).ends_with("b") and not rules.is_valid(rule)
}
