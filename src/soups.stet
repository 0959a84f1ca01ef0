// Random pictures, which are always the same for a seed, a size and a density.
import ./formats
import ./patterns { Height }
import ./rows { Row }

pub type Seed = Int where it >= 0, "can't be negative"
pub type Density = Int where 0 <= it <= 100, "has to be from 0 to 100"
pub type Width = Int where 1 <= it <= rows.width

pub data Dimensions { width: Width, height: Height }

pub const default_size = Dimensions { width: 16, height: 16 }
pub const default_density: Density = 50

pub Dimensions is Shown {
  fn text(self) -> Text { "{@width}x{@height}" }
}

pub Dimensions is FromText {
  misfit = "has to be WxH, with W from 1 to 128 and H at least 1"

  fn read(text: Str) -> Dimensions? {
    (width, height) = text.cut('x')
    Dimensions {
      width: try Width.of(try width.parse_digits(10)),
      height: try Height.of(try (try height).parse_digits(10)),
    }
  }
}

pub data Soup { seed: Seed, size: Dimensions, density: Density }

// SplitMix64's state after n outputs.
pub spec fn state_after(seed: Seed, n: Int) -> u64 {
  if n <= 0 { u64(seed) } else { state_after(seed, n - 1) +% 0x9E37_79B9_7F4A_7C15 }
}

// SplitMix64's output number n, counted from 0.
pub spec fn output(seed: Seed, n: Int) -> u64 {
  state = state_after(seed, n + 1)
  first = (state ^ (state >> 30)) *% 0xBF58_476D_1CE4_E5B9
  second = (first ^ (first >> 27)) *% 0x94D0_49BB_1331_11EB
  second ^ (second >> 31)
}

pub spec fn Soup.cell(self, y: Int, x: Int) -> u8 {
  if output(@seed, y * @size.width + x) % 100 < @density { 'O' } else { '.' }
}

pub spec fn Soup.cells(self, y: Int) -> [u8] { range_list(0, @size.width).map(x => @cell(y, x)) }

// The first `count` rows.
pub spec fn Soup.drawing(self, count: Int) -> [u8] {
  range_list(0, count).flat_map(y => @cells(y) + ['\n'])
}

// All that `soup` has to print.
pub spec fn Soup.picture(self) -> [u8] {
  "!soup {@seed}, {@size.width}x{@size.height}, density {@density}\n".bytes + @drawing(@size.height)
}

// The comment that starts the picture.
pub fn Soup.title(self) -> Text {
  "!soup {@seed}, {@size.width}x{@size.height}, density {@density}"
}

// Row y of the picture. SplitMix64's state only ever has `gamma` added to it, so the rows above can
// be skipped in one multiplication.
pub fn Soup.line(self, y: Int) -> Text {
  require y >= 0
  claim result.bytes == @cells(y)

  proof rows_can_be_skipped(@seed, y, @size.width)
  var state = u64(@seed) +% u64(y) *% u64(@size.width) *% gamma, line = ""
  for x in 0..@size.width {
    invariant state == state_after(@seed, y * @size.width + x)
    invariant line.size == x and every done in 0..x { line[done] == @cell(y, done) }

    state = state +% gamma
    line.push(if mix(state) % 100 < u64(@density) { 'O' } else { '.' })
  }

  line
}

pub fn Soup.text(self) -> Text {
  claim result.bytes == @picture()

  var text = "{@title()}\n"
  for y in 0..@size.height {
    invariant text.bytes == @title().bytes + ['\n'] + @drawing(y)

    text.add("{@line(y)}\n")
  }

  text
}

// The soup is read from its picture, so that it's placed just as `find` would place it.
pub fn Soup.grid(self, height: Height) -> List<Row> {
  require @size.height <= height
  claim result.size == height
  claim formats.meaning(@text()) is some(drawn) and drawn.is_centered_in(result)

  patterns.parse(@text(), height) catch _ { panic("a soup that fits the grid is a valid pattern") }
}

const gamma: u64 = 0x9E37_79B9_7F4A_7C15

// SplitMix64's output for a state.
fn mix(state: u64) -> u64 {
  var z = (state ^ (state >> 30)) *% 0xBF58_476D_1CE4_E5B9
  z = (z ^ (z >> 27)) *% 0x94D0_49BB_1331_11EB
  z ^ (z >> 31)
}

proof fn rows_can_be_skipped(seed: Seed, y: Int, width: Width) {
  require 0 <= y <= Int.max_value()
  claim state_after(seed, y * width) == u64(seed) +% u64(y) *% u64(width) *% gamma

  states_are_multiples(seed, y * width)
}

proof fn states_are_multiples(seed: Seed, n: Int) {
  require n >= 0
  claim state_after(seed, n) == (seed + n * Int(gamma)) % (1 << 64)

  if n > 0 { states_are_multiples(seed, n - 1) }
}
