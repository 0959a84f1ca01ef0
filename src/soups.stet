// Random pictures, which a seed, a size and a density always repeat.
import ./patterns { Height }
import ./rows { Row }

pub type Seed = Int where it >= 0, "can't be negative"
pub type Density = Int where 0 <= it <= 100, "has to be from 0 to 100"
pub type Width = Int where 1 <= it <= rows.width

pub data Dimensions { width: Width, height: Height }

pub const default_size = Dimensions { width: 16, height: 16 }
pub const default_density: Density = 50

pub Dimensions is Shown {
  fn text(self) -> Text { "{@width}x{@height}" }
}

pub Dimensions is FromText {
  misfit = "has to be WxH, with W from 1 to 128 and H at least 1"

  fn read(text: Str) -> Dimensions? {
    (width, height) = text.cut('x')
    Dimensions {
      width: try Width.of(try width.parse_digits(10)),
      height: try Height.of(try (try height).parse_digits(10)),
    }
  }
}

// The seeds from `first` to `last`, both included.
pub data Seeds { first: Seed, last: Seed } where first <= last

pub Seeds is Shown {
  fn text(self) -> Text { "{@first}..{@last}" }
}

pub Seeds is FromText {
  misfit = "has to be A or A..B, from 0 to 2^63 - 1 and with A at most B"

  fn read(text: Str) -> Seeds? {
    (before, after) = text.cut_text("..")
    first = try before.parse_digits(10)
    last = try (after else before).parse_digits(10)
    if first <= last { Seeds { first, last } } else { none }
  }
}

pub data Soup { seed: Seed, size: Dimensions, density: Density }

// The comment that starts the picture.
pub fn Soup.title(self) -> Text {
  "!soup {@seed}, {@size.width}x{@size.height}, density {@density}"
}

// Row y of the picture. SplitMix64's state only ever has `gamma` added to it, so the rows above can
// be skipped in one multiplication.
pub fn Soup.line(self, y: Int) -> Text {
  require y >= 0

  var state = u64(@seed) +% u64(y) *% u64(@size.width) *% gamma, line = ""
  for _ in 0..@size.width {
    state = state +% gamma
    line.push(if mix(state) % 100 < u64(@density) { 'O' } else { '.' })
  }

  line
}

// The soup is read from its picture, so that it's placed just as `find` would place it.
pub fn Soup.grid(self, height: Height) -> List<Row> {
  require @size.height <= height

  var picture = "{@title()}\n"
  for y in 0..@size.height { picture.add("{@line(y)}\n") }
  patterns.parse(picture, height) catch _ { panic("a soup that fits the grid is a valid pattern") }
}

const gamma: u64 = 0x9E37_79B9_7F4A_7C15

// SplitMix64's output for a state.
fn mix(state: u64) -> u64 {
  var z = (state ^ (state >> 30)) *% 0xBF58_476D_1CE4_E5B9
  z = (z ^ (z >> 27)) *% 0x94D0_49BB_1331_11EB
  z ^ (z >> 31)
}
