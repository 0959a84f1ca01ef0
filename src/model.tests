// A slow, plain automaton for the tests to compare with. It works a cell at a time, on pictures
// that have a line of dots and O's for each row, and it calls none of the program's code.
import random
import u128

pub type Picture = List<Text>

pub fn next(birth: [Bool], survival: [Bool], picture: Picture) -> Picture {
  List.filled_by(picture.size, y => {
    var line = ""
    for x in 0..128 {
      counts = if picture[y][x] == 'O' { survival } else { birth }
      line.push(if counts[neighbors(picture, y, x)] { 'O' } else { '.' })
    }

    line
  })
}

fn neighbors(picture: Picture, y: Int, x: Int) -> Int {
  var count = 0
  for down in -1..=1 {
    line = picture[(y + down).floor_mod(picture.size)]
    for right in -1..=1 {
      if (down != 0 or right != 0) and line[(x + right).floor_mod(128)] == 'O' { count += 1 }
    }
  }

  count
}

// `lap` has each generation of the cycle, in order.
pub data Cycle { preperiod: Int, lap: List<Picture> }

// Keeps every generation, and stops at the first one that it has seen before.
pub fn find(birth: [Bool], survival: [Bool], start: Picture, limit: Int) -> Cycle? {
  var seen = List<Picture>(), picture = start
  for _ in 0..=limit {
    if seen.find(picture) is some(preperiod) { return Cycle { preperiod, lap: seen[preperiod..] } }
    seen.push(picture)
    picture = next(birth, survival, picture)
  }

  none
}

// A whole grid of random cells, made of one tile that's copied every `tile_width` columns.
pub fn random_picture(seed: u32, height: Int, tile_width: Int) -> Picture {
  var rng = random.new(seed), picture = List<Text>()
  for _ in 0..height {
    var tile = ""
    for _ in 0..tile_width {
      tile.push(if rng.below(2) == 0 { 'O' } else { '.' })
    }

    picture.push(tile.repeat(128 / tile_width))
  }

  picture
}

// The rows that `soup` should print.
pub fn soup(seed: Int, width: Int, height: Int, density: Int) -> Picture {
  var state = u64(seed), picture = List<Text>()
  for _ in 0..height {
    var line = ""
    for _ in 0..width {
      state = state +% 0x9E3779B97F4A7C15
      var z = (state ^ (state >> 30)) *% 0xBF58476D1CE4E5B9
      z = (z ^ (z >> 27)) *% 0x94D049BB133111EB
      output = z ^ (z >> 31)
      line.push(if Int(output % 100) < density { 'O' } else { '.' })
    }

    picture.push(line)
  }

  picture
}

pub fn grid_of(picture: Picture) -> List<u128.U128> { picture.map(line => word_of(line)) }

fn word_of(line: Str) -> u128.U128 {
  var low: u64 = 0, high: u64 = 0
  for x in 0..64 {
    if line[x] == 'O' { low |= u64(1) << x }
    if line[x + 64] == 'O' { high |= u64(1) << x }
  }

  u128.U128 { high, low }
}
