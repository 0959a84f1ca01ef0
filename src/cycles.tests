import ./model
import ./patterns
import ./rules
import ./samples { HeightUpTo3, glider }

fn world_of(rule: Str, pattern: Str, height: Int) -> World {
  World.new(rules.parse(rule), patterns.parse(pattern, height))
}

fn pair(start: World, limit: Steps) -> (Int, Int)? {
  find(start, limit).map(cycle => (cycle.preperiod, cycle.period))
}

const diehard: Str = "......O.\nOO......\n.O...OOO"

test "well-known patterns of Life" {
  (pattern, preperiod, period) = each(
    (".", 0, 1),
    ("O", 1, 1),
    ("OO\nOO", 0, 1),
    ("OOO", 0, 2),
    ("OOO\n.O.", 9, 2),
    ("OOOOOOOOOO", 2, 15),
    (diehard, 130, 1),
    (glider, 0, 512),
  )
  start = world_of("B3/S23", pattern, 32)
  expect pair(start, Int.max_value()) == (preperiod, period)
  expect pair(start, preperiod + period) == (preperiod, period)
  expect pair(start, preperiod + period - 1) is none
}

test "a glider is home when it has gone around both ways" {
  expect pair(world_of("B3/S23", glider, 7), 9999) == (0, 4 * 128 * 7)
}

test "an empty grid flashes under a rule with B0" {
  expect pair(world_of("B0/S", ".", 1), 9) == (0, 2)
  expect pair(world_of("B0/S8", ".", 1), 9) == (1, 1)
}

type SmallLimit = Int where 0 <= it <= 40
type TileBits = Int where 1 <= it <= 3

// The picture is made of narrow tiles, so that it often repeats within the limit.
test "the search matches one that keeps every generation" (
  rule: Rule,
  seed: u32,
  height: HeightUpTo3,
  tile_bits: TileBits,
  limit: SmallLimit,
) {
  picture = model.random_picture(seed, height, 1 << tile_bits)
  expected = model.find(rule.birth, rule.survival, picture, limit)
  expect pair(World.new(rule, model.grid_of(picture)), limit)
    == expected.map(cycle => (cycle.preperiod, cycle.lap.size))
}

test "skipping laps ends where taking every step does" (
  rule: Rule,
  seed: u32,
  height: HeightUpTo3,
  tile_bits: TileBits,
  steps: SmallLimit,
) {
  var picture = model.random_picture(seed, height, 1 << tile_bits)
  var world = World.new(rule, model.grid_of(picture))
  _ = fast_forward(edit world, steps)
  for _ in 0..steps { picture = model.next(rule.birth, rule.survival, picture) }
  expect world.grid == model.grid_of(picture)
}
