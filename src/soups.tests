import ./model

test "the generator gives SplitMix64's published outputs for the seed 1234567" {
  expect [u64(1), 2, 3].map(n => mix(1_234_567 +% n *% gamma))
    == [6_457_827_717_110_365_317, 3_203_168_211_198_807_973, 9_817_491_932_198_370_423]
}

type FewRows = Int where 1 <= it <= 20

test "a soup matches one that draws its cells in turn" (
  seed: Seed,
  width: Width,
  height: FewRows,
  density: Density,
) {
  soup = Soup { seed, size: Dimensions { width, height }, density }
  expect List.filled_by(height, y => soup.line(y)) == model.soup(seed, width, height, density)
}

test "density 0 has no live cells, and density 100 no dead ones" (seed: Seed, y: Size) {
  size = Dimensions { width: 128, height: Int.max_value() }
  expect Soup { seed, size, density: 0 }.line(y) == ".".repeat(128)
  expect Soup { seed, size, density: 100 }.line(y) == "O".repeat(128)
}

test "a size reads back from its text" (size: Dimensions) {
  expect Dimensions.read("{size}") == size
}

test "any other size is refused" {
  text = each("", "5", "5x", "x5", "0x5", "129x5", "5x0", "5x-1", "5X5", "5x5x5", "5 x 5")
  expect Dimensions.read(text) is none
}
