// Inputs that the tests of several modules share.

// The same glider, as a picture and as RLE.
pub const glider: Str = ".O.\n..O\nOOO"
pub const glider_rle: Str = "bo$2bo$3o!"

pub type HeightUpTo3 = Int where 1 <= it <= 3
pub type HeightUpTo8 = Int where 1 <= it <= 8
pub type HeightUpTo9 = Int where 1 <= it <= 9
pub type HeightUpTo12 = Int where 1 <= it <= 12

pub type FewSteps = Int where 0 <= it <= 12
pub type LowSeed = Int where 0 <= it <= 9
