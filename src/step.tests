import ./model
import ./samples { HeightUpTo12 }

fn stepped(rule: Rule, picture: model.Picture) -> List<Row> {
  var next = List.filled(picture.size, u128.max_value)
  evolve(rule, model.grid_of(picture), edit next)
  next
}

test "a step matches the cell-by-cell model" (rule: Rule, seed: u32, height: HeightUpTo12) {
  picture = model.random_picture(seed, height, 128)
  expect stepped(rule, picture) == model.grid_of(model.next(rule.birth, rule.survival, picture))
}

test "a blinker turns on the corner where all four edges meet" {
  blank = ".".repeat(128)
  across = "OO" + ".".repeat(125) + "O"
  upright = "O" + ".".repeat(127)
  expect stepped(rules.parse("B3/S23"), [across, blank, blank, blank, blank])
    == model.grid_of([upright, upright, blank, blank, upright])
}

test "on a grid of one row, a cell is its own neighbor above and below" {
  expect stepped(rules.parse("B3/S2"), [".O" + ".".repeat(126)])
    == model.grid_of(["OOO" + ".".repeat(125)])
}
