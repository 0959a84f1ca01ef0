// Finds when a world repeats, by Brent's method. It compares whole grids, and keeps only a few of
// them however long it runs.
part proofs/cycles

import ./rows { Row }
import ./rules { Rule }
import ./worlds { Steps, World, generation }

pub type Period = Int where it >= 1

// `entry` is the world at generation `preperiod`, the first one that's on the cycle.
pub data Cycle { preperiod: Steps, period: Period, entry: World }

// Whether generation p equals generation p + q.
pub spec fn repeats(rule: Rule, start: [Row], p: Int, q: Int) -> Bool {
  p >= 0 and q >= 1 and generation(rule, start, p) == generation(rule, start, p + q)
}

// Whether generation n is on a cycle, and first comes back after `period` steps.
pub spec fn has_period(rule: Rule, start: [Row], n: Int, period: Int) -> Bool {
  repeats(rule, start, n, period) and every q in 1..period { not repeats(rule, start, n, q) }
}

// Returns the cycle, or none if generations 0 to `limit` are all different.
pub fn find(start: World, limit: Steps) -> Cycle? {
  spec rule = start.rule
  claim if result is some(cycle) {
    repeats(rule, start.grid, cycle.preperiod, cycle.period)
      and cycle.preperiod + cycle.period <= limit
  }

  claim if result is some(cycle) {
    every p: Int, q: Int {
      if repeats(rule, start.grid, p, q) { p >= cycle.preperiod and q >= cycle.period }
    }
  }

  claim if result is some(cycle) {
    cycle.entry.rule == rule and cycle.entry.grid == start.after(cycle.preperiod)
  }

  claim if result is none {
    every p: Int, q: Int {
      if repeats(rule, start.grid, p, q) { p + q > limit }
    }
  }

  claim terminates

  period = try find_period(start, limit)

  // Two worlds that are a period apart first match where the cycle begins.
  var behind = copy start, ahead = copy start
  ahead.advance(period)
  proof period_is_shared(rule, start.grid, limit, period)
  for preperiod in 0..limit - period + 1 {
    invariant behind.rule == rule and behind.grid == start.after(preperiod)
    invariant ahead.rule == rule and ahead.grid == start.after(preperiod + period)

    // This is why the preperiod is the smallest.
    invariant every p in 0..preperiod { not repeats(rule, start.grid, p, period) }

    if behind.grid == ahead.grid { return Cycle { preperiod, period, entry: behind } }
    behind.step()
    ahead.step()
  }

  none
}

// Returns the period, or none if no cycle closes within `limit` steps. It may find one that's
// later.
fn find_period(start: World, limit: Steps) -> Period? {
  spec rule = start.rule
  claim if result is some(period) { has_period(rule, start.grid, limit, period) }
  claim if result is none {
    every p: Int, q: Int {
      if repeats(rule, start.grid, p, q) { p + q > limit }
    }
  }

  var world = copy start
  if fast_forward(edit world, limit) is some(period) { return period }

  // The doubling can miss a cycle that closes just before the limit. But then the world is on that
  // cycle by now, so one more look settles it.
  proof seen_from(rule, start.grid, limit)
  prove every p: Int, q: Int {
    if repeats(rule, start.grid, p, q) and p <= limit { repeats(rule, start.grid, limit, q) }
  } by {
    repeat_lasts(rule, start.grid, p, q, limit)
  }

  run_until_return(edit world, limit)
}

// Takes the world forward by `steps`. If it meets a cycle on the way, it skips the remaining laps
// and returns the period.
pub fn fast_forward(edit world: World, steps: Steps) -> Period? {
  spec rule = old world.rule
  spec start = old world.grid
  claim world.rule == rule and world.grid == generation(rule, start, steps)
  claim if result is some(period) { has_period(rule, start, steps, period) }

  var done = 0
  while done < steps {
    invariant 0 <= done <= steps
      and world.rule == rule
      and world.grid == generation(rule, start, done)

    // Each stretch is twice as long as the last, so one soon starts on the cycle and covers a lap.
    stretch = min(done + 1, steps - done)
    proof seen_from(rule, start, done)
    if run_until_return(edit world, stretch) is some(period) {
      world.advance((steps - done) % period)
      proof {
        worlds.steps_add_up(rule, start, done, (steps - done) % period)
        laps_change_nothing(rule, start, done, period, steps - done)
        period_lasts(rule, start, done, period, steps)
      }

      return period
    }

    proof worlds.steps_add_up(rule, start, done, stretch)
    done += stretch
  }

  none
}

// Steps until the grid is as it was, and returns how long that took. It gives up after `limit`
// steps.
fn run_until_return(edit world: World, limit: Steps) -> Period? {
  spec rule = old world.rule
  spec start = old world.grid
  claim world.rule == rule
  claim if result is some(period) { has_period(rule, start, 0, period) and world.grid == start }
  claim if result is none {
    world.grid == generation(rule, start, limit)
      and every q in 1..=limit { not repeats(rule, start, 0, q) }
  }

  mark = copy world.grid
  for done in 0..limit {
    invariant world.rule == rule and world.grid == generation(rule, start, done)

    world.step()
    if world.grid == mark { return done + 1 }
  }

  none
}
