// Facts about repeats, for the proofs in cycles.stet. They hold because each generation depends
// only on the one before.
part of cycles

// A world that's started again from generation n repeats just when the original does.
proof fn seen_from(rule: Rule, start: [Row], n: Int) {
  require n >= 0
  claim every q: Int {
    repeats(rule, generation(rule, start, n), 0, q) == repeats(rule, start, n, q)
  } by {
    if q >= 1 { worlds.steps_add_up(rule, start, n, q) }
  }
}

proof fn repeat_lasts(rule: Rule, start: [Row], p: Int, q: Int, later: Int) {
  require repeats(rule, start, p, q), later >= p
  claim repeats(rule, start, later, q)
}

// There's only one cycle, so a gap that repeats anywhere repeats at every generation on it.
proof fn repeat_is_shared(rule: Rule, start: [Row], n: Int, lap: Int, p: Int, q: Int) {
  require repeats(rule, start, n, lap), repeats(rule, start, p, q)
  decreases max(p - n, 0)
  claim repeats(rule, start, n, q)

  if n >= p {
    // A repeat holds from its start on.
    repeat_lasts(rule, start, p, q, n)
  } else {
    // Move n forward a lap at a time, until it passes p.
    repeat_lasts(rule, start, n, lap, n + lap)
    repeat_lasts(rule, start, n, lap, n + q)
    repeat_is_shared(rule, start, n + lap, lap, p, q)
  }
}

// No repeat is shorter than the period, and wherever one starts, the period repeats too.
proof fn period_is_shared(rule: Rule, start: [Row], n: Int, period: Int) {
  require has_period(rule, start, n, period)
  claim every p: Int, q: Int {
    if repeats(rule, start, p, q) { q >= period and repeats(rule, start, p, period) }
  } by {
    repeat_is_shared(rule, start, n, period, p, q)
    repeat_is_shared(rule, start, p, q, n, period)
  }
}

proof fn period_lasts(rule: Rule, start: [Row], n: Int, period: Period, later: Int) {
  require has_period(rule, start, n, period), later >= n
  claim has_period(rule, start, later, period)

  prove every q in 1..period { not repeats(rule, start, later, q) } by {
    repeat_is_shared(rule, start, n, period, later, q)
  }
}

proof fn laps_change_nothing(rule: Rule, start: [Row], p: Int, q: Int, steps: Int) {
  require repeats(rule, start, p, q), steps >= 0
  decreases steps
  claim generation(rule, start, p + steps) == generation(rule, start, p + steps % q)

  if steps >= q {
    repeat_lasts(rule, start, p, q, p + steps - q)
    laps_change_nothing(rule, start, p, q, steps - q)
  }
}
