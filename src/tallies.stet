// Counts a rule's runs by how they ended.
import ./cycles { Period }
import ./reports
import ./rules { Rule }
import ./seed_lists { seeds_in }
import ./soups { Seed }
import ./surveys { Batch, Finding, Run, Survey, soup_runs }
import ./worlds { Steps }

pub type Outcome = empty | period(Period) | no_repeat

pub spec fn Outcome.describes(self, finding: Finding?) -> Bool {
  match self {
    :empty => finding is some(found) and found.greatest == 0
    :period(period) => finding is some(found) and found.greatest != 0 and found.period == period
    :no_repeat => finding is none
  }
}

pub spec fn Outcome.comes_before(self, other: Outcome) -> Bool {
  match self {
    :empty => other is not :empty
    :period(period) => other is :no_repeat or other is :period(later) and period < later
    :no_repeat => false
  }
}

fn outcome_of(finding: Finding?) -> Outcome {
  claim every outcome: Outcome { outcome.describes(finding) == (outcome == result) }

  found = finding else return :no_repeat
  if found.greatest == 0 { :empty } else { :period(found.period) }
}

// The place of an outcome among a rule's rows.
fn Outcome.rank(self) -> (Int, Int) {
  match self {
    :empty => (0, 0)
    :period(period) => (1, period)
    :no_repeat => (2, 0)
  }
}

// The runs that had one outcome. `preperiod` is their longest, and `seed` the lowest that has it.
// Runs with no repeat all count as having a preperiod of 0, so theirs is the lowest seed.
// A pattern's group has no seed.
pub data Group { outcome: Outcome, runs: Int, preperiod: Steps, seed: Seed? }

pub spec fn preperiod_of(run: Run) -> Int { run.finding?.preperiod else 0 }

pub spec fn has_lower_seed(run: Run, group: Group) -> Bool {
  run.seed is some(seed) and group.seed is some(lowest) and seed < lowest
}

// Whether the group is right for those of the runs that had its outcome.
pub spec fn Group.sums_up(self, runs: [Run]) -> Bool {
  @runs == runs.count(run => @outcome.describes(run.finding))
    and (any run in runs {
      @outcome.describes(run.finding) and preperiod_of(run) == @preperiod and run.seed == @seed
    })
    and every run in runs {
      if @outcome.describes(run.finding) {
        preperiod_of(run) < @preperiod
          or preperiod_of(run) == @preperiod and not has_lower_seed(run, self)
      }
    }
}

// Makes all of a rule's runs, and returns a group for each outcome that they had, in order.
pub fn tally(survey: Survey, rule: Rule) -> List<Group> {
  spec runs = survey.runs(rule)
  claim every group in result { group.sums_up(runs) }
  claim every run in runs {
    any group in result { group.outcome.describes(run.finding) }
  }

  claim are_in_order(result)

  // No run is lost or counted twice.
  claim result.sum(group => group.runs) == runs.size

  var groups = Groups()
  match survey.starts {
    :pattern(grid) =>
      count_run(edit groups, surveys.run_pattern(rule, grid, survey.limit), proof_only([]))
    :soups(batch) => count_soups(edit groups, rule, batch, survey.limit)
  }

  prove have_counted(groups, runs)
  in_order(groups)
}

type Groups = Map<Outcome, Group>

spec fn have_counted(groups: Groups, runs: [Run]) -> Bool {
  (every outcome, group in groups { group.outcome == outcome and group.sums_up(runs) })
    and (every run in runs { groups.has(outcome_of(run.finding)) })
    and groups.values().sum(group => group.runs) == runs.size
}

fn count_soups(edit groups: Groups, rule: Rule, batch: Batch, limit: Steps) {
  proved require groups.is_empty()
  claim have_counted(groups, soup_runs(rule, batch, seeds_in(batch.ranges), limit))

  spec var done = List<Run>()
  for at, range in batch.ranges {
    // `done` has the run of each earlier seed, once.
    invariant done == soup_runs(rule, batch, seeds_in(batch.ranges[..at]), limit)

    spec before = done
    for seed in range.first..=range.last {
      invariant done == before + soup_runs(rule, batch, range_list(range.first, seed), limit)

      run = surveys.run_soup(rule, batch, seed, limit)
      count_run(edit groups, run, proof_only(done))
      spec done = done + [run]
    }
  }
}

// Seeds may come in any order. `done` is the runs so far, which only the proofs need.
fn count_run(edit groups: Groups, run: Run, done: ProofOnly<List<Run>>) {
  proved require have_counted(groups, done)
  spec all_runs = done + [run]
  claim have_counted(groups, all_runs)

  outcome = outcome_of(run.finding)
  preperiod = run.finding?.preperiod else 0
  prove every key, kept in groups {
    if key != outcome { kept.sums_up(all_runs) }
  }

  prove if not groups.has(outcome) { done.count(other => outcome.describes(other.finding)) == 0 }
  edit group = groups.get_or_insert(outcome, Group { outcome, runs: 0, preperiod, seed: run.seed })
  group.runs += 1
  is_lower = run.seed is some(seed) and group.seed is some(lowest) and seed < lowest
  if preperiod > group.preperiod or preperiod == group.preperiod and is_lower {
    group.preperiod = preperiod
    group.seed = run.seed
  }

  prove group.sums_up(all_runs)
}

pub spec fn are_in_order(groups: [Group]) -> Bool {
  every i in 0..groups.size, j in 0..i { groups[j].outcome.comes_before(groups[i].outcome) }
}

fn in_order(groups: Groups) -> List<Group> {
  proved require every outcome, group in groups { group.outcome == outcome }
  claim is_permutation(result, groups.values()) and are_in_order(result)

  groups.values().sorted_by(group => group.outcome.rank())
}

pub const heading: Str = "rule\toutcome\truns\tpreperiod\tseed\n"

pub fn row(rule: Rule, group: Group) -> Text {
  claim result.bytes == reports.tally_row(rule, group)

  fields = match group.outcome {
    :empty => "empty\t{group.runs}\t{group.preperiod}"
    :period(period) => "{period}\t{group.runs}\t{group.preperiod}"
    :no_repeat => "none\t{group.runs}\t-"
  }

  "{rule.canonical()}\t{fields}\t{surveys.seed_field(group.seed)}\n"
}
