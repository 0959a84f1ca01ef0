// Counts a rule's runs by how they ended.
import ./cycles { Period }
import ./reports
import ./rules { Rule }
import ./seed_lists { seeds_in }
import ./soups { Seed }
import ./surveys { Finding, Survey }
import ./worlds { Steps }

pub type Outcome = empty | period(Period) | no_repeat

pub spec fn Outcome.describes(self, finding: Finding?) -> Bool {
  match self {
    :empty => finding is some(found) and found.greatest == 0
    :period(period) => finding is some(found) and found.greatest != 0 and found.period == period
    :no_repeat => finding is none
  }
}

pub spec fn Outcome.comes_before(self, other: Outcome) -> Bool {
  match self {
    :empty => other is not :empty
    :period(period) => other is :no_repeat or other is :period(later) and period < later
    :no_repeat => false
  }
}

fn outcome_of(finding: Finding?) -> Outcome {
  claim every outcome: Outcome { outcome.describes(finding) == (outcome == result) }

  found = finding else return :no_repeat
  if found.greatest == 0 { :empty } else { :period(found.period) }
}

// The place of an outcome among a rule's rows.
fn Outcome.rank(self) -> (Int, Int) {
  match self {
    :empty => (0, 0)
    :period(period) => (1, period)
    :no_repeat => (2, 0)
  }
}

// The runs that had one outcome. `preperiod` is their longest, and `seed` the lowest that has it.
// Runs with no repeat all count as having a preperiod of 0, so theirs is the lowest seed.
pub data Group { outcome: Outcome, runs: Int, preperiod: Steps, seed: Seed }

pub spec data Run { seed: Int, finding: Finding? }

pub spec fn Run.preperiod(self) -> Int { @finding?.preperiod else 0 }

pub spec fn runs_of(survey: Survey, rule: Rule, seeds: [Int]) -> [Run] {
  seeds.map(seed => Run { seed, finding: survey.finding(rule, seed) })
}

// Whether the group is right for those of the runs that had its outcome.
pub spec fn Group.sums_up(self, runs: [Run]) -> Bool {
  @runs == runs.count(run => @outcome.describes(run.finding))
    and (any run in runs {
      @outcome.describes(run.finding) and run.preperiod() == @preperiod and run.seed == @seed
    })
    and every run in runs {
      if @outcome.describes(run.finding) {
        run.preperiod() < @preperiod or run.preperiod() == @preperiod and run.seed >= @seed
      }
    }
}

// Makes all of a rule's runs, and returns a group for each outcome that they had, in order.
pub fn tally(survey: Survey, rule: Rule) -> List<Group> {
  spec runs = runs_of(survey, rule, reports.seeds(survey))
  claim every group in result { group.sums_up(runs) }
  claim every run in runs {
    any group in result { group.outcome.describes(run.finding) }
  }

  claim are_in_order(result)

  // No run is lost or counted twice.
  claim result.sum(group => group.runs) == reports.seeds(survey).size

  var groups = Groups()
  spec var done = List<Run>()
  ranges = survey.seeds()
  for at, seeds in ranges {
    // `done` has the run of each earlier seed, once.
    invariant done == runs_of(survey, rule, seeds_in(ranges[..at]))

    spec before = done
    for seed in seeds.first..=seeds.last {
      invariant done == before + runs_of(survey, rule, range_list(seeds.first, seed))

      finding = survey.run(rule, seed)
      prove runs_of(survey, rule, range_list(seeds.first, seed + 1))
        == runs_of(survey, rule, range_list(seeds.first, seed)) + [Run { seed, finding }]
      count_run(edit groups, seed, finding, proof_only(done))
      spec done = done + [Run { seed, finding }]
    }
  }

  prove have_counted(groups, runs)
  in_order(groups)
}

type Groups = Map<Outcome, Group>

spec fn have_counted(groups: Groups, runs: [Run]) -> Bool {
  (every outcome, group in groups { group.outcome == outcome and group.sums_up(runs) })
    and (every run in runs { groups.has(outcome_of(run.finding)) })
    and groups.values().sum(group => group.runs) == runs.size
}

// Seeds may come in any order. `done` is the runs so far, which only the proofs need.
fn count_run(edit groups: Groups, seed: Seed, finding: Finding?, done: ProofOnly<List<Run>>) {
  proved require have_counted(groups, done)
  spec all_runs = done + [Run { seed, finding }]
  claim have_counted(groups, all_runs)

  outcome = outcome_of(finding)
  preperiod = finding?.preperiod else 0
  prove every key, kept in groups {
    if key != outcome { kept.sums_up(all_runs) }
  }

  prove if not groups.has(outcome) { done.count(run => outcome.describes(run.finding)) == 0 }
  edit group = groups.get_or_insert(outcome, Group { outcome, runs: 0, preperiod, seed })
  group.runs += 1
  if preperiod > group.preperiod or preperiod == group.preperiod and seed < group.seed {
    group.preperiod = preperiod
    group.seed = seed
  }

  prove group.sums_up(all_runs)
}

pub spec fn are_in_order(groups: [Group]) -> Bool {
  every i in 0..groups.size, j in 0..i { groups[j].outcome.comes_before(groups[i].outcome) }
}

fn in_order(groups: Groups) -> List<Group> {
  proved require every outcome, group in groups { group.outcome == outcome }
  claim is_permutation(result, groups.values()) and are_in_order(result)

  groups.values().sorted_by(group => group.outcome.rank())
}

pub const heading: Str = "rule\toutcome\truns\tpreperiod\tseed\n"

pub fn row(survey: Survey, rule: Rule, group: Group) -> Text {
  claim result.bytes == reports.tally_row(survey, rule, group)

  fields = match group.outcome {
    :empty => "empty\t{group.runs}\t{group.preperiod}"
    :period(period) => "{period}\t{group.runs}\t{group.preperiod}"
    :no_repeat => "none\t{group.runs}\t-"
  }

  "{rule.canonical()}\t{fields}\t{survey.seed_field(group.seed)}\n"
}
