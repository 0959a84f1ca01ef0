// Counts a rule's runs by how they ended.
import ./cycles { Period }
import ./rules { Rule }
import ./soups { Seed }
import ./surveys { Finding, Survey }
import ./worlds { Steps }

pub type Outcome = empty | period(Period) | no_repeat

fn outcome_of(finding: Finding?) -> Outcome {
  found = finding else return :no_repeat
  if found.greatest == 0 { :empty } else { :period(found.period) }
}

// The place of an outcome among a rule's rows.
fn Outcome.rank(self) -> (Int, Int) {
  match self {
    :empty => (0, 0)
    :period(period) => (1, period)
    :no_repeat => (2, 0)
  }
}

// The runs that had one outcome. `preperiod` is their longest, and `seed` the lowest that has it.
// Runs with no repeat all count as having a preperiod of 0, so theirs is the lowest seed.
pub data Group { outcome: Outcome, runs: Int, preperiod: Steps, seed: Seed }

// Makes all of a rule's runs, and returns a group for each outcome that they had, in order.
pub fn tally(survey: Survey, rule: Rule) -> List<Group> {
  var groups = Map<Outcome, Group>()
  seeds = survey.seeds()
  for seed in seeds.first..=seeds.last {
    finding = survey.run(rule, seed)
    outcome = outcome_of(finding)
    preperiod = finding?.preperiod else 0
    edit group = groups.get_or_insert(outcome, Group { outcome, runs: 0, preperiod, seed })
    group.runs += 1
    if preperiod > group.preperiod {
      group.preperiod = preperiod
      group.seed = seed
    }
  }

  groups.values().sorted_by(group => group.outcome.rank())
}

pub const heading: Str = "rule\toutcome\truns\tpreperiod\tseed\n"

pub fn row(survey: Survey, rule: Rule, group: Group) -> Text {
  fields = match group.outcome {
    :empty => "empty\t{group.runs}\t{group.preperiod}"
    :period(period) => "{period}\t{group.runs}\t{group.preperiod}"
    :no_repeat => "none\t{group.runs}\t-"
  }

  "{rule.canonical()}\t{fields}\t{survey.seed_field(group.seed)}\n"
}
