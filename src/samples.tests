// Plans for the other tests.
import ./plan { Case, Choice, Combination, Plan, Setting }

// A plan with nothing forbidden or required, whose settings have these numbers of values.
pub fn plan_of(value_counts: [Size]) -> Plan {
  settings = List.filled_by(value_counts.size, at => Setting {
    name: "s{at}",
    values: List.filled_by(value_counts[at], value => "v{value}"),
  })

  Plan { settings, forbidden: [], required: [] }
}

pub fn forbid(choices: [(Size, Size)]) -> Combination {
  choices.map(((setting, value)) => Choice { setting, value })
}

pub fn every_case(counts: [Size]) -> List<Case> {
  var cases: List<Case> = [[]]
  for count in counts {
    cases = cases.flat_map(case => List.filled_by(count, value => case + [Size(value)]))
  }

  cases
}
