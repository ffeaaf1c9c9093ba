// A suite that keeps every promise. Nothing is proved about the Python or the search, so their
// cases are checked here, and the claims say that no Suite can skip the check.
import ./case_number { CaseNumber, are_rising, numbers_after }
import ./coverage
import ./dissolve { SearchOptions }
import ./plan { Case, Plan }
import ./rules

pub type Suite {
  pub readonly plan: Plan,
  pub readonly old_cases: List<Case>,
  pub readonly cases: List<Case>,
  pub readonly numbers: List<CaseNumber>,  // One for each of the cases.
}
  claim @numbers.size == @cases.size and are_rising(@numbers)
  claim rules.all_can_run(@plan, @cases)
  claim rules.none_is_forbidden(@plan, @cases)
  claim rules.keeps_required(@plan, @cases)
  claim rules.keeps_pairs(@plan, @old_cases, @cases)
  claim rules.has_not_grown(@old_cases, @cases)
  claim rules.tests_allowed_pairs(@plan, @old_cases)
  claim rules.tests_allowed_pairs(@plan, @cases)

// Starts from the old generator's cases, with one of each. Fails if they don't follow the plan.
pub fn Suite.from_old(plan: Plan, old_cases: List<Case>) -> Suite {
  claim if succeeds { result.plan == plan and result.old_cases == old_cases }

  cases = Set.of(old_cases).into_list()
  if rules.find_breach(plan, old_cases, cases) is some(breach) { fail breach }
  if coverage.misses_a_pair(plan, old_cases) { fail rules.Breach.pair_missed }

  Suite { plan, old_cases, cases, numbers: numbers_after(CaseNumber.zero(), cases.size) }
}

pub fn Suite.shrink(edit self, options: SearchOptions) {
  claim @plan == old @plan and @old_cases == old @old_cases
  claim every at, number in @numbers { number.value() == at + 1 }

  smaller = dissolve.shrink(@plan, @cases, options)
  if rules.find_breach(@plan, @old_cases, smaller) is some(breach) {
    panic("the search has a bug: {breach.message}")
  }

  @numbers = numbers_after(CaseNumber.zero(), smaller.size)
  @cases = smaller
}
