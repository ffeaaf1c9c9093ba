// A suite that keeps every promise. Nothing is proved about the Python or the search, so their
// cases are checked here, and the claims say that no Suite can skip the check.
import ./case_number { CaseNumber, are_rising, numbers_after }
import ./coverage
import ./dissolve { SearchOptions }
import ./earlier { EarlierSuite }
import ./keeping
import ./ledger { Ledger }
import ./plan { Case, Plan }
import ./rules

pub type Suite {
  pub readonly plan: Plan,
  pub readonly old_cases: List<Case>,
  pub readonly earlier_count: Size = 0,  // With --keep, how many earlier cases the plan allows.
  pub readonly cases: List<Case>,
  pub readonly numbers: List<CaseNumber>,  // One for each of the cases.
}
  claim @numbers.size == @cases.size and are_rising(@numbers)
  claim rules.all_can_run(@plan, @cases)
  claim rules.none_is_forbidden(@plan, @cases)
  claim rules.keeps_required(@plan, @cases)
  claim rules.keeps_pairs(@plan, @old_cases, @cases)
  claim rules.has_not_grown(@old_cases, @earlier_count, @cases)
  claim rules.tests_allowed_pairs(@plan, @old_cases)
  claim rules.tests_allowed_pairs(@plan, @cases)

// Starts from the old generator's cases, with one of each. Fails if they don't follow the plan.
pub fn Suite.from_old(plan: Plan, old_cases: List<Case>) -> Suite {
  claim if succeeds { result.plan == plan and result.old_cases == old_cases }
  claim if succeeds { result.earlier_count == 0 }

  cases = Set.of(old_cases).into_list()
  if rules.find_breach(plan, old_cases, cases) is some(breach) { fail breach }
  if coverage.misses_a_pair(plan, old_cases) { fail rules.Breach.pair_missed }

  Suite { plan, old_cases, cases, numbers: numbers_after(CaseNumber.zero(), cases.size) }
}

pub fn Suite.shrink(edit self, options: SearchOptions) {
  claim @plan == old @plan and @old_cases == old @old_cases and @earlier_count == old @earlier_count
  claim every at, number in @numbers { number.value() == at + 1 }

  smaller = dissolve.shrink(@plan, @cases, options)
  @replace_cases(smaller, numbers_after(CaseNumber.zero(), smaller.size), @earlier_count)
}

// Rebuilds the suite around the earlier cases, and returns what became of each of them.
pub fn Suite.keep(edit self, earlier: EarlierSuite, options: SearchOptions) -> Ledger {
  claim @plan == old @plan and @old_cases == old @old_cases
  claim result.plan == @plan and result.earlier == earlier
  claim @earlier_count == result.allowed_count()

  // A case that isn't retired is in the suite, under its own number.
  claim every was, fate in result.fates {
    if fate is :kept(case) {
      any at, number in @numbers { number == earlier.cases[was].number and @cases[at] == case }
    }
  }

  // An earlier number never goes to another case, even if its own is retired.
  claim every at, number in @numbers {
    every was, case in earlier.cases {
      if number.value() == case.number.value() { result.fates[was] == :kept(@cases[at]) }
    }
  }

  var ledger = Ledger.new(@plan, earlier)
  added = keeping.fit_to_plan(edit ledger, @cases, options)

  var cases = List<Case>(), numbers = List<CaseNumber>()
  for at, fate in ledger.fates {
    :kept(case) = fate else continue
    cases.push(case)
    numbers.push(earlier.cases[at].number)
  }

  highest = earlier.cases.last()?.number else CaseNumber.zero()
  numbers.append(numbers_after(highest, added.size))
  @replace_cases(cases + added, numbers, ledger.allowed_count())
  ledger
}

fn Suite.replace_cases(
  edit self,
  take cases: List<Case>,
  take numbers: List<CaseNumber>,
  earlier_count: Size,
) {
  proved require numbers.size == cases.size and are_rising(numbers)

  if rules.find_breach(@plan, @old_cases, cases, earlier_count) is some(breach) {
    panic("the search has a bug: {breach.message}")
  }

  (@cases, @numbers, @earlier_count) = (cases, numbers, earlier_count)
}
