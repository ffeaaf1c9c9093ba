// A suite that keeps every promise. Nothing is proved about the Python or the search, so their
// cases are checked here, and the claims say that no Suite can skip the check.
import ./case_number { CaseNumber, are_rising, numbers_after }
import ./coverage
import ./dissolve { SearchOptions }
import ./earlier { EarlierSuite }
import ./grouping { is_grouped, never_goes_back }
import ./keeping
import ./ledger { Ledger, has_earlier_first, has_kept_cases, reuses_no_number }
import ./plan { Case, Plan, has_distinct_names }
import ./rules

pub type Suite {
  pub readonly plan: Plan,
  pub readonly old_cases: List<Case>,
  pub readonly earlier_count: Size = 0,  // With --keep, how many earlier cases the plan allows.
  pub readonly cases: List<Case>,
  pub readonly numbers: List<CaseNumber>,  // One for each of the cases.
  pub readonly kept_count: Size = 0,  // This many, at the start, have numbers from an earlier run.
  pub readonly order: List<Size>,  // The positions of the cases, as they're listed down the page.
}
  claim @numbers.size == @cases.size and are_rising(@numbers)
  claim is_permutation(@order, range_list(0, @cases.size))
  claim rules.all_can_run(@plan, @cases)
  claim rules.none_is_forbidden(@plan, @cases)
  claim rules.keeps_required(@plan, @cases)
  claim rules.keeps_pairs(@plan, @old_cases, @cases)
  claim rules.has_not_grown(@old_cases, @earlier_count, @cases)
  claim rules.tests_allowed_pairs(@plan, @old_cases)
  claim rules.tests_allowed_pairs(@plan, @cases)

// Starts from the old generator's cases, with one of each. Fails if they don't follow the plan.
pub fn Suite.from_old(plan: Plan, old_cases: List<Case>) -> Suite {
  claim if succeeds { result.plan == plan and result.old_cases == old_cases }
  claim if succeeds { result.earlier_count == 0 and result.kept_count == 0 }
  claim if succeeds {
    every at, number in result.numbers { number.value() == at + 1 }
  }

  cases = Set.of(old_cases).into_list()
  if rules.find_breach(plan, old_cases, cases) is some(breach) { fail breach }
  if coverage.misses_a_pair(plan, old_cases) { fail rules.Breach.pair_missed }

  numbers = numbers_after(CaseNumber.zero(), cases.size)
  Suite { plan, old_cases, cases, numbers, order: grouping.by_number(cases.size) }
}

pub fn Suite.shrink(edit self, options: SearchOptions) {
  claim @plan == old @plan and @old_cases == old @old_cases and @earlier_count == old @earlier_count
  claim every at, number in @numbers { number.value() == at + 1 }
  claim @order == range_list(0, @cases.size)

  smaller = dissolve.shrink(@plan, @cases, options)
  @replace_cases(smaller, numbers_after(CaseNumber.zero(), smaller.size), @earlier_count)
}

// Rebuilds the suite around the earlier cases, and returns what became of each of them.
pub fn Suite.keep(edit self, earlier: EarlierSuite, options: SearchOptions) -> Ledger {
  proved require has_distinct_names(@plan.settings)
  claim @plan == old @plan and @old_cases == old @old_cases
  claim result.plan == @plan and result.earlier == earlier
  claim @earlier_count == result.allowed_count()
  claim has_kept_cases(result, @numbers, @cases) and reuses_no_number(result, @numbers, @cases)
  claim has_earlier_first(result, @numbers, @kept_count)
  claim @order == range_list(0, @cases.size)

  var ledger = Ledger.new(@plan, earlier)
  added = keeping.fit_to_plan(edit ledger, @cases, options)
  (numbers, cases) = ledger.number_with(added)
  @replace_cases(cases, numbers, ledger.allowed_count())
  @kept_count = cases.size - added.size
  ledger
}

// Lists the cases by their values of one setting. The new numbers are dealt out again, down the
// page. Testers have logged bugs against the earlier ones, so those stay with their cases.
pub fn Suite.group_by(edit self, setting: Size) {
  claim identical(self, Suite { ..old self, cases: @cases, order: @order })
  claim is_permutation(@cases, old @cases)
  claim every at, case in old @cases {
    if at < @kept_count { @cases.get(at) == case }
  }

  claim is_grouped(@plan, setting, @cases, @order) and never_goes_back(setting, @cases, @order)
  claim if @kept_count == 0 { @order == range_list(0, @cases.size) }

  @cases = @cases[..@kept_count] + grouping.sorted(@plan, setting, @cases[@kept_count..])
  @order = if @kept_count == 0 {
    grouping.by_number(@cases.size)  // They've all just been sorted.
  } else {
    grouping.order(@plan, setting, @cases)
  }
}

fn Suite.replace_cases(
  edit self,
  take cases: List<Case>,
  take numbers: List<CaseNumber>,
  earlier_count: Size,
) {
  proved require numbers.size == cases.size and are_rising(numbers)

  if rules.find_breach(@plan, @old_cases, cases, earlier_count) is some(breach) {
    panic("the search has a bug: {breach.message}")
  }

  @order = grouping.by_number(cases.size)
  (@cases, @numbers, @earlier_count) = (cases, numbers, earlier_count)
}
