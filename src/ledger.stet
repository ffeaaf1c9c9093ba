// What becomes of each earlier case. The claim says that none can be given other values than it
// had, or be retired for a false reason.
import ./case_number { CaseNumber, are_rising, numbers_after }
import ./dead_ends { DeadEnds }
import ./earlier { EarlierCase, EarlierSuite }
import ./listing { Listing }
import ./plan { Case, Choice, Plan, has_distinct_names }
import ./promises { can_run, is_allowed, is_forbidden, makes_all }

pub type Fate = kept(Case) | unknown_value(setting: Size) | forbidden | not_needed(Case)

// For each setting that the earlier case has, this one has the value of the same name.
pub spec fn agrees(plan: Plan, earlier: EarlierCase, case: [Size]) -> Bool {
  case.size == earlier.values.size and every setting, was in earlier.values {
    if was is some(name) {
      plan.settings.get(setting)?.values.get(case[setting]) == name
    }
  }
}

spec fn is_unknown(plan: Plan, earlier: EarlierCase, setting: Int) -> Bool {
  earlier.values.get(setting) is some(some(name))
    and plan.settings.get(setting) is some(known)
    and not known.values.has(name)
}

// Just one reason can be true of a case, so it's also the first that applies.
pub spec fn is_true(plan: Plan, earlier: EarlierCase, fate: Fate) -> Bool {
  match fate {
    :kept(case) | :not_needed(case) => agrees(plan, earlier, case) and is_allowed(plan, case)
    :unknown_value(setting) => is_unknown(plan, earlier, setting)
    :forbidden => (every setting in 0..earlier.values.size {
      not is_unknown(plan, earlier, setting)
    })
      and every case: Case {
        if agrees(plan, earlier, case) { not is_allowed(plan, case) }
      }
  }
}

pub type Ledger {
  pub readonly plan: Plan,
  pub readonly earlier: EarlierSuite,
  pub readonly fates: List<Fate>,
}
  claim @fates.size == @earlier.cases.size
  claim every at, fate in @fates { is_true(@plan, @earlier.cases[at], fate) }

// Retires the cases that the plan no longer allows. The rest get any allowed values for now.
pub fn Ledger.new(plan: Plan, earlier: EarlierSuite) -> Ledger {
  proved require has_distinct_names(plan.settings)
  claim result.plan == plan and result.earlier == earlier

  var dead_ends = DeadEnds.new(plan), fates = List<Fate>()
  for case in earlier.cases { fates.push(first_fate(edit dead_ends, case)) }

  Ledger { plan, earlier, fates }
}

fn first_fate(edit dead_ends: DeadEnds, earlier: EarlierCase) -> Fate {
  proved require has_distinct_names(dead_ends.plan.settings)
  claim dead_ends.plan == old dead_ends.plan
  claim is_true(dead_ends.plan, earlier, result)

  var choices = List<Choice>()
  for setting, was in earlier.values {
    invariant every case: Case {
      if agrees(dead_ends.plan, earlier, case) { makes_all(case, choices) }
    }

    name = was else continue
    value = dead_ends.plan.settings[setting].values.find(name) else return :unknown_value(setting)
    choices.push(Choice { setting, value })
  }

  case = dead_ends.complete(choices) else return :forbidden
  checked(dead_ends.plan, earlier, case)
}

// Gives an earlier case other values for the new settings.
pub fn Ledger.keep_as(edit self, at: Size, case: Case) {
  claim @plan == old @plan and @earlier == old @earlier

  @fates[at] = checked(@plan, @earlier.cases[at], case)
}

pub fn Ledger.retire(edit self, at: Size) {
  claim @plan == old @plan and @earlier == old @earlier

  :kept(case) = copy @fates[at] else panic("a case is only retired once")
  @fates[at] = :not_needed(case)
}

// Nothing is proved about how the new settings' values are chosen, so each case is checked here.
fn checked(plan: Plan, earlier: EarlierCase, case: Case) -> Fate {
  claim is_true(plan, earlier, result)

  if case.size != earlier.values.size or not can_run(plan, case) or is_forbidden(plan, case) {
    panic("an earlier case has become one that isn't allowed")
  }

  for setting, was in earlier.values {
    if was is some(name) and plan.settings[setting].values[case[setting]] != name {
      panic("an earlier case has been changed")
    }
  }

  :kept(case)
}

// How many of the earlier cases the plan still allows.
pub fn Ledger.allowed_count(self) -> Size {
  @fates.count(fate => fate is :kept(_) | :not_needed(_))
}

// A case that isn't retired is among these, under its own number.
pub spec fn has_kept_cases(ledger: Ledger, numbers: [CaseNumber], cases: [Case]) -> Bool {
  numbers.size == cases.size and every was, fate in ledger.fates {
    if fate is :kept(case) {
      any at, number in numbers {
        number == ledger.earlier.cases[was].number and cases[at] == case
      }
    }
  }
}

// An earlier number never goes to another case, even if its own is retired.
pub spec fn reuses_no_number(ledger: Ledger, numbers: [CaseNumber], cases: [Case]) -> Bool {
  numbers.size == cases.size and every at, number in numbers {
    every was, earlier in ledger.earlier.cases {
      if number.value() == earlier.number.value() { ledger.fates[was] == :kept(cases[at]) }
    }
  }
}

// The first `count` numbers are earlier ones, and the rest aren't.
pub spec fn has_earlier_first(ledger: Ledger, numbers: [CaseNumber], count: Int) -> Bool {
  every at, number in numbers {
    (at < count) == any case in ledger.earlier.cases { case.number.value() == number.value() }
  }
}

// Lists the whole suite: the cases that are kept, and then those that are added.
pub fn Ledger.listing_with(self, added: [Case]) -> Listing {
  claim has_kept_cases(self, result.numbers, result.cases)
  claim reuses_no_number(self, result.numbers, result.cases)
  claim has_earlier_first(self, result.numbers, result.fixed_count)
  claim result.fixed_count == result.cases.size - added.size
  claim result.order == range_list(0, result.cases.size)

  earlier = @earlier.cases
  var numbers = List<CaseNumber>(), cases = List<Case>()
  for was, fate in @fates {
    invariant are_rising(numbers) and reuses_no_number(self, numbers, cases)
    invariant every number in numbers {
      was > 0 and number.value() <= earlier[was - 1].number.value()
    }

    invariant every done in 0..was {
      if @fates[done] is :kept(case) {
        any at, number in numbers { number == earlier[done].number and cases[at] == case }
      }
    }

    :kept(case) = fate else continue
    numbers.push(earlier[was].number)
    cases.push(case)
  }

  highest = earlier.last()?.number else CaseNumber.zero()
  fixed_count = cases.size
  Listing.new(cases + added, numbers + numbers_after(highest, added.size), fixed_count)
}
