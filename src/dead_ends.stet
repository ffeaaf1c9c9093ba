// Shows that a pair can't be tested, without taking the old generator's word for it, or that an
// earlier case is forbidden whatever values the new settings take.
//
// In the worst case that means trying every case. This takes the same shortcuts as the generator's
// own solver, so that it keeps up on any plan that the generator can work out.
import ./plan { Case, Choice, Combination, Plan }
import ./rules { avoids, cannot_be_tested, is_allowed, is_whole, makes_all, makes_choice }

// Whatever value each setting gets, the case has one of these combinations.
spec fn is_dead_end(plan: Plan, forbidden: [Combination]) -> Bool {
  every case: Case {
    if is_whole(plan, case) { not avoids(case, forbidden) }
  }
}

pub type DeadEnds {
  pub readonly plan: Plan,
  answers: Map<List<Combination>, Bool>,  // For each group so far, whether it's a dead end.
}
  claim every group, answer in @answers {
    if answer { is_dead_end(@plan, group) }
  }

pub fn DeadEnds.new(plan: Plan) -> DeadEnds {
  claim result.plan == plan

  DeadEnds { plan, answers: Map() }
}

// Whether every case that has both values is forbidden. Only a yes is proved to be right.
pub fn DeadEnds.rules_out(edit self, one: Choice, other: Choice) -> Bool {
  claim @plan == old @plan
  claim if result { cannot_be_tested(@plan, one, other) }

  @check(after_choosing(after_choosing(@plan.forbidden, one), other))
}

// Returns an allowed case that makes all of these choices. Only a none is proved to be right.
pub fn DeadEnds.complete(edit self, choices: [Choice]) -> Case? {
  claim @plan == old @plan
  claim if result is none {
    every case: Case {
      if makes_all(case, choices) { not is_allowed(@plan, case) }
    }
  }

  var left = @plan.forbidden
  for choice in choices {
    invariant every case: Case {
      if makes_all(case, choices) and avoids(case, @plan.forbidden) { avoids(case, left) }
    }

    left = after_choosing(left, choice)
  }

  if @check(left) { return none }

  var case = List<Size>()
  for setting in 0..@plan.settings.size {
    if choices.first_where(choice => choice.setting == setting) is some(made) {
      case.push(made.value)
    } else {
      choice = @way_through(left, setting)
      left = after_choosing(left, choice)
      case.push(choice.value)
    }
  }

  case
}

// The setting's first value that doesn't turn these combinations into a dead end.
fn DeadEnds.way_through(edit self, forbidden: [Combination], setting: Size) -> Choice {
  claim @plan == old @plan

  for value in 0..@plan.settings[setting].values.size {
    choice = Choice { setting, value }
    if not @check(after_choosing(forbidden, choice)) { return choice }
  }

  panic("they weren't a dead end before this setting was chosen")
}

fn DeadEnds.check(edit self, forbidden: [Combination]) -> Bool {
  claim @plan == old @plan
  claim if result { is_dead_end(@plan, forbidden) }

  if forbidden.any(combination => combination.is_empty()) { return true }
  for group in independent_groups(@plan, hard_ones(@plan, forbidden)) {
    if @check_group(group) { return true }
  }

  false
}

fn DeadEnds.check_group(edit self, group: List<Combination>) -> Bool {
  claim @plan == old @plan
  claim if result { is_dead_end(@plan, group) }

  if @answers.get(group) is some(known) { return known }

  answer = @check_each_value(group, tightest_setting(@plan, group))
  @answers[group] = answer
  answer
}

fn DeadEnds.check_each_value(edit self, group: [Combination], setting: Size) -> Bool {
  claim @plan == old @plan
  claim if result { is_dead_end(@plan, group) }

  for value in 0..@plan.settings[setting].values.size {
    invariant every case: Case {
      if is_whole(@plan, case) and case[setting] < value { not avoids(case, group) }
    }

    if not @check(after_choosing(group, Choice { setting, value })) { return false }
  }

  true
}

// What's left of the combinations that a case could still have, once it makes this choice.
// An empty one is a combination that it has.
fn after_choosing(forbidden: [Combination], choice: Choice) -> List<Combination> {
  claim every case: Case {
    if makes_choice(case, choice) and avoids(case, forbidden) { avoids(case, result) }
  }

  var left = List<Combination>()
  for combination in forbidden {
    if combination.all(each => each == choice or each.setting != choice.setting) {
      left.push(combination.filter(each => each != choice))
    }
  }

  left
}

// Leaves out the combinations that are easy to avoid. The rest are sorted, so that a group is
// recognized however it was reached.
fn hard_ones(plan: Plan, forbidden: [Combination]) -> List<Combination> {
  claim every combination in result { forbidden.has(combination) }

  tight = tight_settings(plan, forbidden)
  var hard = forbidden.filter(combination => combination.all(each => tight[each.setting]))
  hard.sort()
  hard.dedup()
  hard
}

// Splits the combinations into groups that have no setting in common.
fn independent_groups(plan: Plan, forbidden: [Combination]) -> List<List<Combination>> {
  claim every group in result {
    every combination in group { forbidden.has(combination) }
  }

  labels = group_labels(plan, forbidden)
  forbidden.group_by(combination => labels[combination[0].setting]).values()
}

// Whether the combinations name all of each setting's values. If they don't, it can avoid them all.
fn tight_settings(plan: Plan, forbidden: [Combination]) -> List<Bool> {
  var is_named = plan.settings.map(setting => List.filled(setting.values.size, false))
  for combination in forbidden {
    for choice in combination { is_named[choice.setting][choice.value] = true }
  }

  is_named.map(values => not values.has(false))
}

// Two settings get the same label if a chain of combinations links them.
fn group_labels(plan: Plan, forbidden: [Combination]) -> List<Int> {
  var labels = List.filled_by(plan.settings.size, setting => setting)
  for combination in forbidden {
    kept = labels[combination[0].setting]
    for choice in combination {
      merged = labels[choice.setting]
      if merged == kept { continue }
      for edit label in labels {
        if label == merged { label = kept }
      }
    }
  }

  labels
}

// Of the group's settings, the first that has the fewest values which aren't forbidden alone.
fn tightest_setting(plan: Plan, group: [Combination]) -> Size {
  var values_left = Map<Size, Int>()
  for combination in group {
    for choice in combination {
      edit left =
        values_left.get_or_insert(choice.setting, plan.settings[choice.setting].values.size)
      if combination.size == 1 { left -= 1 }
    }
  }

  tightest = values_left.entry_list().min_by(entry => (entry.value, entry.key))
    else panic("a group has a combination, and that has a choice")
  tightest.key
}
