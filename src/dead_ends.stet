// Shows that a pair can't be tested, without taking the old generator's word for it, or that an
// earlier case is forbidden whatever values the new settings take.
//
// In the worst case that means trying every case. This takes the same shortcuts as the generator's
// own solver, so that it keeps up on any plan that the generator can work out.
import ./forbidden_sets { ForbiddenSet, ForbiddenSets, SetId, are_in, avoids_all, extends }
import ./plan { Case, Choice, Plan }
import ./promises { avoids, cannot_be_tested, is_allowed, is_whole, makes_all }

// Whatever value each setting gets, the case has a combination from one of these sets.
spec fn is_dead_end(plan: Plan, sets: [ForbiddenSet], ids: [SetId]) -> Bool {
  every case: Case {
    if is_whole(plan, case) { not avoids_all(case, sets, ids) }
  }
}

pub type DeadEnds {
  pub readonly plan: Plan,
  sets: ForbiddenSets,
  plan_ids: List<SetId>,            // The sets of the plan's own combinations.
  answers: Map<List<SetId>, Bool>,  // For each group so far, whether it's a dead end.
}
  claim are_in(@sets.all, @plan_ids)
  claim every case: Case {
    if avoids(case, @plan.forbidden) { avoids_all(case, @sets.all, @plan_ids) }
  }

  claim every group, answer in @answers {
    are_in(@sets.all, group) and if answer { is_dead_end(@plan, @sets.all, group) }
  }

pub fn DeadEnds.new(plan: Plan) -> DeadEnds {
  claim result.plan == plan

  var sets = ForbiddenSets.new()
  plan_ids = sets.add(plan.forbidden)
  DeadEnds { plan, sets, plan_ids, answers: Map() }
}

// Whether every case that has both values is forbidden. Only a yes is proved to be right.
pub fn DeadEnds.rules_out(edit self, one: Choice, other: Choice) -> Bool {
  claim @plan == old @plan
  claim if result { cannot_be_tested(@plan, one, other) }

  after_one = @sets.after_choosing(@plan_ids, one)
  after_both = @sets.after_choosing(after_one, other)
  @check(after_both)
}

// Returns an allowed case that makes all of these choices. Only a none is proved to be right.
pub fn DeadEnds.complete(edit self, choices: [Choice]) -> Case? {
  claim @plan == old @plan
  claim if result is none {
    every case: Case {
      if makes_all(case, choices) { not is_allowed(@plan, case) }
    }
  }

  var left = @plan_ids
  for choice in choices {
    invariant every case: Case {
      if makes_all(case, choices) and avoids(case, @plan.forbidden) {
        avoids_all(case, @sets.all, left)
      }
    }

    left = @sets.after_choosing(left, choice)
  }

  if @check(left) { return none }

  var case = List<Size>()
  for setting in 0..@plan.settings.size {
    if choices.first_where(choice => choice.setting == setting) is some(made) {
      case.push(made.value)
    } else {
      choice = @way_through(left, setting)
      left = @sets.after_choosing(left, choice)
      case.push(choice.value)
    }
  }

  case
}

// The setting's first value that doesn't turn the sets with these ids into a dead end.
fn DeadEnds.way_through(edit self, ids: [SetId], setting: Size) -> Choice {
  proved require are_in(@sets.all, ids)
  claim @plan == old @plan and extends(@sets.all, old @sets.all)

  for value in 0..@plan.settings[setting].values.size {
    choice = Choice { setting, value }
    left = @sets.after_choosing(ids, choice)
    if not @check(left) { return choice }
  }

  panic("they weren't a dead end before this setting was chosen")
}

// Whether the sets with these ids are a dead end.
fn DeadEnds.check(edit self, ids: [SetId]) -> Bool {
  proved require are_in(@sets.all, ids)
  claim @plan == old @plan and extends(@sets.all, old @sets.all)
  claim if result { is_dead_end(@plan, @sets.all, ids) }

  if ids.any(id => @sets.all[id].is_fully_chosen()) { return true }

  groups = independent_groups(@plan, @sets.all, hard_ones(@plan, @sets.all, ids))
  for group in groups {
    if @check_group(group) { return true }
  }

  false
}

fn DeadEnds.check_group(edit self, group: List<SetId>) -> Bool {
  proved require are_in(@sets.all, group)
  claim @plan == old @plan and extends(@sets.all, old @sets.all)
  claim if result { is_dead_end(@plan, @sets.all, group) }

  if @answers.get(group) is some(known) { return known }

  answer = @check_each_value(group, tightest_setting(@plan, @sets.all, group))
  @answers[group] = answer
  answer
}

fn DeadEnds.check_each_value(edit self, group: [SetId], setting: Size) -> Bool {
  proved require are_in(@sets.all, group)
  claim @plan == old @plan and extends(@sets.all, old @sets.all)
  claim if result { is_dead_end(@plan, @sets.all, group) }

  for value in 0..@plan.settings[setting].values.size {
    invariant every case: Case {
      if is_whole(@plan, case) and case[setting] < value { not avoids_all(case, @sets.all, group) }
    }

    left = @sets.after_choosing(group, Choice { setting, value })
    if not @check(left) { return false }
  }

  true
}

// Leaves out the sets that are easy to avoid. The rest are sorted, so that a group is recognized
// however it was reached.
fn hard_ones(plan: Plan, sets: [ForbiddenSet], ids: [SetId]) -> List<SetId> {
  claim every id in result { ids.has(id) }

  tight = tight_settings(plan, sets, ids)
  ids.filter(id => sets[id].settings.all(setting => tight[setting])).sorted()
}

// Splits the sets into groups that have no setting in common.
fn independent_groups(plan: Plan, sets: [ForbiddenSet], ids: [SetId]) -> List<List<SetId>> {
  claim every group in result {
    every id in group { ids.has(id) }
  }

  labels = group_labels(plan, sets, ids)
  ids.group_by(id => labels[sets[id].settings[0]]).values()
}

// Whether the combinations name all of each setting's values. If they don't, it can avoid them all.
fn tight_settings(plan: Plan, sets: [ForbiddenSet], ids: [SetId]) -> List<Bool> {
  var is_named = plan.settings.map(setting => List.filled(setting.values.size, false))
  for id in ids {
    for choice in sets[id].choices { is_named[choice.setting][choice.value] = true }
  }

  is_named.map(values => not values.has(false))
}

// Two settings get the same label if a chain of combinations links them.
fn group_labels(plan: Plan, sets: [ForbiddenSet], ids: [SetId]) -> List<Int> {
  var labels = List.filled_by(plan.settings.size, setting => setting)
  for id in ids {
    kept = labels[sets[id].settings[0]]
    for setting in sets[id].settings {
      merged = labels[setting]
      if merged == kept { continue }
      for edit label in labels {
        if label == merged { label = kept }
      }
    }
  }

  labels
}

// Of the group's settings, the first that has the fewest values which aren't forbidden alone.
fn tightest_setting(plan: Plan, sets: [ForbiddenSet], group: [SetId]) -> Size {
  var values_left = Map<Size, Int>()
  for id in group {
    for setting in sets[id].settings {
      edit left = values_left.get_or_insert(setting, plan.settings[setting].values.size)
      if sets[id].settings.size == 1 { left -= sets[id].combinations.size }
    }
  }

  tightest = values_left.entry_list().min_by(entry => (entry.value, entry.key))
    else panic("a group has a set, and that has a setting")
  tightest.key
}
