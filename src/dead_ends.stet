// Shows that a pair can't be tested, without taking the old generator's word for it, or that an
// earlier case is forbidden whatever values the new settings take.
//
// In the worst case that means trying every case. This takes the same shortcuts as the generator's
// own solver, so that it keeps up on any plan that the generator can work out.
import ./plan { Case, Choice, Plan }
import ./rule_tables { RuleTable, RuleTables, TableId, are_in, avoids_all, extends }
import ./rules { avoids, cannot_be_tested, is_allowed, is_whole, makes_all }

// Whatever value each setting gets, the case has a combination from one of these tables.
spec fn is_dead_end(plan: Plan, tables: [RuleTable], ids: [TableId]) -> Bool {
  every case: Case {
    if is_whole(plan, case) { not avoids_all(case, tables, ids) }
  }
}

pub type DeadEnds {
  pub readonly plan: Plan,
  tables: RuleTables,
  forbidden: List<TableId>,           // The tables of the plan's own combinations.
  answers: Map<List<TableId>, Bool>,  // For each group so far, whether it's a dead end.
}
  claim are_in(@tables.all, @forbidden)
  claim every case: Case {
    if avoids(case, @plan.forbidden) { avoids_all(case, @tables.all, @forbidden) }
  }

  claim every group, answer in @answers {
    are_in(@tables.all, group) and if answer { is_dead_end(@plan, @tables.all, group) }
  }

pub fn DeadEnds.new(plan: Plan) -> DeadEnds {
  claim result.plan == plan

  var tables = RuleTables.new()
  forbidden = tables.add(plan.forbidden)
  DeadEnds { plan, tables, forbidden, answers: Map() }
}

// Whether every case that has both values is forbidden. Only a yes is proved to be right.
pub fn DeadEnds.rules_out(edit self, one: Choice, other: Choice) -> Bool {
  claim @plan == old @plan
  claim if result { cannot_be_tested(@plan, one, other) }

  after_one = @tables.after_choosing(@forbidden, one)
  after_both = @tables.after_choosing(after_one, other)
  @check(after_both)
}

// Returns an allowed case that makes all of these choices. Only a none is proved to be right.
pub fn DeadEnds.complete(edit self, choices: [Choice]) -> Case? {
  claim @plan == old @plan
  claim if result is none {
    every case: Case {
      if makes_all(case, choices) { not is_allowed(@plan, case) }
    }
  }

  var left = @forbidden
  for choice in choices {
    invariant every case: Case {
      if makes_all(case, choices) and avoids(case, @plan.forbidden) {
        avoids_all(case, @tables.all, left)
      }
    }

    left = @tables.after_choosing(left, choice)
  }

  if @check(left) { return none }

  var case = List<Size>()
  for setting in 0..@plan.settings.size {
    if choices.first_where(choice => choice.setting == setting) is some(made) {
      case.push(made.value)
    } else {
      choice = @way_through(left, setting)
      left = @tables.after_choosing(left, choice)
      case.push(choice.value)
    }
  }

  case
}

// The setting's first value that doesn't turn these combinations into a dead end.
fn DeadEnds.way_through(edit self, forbidden: [TableId], setting: Size) -> Choice {
  proved require are_in(@tables.all, forbidden)
  claim @plan == old @plan and extends(@tables.all, old @tables.all)

  for value in 0..@plan.settings[setting].values.size {
    choice = Choice { setting, value }
    left = @tables.after_choosing(forbidden, choice)
    if not @check(left) { return choice }
  }

  panic("they weren't a dead end before this setting was chosen")
}

fn DeadEnds.check(edit self, forbidden: [TableId]) -> Bool {
  proved require are_in(@tables.all, forbidden)
  claim @plan == old @plan and extends(@tables.all, old @tables.all)
  claim if result { is_dead_end(@plan, @tables.all, forbidden) }

  if forbidden.any(id => @tables.all[id].combinations[0].is_empty()) { return true }

  groups = independent_groups(@plan, @tables.all, hard_ones(@plan, @tables.all, forbidden))
  for group in groups {
    if @check_group(group) { return true }
  }

  false
}

fn DeadEnds.check_group(edit self, group: List<TableId>) -> Bool {
  proved require are_in(@tables.all, group)
  claim @plan == old @plan and extends(@tables.all, old @tables.all)
  claim if result { is_dead_end(@plan, @tables.all, group) }

  if @answers.get(group) is some(known) { return known }

  answer = @check_each_value(group, tightest_setting(@plan, @tables.all, group))
  @answers[group] = answer
  answer
}

fn DeadEnds.check_each_value(edit self, group: [TableId], setting: Size) -> Bool {
  proved require are_in(@tables.all, group)
  claim @plan == old @plan and extends(@tables.all, old @tables.all)
  claim if result { is_dead_end(@plan, @tables.all, group) }

  for value in 0..@plan.settings[setting].values.size {
    invariant every case: Case {
      if is_whole(@plan, case) and case[setting] < value {
        not avoids_all(case, @tables.all, group)
      }
    }

    left = @tables.after_choosing(group, Choice { setting, value })
    if not @check(left) { return false }
  }

  true
}

// Leaves out the tables that are easy to avoid. The rest are sorted, so that a group is recognized
// however it was reached.
fn hard_ones(plan: Plan, tables: [RuleTable], forbidden: [TableId]) -> List<TableId> {
  claim every id in result { forbidden.has(id) }

  tight = tight_settings(plan, tables, forbidden)
  forbidden.filter(id => tables[id].settings.all(setting => tight[setting])).sorted()
}

// Splits the tables into groups that have no setting in common.
fn independent_groups(
  plan: Plan,
  tables: [RuleTable],
  forbidden: [TableId],
) -> List<List<TableId>> {
  claim every group in result {
    every id in group { forbidden.has(id) }
  }

  labels = group_labels(plan, tables, forbidden)
  forbidden.group_by(id => labels[tables[id].settings[0]]).values()
}

// Whether the combinations name all of each setting's values. If they don't, it can avoid them all.
fn tight_settings(plan: Plan, tables: [RuleTable], forbidden: [TableId]) -> List<Bool> {
  var is_named = plan.settings.map(setting => List.filled(setting.values.size, false))
  for id in forbidden {
    for choice in tables[id].choices { is_named[choice.setting][choice.value] = true }
  }

  is_named.map(values => not values.has(false))
}

// Two settings get the same label if a chain of combinations links them.
fn group_labels(plan: Plan, tables: [RuleTable], forbidden: [TableId]) -> List<Int> {
  var labels = List.filled_by(plan.settings.size, setting => setting)
  for id in forbidden {
    kept = labels[tables[id].settings[0]]
    for setting in tables[id].settings {
      merged = labels[setting]
      if merged == kept { continue }
      for edit label in labels {
        if label == merged { label = kept }
      }
    }
  }

  labels
}

// Of the group's settings, the first that has the fewest values which aren't forbidden alone.
fn tightest_setting(plan: Plan, tables: [RuleTable], group: [TableId]) -> Size {
  var values_left = Map<Size, Int>()
  for id in group {
    for setting in tables[id].settings {
      edit left = values_left.get_or_insert(setting, plan.settings[setting].values.size)
      if tables[id].settings.size == 1 { left -= tables[id].combinations.size }
    }
  }

  tightest = values_left.entry_list().min_by(entry => (entry.value, entry.key))
    else panic("a group has a table, and that has a setting")
  tightest.key
}
