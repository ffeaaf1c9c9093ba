// What the tables have to say, cell by cell. report.stet is proved to write just this.
import ./plan { Case, Plan }

// The row has the case's number, and then the name of each setting's value.
pub spec fn shows_case(row: [Text], plan: Plan, number: Int, case: [Size]) -> Bool {
  row.size == 1 + case.size
    and row[0] == signed_decimal(number)
    and every setting, value in case { row[1 + setting] == value_name(plan, setting, value) }
}

// There's a row for each two settings and each two of their values, in the plan's order.
pub spec fn pair_rows(plan: Plan, cases: [Case]) -> [[[u8]]] {
  range_list(0, plan.settings.size).flat_map(first => rows_of_setting(plan, cases, first))
}

pub spec fn rows_of_setting(plan: Plan, cases: [Case], first: Int) -> [[[u8]]] {
  range_list(first + 1, plan.settings.size)
    .flat_map(second => rows_of_two(plan, cases, first, second))
}

pub spec fn rows_of_two(plan: Plan, cases: [Case], first: Int, second: Int) -> [[[u8]]] {
  range_list(0, value_count(plan, first))
    .flat_map(x => rows_of_value(plan, cases, first, x, second))
}

pub spec fn rows_of_value(plan: Plan, cases: [Case], first: Int, x: Int, second: Int) -> [[[u8]]] {
  range_list(0, value_count(plan, second)).map(y => pair_row(plan, cases, first, x, second, y))
}

// The pair is value x of the first setting, with value y of the second.
pub spec fn pair_row(plan: Plan, cases: [Case], first: Int, x: Int, second: Int, y: Int) -> [[u8]] {
  positions = positions_with(cases, first, x, second, y)
  [
    setting_name(plan, first),
    value_name(plan, first, x),
    setting_name(plan, second),
    value_name(plan, second, y),
    if positions.size > 0 { case_list(positions) } else { reason(plan, first, x, second, y) },
  ]
}

pub spec fn positions_with(cases: [Case], first: Int, x: Int, second: Int, y: Int) -> [Int] {
  range_list(0, cases.size).filter(at => has_pair(cases.get(at) else [], first, x, second, y))
}

pub spec fn has_pair(case: [Size], first: Int, x: Int, second: Int, y: Int) -> Bool {
  case.get(first) == x and case.get(second) == y
}

pub spec fn case_list(positions: [Int]) -> [u8] {
  numbers = positions.map(at => signed_decimal(at + 1)).join(", ")
  if positions.size == 1 { "case " + numbers } else { "cases " + numbers }
}

// A pair is forbidden outright if some combination is the pair itself, or one of its values alone.
pub spec fn reason(plan: Plan, first: Int, x: Int, second: Int, y: Int) -> [u8] {
  is_outright = any combination in plan.forbidden {
    every choice in combination {
      (choice.setting == first and choice.value == x)
        or (choice.setting == second and choice.value == y)
    }
  }

  if is_outright { "none: forbidden" } else { "none: every case with it is forbidden" }
}

spec fn setting_name(plan: Plan, setting: Int) -> [u8] { plan.settings.get(setting)?.name else "" }

spec fn value_count(plan: Plan, setting: Int) -> Int {
  plan.settings.get(setting)?.values.size else 0
}

spec fn value_name(plan: Plan, setting: Int, value: Int) -> [u8] {
  plan.settings.get(setting)?.values.get(value) else ""
}
