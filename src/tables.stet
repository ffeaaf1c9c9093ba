// What the tables have to say, cell by cell. report.stet is proved to write just this.
import ./case_number { CaseNumber }
import ./plan { Case, Plan }
import ./suite { Suite }

// The row has the case's number, and then the name of each setting's value.
pub spec fn shows_case(row: [Text], plan: Plan, number: Int, case: [Size]) -> Bool {
  row.size == 1 + case.size
    and row[0] == decimal(number)
    and every setting, value in case { row[1 + setting] == value_name(plan, setting, value) }
}

// There's a row for each two settings and each two of their values, in the plan's order.
pub spec fn pair_rows(suite: Suite) -> [[[u8]]] {
  range_list(0, suite.plan.settings.size).flat_map(first => rows_of_setting(suite, first))
}

pub spec fn rows_of_setting(suite: Suite, first: Int) -> [[[u8]]] {
  range_list(first + 1, suite.plan.settings.size)
    .flat_map(second => rows_of_two(suite, first, second))
}

pub spec fn rows_of_two(suite: Suite, first: Int, second: Int) -> [[[u8]]] {
  range_list(0, value_count(suite.plan, first))
    .flat_map(x => rows_of_value(suite, first, x, second))
}

pub spec fn rows_of_value(suite: Suite, first: Int, x: Int, second: Int) -> [[[u8]]] {
  range_list(0, value_count(suite.plan, second)).map(y => pair_row(suite, first, x, second, y))
}

// The pair is value x of the first setting, with value y of the second.
pub spec fn pair_row(suite: Suite, first: Int, x: Int, second: Int, y: Int) -> [[u8]] {
  plan = suite.plan
  positions = positions_with(suite.listing.cases, first, x, second, y)
  [
    setting_name(plan, first),
    value_name(plan, first, x),
    setting_name(plan, second),
    value_name(plan, second, y),
    if positions.size > 0 {
      case_list(suite.listing.numbers, positions)
    } else {
      reason(plan, first, x, second, y)
    },
  ]
}

pub spec fn positions_with(cases: [Case], first: Int, x: Int, second: Int, y: Int) -> [Int] {
  range_list(0, cases.size).filter(at => has_pair(cases.get(at) else [], first, x, second, y))
}

pub spec fn has_pair(case: [Size], first: Int, x: Int, second: Int, y: Int) -> Bool {
  case.get(first) == x and case.get(second) == y
}

pub spec fn case_list(numbers: [CaseNumber], positions: [Int]) -> [u8] {
  listed = positions.map(at => decimal(numbers.get(at)?.value() else 0)).join(", ")
  if positions.size == 1 { "case " + listed } else { "cases " + listed }
}

// A pair is forbidden outright if some combination is the pair itself, or one of its values alone.
pub spec fn reason(plan: Plan, first: Int, x: Int, second: Int, y: Int) -> [u8] {
  is_outright = any combination in plan.forbidden {
    every choice in combination {
      (choice.setting == first and choice.value == x)
        or (choice.setting == second and choice.value == y)
    }
  }

  if is_outright { "none: forbidden" } else { "none: every case with it is forbidden" }
}

spec fn setting_name(plan: Plan, setting: Int) -> [u8] { plan.settings.get(setting)?.name else "" }

spec fn value_count(plan: Plan, setting: Int) -> Int {
  plan.settings.get(setting)?.values.size else 0
}

spec fn value_name(plan: Plan, setting: Int, value: Int) -> [u8] {
  plan.settings.get(setting)?.values.get(value) else ""
}
