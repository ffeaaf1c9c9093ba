// The tables that testers read. Each begins with a row of headings.
import ./pair_index { cases_by_pair }
import ./plan { Choice, Plan }
import ./suite { Suite }

pub type Table = List<List<Text>>

// Both tables number the cases in this way.
fn case_number(at: Size) -> Text { "{at + 1}" }

// The row has the case's number, and then the name of each setting's value.
spec fn shows_case(row: [Text], plan: Plan, number: Int, case: [Size]) -> Bool {
  row.size == 1 + case.size
    and row[0] == signed_decimal(number)
    and every setting, value in case { row[1 + setting] == value_name(plan, setting, value) }
}

spec fn value_name(plan: Plan, setting: Int, value: Int) -> [u8] {
  plan.settings.get(setting)?.values.get(value) else ""
}

pub fn suite_table(suite: Suite) -> Table {
  claim result.size == 1 + suite.cases.size
  claim result[0] == ["case"] + suite.plan.settings.map(setting => setting.name)
  claim every at, case in suite.cases { shows_case(result[1 + at], suite.plan, at + 1, case) }

  var headings: List<Text> = ["case"]
  for setting in suite.plan.settings { headings.push(setting.name) }

  var rows: Table = [headings]
  for at, case in suite.cases {
    var row: List<Text> = [case_number(at)]
    for setting, value in case { row.push(suite.plan.settings[setting].values[value]) }
    rows.push(row)
  }

  rows
}

// Has a row for every pair, even one that can't be tested, so that no gap goes unnoticed.
pub fn pair_table(suite: Suite) -> Table {
  var rows: Table = [["setting 1", "value 1", "setting 2", "value 2", "tested in"]]
  for first in 0..suite.plan.settings.size {
    for second in first + 1..suite.plan.settings.size {
      add_pair_rows(edit rows, suite, first, second)
    }
  }

  rows
}

fn add_pair_rows(edit rows: Table, suite: Suite, first: Size, second: Size) {
  index = cases_by_pair(suite.cases, first, second)
  one = suite.plan.settings[first]
  other = suite.plan.settings[second]
  for x, x_name in one.values {
    for y, y_name in other.values {
      tested_in = match index.get((x, y)) {
        some(positions) => list_cases(positions)
        none => why_untested(
          suite.plan,
          Choice { setting: first, value: x },
          Choice { setting: second, value: y },
        )
      }

      rows.push([one.name, x_name, other.name, y_name, tested_in])
    }
  }
}

// Without the word, a spreadsheet could take "1, 2" for a number or a date.
fn list_cases(positions: [Size]) -> Text {
  word = if positions.size == 1 { "case" } else { "cases" }
  "{word} {positions.map(at => case_number(at)).join(", ")}"
}

// Some forbidden combination is the pair itself, or one of its two values alone.
spec fn is_forbidden_outright(plan: Plan, one: Choice, other: Choice) -> Bool {
  any combination in plan.forbidden {
    every choice in combination { choice == one or choice == other }
  }
}

// The old generator leaves a pair out only if every case that has it is forbidden.
fn why_untested(plan: Plan, one: Choice, other: Choice) -> Text {
  claim result
    == if is_forbidden_outright(plan, one, other) {
      "none: forbidden"
    } else {
      "none: every case with it is forbidden"
    }

  is_named = plan.forbidden.any(combination => combination.all(choice => [one, other].has(choice)))
  if is_named { "none: forbidden" } else { "none: every case with it is forbidden" }
}

pub fn summary(suite: Suite) -> Text {
  size = suite.cases.size.with_noun("case", "cases")
  "The suite has {size}. The old one had {Set.of(suite.old_cases).size.with_commas()}."
}
