// The tables that testers read. Each begins with a row of headings.
import ./case_number { CaseNumber }
import ./pair_index { cases_by_pair }
import ./plan { Case, Choice, Combination, Plan }
import ./promises { cannot_be_tested }
import ./suite { Suite }
import ./tables {
  case_list, pair_row, pair_rows, reason, rows_of_setting, rows_of_two, rows_of_value, shows_case,
}

pub type Table = List<List<Text>>

pub fn suite_table(suite: Suite) -> Table {
  claim result.size == 1 + suite.listing.cases.size
  claim result[0] == ["case"] + suite.plan.settings.map(setting => setting.name)
  claim every line, at in suite.listing.order {
    shows_case(
      result[1 + line],
      suite.plan,
      suite.listing.numbers[at].value(),
      suite.listing.cases[at],
    )
  }

  var headings: List<Text> = ["case"]
  for setting in suite.plan.settings { headings.push(setting.name) }

  var rows: Table = [headings]
  for at in suite.listing.order {
    var row: List<Text> = [suite.listing.numbers[at].decimal()]
    for setting, value in suite.listing.cases[at] {
      row.push(suite.plan.settings[setting].values[value])
    }

    rows.push(row)
  }

  rows
}

const pair_headings: List<Text> = ["setting 1", "value 1", "setting 2", "value 2", "tested in"]

// Has a row for every pair, even one that can't be tested, so that no gap goes unnoticed.
pub fn pair_table(suite: Suite) -> Table {
  claim result == [pair_headings] + pair_rows(suite)

  var rows: Table = [pair_headings]
  for first in 0..suite.plan.settings.size {
    // As in each loop below, the rows so far are those of the part that's done.
    invariant rows
      == [pair_headings] + range_list(0, first).flat_map(done => rows_of_setting(suite, done))

    spec earlier: [[[u8]]] = rows
    for second in first + 1..suite.plan.settings.size {
      invariant rows
        == earlier + range_list(first + 1, second).flat_map(done => rows_of_two(suite, first, done))

      add_pair_rows(edit rows, suite, first, second)
    }
  }

  rows
}

fn add_pair_rows(edit rows: Table, suite: Suite, first: Size, second: Size) {
  require first < second < suite.plan.settings.size
  claim rows == old rows + rows_of_two(suite, first, second)

  index = cases_by_pair(suite.listing.cases, first, second)
  one = suite.plan.settings[first]
  other = suite.plan.settings[second]

  // Only these can forbid a pair outright. They're narrowed down again for each value, since there
  // may be one for nearly every pair.
  of_settings =
    only_naming(suite.plan.forbidden, each => each.setting == first or each.setting == second)

  spec at_start: [[[u8]]] = rows
  for x, x_name in one.values {
    invariant rows
      == at_start + range_list(0, x).flat_map(done => rows_of_value(suite, first, done, second))

    of_value = only_naming(of_settings, each => each.setting == second or each.value == x)
    spec earlier: [[[u8]]] = rows
    for y, y_name in other.values {
      invariant rows
        == earlier + range_list(0, y).map(done => pair_row(suite, first, x, second, done))

      tested_in = match index.get((x, y)) {
        some(positions) => list_cases(suite.listing.numbers, positions)
        none => why_untested(
          suite.plan,
          of_value,
          Choice { setting: first, value: x },
          Choice { setting: second, value: y },
        )
      }

      row: List<Text> = [one.name, x_name, other.name, y_name, tested_in]
      prove row == pair_row(suite, first, x, second, y)
      rows.push(row)
    }
  }
}

// Without the word, a spreadsheet could take "1, 2" for a number or a date.
fn list_cases(numbers: [CaseNumber], positions: [Size]) -> Text {
  claim result == case_list(numbers, positions)

  word = if positions.size == 1 { "case" } else { "cases" }
  "{word} {positions.map(at => numbers[at].decimal()).join(", ")}"
}

fn only_naming(forbidden: [Combination], is_wanted: pure fn(Choice) -> Bool) -> List<Combination> {
  forbidden.filter(combination => combination.all(is_wanted))
}

fn why_untested(plan: Plan, nearby: [Combination], one: Choice, other: Choice) -> Text {
  proved require every combination in nearby { plan.forbidden.has(combination) }
  proved require every combination in plan.forbidden {
    if every choice in combination { choice == one or choice == other } { nearby.has(combination) }
  }

  // Testers are never told to skip a pair that some allowed case has.
  proved require cannot_be_tested(plan, one, other)
  claim result == reason(plan, one.setting, one.value, other.setting, other.value)

  is_named = nearby.any(combination => combination.all(choice => [one, other].has(choice)))
  if is_named { "none: forbidden" } else { "none: every case with it is forbidden" }
}
