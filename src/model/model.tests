// A slow model of the command, which works from a list of every case. The other files here compare
// the two on random plans. The model knows settings and values only by name, as the client and the
// testers do, and shares no code with the program.
import csv
import json { Json }
import random
import server/scenarios { run_command }
import ../main { keep_in_place, saved_rows, saved_tables }

pub type Names = Map<Text, Text>
pub type Numbered = Map<Int, Names>

pub data ClientPlan {
  settings: Map<Text, List<Text>>,
  forbidden: List<Names>,
  required: List<Names>,
}

ClientPlan is Json

pub fn has_all(case: Names, part: Names) -> Bool {
  part.all((name, value) => case.get(name) == value)
}

pub fn allowed_cases(plan: ClientPlan) -> List<Names> {
  var cases: List<Names> = [Map()]
  for name, values in plan.settings {
    cases = cases.flat_map(case => values.map(value => {
      var longer = copy case
      longer[name] = value
      longer
    }))
  }

  cases.filter(case => not plan.forbidden.any(combination => has_all(case, combination)))
}

pub fn some_of(items: [Text], count: Int, edit rng: random.Rng) -> List<Text> {
  var shuffled = copy items
  rng.shuffle(edit shuffled)
  shuffled.truncate(count)
  shuffled
}

// The settings share the names of their values, and nothing is written in any particular order.
pub fn random_plan(seed: Int, padded: Text) -> ClientPlan {
  var rng = random.new(seed), plan = ClientPlan { settings: Map(), forbidden: [], required: [] }
  names = some_of(["browser", "Browser", "case", "భాష", "a, b"], 2 + rng.below(4), edit rng)
  for name in names {
    plan.settings[name] = some_of(["on", "On", padded, "", "1"], 1 + rng.below(4), edit rng)
  }

  for _ in 0..rng.below(8) {
    chosen = some_of(names, [1, 2, 2, 2, 3, 3][rng.below(6)], edit rng)
    plan.forbidden.push(
      Map.of(chosen, name => (name, some_of(plan.settings[name], 1, edit rng)[0]))
    )
  }

  allowed = allowed_cases(plan)
  for _ in 0..rng.below(5) {
    case = rng.choice(allowed) else break
    plan.required.push(Map.of(some_of(names, names.size, edit rng), name => (name, case[name])))
  }

  plan
}

// Half of these files lack some settings. The cases are in rising order, and some values have gone.
pub fn random_earlier(plan: ClientPlan, edit rng: random.Rng) -> (List<Text>, Numbered) {
  count = if rng.below(2) == 0 { plan.settings.size } else { rng.below(plan.settings.size) }
  columns = some_of(plan.settings.keys(), count, edit rng)
  var cases: Numbered = Map(), number = 0
  for _ in 0..rng.below(25) {
    number += 1 + rng.below(3)
    cases[number] = Map.of(columns, name => {
      value = some_of(plan.settings[name], 1, edit rng)[0]
      (name, if rng.below(20) == 0 { "gone" } else { value })
    })
  }

  (columns, cases)
}

pub fn shuffled_file(columns: [Text], cases: Numbered, edit rng: random.Rng) -> Text {
  var writer = csv.Writer.for_programs(','), entries = cases.entry_list()
  rng.shuffle(edit entries)
  writer.write_row(["case"] + columns)
  for entry in entries {
    writer.write_row(["{entry.key}"] + columns.map(name => entry.value[name]))
  }

  writer.take_text()
}

fn expected_cell(plan: ClientPlan, allowed: [Names], cases: Numbered, pair: Names) -> Text {
  if plan.forbidden.any(combination => has_all(pair, combination)) { return "none: forbidden" }
  if not allowed.any(case => has_all(case, pair)) { return "none: every case with it is forbidden" }

  var numbers = List<Text>()
  for number, case in cases {
    if has_all(case, pair) { numbers.push("{number}") }
  }

  if numbers.size == 1 { "case {numbers[0]}" } else { "cases {numbers.join(", ")}" }
}

pub fn expected_pair_table(
  plan: ClientPlan,
  allowed: [Names],
  cases: Numbered,
) -> List<List<Text>> {
  var rows: List<List<Text>> = [["setting 1", "value 1", "setting 2", "value 2", "tested in"]]
  names = plan.settings.keys()
  for at, first in names {
    for second in names[at + 1..] {
      for x in plan.settings[first] {
        for y in plan.settings[second] {
          pair: Names = Map.of_pairs([(first, x), (second, y)])
          rows.push([first, x, second, y, expected_cell(plan, allowed, cases, pair)])
        }
      }
    }
  }

  rows
}

pub fn lines_about_untested(plan: ClientPlan, cases: [Names]) -> Text {
  var lines = ""
  for name, values in plan.settings {
    for value in values {
      if cases.any(case => case[name] == value) { continue }
      lines.add("No case can have \"{value}\" for \"{name}\".\n")
    }
  }

  lines
}

// Checks the numbers and the headings of the saved suite, and returns its cases as they're listed.
pub fn listed_cases(plan: ClientPlan) -> Numbered {
  rows = saved_rows("suite.csv")
  expect rows[0] == ["case"] + plan.settings.keys()

  var cases: Numbered = Map()
  for row in rows[1..] {
    number = row[0].to_int() else panic("it isn't a number")
    expect row[0] == "{number}" and row.size == rows[0].size
    expect not cases.has(number)
    cases[number] = Map.of_pairs(List.filled_by(row.size - 1, n => (rows[0][n + 1], row[n + 1])))
  }

  cases
}

// The same for a suite that isn't grouped, whose numbers have to rise.
pub fn saved_cases(plan: ClientPlan) -> Numbered {
  cases = listed_cases(plan)
  expect cases.keys().is_sorted()
  cases
}

pub fn check_keeping_changes_nothing(options: Str = "") {
  tables = saved_tables()
  result = run_command("plan.json {keep_in_place} --seed 5 {options}")
  expect result.exit_code == 0 and result.stderr.contains(", added 0, retired 0.")
  expect saved_tables() == tables
}
