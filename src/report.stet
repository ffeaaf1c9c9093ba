// The tables that testers read. Each begins with a row of headings.
import ./plan { Case, Plan }

pub type Table = List<List<Text>>

pub fn suite_table(plan: Plan, cases: [Case]) -> Table {
  var headings: List<Text> = ["case"]
  for setting in plan.settings { headings.push(setting.name) }

  var rows: Table = [headings]
  for at, case in cases {
    var row: List<Text> = ["{at + 1}"]
    for setting, value in case { row.push(plan.settings[setting].values[value]) }
    rows.push(row)
  }

  rows
}
