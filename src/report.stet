// The tables that testers read. Each begins with a row of headings.
import ./suite { Suite }

pub type Table = List<List<Text>>

pub fn suite_table(suite: Suite) -> Table {
  var headings: List<Text> = ["case"]
  for setting in suite.plan.settings { headings.push(setting.name) }

  var rows: Table = [headings]
  for at, case in suite.cases {
    var row: List<Text> = ["{at + 1}"]
    for setting, value in case { row.push(suite.plan.settings[setting].values[value]) }
    rows.push(row)
  }

  rows
}
