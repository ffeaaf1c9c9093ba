// Helpers for tests of the whole command, which run the real main, and the real Python, on a
// simulated machine. The examples are in command/, and the comparisons with a model are in model/.
import csv
import server/scenarios { CommandResult, read_file, run_command, write_file }

// This has a forbidden combination and a required case, and its suite has three cases.
pub const small_plan = """
  \{
    "settings": \{"browser": ["Edge", "Safari"], "system": ["Windows", "macOS"]},
    "forbidden": [\{"browser": "Safari", "system": "Windows"}],
    "required": [\{"system": "macOS", "browser": "Safari"}]
  }
  """

// The smallest plan that there is, and the files that --out saves for it.
pub const one_case_plan = `{"settings": {"a": ["x"], "b": ["y"]}}`
pub const one_case_suite = "\u{feff}case,a,b\r\n1,x,y\r\n"

pub const one_case_pairs =
  "\u{feff}setting 1,value 1,setting 2,value 2,tested in\r\na,x,b,y,case 1\r\n"

pub const example: [u8] = embed "../examples/portal.json"

pub fn with_plan(plan: Str, scene: fn()) {
  scenarios.run(main, autostart: false, files: [("plan.json", plan)], scene)
}

pub fn with_example(scene: fn()) { with_plan(example.utf8_lossy(), scene) }

pub fn with_earlier(plan: Str, saved: Str, scene: fn()) {
  with_plan(plan, () => {
    write_file("earlier.csv", saved)
    scene()
  })
}

pub const keep_in_place = "--keep out/suite.csv --out out"

pub fn keep() -> CommandResult { run_command("plan.json --keep earlier.csv") }

pub fn group_by(setting: Str) -> CommandResult { run_command("plan.json --group-by '{setting}'") }

pub fn saved_tables() -> (Text?, Text?) { (read_file("out/suite.csv"), read_file("out/pairs.csv")) }

pub fn saved_rows(name: Str) -> List<List<Text>> {
  csv.rows(read_file("out/{name}") else panic("it wasn't saved"), ',')
}

pub fn failure(exit_code: u8, message: Str) -> CommandResult {
  CommandResult { exit_code, stderr: "fewer-cases: {message}\n" }
}

pub fn copy_line(number: Int) -> Text { "The earlier suite is in earlier-{number}.csv.\n" }

// The last line on standard error, in a run that succeeds.
pub fn sizes_line(size: Int, old_size: Int) -> Text {
  noun = if size == 1 { "case" } else { "cases" }
  "The suite has {size} {noun}. The old one had {old_size}.\n"
}
