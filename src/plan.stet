// What the client asks for. Names are turned into positions here, and the rest of the program
// works with those.
import json { Json }

pub data Setting { name: Text, values: List<Text> }

// One value of one setting, each by its position in the plan.
pub data Choice { setting: Size, value: Size }

pub type Combination = List<Choice>

// The position of each setting's value, in the order of the plan's settings.
pub type Case = List<Size>

pub data Plan { settings: List<Setting>, forbidden: List<Combination>, required: List<Case> }

pub data InvalidPlan { message: Text }

// The plan as the client writes it.
data PlanFile {
  settings: Map<Text, List<Text>>,
  forbidden: List<Map<Text, Text>> = [],
  required: List<Map<Text, Text>> = [],
}

PlanFile is Json

pub fn Plan.read(source: [u8]) -> Plan {
  // This is strict, so that a misspelled "forbidden" can't silently allow everything.
  file = json.decode_strict<PlanFile>(source) catch e { fail describe_error(e) }
  settings = read_settings(file.settings)

  var forbidden = List<Combination>()
  for at, names in file.forbidden {
    place = "forbidden combination {at + 1}"
    if names.is_empty() { fail InvalidPlan { message: "{place} is empty" } }
    forbidden.push(read_choices(settings, names, place))
  }

  var required = List<Case>()
  for at, names in file.required {
    place = "required case {at + 1}"
    case = read_case(settings, names, place)
    if forbidden.find_where(combination => has_combination(case, combination)) is some(broken) {
      fail InvalidPlan { message: "{place} has forbidden combination {broken + 1}" }
    }

    required.push(case)
  }

  Plan { settings, forbidden, required }
}

pub fn has_combination(case: [Size], combination: [Choice]) -> Bool {
  combination.all(choice => case.get(choice.setting) == choice.value)
}

// A json.Error's own text is meant for logs, and hides the names of the settings.
fn describe_error(e: json.Error) -> InvalidPlan {
  // A syntax error has no path, and its reason already says where it is.
  if e.path.is_empty() { return InvalidPlan { message: "{e.reason}" } }

  InvalidPlan { message: "{e.path} {e.reason}" }
}

fn read_settings(written: Map<Text, List<Text>>) -> List<Setting> {
  if written.size < 2 {
    fail InvalidPlan { message: "it takes two settings to make a pair" }
  }

  var settings = List<Setting>()
  for name, values in written {
    if values.is_empty() { fail InvalidPlan { message: "\"{name}\" has no values" } }

    var seen = Set<Text>()
    for value in values {
      if not seen.add(value) {
        fail InvalidPlan { message: "\"{name}\" lists \"{value}\" twice" }
      }
    }

    settings.push(Setting { name, values })
  }

  settings
}

fn read_case(settings: [Setting], names: Map<Text, Text>, place: Str) -> Case {
  choices = read_choices(settings, names, place)
  if settings.first_where(setting => not names.has(setting.name)) is some(missing) {
    fail InvalidPlan { message: "{place} has no value for \"{missing.name}\"" }
  }

  choices.sorted_by(choice => choice.setting).map(choice => choice.value)
}

fn read_choices(settings: [Setting], names: Map<Text, Text>, place: Str) -> List<Choice> {
  var choices = List<Choice>()
  for name, value_name in names {
    setting = settings.find_where(each => each.name == name)
      else fail InvalidPlan { message: "{place}: there's no setting \"{name}\"" }
    value = settings[setting].values.find(value_name)
      else fail InvalidPlan { message: "{place}: \"{name}\" has no value \"{value_name}\"" }
    choices.push(Choice { setting, value })
  }

  choices
}
