// What the client asks for. Names are turned into positions here, and the rest of the program
// works with those.
import json { Json }
import ./look_alikes { appearance, find_look_alikes }

pub data Setting { name: Text, values: List<Text> }

// One value of one setting, each by its position in the plan.
pub data Choice { setting: Size, value: Size }

Choice is Ordered

pub type Combination = List<Choice>

// The position of each setting's value, in the order of the plan's settings.
pub type Case = List<Size>

pub data Plan { settings: List<Setting>, forbidden: List<Combination>, required: List<Case> }

pub data InvalidPlan { message: Text }

// The plan as the client writes it.
data PlanFile {
  settings: Map<Text, List<Text>>,
  forbidden: List<Map<Text, Text>> = [],
  required: List<Map<Text, Text>> = [],
}

PlanFile is Json

// The plan has the file's settings, forbidden combinations and required cases: all of them, in the
// same order, and no others.
spec fn is_as_written(plan: Plan, file: PlanFile) -> Bool {
  are_settings_as_written(plan.settings, file.settings)
    and plan.forbidden.size == file.forbidden.size
    and (every at, names in file.forbidden {
      are_choices_as_written(plan.settings, plan.forbidden[at], names)
    })
    and plan.required.size == file.required.size
    and (every at, names in file.required {
      is_case_as_written(plan.settings, plan.required[at], names)
    })
}

spec fn are_settings_as_written(settings: [Setting], written: Map<Text, List<Text>>) -> Bool {
  settings.size == written.size and every at, entry in written.entry_list() {
    settings[at].name == entry.key and settings[at].values == entry.value
  }
}

spec fn are_choices_as_written(
  settings: [Setting],
  choices: [Choice],
  names: Map<Text, Text>,
) -> Bool {
  choices.size == names.size and every at, entry in names.entry_list() {
    is_named(settings, choices[at], entry.key, entry.value)
  }
}

spec fn is_named(settings: [Setting], choice: Choice, name: Str, value_name: Str) -> Bool {
  settings.get(choice.setting) is some(setting)
    and setting.name == name
    and setting.values.get(choice.value) is some(value)
    and value == value_name
}

// The case gives each setting the value that the client wrote, and the client wrote no others.
spec fn is_case_as_written(settings: [Setting], case: [Size], names: Map<Text, Text>) -> Bool {
  case.size == settings.size
    and (every at, setting in settings {
      case[at] < setting.values.size and names.get(setting.name) == setting.values[case[at]]
    })
    and every name, _ in names {
      any setting in settings { setting.name == name }
    }
}

// A name stands for just one position, even to someone who reads it in a table. Otherwise a case
// could get around a forbidden combination, by way of another value that looks the same.
pub spec fn has_distinct_names(settings: [Setting]) -> Bool {
  settings.all_distinct(setting => appearance(setting.name))
    and every setting in settings { setting.values.all_distinct(value => appearance(value)) }
}

pub fn Plan.read(source: [u8]) -> Plan {
  claim if succeeds {
    json.decode_strict<PlanFile>(source) returns file and is_as_written(result, file)
  }

  claim if succeeds {
    result.settings.size >= 2 and has_distinct_names(result.settings)
  }

  // This is strict, so that a misspelled "forbidden" can't silently allow everything.
  file = json.decode_strict<PlanFile>(source) catch e { fail describe_error(e) }
  settings = read_settings(file.settings)

  var forbidden = List<Combination>()
  for at, names in file.forbidden {
    place = "forbidden combination {at + 1}"
    if names.is_empty() { fail InvalidPlan { message: "{place} is empty" } }
    forbidden.push(read_choices(settings, names, place))
  }

  var required = List<Case>()
  for at, names in file.required {
    place = "required case {at + 1}"
    case = read_case(settings, names, place)
    if forbidden.find_where(combination => has_combination(case, combination)) is some(broken) {
      fail InvalidPlan { message: "{place} has forbidden combination {broken + 1}" }
    }

    required.push(case)
  }

  Plan { settings, forbidden, required }
}

pub fn has_combination(case: [Size], combination: [Choice]) -> Bool {
  combination.all(choice => case.get(choice.setting) == choice.value)
}

// A json.Error's own text is meant for logs, and hides the names of the settings.
fn describe_error(e: json.Error) -> InvalidPlan {
  // A syntax error has no path, and its reason already says where it is.
  if e.path.is_empty() { return InvalidPlan { message: "{e.reason}" } }

  InvalidPlan { message: "{e.path} {e.reason}" }
}

fn read_settings(written: Map<Text, List<Text>>) -> List<Setting> {
  claim if succeeds { are_settings_as_written(result, written) }
  claim if succeeds { result.size >= 2 and has_distinct_names(result) }

  if written.size < 2 {
    fail InvalidPlan { message: "it takes two settings to make a pair" }
  }

  names = written.keys()
  if find_look_alikes(names) is some((first, second)) {
    places = "settings {first + 1} and {second + 1}"
    fail InvalidPlan { message: "{places} both look like \"{appearance(names[first])}\"" }
  }

  var settings = List<Setting>()
  for name, values in written {
    if values.is_empty() { fail InvalidPlan { message: "\"{name}\" has no values" } }
    if find_look_alikes(values) is some((first, second)) {
      fail describe_repeat(name, values, first, second)
    }

    settings.push(Setting { name, values })
  }

  settings
}

// What sets two look-alikes apart can't be seen, so they're named by their places in the list.
fn describe_repeat(name: Str, values: [Text], first: Size, second: Size) -> InvalidPlan {
  value = values[first]
  if value == values[second] {
    return InvalidPlan { message: "\"{name}\" lists \"{value}\" twice" }
  }

  places = "values {first + 1} and {second + 1} of \"{name}\""
  InvalidPlan { message: "{places} both look like \"{appearance(value)}\"" }
}

fn read_case(settings: [Setting], names: Map<Text, Text>, place: Str) -> Case {
  claim if succeeds { is_case_as_written(settings, result, names) }

  choices = read_choices(settings, names, place)
  var case = List<Size>()
  for at, setting in settings {
    choice = choices.first_where(each => each.setting == at)
      else fail InvalidPlan { message: "{place} has no value for \"{setting.name}\"" }
    case.push(choice.value)
  }

  case
}

fn read_choices(settings: [Setting], names: Map<Text, Text>, place: Str) -> List<Choice> {
  claim if succeeds { are_choices_as_written(settings, result, names) }

  var choices = List<Choice>()
  for name, value_name in names {
    setting = settings.find_where(each => each.name == name)
      else fail InvalidPlan { message: "{place}: there's no setting \"{name}\"" }
    value = settings[setting].values.find(value_name)
      else fail InvalidPlan { message: "{place}: \"{name}\" has no value \"{value_name}\"" }
    choices.push(Choice { setting, value })
  }

  choices
}
