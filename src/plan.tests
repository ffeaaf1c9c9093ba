import random
import unicode
import ./samples { forbid }

const two_settings = `"settings": {"browser": ["Edge", "Safari"], "account": ["guest", "admin"]}`

fn plan_with(fields: Str) -> Text { "\{{two_settings}, {fields}}" }

// Returns why a plan is refused, or none if it's accepted.
fn refusal(source: Str) -> Text? {
  _ = Plan.read(source) catch e { return e.message }
  none
}

test "names become positions, in whatever order they're written" {
  source = plan_with(
    `"forbidden": [{"account": "admin", "browser": "Edge"}],`
      + `"required": [{"account": "guest", "browser": "Safari"}]`
  )

  expect Plan.read(source) == Plan {
    settings: [
      Setting { name: "browser", values: ["Edge", "Safari"] },
      Setting { name: "account", values: ["guest", "admin"] },
    ],
    forbidden: [[Choice { setting: 1, value: 1 }, Choice { setting: 0, value: 0 }]],
    required: [[1, 0]],
  }
}

test "every combination and required case is kept, even one that's repeated" {
  source = plan_with(
    `"forbidden": [{"browser": "Safari", "account": "admin"}, {"account": "admin"},`
      + `{"account": "admin"}],`
      + `"required": [{"browser": "Safari", "account": "guest"},`
      + `{"account": "guest", "browser": "Edge"}, {"browser": "Safari", "account": "guest"}]`
  )

  plan = Plan.read(source)
  expect plan.forbidden == [forbid([(0, 1), (1, 1)]), forbid([(1, 1)]), forbid([(1, 1)])]
  expect plan.required == [[1, 0], [0, 0], [1, 0]]
}

test "a plan needs only its settings" { expect refusal("\{{two_settings}}") is none }

test "settings that can't be paired are refused" {
  expect refusal(`{"settings": {"a": ["x"]}}`) == "it takes two settings to make a pair"
  expect refusal(`{"settings": {"a": ["x"], "b": []}}`) == `"b" has no values`
  expect refusal(`{"settings": {"a": ["x", "x"], "b": ["x"]}}`) == `"a" lists "x" twice`
  expect refusal(`{"settings": {"a": ["x"], "b": ["x"], "a": ["y"]}}`) is not none
  expect refusal(`{"settings": {"a ": ["x"], "b": ["x"], "a": ["y"]}}`)
    == `settings 1 and 3 both look like "a"`
}

test "a slip in a forbidden combination is refused, and not ignored" {
  expect refusal(plan_with(`"forbidden": [{}]`)) == "forbidden combination 1 is empty"
  expect refusal(plan_with(`"forbidden": [{"browser": "Edge"}, {"Browser": "Edge"}]`))
    == `forbidden combination 2: there's no setting "Browser"`
  expect refusal(plan_with(`"forbidden": [{"browser": "guest"}]`))
    == `forbidden combination 1: "browser" has no value "guest"`
}

test "a misspelled or repeated name is refused" {
  fields = each(
    `"forbiden": [{"browser": "Edge"}]`,
    `"forbidden": [{"browser": "Edge"}], "forbidden": []`,
    `"forbidden": [{"browser": "Edge", "browser": "Safari"}]`,
  )

  expect refusal(plan_with(fields)) is not none
}

test "a required case has to be whole and allowed" {
  expect refusal(plan_with(`"required": [{"browser": "Edge"}]`))
    == `required case 1 has no value for "account"`
  expect refusal(plan_with(`"required": [{"browser": "Edge", "account": "guest", "os": "iOS"}]`))
    == `required case 1: there's no setting "os"`

  clash = plan_with(
    `"forbidden": [{"browser": "Safari"}, {"account": "admin"}],`
      + `"required": [{"browser": "Edge", "account": "admin"}]`
  )

  expect refusal(clash) == "required case 1 has forbidden combination 2"
}

test "a mistake in the JSON says where it is" {
  expect refusal("\{\"settings\":\n\{\"version\": [10]}}") == "settings.version[0] must be a string"
  expect refusal("\{\n\n,}") == "must be JSON, but has a syntax error at line 3, column 1"
}

// Whether both names may be one setting's values, and whether they may be two settings' names.
fn are_accepted(one: Text, other: Text) -> (Bool, Bool) {
  as_values = PlanFile { settings: Map.of_pairs([("a", [one, other]), ("b", ["x"])]) }
  as_names = PlanFile { settings: Map.of_pairs([(one, ["x"]), (other, ["x"])]) }
  (refusal(json.encode(as_values)) is none, refusal(json.encode(as_names)) is none)
}

const unseen: List<Text> = ["", "", "", "\u{200b}", "\u{200e}", "\u{ad}", "\u{feff}"]
const gaps: List<Text> = [" ", " ", "  ", "\u{a0}", "\u{3000}", "\t", "\r\n"]

fn pick(items: [Text], edit rng: random.Rng) -> Text { items[rng.below(items.size)] }

// One of the ways that a name might arrive, after it's been typed or pasted.
fn as_typed(name: Str, edit rng: random.Rng) -> Text {
  var typed = pick(unseen + gaps, edit rng)
  for c in name.chars {
    letter = "{c}"
    typed.add(pick(if c == ' ' { gaps } else { [letter, unicode.nfd(letter)] }, edit rng))
    typed.add(pick(unseen, edit rng))
  }

  typed + pick(unseen + gaps, edit rng)
}

test "two names are accepted together just when a tester can tell them apart" (seed: Int) {
  names: List<Text> = ["", "on", "On", "o n", "café", "cafe", "భాష", "భాషై", "1 23", "12 3"]
  var rng = random.new(seed)
  for one in names {
    for other in names {
      differ = one != other
      expect are_accepted(as_typed(one, edit rng), as_typed(other, edit rng)) == (differ, differ)
    }
  }
}

test "names that are printed alike are never accepted together" (start: Text, c: Char) {
  printed = unicode.format_table([["{start}{c}"]], [])
  for end in ["", " ", "\t", "\u{1b}", "\u{200f}", "\u{202e}", "\u{fffd}"] {
    if unicode.trim(unicode.format_table([[start + end]], [])) == unicode.trim(printed) {
      expect are_accepted("{start}{c}", start + end) == (false, false)
    }
  }
}
