// Writes a pair into a case without making the case forbidden.
import random { Rng }
import ./forbidden_tree { ForbiddenTree }
import ./pairs { Pair }
import ./plan { Case, Choice, Combination, Plan }

// For each setting, whether a case has to keep its value.
pub type Pins = List<Bool>

// A new choice can only complete one of the combinations that have it, so each value of each
// setting has a tree of those.
type Trees = List<List<ForbiddenTree>>

pub type Placer {
  forbidden_with: Trees,

  // One pair is tried in many cases in a row, so each setting's last answer is kept.
  last_asked: List<OpenValues>,
}

// The values of a setting that go with some choices. Few do, if it's tied to one of them.
type OpenValues { made: List<Choice> = [], values: List<Size> = [] }

// A case that a pair is being written into. Its pinned settings, and the choices that have been
// made so far, can't be changed.
type Attempt { case: Case, pins: [Bool], made: List<Choice> }

pub fn Placer.new(plan: Plan) -> Placer {
  var forbidden_with = plan.settings.map(setting => setting.values.map(_ => ForbiddenTree.new()))
  for combination in plan.forbidden {
    for choice in combination {
      others = combination.filter(each => each != choice).sorted()
      forbidden_with[choice.setting][choice.value].add(others, combination)
    }
  }

  Placer { forbidden_with, last_asked: plan.settings.map(_ => OpenValues {}) }
}

// Returns an allowed case with the pair in it. Where the plan needs other settings to follow, as
// when a browser runs on only one system, they're changed too, unless they're pinned.
// None means that no way was found.
pub fn Placer.with_pair(edit self, allowed: Case, pins: Pins, pair: Pair, edit rng: Rng) -> Case? {
  for choice in [pair.first, pair.second] {
    if pins[choice.setting] and allowed[choice.setting] != choice.value { return none }
  }

  var attempt = Attempt { case: allowed, pins, made: [pair.first, pair.second] }
  for choice in [pair.first, pair.second] { attempt.case[choice.setting] = choice.value }

  // Each setting is chosen at most once, so this ends.
  while attempt.find_forbidden(@forbidden_with) is some(combination) {
    var ways = attempt.ways_out(combination, @forbidden_with, edit @last_asked)

    // Pinned values differ from case to case, so they can't be part of the answers that are kept.
    if pins.has(true) {
      ways.retain(way => not attempt.clashes_with_pins(way, @forbidden_with))
    }

    choice = try rng.choice(ways)
    attempt.case[choice.setting] = choice.value
    attempt.made.push(choice)
  }

  attempt.case
}

fn Attempt.find_forbidden(self, forbidden_with: Trees) -> [Choice]? {
  for choice in @made {
    tree = forbidden_with[choice.setting][choice.value]
    if tree.find(setting => @case[setting]) is some(found) { return found }
  }

  none
}

// The choices that would break up the combination, and that go with those made.
fn Attempt.ways_out(
  self,
  combination: [Choice],
  forbidden_with: Trees,
  edit last_asked: [OpenValues],
) -> List<Choice> {
  var ways = List<Choice>()
  for held in combination {
    if @pins[held.setting] or @made.has(held) { continue }

    edit open = last_asked[held.setting]
    if open.made != @made { open.update(forbidden_with[held.setting], @made) }

    for value in open.values {
      if value != held.value { ways.push(Choice { setting: held.setting, value }) }
    }
  }

  ways
}

// A forbidden combination may have both pinned values and choices that were made, so this looks at
// those choices again.
fn Attempt.clashes_with_pins(self, choice: Choice, forbidden_with: Trees) -> Bool {
  tree = forbidden_with[choice.setting][choice.value]
  tree.find(setting => if @pins[setting] { @case[setting] } else { value_in(@made, setting) })
    is not none
}

// The lists are reused, since in a tangled plan the choices change all the time.
fn OpenValues.update(edit self, trees: [ForbiddenTree], made: [Choice]) {
  @made.clear()
  @made.extend(made)
  @values.clear()
  for value, tree in trees {
    if tree.find(setting => value_in(made, setting)) is none { @values.push(value) }
  }
}

fn value_in(made: [Choice], setting: Size) -> Size? {
  made.first_where(each => each.setting == setting)?.value
}
