// Writes a pair into a case without making the case forbidden.
import random { Rng }
import ./forbidden_tree { ForbiddenTree }
import ./pairs { Pair }
import ./plan { Case, Choice, Combination, Plan }

// For each setting, whether a case has to keep its value.
pub type Pins = List<Bool>

pub type Placer {
  // A new choice can only complete one of the combinations that have it, so each value of each
  // setting has a tree of those.
  forbidden_with: List<List<ForbiddenTree>>,
}

pub fn Placer.new(plan: Plan) -> Placer {
  var forbidden_with = plan.settings.map(setting => setting.values.map(_ => ForbiddenTree.new()))
  for combination in plan.forbidden {
    for choice in combination {
      others = combination.filter(each => each != choice).sorted()
      forbidden_with[choice.setting][choice.value].add(others, combination)
    }
  }

  Placer { forbidden_with }
}

// Returns an allowed case with the pair in it. Where the rules need other settings to follow, as
// when a browser runs on only one system, they're changed too, unless they're pinned.
// None means that no way was found.
pub fn Placer.with_pair(self, allowed: Case, pins: Pins, pair: Pair, edit rng: Rng) -> Case? {
  for choice in [pair.first, pair.second] {
    if pins[choice.setting] and allowed[choice.setting] != choice.value { return none }
  }

  var case = allowed, made: List<Choice> = [pair.first, pair.second]
  for choice in made { case[choice.setting] = choice.value }

  // Each setting is chosen at most once, so this ends.
  while @find_forbidden(case, made) is some(combination) {
    choice = try rng.choice(@ways_out(combination, made, case, pins))
    case[choice.setting] = choice.value
    made.push(choice)
  }

  case
}

fn Placer.find_forbidden(self, case: [Size], made: [Choice]) -> [Choice]? {
  for choice in made {
    tree = @forbidden_with[choice.setting][choice.value]
    if tree.find(setting => case[setting]) is some(found) { return found }
  }

  none
}

// The choices that would break up the combination, and that go with those made or pinned.
fn Placer.ways_out(
  self,
  combination: [Choice],
  made: [Choice],
  case: [Size],
  pins: Pins,
) -> List<Choice> {
  var ways = List<Choice>()
  for held in combination {
    if pins[held.setting] or made.has(held) { continue }
    for value in 0..@forbidden_with[held.setting].size {
      choice = Choice { setting: held.setting, value }
      if choice != held and not @clashes(choice, made, case, pins) { ways.push(choice) }
    }
  }

  ways
}

fn Placer.clashes(self, choice: Choice, made: [Choice], case: [Size], pins: Pins) -> Bool {
  tree = @forbidden_with[choice.setting][choice.value]
  found = tree.find(setting => {
    if pins[setting] { return case[setting] }
    made.first_where(each => each.setting == setting)?.value
  })

  found is not none
}
