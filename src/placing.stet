// Writes a pair into a case without making the case forbidden.
import random { Rng }
import ./forbidden_tree { ForbiddenTree }
import ./pairs { Pair }
import ./plan { Case, Choice, Combination, Plan }

pub type Placer {
  // A new choice can only complete one of the combinations that have it, so each value of each
  // setting has a tree of those.
  forbidden_with: List<List<ForbiddenTree>>,
}

pub fn Placer.new(plan: Plan) -> Placer {
  var forbidden_with = plan.settings.map(setting => setting.values.map(_ => ForbiddenTree.new()))
  for combination in plan.forbidden {
    for choice in combination {
      others = combination.filter(each => each != choice).sorted()
      forbidden_with[choice.setting][choice.value].add(others, combination)
    }
  }

  Placer { forbidden_with }
}

// Returns an allowed case with the pair in it. Where the rules need other settings to follow, as
// when a browser runs on only one system, they're changed too. None means that no way was found.
pub fn Placer.with_pair(self, allowed: Case, pair: Pair, edit rng: Rng) -> Case? {
  var case = allowed, made: List<Choice> = [pair.first, pair.second]
  for choice in made { case[choice.setting] = choice.value }

  // Each setting is chosen at most once, so this ends.
  while @find_forbidden(case, made) is some(combination) {
    choice = try rng.choice(@ways_out(combination, made))
    case[choice.setting] = choice.value
    made.push(choice)
  }

  case
}

fn Placer.find_forbidden(self, case: [Size], made: [Choice]) -> [Choice]? {
  for choice in made {
    tree = @forbidden_with[choice.setting][choice.value]
    if tree.find(setting => case[setting]) is some(found) { return found }
  }

  none
}

// The choices that would break up the combination, and that go with those already made.
fn Placer.ways_out(self, combination: [Choice], made: [Choice]) -> List<Choice> {
  var ways = List<Choice>()
  for held in combination {
    if made.has(held) { continue }
    for value in 0..@forbidden_with[held.setting].size {
      choice = Choice { setting: held.setting, value }
      if choice != held and not @clashes(choice, made) { ways.push(choice) }
    }
  }

  ways
}

fn Placer.clashes(self, choice: Choice, made: [Choice]) -> Bool {
  tree = @forbidden_with[choice.setting][choice.value]
  tree.find(setting => made.first_where(each => each.setting == setting)?.value) is not none
}
