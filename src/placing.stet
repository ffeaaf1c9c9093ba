// Writes a pair into a case without making the case forbidden.
import random { Rng }
import ./pairs { Pair }
import ./plan { Case, Choice, Combination, Plan, has_combination }

pub type Placer {
  value_counts: List<Size>,
  // A new choice can only complete one of the combinations that have it.
  forbidden_with: Map<Choice, List<Combination>>,
}

pub fn Placer.new(plan: Plan) -> Placer {
  var forbidden_with = Map<Choice, List<Combination>>()
  for combination in plan.forbidden {
    for choice in combination { forbidden_with.get_or_insert(choice, []).push(combination) }
  }

  Placer { value_counts: plan.settings.map(setting => Size(setting.values.size)), forbidden_with }
}

// Returns an allowed case with the pair in it. Where the rules need other settings to follow, as
// when a browser runs on only one system, they're changed too. None means that no way was found.
pub fn Placer.with_pair(self, allowed: Case, pair: Pair, edit rng: Rng) -> Case? {
  var case = allowed, made: List<Choice> = [pair.first, pair.second]
  for choice in made { case[choice.setting] = choice.value }

  // Each setting is chosen at most once, so this ends.
  while @find_forbidden(case, made) is some(combination) {
    choice = try rng.choice(@ways_out(combination, made))
    case[choice.setting] = choice.value
    made.push(choice)
  }

  case
}

fn Placer.find_forbidden(self, case: [Size], made: [Choice]) -> read Combination? {
  for choice in made {
    combinations = @forbidden_with.get(choice) else continue
    if combinations.first_where(each => has_combination(case, each)) is some(found) { return found }
  }

  none
}

// The choices that would break up the combination, and that go with those already made.
fn Placer.ways_out(self, combination: [Choice], made: [Choice]) -> List<Choice> {
  var ways = List<Choice>()
  for held in combination {
    if made.has(held) { continue }
    for value in 0..@value_counts[held.setting] {
      choice = Choice { setting: held.setting, value }
      if choice != held and not @clashes(choice, made) { ways.push(choice) }
    }
  }

  ways
}

fn Placer.clashes(self, choice: Choice, made: [Choice]) -> Bool {
  combinations = @forbidden_with.get(choice) else return false
  combinations.any(combination => combination.all(each => each == choice or made.has(each)))
}
