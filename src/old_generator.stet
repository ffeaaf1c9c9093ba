// Calls legacy/old_pairwise.py, through old_generator.py. Only its generator is called, since this
// program replaces its cleanup.
import glue
import tasks
import ./plan { Case, Combination, Plan }

pub port OldGenerator {
  // Nothing bounds how long a tangled plan takes to work out, so there's no time limit.
  generate(value_counts: [Size], forbidden: [Combination], required: [Case]) readonly within forever
    -> ok(List<Case>) | failed(glue.LibraryError)
}

pub data GeneratorError { message: Text }

// Nothing is known about these cases until they've been checked against the plan.
pub fn generate_cases(plan: Plan) -> List<Case> {
  value_counts: List<Size> = plan.settings.map(setting => setting.values.size)

  // The call panics if Python's process dies, as it may when memory runs out.
  answer = tasks.isolated(
    () => OldGenerator.generate(value_counts, plan.forbidden, plan.required)
  ) catch tasks.StopReport(_) {
    fail GeneratorError { message: "it stopped before it answered" }
  }

  match answer {
    :ok(cases) => cases
    :failed(e) => fail GeneratorError { message: "{e.message}" }
    :timed_out | :canceled | :malformed => fail GeneratorError { message: "it gave no answer" }
  }
}
