import ./samples { forbid, plan_of }

test "the Python is given the plan, and its duplicates are left in" {
  plan = Plan { ..plan_of([2, 2]), forbidden: [forbid([(0, 1), (1, 0)])], required: [[0, 1]] }
  expect generate_cases(plan) == [[0, 1], [0, 0], [0, 1], [1, 1]]
}

test "an exception in the Python is a failure" {
  OldGenerator.generate.answer_next(:failed(glue.LibraryError { message: "RecursionError" }))
  expect generate_cases(plan_of([2, 2])) fails GeneratorError { message: "RecursionError" }
}
