test "a pair lists its cases in order, and an untested pair isn't there" {
  index = cases_by_pair([[0, 0, 1], [1, 0, 0], [0, 1, 1]], 0, 2)
  expect index.size == 2 and index.get((0, 1)) == [0, 2] and index.get((1, 0)) == [1]
}
