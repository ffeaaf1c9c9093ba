test "numbering goes on past the largest machine integer" {
  last = CaseNumber.from_u64(u64.max_value() - 1)
  expect numbers_after(last, 2).map(number => number.decimal())
    == ["18446744073709551615", "18446744073709551616"]
}
