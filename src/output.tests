test "only the cells that a spreadsheet would change or run are marked" {
  text = as_csv([["తెలుగు", "10.10", "=1+1", "7", "cases 1, 2"]])
  expect text.starts_with("\u{feff}")
  expect csv.rows(text, ',') == [["తెలుగు", "'10.10", "'=1+1", "7", "cases 1, 2"]]
}
