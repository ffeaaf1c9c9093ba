import ./earlier { EarlierSuite }
import ./plan { Setting }

test "only the cells that a spreadsheet would change or run are marked" {
  text = as_csv([["తెలుగు", "10.10", "=1+1", "7", "cases 1, 2"]])
  expect text.starts_with("\u{feff}")
  expect csv.rows(text, ',') == [["తెలుగు", "'10.10", "'=1+1", "7", "cases 1, 2"]]
}

// These are what the CSV and its marks are made of.
const pieces: List<Text> = [
  "'",
  "=",
  "+",
  "-",
  "@",
  ",",
  ";",
  "\t",
  "\r",
  "\n",
  "\"",
  " ",
  "1",
  "0",
  ".",
  "\u{feff}",
  "true",
]

fn reads_back(name: Text, value: Text) -> Bool {
  saved = as_csv([["case", name], ["123456789012345", value]])
  cases = EarlierSuite.read([Setting { name, values: [value] }], saved).cases
  cases.map(case => (case.number.decimal(), case.values)) == [("123456789012345", [some(value)])]
}

test "whatever is saved reads back exactly" (name: Text, value: Text, picks: List<u8>) {
  awkward = picks.map(pick => pieces[Int(pick) % pieces.size]).join("")
  expect reads_back(name, value) and reads_back(awkward, awkward)
}

test "every short name that's made of signs reads back exactly" {
  for first in pieces + [""] {
    for second in pieces + [""] {
      for third in pieces + [""] { expect reads_back("a", first + second + third) }
    }
  }
}
