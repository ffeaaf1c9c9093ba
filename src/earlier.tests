import ./samples { plan_of }

fn read(source: [u8]) -> EarlierSuite { EarlierSuite.read(plan_of([2, 2]).settings, source) }

fn case(number: u64, values: List<Text?>) -> EarlierCase {
  EarlierCase { number: CaseNumber.from_u64(number), values }
}

test "rows and columns come in any order, and lines end either way" {
  mark = each("", "\u{feff}")
  lines: List<Text> = ["case,s1,s0", "10,v1,gone", "", "009,v0,v1"]
  ending = each("\n", "\r\n")
  expect read(mark + lines.join(ending) + each("", ending)) == EarlierSuite {
    cases: [case(9, ["v1", "v0"]), case(10, ["gone", "v1"])],
    is_new: [false, false],
    dropped: [],
  }
}

test "columns that name no setting are dropped, even if they share a name" {
  suite = read("case,note,s0,case,s1,note\n1,a,v0,b,v1,c")
  expect suite.dropped == ["note", "case", "note"] and suite.cases == [case(1, ["v0", "v1"])]
}

test "a setting with no column is new" {
  expect read("case,s1\n1,v0")
    == EarlierSuite { cases: [case(1, [none, "v0"])], is_new: [true, false], dropped: [] }
  expect read("case\n") == EarlierSuite { cases: [], is_new: [true, true], dropped: [] }
}

test "a setting may be called case" {
  settings = [Setting { name: "case", values: ["7"] }, Setting { name: "", values: ["x"] }]
  expect EarlierSuite.read(settings, "case,,case\n1,x,7").cases == [case(1, ["7", "x"])]
}

test "a case number may have any number of digits" {
  digits = "9".repeat(6000)
  expect read("case\n'{digits}\n2").cases.map(each => each.number.decimal()) == ["2", digits]
}

test "a refusal names the column, the number or the line" {
  renamed = "so a setting may have been renamed"
  (text, message) = each(
    ("", `line 1: there's no "case" column`),
    ("s0,case,s1\n", `the first column is "s0", and not "case"`),
    ("Case,s0,s1\n", `the first column is "Case", and not "case"`),
    ("case,s0,s1,s0\n", `there are two columns for "s0"`),
    ("case,s0,s1 \n", `there's no setting for "s1 ", and no column for "s1", ` + renamed),
    ("case,a,b\n", `there's no setting for "a" or "b", and no column for "s0" or "s1", ` + renamed),
    ("case,s0\n1,\"a\nb\"\n2\n", "line 4: the row has 1 cell, and should have 2"),
    ("case,s0\n1,v0,\n", "line 2: the row has 3 cells, and should have 2"),
    ("case,s0\n1,v0\n2,\"v1\n", "line 3: a quote isn't closed"),
    ("case,s0\n7,v0\n2,v0\n07,v0\n", "case 7 is listed twice"),
  )

  expect read(text) fails InvalidSuite { message }
}

test "a case number is a positive whole number" {
  cell = each("0", "00", "-1", "+1", "1.0", "1e3", " 1", "", "one", "౧")
  expect read("case,s0\n{cell},v0") fails InvalidSuite {
    message: "line 2: \"{cell}\" isn't a positive whole number",
  }
}

test "a file in another encoding is refused" {
  expect read(concat(["case,s0\n1,caf", [0xe9]])) fails InvalidSuite {
    message: "line 2: it isn't UTF-8",
  }
}

test "a cell is only matched with the values of its own setting" {
  settings = [Setting { name: "a;'=", values: ["x;'="] }, Setting { name: "b;=", values: ["x;="] }]
  expect EarlierSuite.read(settings, "case,b;'=,a;'=,c;'=\n1,x;'=,x;'=,\n2,'=y,y;'=,")
    == EarlierSuite {
      cases: [case(1, ["x;'=", "x;="]), case(2, ["y;=", "=y"])],
      is_new: [false, false],
      dropped: ["c;="],
    }
}
