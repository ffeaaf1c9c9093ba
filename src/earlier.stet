// Reads a suite that an earlier run saved. The plan may have changed since, so values stay as
// names.
import csv
import system
import ./case_number { CaseNumber }
import ./cells { CellReader }
import ./plan { Setting }

// It has a value for each of the plan's settings, in their order, except for those that are new.
pub data EarlierCase { number: CaseNumber, values: List<Text?> }

pub type EarlierSuite {
  pub readonly cases: List<EarlierCase>,
  pub readonly is_new: List<Bool>,   // For each setting, whether it has no column.
  pub readonly dropped: List<Text>,  // The headings that name no setting.
}
  claim is_in_order(@cases)

spec fn is_in_order(cases: [EarlierCase]) -> Bool {
  every later in 0..cases.size {
    every at in 0..later { cases[at].number.value() < cases[later].number.value() }
  }
}

pub data InvalidSuite { message: Text }

data Row { line: Size, cells: List<Text> }

// The case has the row's number, and for each setting the cell under its name, if there is one.
spec fn is_as_written(case: EarlierCase, settings: [Setting], header: [Text], row: [Text]) -> Bool {
  row.size == header.size
    and row.size > 0
    and case.number.value() == value_of_digits(row[0], 10)
    and case.values.size == settings.size
    and every at, setting in settings {
      (case.values[at] is none) == (not header[1..].has(setting.name))
        and every column in 1..header.size {
          if header[column] == setting.name { case.values[at] == row[column] }
        }
    }
}

pub fn EarlierSuite.read(settings: [Setting], source: [u8]) -> EarlierSuite {
  EarlierSuite.from_rows(settings, without_marks(settings, read_rows(source)))
}

fn read_rows(source: [u8]) -> List<Row> {
  text = source.utf8() else {
    valid_size = source.find_invalid_utf8() else panic("it isn't UTF-8")
    line = 1 + source[..valid_size].count(byte => byte == '\n')
    fail InvalidSuite { message: "line {line}: it isn't UTF-8" }
  }

  var reader = csv.reader(text, ','), rows = List<Row>()
  loop {
    has_row = reader.next() catch e {
      fail InvalidSuite { message: "line {e.line}: {e.kind.message()}" }
    }

    if not has_row { break }
    rows.push(Row { line: reader.line, cells: reader.row })
  }

  rows
}

fn without_marks(settings: [Setting], take rows: List<Row>) -> List<Row> {
  if rows.is_empty() { return rows }

  names = CellReader.new(settings.map(setting => setting.name))
  for column in 0..rows[0].cells.size {
    heading = names.read(rows[0].cells[column])
    setting = settings.first_where(each => column > 0 and each.name == heading)
    values = CellReader.new(setting?.values else [])

    rows[0].cells[column] = heading
    for edit row in rows[1..] {
      if edit row.cells.get(column) is some(cell) { cell = values.read(cell) }
    }
  }

  rows
}

fn EarlierSuite.from_rows(settings: [Setting], rows: [Row]) -> EarlierSuite {
  // Every row below the headings is one of the cases, and there are no others.
  claim if succeeds {
    result.cases.size == rows.size - 1 and every row in rows[1..] {
      any case in result.cases { is_as_written(case, settings, rows[0].cells, row.cells) }
    }
  }

  [header, ..] = rows else fail InvalidSuite { message: "line 1: there's no \"case\" column" }
  if header.cells[0] != "case" {
    fail InvalidSuite { message: "the first column is \"{header.cells[0]}\", and not \"case\"" }
  }

  // A setting may be called "case" too, so the first heading is left out.
  headings = header.cells[1..]
  columns = find_columns(settings, headings)
  dropped = headings.filter(heading => not settings.any(setting => setting.name == heading))
  refuse_if_renamed(settings, headings, dropped)

  var cases = List<EarlierCase>()
  for at, row in rows[1..] {
    invariant cases.size == at
    invariant every done, case in cases {
      is_as_written(case, settings, header.cells, rows[1 + done].cells)
    }

    cases.push(read_case(row, header.cells.size, columns))
  }

  EarlierSuite {
    cases: sorted_by_number(cases),
    is_new: columns.map(column => column is none),
    dropped,
  }
}

// For each setting, its position among the headings.
fn find_columns(settings: [Setting], headings: [Text]) -> List<Size?> {
  claim if succeeds {
    result.size == settings.size and every at, setting in settings {
      (result[at] is none) == (not headings.has(setting.name))
        and every column, heading in headings {
          (heading == setting.name) == (result[at] == column)
        }
    }
  }

  var columns = List<Size?>()
  for setting in settings {
    if headings.count(heading => heading == setting.name) > 1 {
      fail InvalidSuite { message: "there are two columns for \"{setting.name}\"" }
    }

    columns.push(headings.find(setting.name))
  }

  columns
}

// If a renamed setting were taken for a new one, the testers' cases would get other values for it.
fn refuse_if_renamed(settings: [Setting], headings: [Text], dropped: [Text]) {
  new_names = settings.map(setting => setting.name).filter(name => not headings.has(name))
  if dropped.is_empty() or new_names.is_empty() { return }

  mismatch = "no setting for {quoted(dropped)}, and no column for {quoted(new_names)}"
  fail InvalidSuite { message: "there's {mismatch}, so a setting may have been renamed" }
}

fn quoted(names: [Text]) -> Text { names.map(name => "\"{name}\"").join(" or ") }

fn read_case(row: Row, width: Size, columns: [Size?]) -> EarlierCase {
  Row { line, cells } = row
  if cells.size != width {
    count = cells.size.with_noun("cell", "cells")
    fail InvalidSuite { message: "line {line}: the row has {count}, and should have {width}" }
  }

  number = parse_number(cells[0])
    else fail InvalidSuite { message: "line {line}: \"{cells[0]}\" isn't a positive whole number" }
  EarlierCase { number, values: columns.map(column => column.map(at => copy cells[1 + at])) }
}

fn parse_number(cell: Str) -> CaseNumber? {
  number = try CaseNumber.parse_decimal(cell, max_digits: system.no_limit)
  if number.is_zero() { none } else { number }
}

fn sorted_by_number(take cases: List<EarlierCase>) -> List<EarlierCase> {
  claim if succeeds { is_in_order(result) and is_permutation(result, old cases) }

  cases.sort_with((one, other) => one.number.compare(other.number) < 0)
  for at in 1..cases.size {
    if cases[at - 1].number.compare(cases[at].number) == 0 {
      fail InvalidSuite { message: "case {cases[at].number} is listed twice" }
    }
  }

  cases
}
