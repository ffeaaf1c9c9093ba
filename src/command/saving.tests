// What --out saves, and the copy that it makes of a suite that it replaces.
import glue
import sim
import server/scenarios { CommandResult, check_concurrent, read_file, run_command, write_file }
import ../main {
  copy_line, failure, keep_in_place, one_case_pairs, one_case_plan, one_case_suite, saved_tables,
  sizes_line, small_plan, with_earlier, with_plan,
}
import ../old_generator { OldGenerator }

const unsaved_notice = "\u{feff}This table wasn't saved. Run the command again.\r\n"

const with_results = "case,a,b,result\n1,x,y,pass\n"

// What's under each of the first few names for a copy.
fn copies() -> List<Text?> {
  List.filled_by(3, at => read_file("out/earlier-{at + 1}.csv"))
}

test "--out saves both tables, in place of an earlier run's" with scenarios {
  with_plan(small_plan, () => {
    write_file("other.json", one_case_plan)
    expect run_command("plan.json --out out") == CommandResult { stderr: sizes_line(3, 3) }
    expect run_command("other.json --out out").exit_code == 0
    expect saved_tables() == (one_case_suite, one_case_pairs)
  })
}

test "--out makes its folder for a suite that's kept from elsewhere" with scenarios {
  with_earlier(one_case_plan, one_case_suite, () => {
    expect run_command("plan.json --keep earlier.csv --out out").exit_code == 0
    expect saved_tables() == (one_case_suite, one_case_pairs)
  })
}

test "nothing is saved if the old generator fails, or gives a forbidden case" with scenarios {
  with_plan(small_plan, () => {
    OldGenerator.generate.answer_next(:failed(glue.LibraryError { message: "MemoryError" }))
    expect run_command("plan.json --out out") == failure(3, "the old generator failed: MemoryError")

    OldGenerator.generate.answer_next(each(:timed_out, :canceled, :malformed))
    expect run_command("plan.json --out out")
      == failure(3, "the old generator failed: it gave no answer")

    OldGenerator.generate.answer_next(:ok([[1, 1], [1, 0]]))
    expect run_command("plan.json --out out")
      == failure(3, "the old generator's suite is wrong: a case has a forbidden combination")
    expect saved_tables() == (none, none)
  })
}

test "two runs that save in one folder act as if one ran after the other" with scenarios {
  with_plan(small_plan, () => {
    write_file("other.json", one_case_plan)
    check_concurrent("plan.json --out out", "other.json --out out")
  })
}

test "whatever fails, a saved table belongs to the suite beside it" with scenarios {
  with_plan(small_plan, () => {
    write_file("other.json", one_case_plan)
    expect run_command("plan.json --out out").exit_code == 0
    (old_suite, old_pairs) = saved_tables()

    result = simulate(() => run_command("other.json --out out"))
    (suite, pairs) = saved_tables()
    expect suite == old_suite or suite == one_case_suite
    expect pairs == unsaved_notice
      or pairs == if suite == old_suite { old_pairs } else { one_case_pairs }
    expect result.exit_code != 0 or (suite == one_case_suite and pairs == one_case_pairs)
  })
}

test "a suite that's replaced can be brought back, with the testers' results" with scenarios {
  old_plan = `{"settings": {"browser": ["Chrome", "Edge"], "language": ["English", "Telugu"]}}`
  filled_in = """
    case,browser,language,result
    2,Edge,Telugu,fail
    3,Chrome,English,pass
    5,Edge,English,pass
    9,Chrome,Telugu,pass

    """

  messages = """
    The column "result" is dropped.
    Case 2 is retired: "Edge" isn't a value of "browser".
    Case 5 is retired: "Edge" isn't a value of "browser".
    Kept 2, added 2, retired 2.

    """

  stdout = """
    case  browser  language
    2     Edge     Telugu
    3     Chrome   English
    5     Edge     English
    9     Chrome   Telugu

    setting 1  value 1  setting 2  value 2  tested in
    browser    Chrome   language   English  case 3
    browser    Chrome   language   Telugu   case 9
    browser    Edge     language   English  case 5
    browser    Edge     language   Telugu   case 2

    """

  second = "case,browser,language\n1,Chrome,English\n"
  with_plan(old_plan, () => {
    write_file("new.json", old_plan.replace("Edge", "Firefox"))
    write_file("out/suite.csv", filled_in)
    write_file("out/earlier-2.csv", second)
    result = run_command("new.json {keep_in_place}")
    expect read_file("out/earlier-1.csv") == filled_in
    expect result == CommandResult { stderr: messages + copy_line(1) + sizes_line(4, 4) }

    kept = read_file("out/suite.csv")
    expect run_command("new.json --out out")
      == CommandResult { stderr: copy_line(3) + sizes_line(4, 4) }
    expect read_file("out/earlier-2.csv") == second and read_file("out/earlier-3.csv") == kept

    stderr = "The column \"result\" is dropped.\nKept 4, added 0, retired 0.\n" + sizes_line(4, 4)
    expect run_command("plan.json --keep out/earlier-1.csv") == CommandResult { stdout, stderr }
  })
}

test "any suite.csv is copied once, when it changes" (held: List<u8>) with scenarios {
  with_plan(one_case_plan, () => {
    expect run_command("plan.json --out out") == CommandResult { stderr: sizes_line(1, 1) }
    expect copies() == [none, none, none]
    if held == one_case_suite.bytes { return }

    write_file("out/suite.csv", held)
    expect run_command("plan.json --out out")
      == CommandResult { stderr: copy_line(1) + sizes_line(1, 1) }
    expect run_command("plan.json --out out") == CommandResult { stderr: sizes_line(1, 1) }
    expect scenarios.read_file_bytes("out/earlier-1.csv") == held
    expect read_file("out/earlier-2.csv") is none
  })
}

test "whatever fails, what suite.csv held is still in the folder, and so is each copy"
    with scenarios {
  command = "plan.json " + each("--out out", keep_in_place)
  with_plan(one_case_plan, () => {
    write_file("out/suite.csv", with_results)
    write_file("out/earlier-1.csv", "the first")
    _ = simulate(() => run_command(command))
    is_copied = copies() == ["the first", with_results, none]
    expect is_copied
      or (copies() == ["the first", none, none] and read_file("out/suite.csv") == with_results)

    // Nothing that was left behind gets in the next run's way.
    expect run_command(command).exit_code == 0
    expect copies()[0] == "the first" and copies()[1] == with_results
    expect saved_tables() == (one_case_suite, one_case_pairs)
  })
}

test "results that a tester saves during a run aren't lost" with scenarios {
  command = "plan.json " + each("--out out", keep_in_place)
  at_start = each(one_case_suite, "case,a,b\n1,w,y\n")
  with_plan(one_case_plan, () => {
    var lost_at = List<Int>(), operation = 0
    loop {
      operation += 1
      folder = "out{operation}"
      write_file("{folder}/suite.csv", at_start)
      (_, edit_made) = sim.pause_at_file_operation(
        operation,
        1m,
        () => run_command(command.replace(" out", " {folder}")),
        _ => write_file("{folder}/suite.csv", with_results),
      )

      if edit_made is none { break }
      if not ["suite", "earlier-1"].any(name => read_file("{folder}/{name}.csv") == with_results) {
        lost_at.push(operation)
      }
    }

    // No system can compare a file and replace it in one step. The library's last look comes after
    // its sync, and five quick operations before the file has been replaced.
    expect lost_at.all(at => at < lost_at[0] + 5)
  })
}

test "if the copy can't be made, neither table changes" with scenarios {
  long = with_results.repeat(10_000)
  is_full = each(true, false)
  with_plan(one_case_plan, () => {
    write_file("out/suite.csv", long)
    write_file("out/pairs.csv", "its pairs")
    scenarios.main_host().edit_disk(disk => {
      // There's still room for both of the new tables.
      if is_full { disk.free_bytes = 100_000 } else { disk.denied = ["out/suite.csv"] }
    })

    result = run_command("plan.json --out out")
    scenarios.main_host().edit_disk(disk => { disk.denied = [] })
    expect result.exit_code == 2 and result.stderr.lines().size == 1
    expect saved_tables() == (long, "its pairs") and copies() == [none, none, none]
  })
}
