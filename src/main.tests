// Tests of the command line itself: its options, its refusals, and which files --out may replace.
// The other tests that run it are with their subjects, as in cap.tests and warnings.tests.
import sim
import server/scenarios {
  CommandResult, check_all_or_nothing, check_concurrent, read_file, run_command, start_command,
  write_file,
}
import ./tables { Case, csv_of }
import ./tool { loans, printed, refused, stray_word, train_and_save, with_tool }

// Only this file can name `main`, and `with_tool` needs it.
pub fn run_main() -> u8 { main() }

test "train prints the tree" with scenarios {
  with_tool(() => {
    expect run_command("train loans.csv --label decision --min-leaf 2") == printed("""
      Predicts:    decision
      Numbers:     income, years
      Categories:  region
      Grown on:    10 rows, at least 2 rows in a leaf, at most 30 questions deep
      Pruned on:   no validation rows

      Is years at most 4.5?  [10 rows: approve ×4, deny ×4, review ×2]
      │  if missing: Is income at most 45?  (agrees on 8 of 8 rows)
      │   otherwise: take no
      ├─ yes: predict deny  [4 rows: deny ×4]
      └─ no: Is region "south"?  [6 rows: approve ×4, review ×2]
         │  if missing: Is income above 73?  (agrees on 5 of 5 rows)
         │   otherwise: take no
         ├─ yes: predict review  [2 rows: review ×2]
         └─ no: predict approve  [4 rows: approve ×4]
      """)
  })
}

test "options choose the columns, their kinds and the words for missing" with scenarios {
  with_tool(() => {
    chosen = run_command("train loans.csv -l decision --ignore income --category years").stdout
    expect chosen.contains("Numbers:     (none)\nCategories:  years, region\n")
    other_word = run_command("train loans.csv -l decision --missing none").stdout
    expect other_word.contains("Numbers:     years\nCategories:  income, region\n")
  })
}

test "every value of a repeated option is used" with scenarios {
  with_tool(() => {
    rows = "a,b,c,d,e,f,y\n1,1,1,1,1,1,A\n2,2,2,2,lost,gone,B\n"
    options = "--ignore a --ignore b --category c --category d --missing lost --missing gone"
    expect run_command("train - -l y --min-leaf 1 {options}", input: rows).stdout
      .starts_with("Predicts:    y\nNumbers:     e, f\nCategories:  c, d\n")
  })
}

test "without options, the limits and the words for missing are the README's" with scenarios {
  with_tool(() => {
    expect run_command("train loans.csv -l decision -o model").exit_code == 0
    model = model_file.decode(read_file("model") else "")
    expect model.limits == Limits { min_leaf: 5, max_depth: 30, max_backups: 3 }
    expect model.missing_words == ["?", "NA"]
  })
}

test "a file with only labels gives one leaf, and control characters aren't printed"
    with scenarios {
  with_tool(() => {
    result = run_command("train - -l y --min-leaf 1", input: "y\n\"a\n\u{1b}b\"\n")
    expect result.stdout.ends_with("\n\npredict a��b  [1 row: a��b ×1]\n")
  })
}

test "bad training input is refused, with the place to mend" with scenarios {
  with_tool(() => {
    expect run_command(
      "train loans.csv -l {each("x", "decision --ignore x", "years --category x")}"
    ) == refused(1, "loans.csv: there's no column named \"x\"")
    expect run_command("train loans.csv -l income")
      == refused(1, "loans.csv: line 5: the label is missing")
    expect run_command("train loans.csv -l decision --min-leaf 11")
      == refused(1, "loans.csv: 10 training rows can't fill a leaf of 11 (--min-leaf)")
    expect run_command("train - -l y", input: "x,y\n")
      == refused(1, "standard input: 0 training rows can't fill a leaf of 5 (--min-leaf)")
    expect run_command("train - -l y", input: [0xff])
      == refused(1, "standard input: it isn't UTF-8")
    expect run_command("train x -l y") == refused(2, "\"x\": no such file or folder")
    expect run_command("train loans.csv -l decision --min-leaf 0").exit_code == 2
  })
}

test "a reader that goes away ends the tool with 141" with scenarios {
  with_tool(() => {
    process = start_command("train loans.csv -l decision")
    process.close_output()
    expect process.wait_for_exit(1m) == 141
  })
}

test "a model is never saved over an input" with scenarios {
  with_tool(() => {
    inputs = each("loans.csv", "- --validation loans.csv")
    expect run_command("train {inputs} -l decision -o ./loans.csv", input: loans)
      == refused(1, "./loans.csv: --out would overwrite this input")
    expect read_file("loans.csv") == loans
  })
}

test "however its rows reach training, a file keeps them" (case: Case) with scenarios {
  (rows, others) = case.rows()
  (training, validation) = (csv_of(rows), csv_of(others))
  (source, out) = (each("rows.csv", "./rows.csv", "-"), each("rows.csv", "others.csv"))
  with_tool(() => {
    write_file("rows.csv", training)
    write_file("others.csv", validation)
    result = run_command("train {source} -l y --validation others.csv -o {out}", input: training)
    expect read_file("rows.csv") == training and read_file("others.csv") == validation
    expect result == refused(1, "{out}: --out would overwrite this input")
  })
}

const four_rows = "income,decision\n10,deny\n20,deny\n60,approve\n70,approve\n"

fn not_a_model(name: Str) -> CommandResult {
  refused(1, "{name}: --out won't replace a file that isn't a model")
}

test "a file keeps its rows when only some of them are piped in" with scenarios {
  with_tool(() => {
    write_file("rows.csv", four_rows)
    filtered = "income,decision\n10,deny\n70,approve\n"
    result = run_command("train - -l decision --min-leaf 1 -o rows.csv", input: filtered)
    expect read_file("rows.csv") == four_rows
    expect result == not_a_model("rows.csv")
  })
}

// What --out may find in its file.
type Found =
  | nothing
  | model
  | indented_model(u16)
  | cut_model(u16)
  | edited_model(u16, u8)
  | model_and_more(Text)
  | rows(Case)
  | anything(List<u8>)

fn Found.contents(self, model: [u8]) -> List<u8> {
  match self {
    :nothing => []
    :model => model
    :indented_model(width) => concat(["\u{feff}\r\n\t", " ".repeat(width), model])
    :cut_model(size) => model[..size % model.size]
    :edited_model(at, byte) =>
      concat([model[..at % model.size], [byte], model[at % model.size + 1..]])
    :model_and_more(text) => concat([model, text])
    :rows(case) => csv_of(case.rows().0).into_bytes()
    :anything(bytes) => bytes
  }
}

test "a file is replaced just if it's empty or show accepts it" (found: Found) with scenarios {
  with_tool(() => {
    expect run_command("train loans.csv -l region --min-leaf 2 -o earlier").exit_code == 0
    contents = found.contents(read_file("earlier") else panic("it was just saved"))
    write_file("model", contents)
    may_be_replaced = contents.is_empty() or run_command("show model").exit_code == 0

    result = run_command(train_and_save)
    if may_be_replaced {
      expect result.exit_code == 0 and run_command("show model") == result
    } else {
      expect scenarios.read_file_bytes("model") == contents
      expect result == not_a_model("model")
    }
  })
}

test "a file that isn't a model is refused before training starts" with scenarios {
  with_tool(() => {
    // Training would warn, and then find too few rows.
    expect run_command("train - -l y -o loans.csv", input: stray_word) == not_a_model("loans.csv")
  })
}

test "a file that's written while training runs isn't replaced either" with scenarios {
  with_tool(() => {
    // This looks for the first file operation after the warning, and writes just before it.
    for operation in 1..=30 {
      process =
        start_command("train - -l y --min-leaf 1 -o out{operation}", piped_input: stray_word)
      (exit_code, has_written) = sim.pause_at_file_operation(
        operation,
        1m,
        () => process.wait_for_exit(1m),
        _ => {
          has_started = process.stderr() != ""
          if has_started { write_file("out{operation}", "notes") }
          has_started
        },
      )

      if has_written == true {
        expect read_file("out{operation}") == "notes" and exit_code == 1
        return
      }
    }

    panic("training never started")
  })
}

test "a model is replaced, even if it's just as long as an input" with scenarios {
  with_tool(() => {
    _ = run_command("train loans.csv -l region -o model")
    rows = loans.pad_end((read_file("model") else "").size, '\n')
    expect read_file("model")?.size == rows.size
    write_file("loans.csv", rows)
    trained = run_command("train {each("-", "loans.csv")} -l decision -o model", input: rows)
    expect trained.exit_code == 0 and run_command("show model") == trained
  })
}

test "an empty file is replaced" with scenarios {
  with_tool(() => {
    write_file("rows.csv", four_rows)
    write_file("m.json", "")
    trained = run_command("train rows.csv -l decision --min-leaf 1 -o m.json")
    expect trained == printed("""
      Predicts:    decision
      Numbers:     income
      Categories:  (none)
      Grown on:    4 rows, at least 1 row in a leaf, at most 30 questions deep
      Pruned on:   no validation rows

      Is income at most 40?  [4 rows: approve ×2, deny ×2]
      │  if missing: take yes
      ├─ yes: predict deny  [2 rows: deny ×2]
      └─ no: predict approve  [2 rows: approve ×2]
      """)
    expect run_command("show m.json") == trained
  })
}

test "whatever fails, the saved model is the old one or the new one" with scenarios {
  with_tool(() => {
    expect run_command("train loans.csv -l region -o model").exit_code == 0
    check_all_or_nothing(train_and_save, reads: ["show model"])
  })
}

test "two commands at once act as if one ran after the other" with scenarios {
  with_tool(() => {
    check_concurrent(train_and_save, each("show model", "train loans.csv -l region -o model"))
  })
}
