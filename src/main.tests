// These tests run the real main on a simulated machine.
import random
import sim
import server/scenarios {
  CommandResult, check_all_or_nothing, check_concurrent, read_file, run_command, start_command,
  write_file,
}
import ./plain
import ./tables { Case, csv_of }
import ./tool {
  loans, printed, refused, slip, stray_word, train_and_save, train_on, unvalidated, with_tool,
}

// Only this file can name `main`, and `with_tool` needs it.
pub fn run_main() -> u8 { main() }

test "train prints the tree" with scenarios {
  with_tool(() => {
    expect run_command("train loans.csv --label decision --min-leaf 2") == printed("""
      Predicts:    decision
      Numbers:     income, years
      Categories:  region
      Grown on:    10 rows, at least 2 rows in a leaf, at most 30 questions deep
      Pruned on:   no validation rows

      Is years at most 4.5?  [10 rows: approve ×4, deny ×4, review ×2]
      │  if missing: Is income at most 45?  (agrees on 8 of 8 rows)
      │   otherwise: take no
      ├─ yes: predict deny  [4 rows: deny ×4]
      └─ no: Is region "south"?  [6 rows: approve ×4, review ×2]
         │  if missing: Is income above 73?  (agrees on 5 of 5 rows)
         │   otherwise: take no
         ├─ yes: predict review  [2 rows: review ×2]
         └─ no: predict approve  [4 rows: approve ×4]
      """)
  })
}

test "options choose the columns, their kinds and the words for missing" with scenarios {
  with_tool(() => {
    chosen = run_command("train loans.csv -l decision --ignore income --category years").stdout
    expect chosen.contains("Numbers:     (none)\nCategories:  years, region\n")
    other_word = run_command("train loans.csv -l decision --missing none").stdout
    expect other_word.contains("Numbers:     years\nCategories:  income, region\n")
  })
}

test "every value of a repeated option is used" with scenarios {
  with_tool(() => {
    rows = "a,b,c,d,e,f,y\n1,1,1,1,1,1,A\n2,2,2,2,lost,gone,B\n"
    options = "--ignore a --ignore b --category c --category d --missing lost --missing gone"
    expect run_command("train - -l y --min-leaf 1 {options}", input: rows).stdout
      .starts_with("Predicts:    y\nNumbers:     e, f\nCategories:  c, d\n")
  })
}

test "without options, the limits and the words for missing are the README's" with scenarios {
  with_tool(() => {
    expect run_command("train loans.csv -l decision -o model").exit_code == 0
    model = model_file.decode(read_file("model") else "")
    expect model.limits == Limits { min_leaf: 5, max_depth: 30, max_backups: 3 }
    expect model.missing_words == ["?", "NA"]
  })
}

test "a file with only labels gives one leaf, and control characters aren't printed"
    with scenarios {
  with_tool(() => {
    result = run_command("train - -l y --min-leaf 1", input: "y\n\"a\n\u{1b}b\"\n")
    expect result.stdout.ends_with("\n\npredict a��b  [1 row: a��b ×1]\n")
  })
}

test "bad training input is refused, with the place to mend" with scenarios {
  with_tool(() => {
    expect run_command(
      "train loans.csv -l {each("x", "decision --ignore x", "years --category x")}"
    ) == refused(1, "loans.csv: there's no column named \"x\"")
    expect run_command("train loans.csv -l income")
      == refused(1, "loans.csv: line 5: the label is missing")
    expect run_command("train loans.csv -l decision --min-leaf 11")
      == refused(1, "loans.csv: 10 training rows can't fill a leaf of 11 (--min-leaf)")
    expect run_command("train - -l y", input: "x,y\n")
      == refused(1, "standard input: 0 training rows can't fill a leaf of 5 (--min-leaf)")
    expect run_command("train - -l y", input: [0xff])
      == refused(1, "standard input: it isn't UTF-8")
    expect run_command("train x -l y") == refused(2, "\"x\": no such file or folder")
    expect run_command("train loans.csv -l decision --min-leaf 0").exit_code == 2
  })
}

test "validation rows prune the tree, whatever the order of their columns" with scenarios {
  with_tool(() => {
    write_file("check.csv", "decision,region,years,income\ndeny,east,,10\napprove,south,7,\n")
    tree = run_command("train loans.csv -l decision --min-leaf 2 --validation check.csv").stdout
    expect tree.contains("Pruned on:   2 validation rows (questions 2 → 1, mistakes 1 → 0)\n")
    expect tree.ends_with("└─ no: predict approve  [6 rows: approve ×4, review ×2]\n")
  })
}

test "held-out rows prune the tree, and aren't grown on" with scenarios {
  with_tool(() => {
    tree = run_command("train loans.csv -l decision --min-leaf 1 --hold-out 30").stdout
    expect tree.contains("Grown on:    7 rows,") and tree.contains("Pruned on:   3 validation rows")
    expect run_command("train loans.csv -l decision --hold-out 9")
      == refused(1, "loans.csv: there are too few rows to hold out 9% of them")
    wrong = each("0", "100", "30 --validation loans.csv")
    expect run_command("train loans.csv -l decision --hold-out {wrong}").exit_code == 2
  })
}

test "an ignored id has no say in which rows are held out" with scenarios {
  rows = "id,income,decision\n1,20,deny\n2,100,approve\n3,90,approve\n4,60,deny\n5,110,approve\n"
    + "6,30,deny\n7,40,deny\n8,80,approve\n9,50,deny\n10,10,deny\n11,120,approve\n12,70,approve\n"
  with_tool(() => {
    trained = run_command("train - -l decision --min-leaf 1 --hold-out 50 --ignore id", input: rows)
    expect trained == printed("""
      Predicts:    decision
      Numbers:     income
      Categories:  (none)
      Grown on:    6 rows, at least 1 row in a leaf, at most 30 questions deep
      Pruned on:   6 validation rows (questions 1 → 1, mistakes 1 → 1)

      Is income at most 75?  [6 rows: approve ×3, deny ×3]
      │  if missing: take yes
      ├─ yes: predict deny  [3 rows: deny ×3]
      └─ no: predict approve  [3 rows: approve ×3]
      """)
  })
}

test "ignoring the label changes nothing" with scenarios {
  with_tool(() => {
    command = "train loans.csv -l decision --min-leaf 1 --hold-out 30"
    trained = run_command(command)
    expect trained.exit_code == 0 and run_command("{command} --ignore decision") == trained
  })
}

test "a question that corrects no training row is dropped" with scenarios {
  with_tool(() => {
    tree = run_command("train - -l y --min-leaf 1", input: "x,y\n1,A\n2,A\n2,A\n2,B\n").stdout
    expect tree.ends_with("\n\npredict A  [4 rows: A ×3, B ×1]\n")
  })
}

test "bad rows to validate or score are blamed on their own file" with scenarios {
  (contents, message) = each(
    ("income,years,decision\n", "there are no validation rows"),
    ("income,years\n1,2\n", "there's no column named \"decision\""),
    ("income,decision\n1,deny\n", "there's no column named \"years\""),
    ("income,years,decision\n1,2,\n", "line 2: the label is missing"),
    ("income,years,region,decision\n1,two,,deny\n", "line 2: years is \"two\", not a number"),
  )

  with_tool(() => {
    write_file("check.csv", contents)
    expect run_command("train loans.csv -l decision --min-leaf 2 --validation check.csv")
      == refused(1, "check.csv: {message}")
    expect run_command(train_and_save).exit_code == 0
    expect run_command("score model check.csv") == refused(1, "check.csv: {message}")
  })
}

test "a model is never saved over an input" with scenarios {
  with_tool(() => {
    inputs = each("loans.csv", "- --validation loans.csv")
    expect run_command("train {inputs} -l decision -o ./loans.csv", input: loans)
      == refused(1, "./loans.csv: --out would overwrite this input")
    expect read_file("loans.csv") == loans
  })
}

test "however its rows reach training, a file keeps them" (case: Case) with scenarios {
  (rows, others) = case.rows()
  (training, validation) = (csv_of(rows), csv_of(others))
  (source, out) = (each("rows.csv", "./rows.csv", "-"), each("rows.csv", "others.csv"))
  with_tool(() => {
    write_file("rows.csv", training)
    write_file("others.csv", validation)
    result = run_command("train {source} -l y --validation others.csv -o {out}", input: training)
    expect read_file("rows.csv") == training and read_file("others.csv") == validation
    expect result == refused(1, "{out}: --out would overwrite this input")
  })
}

const four_rows = "income,decision\n10,deny\n20,deny\n60,approve\n70,approve\n"

fn not_a_model(name: Str) -> CommandResult {
  refused(1, "{name}: --out won't replace a file that isn't a model")
}

test "a file keeps its rows when only some of them are piped in" with scenarios {
  with_tool(() => {
    write_file("rows.csv", four_rows)
    filtered = "income,decision\n10,deny\n70,approve\n"
    result = run_command("train - -l decision --min-leaf 1 -o rows.csv", input: filtered)
    expect read_file("rows.csv") == four_rows
    expect result == not_a_model("rows.csv")
  })
}

// What --out may find in its file.
type Found =
  | nothing
  | model
  | indented_model(u16)
  | cut_model(u16)
  | edited_model(u16, u8)
  | model_and_more(Text)
  | rows(Case)
  | anything(List<u8>)

fn Found.contents(self, model: [u8]) -> List<u8> {
  match self {
    :nothing => []
    :model => model
    :indented_model(width) => concat(["\u{feff}\r\n\t", " ".repeat(width), model])
    :cut_model(size) => model[..size % model.size]
    :edited_model(at, byte) =>
      concat([model[..at % model.size], [byte], model[at % model.size + 1..]])
    :model_and_more(text) => concat([model, text])
    :rows(case) => csv_of(case.rows().0).into_bytes()
    :anything(bytes) => bytes
  }
}

test "a file is replaced just if it's empty or show accepts it" (found: Found) with scenarios {
  with_tool(() => {
    expect run_command("train loans.csv -l region --min-leaf 2 -o earlier").exit_code == 0
    contents = found.contents(read_file("earlier") else panic("it was just saved"))
    write_file("model", contents)
    may_be_replaced = contents.is_empty() or run_command("show model").exit_code == 0

    result = run_command(train_and_save)
    if may_be_replaced {
      expect result.exit_code == 0 and run_command("show model") == result
    } else {
      expect scenarios.read_file_bytes("model") == contents
      expect result == not_a_model("model")
    }
  })
}

test "a file that isn't a model is refused before training starts" with scenarios {
  with_tool(() => {
    // Training would warn, and then find too few rows.
    expect run_command("train - -l y -o loans.csv", input: stray_word) == not_a_model("loans.csv")
  })
}

test "a file that's written while training runs isn't replaced either" with scenarios {
  with_tool(() => {
    // This looks for the first file operation after the warning, and writes just before it.
    for operation in 1..=30 {
      process =
        start_command("train - -l y --min-leaf 1 -o out{operation}", piped_input: stray_word)
      (exit_code, has_written) = sim.pause_at_file_operation(
        operation,
        1m,
        () => process.wait_for_exit(1m),
        _ => {
          has_started = process.stderr() != ""
          if has_started { write_file("out{operation}", "notes") }
          has_started
        },
      )

      if has_written == true {
        expect read_file("out{operation}") == "notes" and exit_code == 1
        return
      }
    }

    panic("training never started")
  })
}

test "a model is replaced, even if it's just as long as an input" with scenarios {
  with_tool(() => {
    _ = run_command("train loans.csv -l region -o model")
    rows = loans.pad_end((read_file("model") else "").size, '\n')
    expect read_file("model")?.size == rows.size
    write_file("loans.csv", rows)
    trained = run_command("train {each("-", "loans.csv")} -l decision -o model", input: rows)
    expect trained.exit_code == 0 and run_command("show model") == trained
  })
}

test "an empty file is replaced" with scenarios {
  with_tool(() => {
    write_file("rows.csv", four_rows)
    write_file("m.json", "")
    trained = run_command("train rows.csv -l decision --min-leaf 1 -o m.json")
    expect trained == printed("""
      Predicts:    decision
      Numbers:     income
      Categories:  (none)
      Grown on:    4 rows, at least 1 row in a leaf, at most 30 questions deep
      Pruned on:   no validation rows

      Is income at most 40?  [4 rows: approve ×2, deny ×2]
      │  if missing: take yes
      ├─ yes: predict deny  [2 rows: deny ×2]
      └─ no: predict approve  [2 rows: approve ×2]
      """)
    expect run_command("show m.json") == trained
  })
}

test "whatever fails, the saved model is the old one or the new one" with scenarios {
  with_tool(() => {
    expect run_command("train loans.csv -l region -o model").exit_code == 0
    check_all_or_nothing(train_and_save, reads: ["show model"])
  })
}

test "two commands at once act as if one ran after the other" with scenarios {
  with_tool(() => {
    check_concurrent(train_and_save, each("show model", "train loans.csv -l region -o model"))
  })
}

test "a missing word that's a number matches an export's spelling of it" with scenarios {
  rows = "income,rent,decision\n10,300,deny\n20,400,deny\n60,900,approve\n70,1000,approve\n"
    + "-999.0,950,approve\n-999,350,deny\n30,,deny\n50,,approve\n15,,deny\n80,,approve\n"
  with_tool(() => {
    trained = run_command("train - -l decision --min-leaf 1 --missing -999 -o m.json", input: rows)
    expect trained == printed("""
      Predicts:    decision
      Numbers:     income, rent
      Categories:  (none)
      Grown on:    10 rows, at least 1 row in a leaf, at most 30 questions deep
      Pruned on:   no validation rows

      Is income at most 40?  [10 rows: approve ×5, deny ×5]
      │  if missing: Is rent at most 650?  (agrees on 4 of 4 rows)
      │   otherwise: take yes
      ├─ yes: predict deny  [5 rows: deny ×5]
      └─ no: predict approve  [5 rows: approve ×5]
      """)
    expect run_command("show m.json") == trained

    unseen = "income,rent\n-999.0,1100\n-9.99e2,-999.00\n-998,1100\n"
    expect run_command("explain m.json -", input: unseen) == printed("""
      Row 1: decision = approve
        1. Is income at most 40?  unknown (income is missing)
           Backup: Is rent at most 650?  no (rent is 1100)
        Predict approve, from this leaf  [5 rows: approve ×5]

      Row 2: decision = deny
        1. Is income at most 40?  unknown (income is missing)
           Backup: Is rent at most 650?  unknown (rent is missing)
           Take yes, as at least half of the training rows that could answer did
        Predict deny, from this leaf  [5 rows: deny ×5]

      Row 3: decision = deny
        1. Is income at most 40?  yes (income is -998)
        Predict deny, from this leaf  [5 rows: deny ×5]
      """)
  })
}

// Writes each missing number as some spelling of `whole`.1, which no random table has as a value.
fn with_marks(take rows: List<plain.Row>, whole: i16, edit rng: random.Rng) -> List<plain.Row> {
  for column in 0..rows[0].values.size {
    if not rows.any(row => row.values[column] is some(:number(_))) { continue }
    for edit row in rows {
      ending = [".1", ".10", ".1E0", "1e-1", "10.0e-2"][rng.below(5)]
      if row.values[column] is none { row.values[column] = :category("{whole}{ending}") }
    }
  }

  rows
}

test "a missing number acts as an empty cell, however it's spelled" (case: Case, whole: i16)
    with scenarios {
  var rng = random.new(case.seed)
  (rows, others) = case.rows()
  marked = (with_marks(rows, whole, edit rng), with_marks(others, whole, edit rng))
  options = "--missing none --missing {whole}{[".1", ".100"][rng.below(2)]} --missing 0.3"
  with_tool(() => {
    var results = List<List<CommandResult>>()
    for (training, unseen) in [(rows, others), marked] {
      write_file("rows.csv", csv_of(training))
      write_file("others.csv", csv_of(unseen))
      results.push([
        run_command("train rows.csv -l y --min-leaf 1 {options} --validation others.csv"),
        run_command("train rows.csv -l y --min-leaf 1 {options} -o model"),
        run_command("predict model others.csv"),
        run_command("explain model others.csv"),
      ])
    }

    expect results[0].all(result => result.exit_code == 0) and results[1] == results[0]
  })
}

test "labels and categories match a missing word only by its spelling" with scenarios {
  rows = "zone,y\n00,0.0\n00,0.0\n01,b\n01,b\n01,b\n0,b\n"
  with_tool(() => {
    command = "train - -l y --min-leaf 1 --missing 0 --category zone -o model"
    expect run_command(command, input: rows) == printed("""
      Predicts:    y
      Numbers:     (none)
      Categories:  zone
      Grown on:    6 rows, at least 1 row in a leaf, at most 30 questions deep
      Pruned on:   no validation rows

      Is zone "00"?  [6 rows: b ×4, 0.0 ×2]
      │  if missing: take no
      ├─ yes: predict 0.0  [2 rows: 0.0 ×2]
      └─ no: predict b  [4 rows: b ×4]
      """)
    expect run_command("predict model -", input: "zone\n00\n0\n")
      == printed("row,prediction\n1,0.0\n2,b")
  })
}

test "train prints the plain version's tree, and the true numbers above it" (
  case: Case,
  validates: Bool,
) with scenarios {
  (rows, others) = case.rows()
  grown = case.plain_tree()
  tree = if validates { plain.prune(grown, others) } else { grown }

  Limits { min_leaf, max_depth, .. } = case.settings().limits
  leaf = "at least {min_leaf.with_noun("row", "rows")} in a leaf"
  depth = "at most {max_depth.with_noun("question", "questions")} deep"
  questions = "questions {plain.question_count(grown)} → {plain.question_count(tree)}"
  mistakes = "mistakes {plain.mistakes(grown, others)} → {plain.mistakes(tree, others)}"
  cost = "cost {plain.cost(grown, others).with_commas()} → {plain.cost(tree, others).with_commas()}"
  costly = case.given_costs().filter(each => each.cost > 1).map(each => "{each.label}={each.cost}")
  report =
    "{others.size} validation rows ({questions}, {if costly.is_empty() { mistakes } else { cost }})"
  var summary: List<Text> = [
    "Grown on:    {rows.size} rows, {leaf}, {depth}",
    "Pruned on:   {if validates { report } else { "no validation rows" }}",
    "",
  ]

  if not costly.is_empty() { summary.insert(0, "Costs:       {costly.join(", ")}") }

  with_tool(() => {
    trained = train_on(case, validates)
    expect trained.exit_code == 0

    // The first three lines only name the columns.
    expect trained.stdout.lines()[3..].map(line => copy line) == summary + plain.checklist(tree)
  })
}

test "a saved model predicts, explains and scores as the plain version does" (
  case: Case,
  validates: Bool,
) with scenarios {
  (rows, others) = case.rows()
  grown = case.plain_tree()
  tree = if validates { plain.prune(grown, others) } else { grown }
  var predictions = "row,prediction", lines = List<Text>()
  for at, row in others {
    predictions.add("\n{at + 1},{plain.predict(tree, row)}")
    if at > 0 { lines.push("") }
    lines.push("Row {at + 1}: y = {plain.predict(tree, row)}")
    lines.append(plain.path(tree, row))
  }

  labels = Set.of(rows.map(row => row.label)).keys().sorted()
  lacking = labels.filter(label => validates and others.all(row => row.label != label))
  with_tool(() => {
    trained = train_on(case, validates)
    expect trained.exit_code == 0
      and trained.stderr == lacking.map(label => unvalidated(label)).join("")
    expect run_command("show model") == CommandResult { ..trained, stderr: "" }
    expect run_command("predict model others.csv") == printed(predictions)
    explained = run_command("explain model others.csv")
    expect explained.exit_code == 0
    expect explained.stdout.lines().map(line => copy line.trim()) == lines
    expect run_command("score model others.csv") == printed(plain.score(tree, others).join("\n"))
  })
}

test "a reader that goes away ends the tool with 141" with scenarios {
  with_tool(() => {
    process = start_command("train loans.csv -l decision")
    process.close_output()
    expect process.wait_for_exit(1m) == 141
  })
}

test "the training rows are warned of and refused before a validation file's columns are read"
    with scenarios {
  (min_leaf, message) = each(
    (4, "standard input: 3 training rows can't fill a leaf of 4 (--min-leaf)"),
    (1, "v.csv: there's no column named \"x\""),
  )

  with_tool(() => {
    write_file("v.csv", "y\nA\n")
    expect run_command("train - -l y --min-leaf {min_leaf} --validation v.csv", input: stray_word)
      == CommandResult { exit_code: 1, stderr: slip(4, "n/a") + refused(1, message).stderr }
  })
}
