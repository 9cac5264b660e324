// These tests run the real main on a simulated machine.
import random
import sim
import server/scenarios {
  CommandResult, check_all_or_nothing, check_concurrent, read_file, run_command, start_command,
  write_file,
}
import ./plain
import ./tables { Case, csv_of }
import ./tool {
  later_loans, loans, printed, rare_defaults, refused, slip, stray_word, train_and_save, train_on,
  train_rare, unvalidated, with_tool,
}

// Only this file can name `main`, and `with_tool` needs it.
pub fn run_main() -> u8 { main() }

test "train prints the tree" with scenarios {
  with_tool(() => {
    expect run_command("train loans.csv --label decision --min-leaf 2") == printed("""
      Predicts:    decision
      Numbers:     income, years
      Categories:  region
      Grown on:    10 rows, at least 2 rows in a leaf, at most 30 questions deep
      Pruned on:   no validation rows

      Is years at most 4.5?  [10 rows: approve ×4, deny ×4, review ×2]
      │  if missing: Is income at most 45?  (agrees on 8 of 8 rows)
      │   otherwise: take no
      ├─ yes: predict deny  [4 rows: deny ×4]
      └─ no: Is region "south"?  [6 rows: approve ×4, review ×2]
         │  if missing: Is income above 73?  (agrees on 5 of 5 rows)
         │   otherwise: take no
         ├─ yes: predict review  [2 rows: review ×2]
         └─ no: predict approve  [4 rows: approve ×4]
      """)
  })
}

test "options choose the columns, their kinds and the words for missing" with scenarios {
  with_tool(() => {
    chosen = run_command("train loans.csv -l decision --ignore income --category years").stdout
    expect chosen.contains("Numbers:     (none)\nCategories:  years, region\n")
    other_word = run_command("train loans.csv -l decision --missing none").stdout
    expect other_word.contains("Numbers:     years\nCategories:  income, region\n")
  })
}

test "every value of a repeated option is used" with scenarios {
  with_tool(() => {
    rows = "a,b,c,d,e,f,y\n1,1,1,1,1,1,A\n2,2,2,2,lost,gone,B\n"
    options = "--ignore a --ignore b --category c --category d --missing lost --missing gone"
    expect run_command("train - -l y --min-leaf 1 {options}", input: rows).stdout
      .starts_with("Predicts:    y\nNumbers:     e, f\nCategories:  c, d\n")
  })
}

test "without options, the limits and the words for missing are the README's" with scenarios {
  with_tool(() => {
    expect run_command("train loans.csv -l decision -o model").exit_code == 0
    model = model_file.decode(read_file("model") else "")
    expect model.limits == Limits { min_leaf: 5, max_depth: 30, max_backups: 3 }
    expect model.missing_words == ["?", "NA"]
  })
}

test "a file with only labels gives one leaf, and control characters aren't printed"
    with scenarios {
  with_tool(() => {
    result = run_command("train - -l y --min-leaf 1", input: "y\n\"a\n\u{1b}b\"\n")
    expect result.stdout.ends_with("\n\npredict a��b  [1 row: a��b ×1]\n")
  })
}

test "bad training input is refused, with the place to mend" with scenarios {
  with_tool(() => {
    expect run_command(
      "train loans.csv -l {each("x", "decision --ignore x", "years --category x")}"
    ) == refused(1, "loans.csv: there's no column named \"x\"")
    expect run_command("train loans.csv -l income")
      == refused(1, "loans.csv: line 5: the label is missing")
    expect run_command("train loans.csv -l decision --min-leaf 11")
      == refused(1, "loans.csv: 10 training rows can't fill a leaf of 11 (--min-leaf)")
    expect run_command("train - -l y", input: "x,y\n")
      == refused(1, "standard input: 0 training rows can't fill a leaf of 5 (--min-leaf)")
    expect run_command("train - -l y", input: [0xff])
      == refused(1, "standard input: it isn't UTF-8")
    expect run_command("train x -l y") == refused(2, "\"x\": no such file or folder")
    expect run_command("train loans.csv -l decision --min-leaf 0").exit_code == 2
  })
}

test "validation rows prune the tree, whatever the order of their columns" with scenarios {
  with_tool(() => {
    write_file("check.csv", "decision,region,years,income\ndeny,east,,10\napprove,south,7,\n")
    tree = run_command("train loans.csv -l decision --min-leaf 2 --validation check.csv").stdout
    expect tree.contains("Pruned on:   2 validation rows (questions 2 → 1, mistakes 1 → 0)\n")
    expect tree.ends_with("└─ no: predict approve  [6 rows: approve ×4, review ×2]\n")
  })
}

test "held-out rows prune the tree, and aren't grown on" with scenarios {
  with_tool(() => {
    tree = run_command("train loans.csv -l decision --min-leaf 1 --hold-out 30").stdout
    expect tree.contains("Grown on:    7 rows,") and tree.contains("Pruned on:   3 validation rows")
    expect run_command("train loans.csv -l decision --hold-out 9")
      == refused(1, "loans.csv: there are too few rows to hold out 9% of them")
    wrong = each("0", "100", "30 --validation loans.csv")
    expect run_command("train loans.csv -l decision --hold-out {wrong}").exit_code == 2
  })
}

test "an ignored id has no say in which rows are held out" with scenarios {
  rows = "id,income,decision\n1,20,deny\n2,100,approve\n3,90,approve\n4,60,deny\n5,110,approve\n"
    + "6,30,deny\n7,40,deny\n8,80,approve\n9,50,deny\n10,10,deny\n11,120,approve\n12,70,approve\n"
  with_tool(() => {
    trained = run_command("train - -l decision --min-leaf 1 --hold-out 50 --ignore id", input: rows)
    expect trained == printed("""
      Predicts:    decision
      Numbers:     income
      Categories:  (none)
      Grown on:    6 rows, at least 1 row in a leaf, at most 30 questions deep
      Pruned on:   6 validation rows (questions 1 → 1, mistakes 1 → 1)

      Is income at most 75?  [6 rows: approve ×3, deny ×3]
      │  if missing: take yes
      ├─ yes: predict deny  [3 rows: deny ×3]
      └─ no: predict approve  [3 rows: approve ×3]
      """)
  })
}

test "ignoring the label changes nothing" with scenarios {
  with_tool(() => {
    command = "train loans.csv -l decision --min-leaf 1 --hold-out 30"
    trained = run_command(command)
    expect trained.exit_code == 0 and run_command("{command} --ignore decision") == trained
  })
}

test "a question that corrects no training row is dropped" with scenarios {
  with_tool(() => {
    tree = run_command("train - -l y --min-leaf 1", input: "x,y\n1,A\n2,A\n2,A\n2,B\n").stdout
    expect tree.ends_with("\n\npredict A  [4 rows: A ×3, B ×1]\n")
  })
}

test "bad rows to validate or score are blamed on their own file" with scenarios {
  (contents, message) = each(
    ("income,years,decision\n", "there are no validation rows"),
    ("income,years\n1,2\n", "there's no column named \"decision\""),
    ("income,decision\n1,deny\n", "there's no column named \"years\""),
    ("income,years,decision\n1,2,\n", "line 2: the label is missing"),
    ("income,years,region,decision\n1,two,,deny\n", "line 2: years is \"two\", not a number"),
  )

  with_tool(() => {
    write_file("check.csv", contents)
    expect run_command("train loans.csv -l decision --min-leaf 2 --validation check.csv")
      == refused(1, "check.csv: {message}")
    expect run_command(train_and_save).exit_code == 0
    expect run_command("score model check.csv") == refused(1, "check.csv: {message}")
  })
}

test "a model is never saved over an input" with scenarios {
  with_tool(() => {
    inputs = each("loans.csv", "- --validation loans.csv")
    expect run_command("train {inputs} -l decision -o ./loans.csv", input: loans)
      == refused(1, "./loans.csv: --out would overwrite this input")
    expect read_file("loans.csv") == loans
  })
}

test "however its rows reach training, a file keeps them" (case: Case) with scenarios {
  (rows, others) = case.rows()
  (training, validation) = (csv_of(rows), csv_of(others))
  (source, out) = (each("rows.csv", "./rows.csv", "-"), each("rows.csv", "others.csv"))
  with_tool(() => {
    write_file("rows.csv", training)
    write_file("others.csv", validation)
    result = run_command("train {source} -l y --validation others.csv -o {out}", input: training)
    expect read_file("rows.csv") == training and read_file("others.csv") == validation
    expect result == refused(1, "{out}: --out would overwrite this input")
  })
}

const four_rows = "income,decision\n10,deny\n20,deny\n60,approve\n70,approve\n"

fn not_a_model(name: Str) -> CommandResult {
  refused(1, "{name}: --out won't replace a file that isn't a model")
}

test "a file keeps its rows when only some of them are piped in" with scenarios {
  with_tool(() => {
    write_file("rows.csv", four_rows)
    filtered = "income,decision\n10,deny\n70,approve\n"
    result = run_command("train - -l decision --min-leaf 1 -o rows.csv", input: filtered)
    expect read_file("rows.csv") == four_rows
    expect result == not_a_model("rows.csv")
  })
}

// What --out may find in its file.
type Found =
  | nothing
  | model
  | indented_model(u16)
  | cut_model(u16)
  | edited_model(u16, u8)
  | model_and_more(Text)
  | rows(Case)
  | anything(List<u8>)

fn Found.contents(self, model: [u8]) -> List<u8> {
  match self {
    :nothing => []
    :model => model
    :indented_model(width) => concat(["\u{feff}\r\n\t", " ".repeat(width), model])
    :cut_model(size) => model[..size % model.size]
    :edited_model(at, byte) =>
      concat([model[..at % model.size], [byte], model[at % model.size + 1..]])
    :model_and_more(text) => concat([model, text])
    :rows(case) => csv_of(case.rows().0).into_bytes()
    :anything(bytes) => bytes
  }
}

test "a file is replaced just if it's empty or show accepts it" (found: Found) with scenarios {
  with_tool(() => {
    expect run_command("train loans.csv -l region --min-leaf 2 -o earlier").exit_code == 0
    contents = found.contents(read_file("earlier") else panic("it was just saved"))
    write_file("model", contents)
    may_be_replaced = contents.is_empty() or run_command("show model").exit_code == 0

    result = run_command(train_and_save)
    if may_be_replaced {
      expect result.exit_code == 0 and run_command("show model") == result
    } else {
      expect scenarios.read_file_bytes("model") == contents
      expect result == not_a_model("model")
    }
  })
}

test "a file that isn't a model is refused before training starts" with scenarios {
  with_tool(() => {
    // Training would warn, and then find too few rows.
    expect run_command("train - -l y -o loans.csv", input: stray_word) == not_a_model("loans.csv")
  })
}

test "a file that's written while training runs isn't replaced either" with scenarios {
  with_tool(() => {
    // This looks for the first file operation after the warning, and writes just before it.
    for operation in 1..=30 {
      process =
        start_command("train - -l y --min-leaf 1 -o out{operation}", piped_input: stray_word)
      (exit_code, has_written) = sim.pause_at_file_operation(
        operation,
        1m,
        () => process.wait_for_exit(1m),
        _ => {
          has_started = process.stderr() != ""
          if has_started { write_file("out{operation}", "notes") }
          has_started
        },
      )

      if has_written == true {
        expect read_file("out{operation}") == "notes" and exit_code == 1
        return
      }
    }

    panic("training never started")
  })
}

test "a model is replaced, even if it's just as long as an input" with scenarios {
  with_tool(() => {
    _ = run_command("train loans.csv -l region -o model")
    rows = loans.pad_end((read_file("model") else "").size, '\n')
    expect read_file("model")?.size == rows.size
    write_file("loans.csv", rows)
    trained = run_command("train {each("-", "loans.csv")} -l decision -o model", input: rows)
    expect trained.exit_code == 0 and run_command("show model") == trained
  })
}

test "an empty file is replaced" with scenarios {
  with_tool(() => {
    write_file("rows.csv", four_rows)
    write_file("m.json", "")
    trained = run_command("train rows.csv -l decision --min-leaf 1 -o m.json")
    expect trained == printed("""
      Predicts:    decision
      Numbers:     income
      Categories:  (none)
      Grown on:    4 rows, at least 1 row in a leaf, at most 30 questions deep
      Pruned on:   no validation rows

      Is income at most 40?  [4 rows: approve ×2, deny ×2]
      │  if missing: take yes
      ├─ yes: predict deny  [2 rows: deny ×2]
      └─ no: predict approve  [2 rows: approve ×2]
      """)
    expect run_command("show m.json") == trained
  })
}

test "whatever fails, the saved model is the old one or the new one" with scenarios {
  with_tool(() => {
    expect run_command("train loans.csv -l region -o model").exit_code == 0
    check_all_or_nothing(train_and_save, reads: ["show model"])
  })
}

test "two commands at once act as if one ran after the other" with scenarios {
  with_tool(() => {
    check_concurrent(train_and_save, each("show model", "train loans.csv -l region -o model"))
  })
}

// The columns are in another order, and one is new.
const applicants = """
  name,region,years,income
  Ann,west,9,10
  Bob,,NA,90
  Cy,?,,
  Di,south,2.5,90
  """

test "predict labels each row, with or without missing values" with scenarios {
  with_tool(() => {
    _ = run_command(train_and_save)
    expect run_command("predict model -", input: applicants)
      == printed("row,prediction\n1,approve\n2,review\n3,approve\n4,deny")
    expect run_command("predict model -", input: "income,years,region\n")
      == printed("row,prediction")
  })
}

test "predict refuses a lost column or a word for a number, and prints nothing" with scenarios {
  with_tool(() => {
    _ = run_command(train_and_save)
    expect run_command("predict model -", input: "years,region\n1,north\n")
      == refused(1, "standard input: there's no column named \"income\"")
    expect run_command("predict model -", input: "income,years,region\n1,1,x\nlots,1,x\n")
      == refused(1, "standard input: line 3: income is \"lots\", not a number")
  })
}

test "predict keeps the model's words for missing, and needs no unused column" with scenarios {
  with_tool(() => {
    training = "x,z,y\n1,0,\"a,b\"\n2,0,NA\n3,0,NA\n"
    _ = run_command("train - -l y --min-leaf 1 --missing none -o model", input: training)
    expect run_command("predict model -", input: "x\n1\n\nnone\n")
      == printed("row,prediction\n1,\"a,b\"\n2,NA\n3,NA")
  })
}

test "explain prints each question, each backup that was tried, and the leaf" with scenarios {
  with_tool(() => {
    _ = run_command(train_and_save)
    expect run_command("explain model -", input: applicants) == printed("""
      Row 1: decision = approve
        1. Is years at most 4.5?  no (years is 9)
        2. Is region "south"?  no (region is "west")
        Predict approve, from this leaf  [4 rows: approve ×4]

      Row 2: decision = review
        1. Is years at most 4.5?  unknown (years is missing)
           Backup: Is income at most 45?  no (income is 90)
        2. Is region "south"?  unknown (region is missing)
           Backup: Is income above 73?  yes (income is 90)
        Predict review, from this leaf  [2 rows: review ×2]

      Row 3: decision = approve
        1. Is years at most 4.5?  unknown (years is missing)
           Backup: Is income at most 45?  unknown (income is missing)
           Take no, as at least half of the training rows that could answer did
        2. Is region "south"?  unknown (region is missing)
           Backup: Is income above 73?  unknown (income is missing)
           Take no, as at least half of the training rows that could answer did
        Predict approve, from this leaf  [4 rows: approve ×4]

      Row 4: decision = deny
        1. Is years at most 4.5?  yes (years is 2.5)
        Predict deny, from this leaf  [4 rows: deny ×4]
      """)
  })
}

test "explain can pick one row" with scenarios {
  with_tool(() => {
    _ = run_command(train_and_save)
    expect run_command("explain model - --row 4", input: applicants) == printed("""
      Row 4: decision = deny
        1. Is years at most 4.5?  yes (years is 2.5)
        Predict deny, from this leaf  [4 rows: deny ×4]
      """)
    expect run_command("explain model loans.csv --row 11")
      == refused(1, "loans.csv: there's no row 11")
    expect run_command("explain model loans.csv --row 0").exit_code == 2
  })
}

test "a missing word that's a number matches an export's spelling of it" with scenarios {
  rows = "income,rent,decision\n10,300,deny\n20,400,deny\n60,900,approve\n70,1000,approve\n"
    + "-999.0,950,approve\n-999,350,deny\n30,,deny\n50,,approve\n15,,deny\n80,,approve\n"
  with_tool(() => {
    trained = run_command("train - -l decision --min-leaf 1 --missing -999 -o m.json", input: rows)
    expect trained == printed("""
      Predicts:    decision
      Numbers:     income, rent
      Categories:  (none)
      Grown on:    10 rows, at least 1 row in a leaf, at most 30 questions deep
      Pruned on:   no validation rows

      Is income at most 40?  [10 rows: approve ×5, deny ×5]
      │  if missing: Is rent at most 650?  (agrees on 4 of 4 rows)
      │   otherwise: take yes
      ├─ yes: predict deny  [5 rows: deny ×5]
      └─ no: predict approve  [5 rows: approve ×5]
      """)
    expect run_command("show m.json") == trained

    unseen = "income,rent\n-999.0,1100\n-9.99e2,-999.00\n-998,1100\n"
    expect run_command("explain m.json -", input: unseen) == printed("""
      Row 1: decision = approve
        1. Is income at most 40?  unknown (income is missing)
           Backup: Is rent at most 650?  no (rent is 1100)
        Predict approve, from this leaf  [5 rows: approve ×5]

      Row 2: decision = deny
        1. Is income at most 40?  unknown (income is missing)
           Backup: Is rent at most 650?  unknown (rent is missing)
           Take yes, as at least half of the training rows that could answer did
        Predict deny, from this leaf  [5 rows: deny ×5]

      Row 3: decision = deny
        1. Is income at most 40?  yes (income is -998)
        Predict deny, from this leaf  [5 rows: deny ×5]
      """)
  })
}

// Writes each missing number as some spelling of `whole`.1, which no random table has as a value.
fn with_marks(take rows: List<plain.Row>, whole: i16, edit rng: random.Rng) -> List<plain.Row> {
  for column in 0..rows[0].values.size {
    if not rows.any(row => row.values[column] is some(:number(_))) { continue }
    for edit row in rows {
      ending = [".1", ".10", ".1E0", "1e-1", "10.0e-2"][rng.below(5)]
      if row.values[column] is none { row.values[column] = :category("{whole}{ending}") }
    }
  }

  rows
}

test "a missing number acts as an empty cell, however it's spelled" (case: Case, whole: i16)
    with scenarios {
  var rng = random.new(case.seed)
  (rows, others) = case.rows()
  marked = (with_marks(rows, whole, edit rng), with_marks(others, whole, edit rng))
  options = "--missing none --missing {whole}{[".1", ".100"][rng.below(2)]} --missing 0.3"
  with_tool(() => {
    var results = List<List<CommandResult>>()
    for (training, unseen) in [(rows, others), marked] {
      write_file("rows.csv", csv_of(training))
      write_file("others.csv", csv_of(unseen))
      results.push([
        run_command("train rows.csv -l y --min-leaf 1 {options} --validation others.csv"),
        run_command("train rows.csv -l y --min-leaf 1 {options} -o model"),
        run_command("predict model others.csv"),
        run_command("explain model others.csv"),
      ])
    }

    expect results[0].all(result => result.exit_code == 0) and results[1] == results[0]
  })
}

test "labels and categories match a missing word only by its spelling" with scenarios {
  rows = "zone,y\n00,0.0\n00,0.0\n01,b\n01,b\n01,b\n0,b\n"
  with_tool(() => {
    command = "train - -l y --min-leaf 1 --missing 0 --category zone -o model"
    expect run_command(command, input: rows) == printed("""
      Predicts:    y
      Numbers:     (none)
      Categories:  zone
      Grown on:    6 rows, at least 1 row in a leaf, at most 30 questions deep
      Pruned on:   no validation rows

      Is zone "00"?  [6 rows: b ×4, 0.0 ×2]
      │  if missing: take no
      ├─ yes: predict 0.0  [2 rows: 0.0 ×2]
      └─ no: predict b  [4 rows: b ×4]
      """)
    expect run_command("predict model -", input: "zone\n00\n0\n")
      == printed("row,prediction\n1,0.0\n2,b")
  })
}

test "train prints the plain version's tree, and the true numbers above it" (
  case: Case,
  validates: Bool,
) with scenarios {
  (rows, others) = case.rows()
  grown = case.plain_tree()
  tree = if validates { plain.prune(grown, others) } else { grown }

  Limits { min_leaf, max_depth, .. } = case.settings().limits
  leaf = "at least {min_leaf.with_noun("row", "rows")} in a leaf"
  depth = "at most {max_depth.with_noun("question", "questions")} deep"
  questions = "questions {plain.question_count(grown)} → {plain.question_count(tree)}"
  mistakes = "mistakes {plain.mistakes(grown, others)} → {plain.mistakes(tree, others)}"
  cost = "cost {plain.cost(grown, others).with_commas()} → {plain.cost(tree, others).with_commas()}"
  costly = case.given_costs().filter(each => each.cost > 1).map(each => "{each.label}={each.cost}")
  report =
    "{others.size} validation rows ({questions}, {if costly.is_empty() { mistakes } else { cost }})"
  var summary: List<Text> = [
    "Grown on:    {rows.size} rows, {leaf}, {depth}",
    "Pruned on:   {if validates { report } else { "no validation rows" }}",
    "",
  ]

  if not costly.is_empty() { summary.insert(0, "Costs:       {costly.join(", ")}") }

  with_tool(() => {
    trained = train_on(case, validates)
    expect trained.exit_code == 0

    // The first three lines only name the columns.
    expect trained.stdout.lines()[3..].map(line => copy line) == summary + plain.checklist(tree)
  })
}

test "a saved model predicts, explains and scores as the plain version does" (
  case: Case,
  validates: Bool,
) with scenarios {
  (rows, others) = case.rows()
  grown = case.plain_tree()
  tree = if validates { plain.prune(grown, others) } else { grown }
  var predictions = "row,prediction", lines = List<Text>()
  for at, row in others {
    predictions.add("\n{at + 1},{plain.predict(tree, row)}")
    if at > 0 { lines.push("") }
    lines.push("Row {at + 1}: y = {plain.predict(tree, row)}")
    lines.append(plain.path(tree, row))
  }

  labels = Set.of(rows.map(row => row.label)).keys().sorted()
  lacking = labels.filter(label => validates and others.all(row => row.label != label))
  with_tool(() => {
    trained = train_on(case, validates)
    expect trained.exit_code == 0
      and trained.stderr == lacking.map(label => unvalidated(label)).join("")
    expect run_command("show model") == CommandResult { ..trained, stderr: "" }
    expect run_command("predict model others.csv") == printed(predictions)
    explained = run_command("explain model others.csv")
    expect explained.exit_code == 0
    expect explained.stdout.lines().map(line => copy line.trim()) == lines
    expect run_command("score model others.csv") == printed(plain.score(tree, others).join("\n"))
  })
}

test "a reader that goes away ends the tool with 141" with scenarios {
  with_tool(() => {
    process = start_command("train loans.csv -l decision")
    process.close_output()
    expect process.wait_for_exit(1m) == 141
  })
}

test "a cost makes a leaf predict a rare label, and the model keeps it" with scenarios {
  with_tool(files: rare_defaults, () => {
    trained = run_command("{train_rare} --cost default=5 -o m.json")
    expect trained == printed("""
      Predicts:    outcome
      Numbers:     score, income
      Categories:  (none)
      Costs:       default=5
      Grown on:    14 rows, at least 3 rows in a leaf, at most 30 questions deep
      Pruned on:   no validation rows

      Is score at most 630?  [14 rows: repaid ×11, default ×3]
      │  if missing: Is income at most 35?  (agrees on 13 of 14 rows)
      │   otherwise: take yes
      ├─ yes: predict default  [7 rows: repaid ×4, default ×3]
      └─ no: predict repaid  [7 rows: repaid ×7]
      """)
    expect run_command("show m.json") == trained
    expect run_command("predict m.json -", input: "score,income\n,25\n700,45\n")
      == printed("row,prediction\n1,default\n2,repaid")
  })
}

test "pruning goes by cost, and the summary lists only the costs above 1" with scenarios {
  with_tool(files: rare_defaults, () => {
    trained = run_command("{train_rare} --cost repaid=1 --cost default=5 --validation v.csv")
    expect trained == printed("""
      Predicts:    outcome
      Numbers:     score, income
      Categories:  (none)
      Costs:       default=5
      Grown on:    14 rows, at least 3 rows in a leaf, at most 30 questions deep
      Pruned on:   8 validation rows (questions 1 → 0, cost 6 → 6)

      predict default  [14 rows: repaid ×11, default ×3]
      """)
  })
}

test "costs of 1 leave no trace in what's printed or saved" with scenarios {
  with_tool(files: rare_defaults, () => {
    trained = run_command("{train_rare} --cost default=1 --validation v.csv -o ones")
    expect trained == printed("""
      Predicts:    outcome
      Numbers:     score, income
      Categories:  (none)
      Grown on:    14 rows, at least 3 rows in a leaf, at most 30 questions deep
      Pruned on:   8 validation rows (questions 1 → 0, mistakes 2 → 2)

      predict repaid  [14 rows: repaid ×11, default ×3]
      """)
    expect run_command("{train_rare} --validation v.csv -o plain") == trained
    expect read_file("ones") == read_file("plain")
  })
}

test "a cost's label is everything before the last =" with scenarios {
  command = "train - -l pay --min-leaf 2 --max-depth 0 --cost >50K=2 --cost <=50K=6"
  with_tool(() => {
    trained = run_command(command, input: "age,pay\n20,<=50K\n30,>50K\n40,>50K\n50,>50K\n")
    expect trained == printed("""
      Predicts:    pay
      Numbers:     age
      Categories:  (none)
      Costs:       <=50K=6, >50K=2
      Grown on:    4 rows, at least 2 rows in a leaf, at most 0 questions deep
      Pruned on:   no validation rows

      predict <=50K  [4 rows: >50K ×3, <=50K ×1]
      """)
    signs = run_command("train - -l y --min-leaf 1 --cost -=1000", input: "y\n+\n+\n-\n").stdout
    expect signs.contains("Costs:       -=1000\n")
    expect signs.ends_with("predict -  [3 rows: + ×2, - ×1]\n")
  })
}

test "a bad cost is a wrong option, and is reported before any file is read" with scenarios {
  with_tool(files: rare_defaults, () => {
    command = each(train_rare, "train nowhere -l outcome")
    bad = each(
      "default",
      "default=",
      "=5",
      "5",
      "default=0",
      "default=1001",
      "default=-1",
      "default=2.5",
      "default=five",
      "default=99999999999999999999",
    )
    result = run_command("{command} --cost {bad}")
    expect result.exit_code == 2 and result.stdout == ""
    expect result.stderr.contains("--cost takes LABEL=N")
  })
}

test "a label can't be given two costs, even equal ones" with scenarios {
  with_tool(files: rare_defaults, () => {
    result =
      run_command("{train_rare} --cost default=1 --cost repaid=2 --cost default={each(1, 5)}")
    expect result.exit_code == 2 and result.stdout == ""
    expect result.stderr.contains("--cost gives the same label twice")
  })
}

test "a cost's label has to be in the training file" with scenarios {
  with_tool(files: rare_defaults, () => {
    write_file("v.csv", "{later_loans}\n500,20,Default")
    options = "--cost repaid=2 --cost Default={each(1, 5)}{each("", " --validation v.csv")}"
    expect run_command("{train_rare} {options} -o m.json")
      == refused(1, "t.csv: no row has the label \"Default\" (--cost)")
    expect read_file("m.json") is none
  })
}

test "a label keeps its cost if its only row is held out" with scenarios {
  command = "train - -l y --min-leaf 1 --hold-out 50 --cost B=1000 -o model"
  with_tool(() => {
    trained = run_command(command, input: "y\nA\nA\nA\nB\n")
    expect trained.stdout.ends_with("cost 1,000 → 1,000)\n\npredict A  [2 rows: A ×2]\n")
    expect run_command("show model") == trained
  })
}

test "explain says why a leaf doesn't predict its first label" with scenarios {
  with_tool(files: rare_defaults, () => {
    _ = run_command("{train_rare} --cost default=5 -o m.json")
    explained = run_command("explain m.json -", input: "score,income\n,25\n700,45\n")
    expect explained == printed("""
      Row 1: outcome = default
        1. Is score at most 630?  unknown (score is missing)
           Backup: Is income at most 35?  yes (income is 25)
        Predict default, from this leaf  [7 rows: repaid ×4, default ×3]
        On these rows, predicting default costs 4, and repaid would cost 15

      Row 2: outcome = repaid
        1. Is score at most 630?  no (score is 700)
        Predict repaid, from this leaf  [7 rows: repaid ×7]
      """)
  })
}

test "explain's costs have commas, however large a saved model's counts are" with scenarios {
  (count, reason) = each(
    (3, "B costs 1,003, and A would cost 4,000"),
    (1 << 54, "B costs 18,014,398,509,482,984, and A would cost 18,014,398,509,481,985,000"),
  )

  counts = `[{"label":"A","count":N},{"label":"B","count":N},{"label":"C","count":1}]`.replace(
    "N",
    "{count}",
  )
  with_tool(() => {
    write_file(
      "model",
      `{"label":"y","columns":[],"missing_words":[],`
        + `"limits":{"min_leaf":1,"max_depth":0,"max_backups":0},`
        + `"costs":[{"label":"B","cost":1000},{"label":"C","cost":1000}],`
        + `"nodes":[{"counts":`
        + counts
        + "}]}",
    )
    expect run_command("explain model -", input: "x\n1\n").stdout
      .ends_with("]\n  On these rows, predicting {reason}\n")
  })
}

test "score counts each true label's predictions, and an unseen label costs 1" with scenarios {
  rows = """
    outcome,income,score
    repaid,45,700
    repaid,50,NA
    repaid,25,550
    fraud,25,550
    fraud,45,700
    default,25,
    default,45,700
    """

  with_tool(files: rare_defaults, () => {
    _ = run_command("{train_rare} --cost default=5 -o m.json")
    expect run_command("score m.json -", input: rows) == printed("""
      Scored on:   7 rows (mistakes 4, cost 8)
      default: 1 of 2 right, 1 taken for repaid
      fraud: 0 of 2 right, 1 taken for default, 1 taken for repaid
      repaid: 2 of 3 right, 1 taken for default
      """)
  })
}

test "score needs no unused column, and prints commas but no control characters" with scenarios {
  with_tool(() => {
    _ = run_command("train - -l y --min-leaf 1 -o model", input: "x,y\n1,\"a\nb\"\n")
    expect run_command("score model -", input: "y\nc\u{1b}\n")
      == printed("Scored on:   1 row (mistakes 1, cost 1)\nc�: 0 of 1 right, 1 taken for a�b")
    rows = "y\n" + "c\n\"a\nb\"\n".repeat(1200)
    expect run_command("score model -", input: rows) == printed("""
      Scored on:   2,400 rows (mistakes 1,200, cost 1,200)
      a�b: 1,200 of 1,200 right
      c: 0 of 1,200 right, 1,200 taken for a�b
      """)
  })
}

test "on a model's validation rows, score gives the figure that pruning ended with" (case: Case)
    with scenarios {
  with_tool(() => {
    summary = train_on(case, validates: true).stdout
    (_, some(report)) = summary.cut_text("validation rows") else panic("it was pruned")
    (_, some(figure)) = report.lines()[0].cut_last(' ') else panic("the line has words")
    totals = run_command("score model others.csv").stdout
    expect totals.lines()[0].ends_with(", cost {figure}")
    if not summary.contains("Costs:") {
      expect totals.contains("(mistakes {figure.trim_suffix(")")},")
    }
  })
}

test "a reversed backup takes an unseen category, and predict quotes a label's comma"
    with scenarios {
  rows = """
    income,home,decision
    10,rent,"no, sorry"
    20,rent,"no, sorry"
    60,own,approve
    70,own,approve
    80,own,approve
    """

  unseen = "name,home,income\nAnn,own,40\nBob,rent,40.5\nCy,rent,NA\nDi,boat,?\nEd,,\n"
  with_tool(() => {
    write_file("t.csv", rows)
    expect run_command("train t.csv -l decision --min-leaf 2 -o m.json") == printed("""
      Predicts:    decision
      Numbers:     income
      Categories:  home
      Grown on:    5 rows, at least 2 rows in a leaf, at most 30 questions deep
      Pruned on:   no validation rows

      Is income at most 40?  [5 rows: approve ×3, no, sorry ×2]
      │  if missing: Is home other than "own"?  (agrees on 5 of 5 rows)
      │   otherwise: take no
      ├─ yes: predict no, sorry  [2 rows: no, sorry ×2]
      └─ no: predict approve  [3 rows: approve ×3]
      """)
    expect run_command("predict m.json -", input: unseen) == printed("""
      row,prediction
      1,"no, sorry"
      2,approve
      3,"no, sorry"
      4,"no, sorry"
      5,approve
      """)
    expect run_command("explain m.json - --row 5", input: unseen) == printed("""
      Row 5: decision = approve
        1. Is income at most 40?  unknown (income is missing)
           Backup: Is home other than "own"?  unknown (home is missing)
           Take no, as at least half of the training rows that could answer did
        Predict approve, from this leaf  [3 rows: approve ×3]
      """)
  })
}

test "the training rows are warned of and refused before a validation file's columns are read"
    with scenarios {
  (min_leaf, message) = each(
    (4, "standard input: 3 training rows can't fill a leaf of 4 (--min-leaf)"),
    (1, "v.csv: there's no column named \"x\""),
  )

  with_tool(() => {
    write_file("v.csv", "y\nA\n")
    expect run_command("train - -l y --min-leaf {min_leaf} --validation v.csv", input: stray_word)
      == CommandResult { exit_code: 1, stderr: slip(4, "n/a") + refused(1, message).stderr }
  })
}
