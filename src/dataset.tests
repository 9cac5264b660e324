import random
import server/scenarios { CommandResult, run_command, write_file }
import ./plain
import ./tables { Case, ValidatedOn, csv_of, sheet_of }
import ./tool { printed, with_tool }
import ./train { printed_and_saved }

test "an ignored id has no say in which rows are held out" with scenarios {
  rows = "id,income,decision\n1,20,deny\n2,100,approve\n3,90,approve\n4,60,deny\n5,110,approve\n"
    + "6,30,deny\n7,40,deny\n8,80,approve\n9,50,deny\n10,10,deny\n11,120,approve\n12,70,approve\n"
  with_tool(() => {
    trained = run_command("train - -l decision --min-leaf 1 --hold-out 50 --ignore id", input: rows)
    expect trained == printed("""
      Predicts:    decision
      Numbers:     income
      Categories:  (none)
      Grown on:    6 rows, at least 1 row in a leaf, at most 30 questions deep
      Pruned on:   6 validation rows (questions 1 → 1, mistakes 1 → 1)

      Is income at most 75?  [6 rows: approve ×3, deny ×3]
      │  if missing: take yes
      ├─ yes: predict deny  [3 rows: deny ×3]
      └─ no: predict approve  [3 rows: approve ×3]
      """)
  })
}

test "ignoring the label changes nothing" with scenarios {
  with_tool(() => {
    command = "train loans.csv -l decision --min-leaf 1 --hold-out 30"
    trained = run_command(command)
    expect trained.exit_code == 0 and run_command("{command} --ignore decision") == trained
  })
}

// Adds a column of numbers, words and missing values, at any position.
fn add_noise(edit file: Sheet, name: Str, edit rng: random.Rng) {
  at = rng.below(file.names.size + 1)
  file.names.insert(at, name)
  for edit row in file.rows {
    choices: List<Text> = ["", "word", "{rng.below(3)}", "{rng.below(1000)}"]
    row.insert(at, choices[rng.below(choices.size)])
  }
}

test "ignoring columns gives the model of a file without them" (case: Case) {
  var rng = random.new(case.seed)
  (training, validation) = (sheet_of(case.rows().0), sheet_of(case.rows().1))
  var (wide_training, wide_validation, ignoring) = (copy training, copy validation, case.settings())
  for name in ["id", "note", "0 too"][..1 + rng.below(3)] {
    add_noise(edit wide_training, name, edit rng)
    add_noise(edit wide_validation, name, edit rng)
    ignoring.ignored.add(name)
    if rng.below(4) == 0 { ignoring.categories.add(name) }
  }

  for how in ValidatedOn.all {
    expect printed_and_saved(wide_training, ignoring, how.validation(wide_validation))
      == printed_and_saved(training, case.settings(), how.validation(validation))
  }
}

test "a missing word that's a number matches an export's spelling of it" with scenarios {
  rows = "income,rent,decision\n10,300,deny\n20,400,deny\n60,900,approve\n70,1000,approve\n"
    + "-999.0,950,approve\n-999,350,deny\n30,,deny\n50,,approve\n15,,deny\n80,,approve\n"
  with_tool(() => {
    trained = run_command("train - -l decision --min-leaf 1 --missing -999 -o m.json", input: rows)
    expect trained == printed("""
      Predicts:    decision
      Numbers:     income, rent
      Categories:  (none)
      Grown on:    10 rows, at least 1 row in a leaf, at most 30 questions deep
      Pruned on:   no validation rows

      Is income at most 40?  [10 rows: approve ×5, deny ×5]
      │  if missing: Is rent at most 650?  (agrees on 4 of 4 rows)
      │   otherwise: take yes
      ├─ yes: predict deny  [5 rows: deny ×5]
      └─ no: predict approve  [5 rows: approve ×5]
      """)
    expect run_command("show m.json") == trained

    unseen = "income,rent\n-999.0,1100\n-9.99e2,-999.00\n-998,1100\n"
    expect run_command("explain m.json -", input: unseen) == printed("""
      Row 1: decision = approve
        1. Is income at most 40?  unknown (income is missing)
           Backup: Is rent at most 650?  no (rent is 1100)
        Predict approve, from this leaf  [5 rows: approve ×5]

      Row 2: decision = deny
        1. Is income at most 40?  unknown (income is missing)
           Backup: Is rent at most 650?  unknown (rent is missing)
           Take yes, as at least half of the training rows that could answer did
        Predict deny, from this leaf  [5 rows: deny ×5]

      Row 3: decision = deny
        1. Is income at most 40?  yes (income is -998)
        Predict deny, from this leaf  [5 rows: deny ×5]
      """)
  })
}

// Writes each missing number as some spelling of `whole`.1, which no random table has as a value.
fn with_marks(take rows: List<plain.Row>, whole: i16, edit rng: random.Rng) -> List<plain.Row> {
  for column in 0..rows[0].values.size {
    if not rows.any(row => row.values[column] is some(:number(_))) { continue }
    for edit row in rows {
      ending = [".1", ".10", ".1E0", "1e-1", "10.0e-2"][rng.below(5)]
      if row.values[column] is none { row.values[column] = :category("{whole}{ending}") }
    }
  }

  rows
}

test "a missing number acts as an empty cell, however it's spelled" (case: Case, whole: i16)
    with scenarios {
  var rng = random.new(case.seed)
  (rows, others) = case.rows()
  marked = (with_marks(rows, whole, edit rng), with_marks(others, whole, edit rng))
  options = "--missing none --missing {whole}{[".1", ".100"][rng.below(2)]} --missing 0.3"
  with_tool(() => {
    var results = List<List<CommandResult>>()
    for (training, unseen) in [(rows, others), marked] {
      write_file("rows.csv", csv_of(training))
      write_file("others.csv", csv_of(unseen))
      results.push([
        run_command("train rows.csv -l y --min-leaf 1 {options} --validation others.csv"),
        run_command("train rows.csv -l y --min-leaf 1 {options} -o model"),
        run_command("predict model others.csv"),
        run_command("explain model others.csv"),
      ])
    }

    expect results[0].all(result => result.exit_code == 0) and results[1] == results[0]
  })
}

test "labels and categories match a missing word only by its spelling" with scenarios {
  rows = "zone,y\n00,0.0\n00,0.0\n01,b\n01,b\n01,b\n0,b\n"
  with_tool(() => {
    command = "train - -l y --min-leaf 1 --missing 0 --category zone -o model"
    expect run_command(command, input: rows) == printed("""
      Predicts:    y
      Numbers:     (none)
      Categories:  zone
      Grown on:    6 rows, at least 1 row in a leaf, at most 30 questions deep
      Pruned on:   no validation rows

      Is zone "00"?  [6 rows: b ×4, 0.0 ×2]
      │  if missing: take no
      ├─ yes: predict 0.0  [2 rows: 0.0 ×2]
      └─ no: predict b  [4 rows: b ×4]
      """)
    expect run_command("predict model -", input: "zone\n00\n0\n")
      == printed("row,prediction\n1,0.0\n2,b")
  })
}
