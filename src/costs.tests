import server/scenarios { read_file, run_command, write_file }
import ./tool { later_loans, printed, rare_defaults, refused, train_rare, with_tool }

test "a cost makes a leaf predict a rare label, and the model keeps it" with scenarios {
  with_tool(files: rare_defaults, () => {
    trained = run_command("{train_rare} --cost default=5 -o m.json")
    expect trained == printed("""
      Predicts:    outcome
      Numbers:     score, income
      Categories:  (none)
      Costs:       default=5
      Grown on:    14 rows, at least 3 rows in a leaf, at most 30 questions deep
      Pruned on:   no validation rows

      Is score at most 630?  [14 rows: repaid ×11, default ×3]
      │  if missing: Is income at most 35?  (agrees on 13 of 14 rows)
      │   otherwise: take yes
      ├─ yes: predict default  [7 rows: repaid ×4, default ×3]
      └─ no: predict repaid  [7 rows: repaid ×7]
      """)
    expect run_command("show m.json") == trained
    expect run_command("predict m.json -", input: "score,income\n,25\n700,45\n")
      == printed("row,prediction\n1,default\n2,repaid")
  })
}

test "pruning goes by cost, and the summary lists only the costs above 1" with scenarios {
  with_tool(files: rare_defaults, () => {
    trained = run_command("{train_rare} --cost repaid=1 --cost default=5 --validation v.csv")
    expect trained == printed("""
      Predicts:    outcome
      Numbers:     score, income
      Categories:  (none)
      Costs:       default=5
      Grown on:    14 rows, at least 3 rows in a leaf, at most 30 questions deep
      Pruned on:   8 validation rows (questions 1 → 0, cost 6 → 6)

      predict default  [14 rows: repaid ×11, default ×3]
      """)
  })
}

test "costs of 1 leave no trace in what's printed or saved" with scenarios {
  with_tool(files: rare_defaults, () => {
    trained = run_command("{train_rare} --cost default=1 --validation v.csv -o ones")
    expect trained == printed("""
      Predicts:    outcome
      Numbers:     score, income
      Categories:  (none)
      Grown on:    14 rows, at least 3 rows in a leaf, at most 30 questions deep
      Pruned on:   8 validation rows (questions 1 → 0, mistakes 2 → 2)

      predict repaid  [14 rows: repaid ×11, default ×3]
      """)
    expect run_command("{train_rare} --validation v.csv -o plain") == trained
    expect read_file("ones") == read_file("plain")
  })
}

test "a cost's label is everything before the last =" with scenarios {
  command = "train - -l pay --min-leaf 2 --max-depth 0 --cost >50K=2 --cost <=50K=6"
  with_tool(() => {
    trained = run_command(command, input: "age,pay\n20,<=50K\n30,>50K\n40,>50K\n50,>50K\n")
    expect trained == printed("""
      Predicts:    pay
      Numbers:     age
      Categories:  (none)
      Costs:       <=50K=6, >50K=2
      Grown on:    4 rows, at least 2 rows in a leaf, at most 0 questions deep
      Pruned on:   no validation rows

      predict <=50K  [4 rows: >50K ×3, <=50K ×1]
      """)
    signs = run_command("train - -l y --min-leaf 1 --cost -=1000", input: "y\n+\n+\n-\n").stdout
    expect signs.contains("Costs:       -=1000\n")
    expect signs.ends_with("predict -  [3 rows: + ×2, - ×1]\n")
  })
}

test "a bad cost is a wrong option, and is reported before any file is read" with scenarios {
  with_tool(files: rare_defaults, () => {
    command = each(train_rare, "train nowhere -l outcome")
    bad = each(
      "default",
      "default=",
      "=5",
      "5",
      "default=0",
      "default=1001",
      "default=-1",
      "default=2.5",
      "default=five",
      "default=99999999999999999999",
    )
    result = run_command("{command} --cost {bad}")
    expect result.exit_code == 2 and result.stdout == ""
    expect result.stderr.contains("--cost takes LABEL=N")
  })
}

test "a label can't be given two costs, even equal ones" with scenarios {
  with_tool(files: rare_defaults, () => {
    result =
      run_command("{train_rare} --cost default=1 --cost repaid=2 --cost default={each(1, 5)}")
    expect result.exit_code == 2 and result.stdout == ""
    expect result.stderr.contains("--cost gives the same label twice")
  })
}

test "a cost's label has to be in the training file" with scenarios {
  with_tool(files: rare_defaults, () => {
    write_file("v.csv", "{later_loans}\n500,20,Default")
    options = "--cost repaid=2 --cost Default={each(1, 5)}{each("", " --validation v.csv")}"
    expect run_command("{train_rare} {options} -o m.json")
      == refused(1, "t.csv: no row has the label \"Default\" (--cost)")
    expect read_file("m.json") is none
  })
}

test "a label keeps its cost if its only row is held out" with scenarios {
  command = "train - -l y --min-leaf 1 --hold-out 50 --cost B=1000 -o model"
  with_tool(() => {
    trained = run_command(command, input: "y\nA\nA\nA\nB\n")
    expect trained.stdout.ends_with("cost 1,000 → 1,000)\n\npredict A  [2 rows: A ×2]\n")
    expect run_command("show model") == trained
  })
}
