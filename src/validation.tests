import server/scenarios { CommandResult, run_command, write_file }
import ./tool { refused, slip, stray_word, train_and_save, with_tool }

test "validation rows prune the tree, whatever the order of their columns" with scenarios {
  with_tool(() => {
    write_file("check.csv", "decision,region,years,income\ndeny,east,,10\napprove,south,7,\n")
    tree = run_command("train loans.csv -l decision --min-leaf 2 --validation check.csv").stdout
    expect tree.contains("Pruned on:   2 validation rows (questions 2 → 1, mistakes 1 → 0)\n")
    expect tree.ends_with("└─ no: predict approve  [6 rows: approve ×4, review ×2]\n")
  })
}

test "held-out rows prune the tree, and aren't grown on" with scenarios {
  with_tool(() => {
    tree = run_command("train loans.csv -l decision --min-leaf 1 --hold-out 30").stdout
    expect tree.contains("Grown on:    7 rows,") and tree.contains("Pruned on:   3 validation rows")
    expect run_command("train loans.csv -l decision --hold-out 9")
      == refused(1, "loans.csv: there are too few rows to hold out 9% of them")
    wrong = each("0", "100", "30 --validation loans.csv")
    expect run_command("train loans.csv -l decision --hold-out {wrong}").exit_code == 2
  })
}

test "bad rows to validate or score are blamed on their own file" with scenarios {
  (contents, message) = each(
    ("income,years,decision\n", "there are no validation rows"),
    ("income,years\n1,2\n", "there's no column named \"decision\""),
    ("income,decision\n1,deny\n", "there's no column named \"years\""),
    ("income,years,decision\n1,2,\n", "line 2: the label is missing"),
    ("income,years,region,decision\n1,two,,deny\n", "line 2: years is \"two\", not a number"),
  )

  with_tool(() => {
    write_file("check.csv", contents)
    expect run_command("train loans.csv -l decision --min-leaf 2 --validation check.csv")
      == refused(1, "check.csv: {message}")
    expect run_command(train_and_save).exit_code == 0
    expect run_command("score model check.csv") == refused(1, "check.csv: {message}")
  })
}

test "the training rows are warned of and refused before a validation file's columns are read"
    with scenarios {
  (min_leaf, message) = each(
    (4, "standard input: 3 training rows can't fill a leaf of 4 (--min-leaf)"),
    (1, "v.csv: there's no column named \"x\""),
  )

  with_tool(() => {
    write_file("v.csv", "y\nA\n")
    expect run_command("train - -l y --min-leaf {min_leaf} --validation v.csv", input: stray_word)
      == CommandResult { exit_code: 1, stderr: slip(4, "n/a") + refused(1, message).stderr }
  })
}
