import server/scenarios { run_command, write_file }
import ./predict { applicants }
import ./tool { printed, rare_defaults, refused, train_and_save, train_rare, with_tool }

test "explain prints each question, each backup that was tried, and the leaf" with scenarios {
  with_tool(() => {
    _ = run_command(train_and_save)
    expect run_command("explain model -", input: applicants) == printed("""
      Row 1: decision = approve
        1. Is years at most 4.5?  no (years is 9)
        2. Is region "south"?  no (region is "west")
        Predict approve, from this leaf  [4 rows: approve ×4]

      Row 2: decision = review
        1. Is years at most 4.5?  unknown (years is missing)
           Backup: Is income at most 45?  no (income is 90)
        2. Is region "south"?  unknown (region is missing)
           Backup: Is income above 73?  yes (income is 90)
        Predict review, from this leaf  [2 rows: review ×2]

      Row 3: decision = approve
        1. Is years at most 4.5?  unknown (years is missing)
           Backup: Is income at most 45?  unknown (income is missing)
           Take no, as at least half of the training rows that could answer did
        2. Is region "south"?  unknown (region is missing)
           Backup: Is income above 73?  unknown (income is missing)
           Take no, as at least half of the training rows that could answer did
        Predict approve, from this leaf  [4 rows: approve ×4]

      Row 4: decision = deny
        1. Is years at most 4.5?  yes (years is 2.5)
        Predict deny, from this leaf  [4 rows: deny ×4]
      """)
  })
}

test "explain can pick one row" with scenarios {
  with_tool(() => {
    _ = run_command(train_and_save)
    expect run_command("explain model - --row 4", input: applicants) == printed("""
      Row 4: decision = deny
        1. Is years at most 4.5?  yes (years is 2.5)
        Predict deny, from this leaf  [4 rows: deny ×4]
      """)
    expect run_command("explain model loans.csv --row 11")
      == refused(1, "loans.csv: there's no row 11")
    expect run_command("explain model loans.csv --row 0").exit_code == 2
  })
}

test "explain says why a leaf doesn't predict its first label" with scenarios {
  with_tool(files: rare_defaults, () => {
    _ = run_command("{train_rare} --cost default=5 -o m.json")
    explained = run_command("explain m.json -", input: "score,income\n,25\n700,45\n")
    expect explained == printed("""
      Row 1: outcome = default
        1. Is score at most 630?  unknown (score is missing)
           Backup: Is income at most 35?  yes (income is 25)
        Predict default, from this leaf  [7 rows: repaid ×4, default ×3]
        On these rows, predicting default costs 4, and repaid would cost 15

      Row 2: outcome = repaid
        1. Is score at most 630?  no (score is 700)
        Predict repaid, from this leaf  [7 rows: repaid ×7]
      """)
  })
}

test "explain's costs have commas, however large a saved model's counts are" with scenarios {
  (count, reason) = each(
    (3, "B costs 1,003, and A would cost 4,000"),
    (1 << 54, "B costs 18,014,398,509,482,984, and A would cost 18,014,398,509,481,985,000"),
  )

  counts = `[{"label":"A","count":N},{"label":"B","count":N},{"label":"C","count":1}]`.replace(
    "N",
    "{count}",
  )
  with_tool(() => {
    write_file(
      "model",
      `{"label":"y","columns":[],"missing_words":[],`
        + `"limits":{"min_leaf":1,"max_depth":0,"max_backups":0},`
        + `"costs":[{"label":"B","cost":1000},{"label":"C","cost":1000}],`
        + `"nodes":[{"counts":`
        + counts
        + "}]}",
    )
    expect run_command("explain model -", input: "x\n1\n").stdout
      .ends_with("]\n  On these rows, predicting {reason}\n")
  })
}
