import server/scenarios { run_command, write_file }
import ./tool { printed, refused, train_and_save, with_tool }

// The columns are in another order, and one is new.
pub const applicants = """
  name,region,years,income
  Ann,west,9,10
  Bob,,NA,90
  Cy,?,,
  Di,south,2.5,90
  """

test "predict labels each row, with or without missing values" with scenarios {
  with_tool(() => {
    _ = run_command(train_and_save)
    expect run_command("predict model -", input: applicants)
      == printed("row,prediction\n1,approve\n2,review\n3,approve\n4,deny")
    expect run_command("predict model -", input: "income,years,region\n")
      == printed("row,prediction")
  })
}

test "predict refuses a lost column or a word for a number, and prints nothing" with scenarios {
  with_tool(() => {
    _ = run_command(train_and_save)
    expect run_command("predict model -", input: "years,region\n1,north\n")
      == refused(1, "standard input: there's no column named \"income\"")
    expect run_command("predict model -", input: "income,years,region\n1,1,x\nlots,1,x\n")
      == refused(1, "standard input: line 3: income is \"lots\", not a number")
  })
}

test "predict keeps the model's words for missing, and needs no unused column" with scenarios {
  with_tool(() => {
    training = "x,z,y\n1,0,\"a,b\"\n2,0,NA\n3,0,NA\n"
    _ = run_command("train - -l y --min-leaf 1 --missing none -o model", input: training)
    expect run_command("predict model -", input: "x\n1\n\nnone\n")
      == printed("row,prediction\n1,\"a,b\"\n2,NA\n3,NA")
  })
}

test "a reversed backup takes an unseen category, and predict quotes a label's comma"
    with scenarios {
  rows = """
    income,home,decision
    10,rent,"no, sorry"
    20,rent,"no, sorry"
    60,own,approve
    70,own,approve
    80,own,approve
    """

  unseen = "name,home,income\nAnn,own,40\nBob,rent,40.5\nCy,rent,NA\nDi,boat,?\nEd,,\n"
  with_tool(() => {
    write_file("t.csv", rows)
    expect run_command("train t.csv -l decision --min-leaf 2 -o m.json") == printed("""
      Predicts:    decision
      Numbers:     income
      Categories:  home
      Grown on:    5 rows, at least 2 rows in a leaf, at most 30 questions deep
      Pruned on:   no validation rows

      Is income at most 40?  [5 rows: approve ×3, no, sorry ×2]
      │  if missing: Is home other than "own"?  (agrees on 5 of 5 rows)
      │   otherwise: take no
      ├─ yes: predict no, sorry  [2 rows: no, sorry ×2]
      └─ no: predict approve  [3 rows: approve ×3]
      """)
    expect run_command("predict m.json -", input: unseen) == printed("""
      row,prediction
      1,"no, sorry"
      2,approve
      3,"no, sorry"
      4,"no, sorry"
      5,approve
      """)
    expect run_command("explain m.json - --row 5", input: unseen) == printed("""
      Row 5: decision = approve
        1. Is income at most 40?  unknown (income is missing)
           Backup: Is home other than "own"?  unknown (home is missing)
           Take no, as at least half of the training rows that could answer did
        Predict approve, from this leaf  [3 rows: approve ×3]
      """)
  })
}
