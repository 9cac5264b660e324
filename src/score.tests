import server/scenarios { run_command }
import ./tables { Case }
import ./tool { printed, rare_defaults, train_on, train_rare, with_tool }

test "score counts each true label's predictions, and an unseen label costs 1" with scenarios {
  rows = """
    outcome,income,score
    repaid,45,700
    repaid,50,NA
    repaid,25,550
    fraud,25,550
    fraud,45,700
    default,25,
    default,45,700
    """

  with_tool(files: rare_defaults, () => {
    _ = run_command("{train_rare} --cost default=5 -o m.json")
    expect run_command("score m.json -", input: rows) == printed("""
      Scored on:   7 rows (mistakes 4, cost 8)
      default: 1 of 2 right, 1 taken for repaid
      fraud: 0 of 2 right, 1 taken for default, 1 taken for repaid
      repaid: 2 of 3 right, 1 taken for default
      """)
  })
}

test "score needs no unused column, and prints commas but no control characters" with scenarios {
  with_tool(() => {
    _ = run_command("train - -l y --min-leaf 1 -o model", input: "x,y\n1,\"a\nb\"\n")
    expect run_command("score model -", input: "y\nc\u{1b}\n")
      == printed("Scored on:   1 row (mistakes 1, cost 1)\nc�: 0 of 1 right, 1 taken for a�b")
    rows = "y\n" + "c\n\"a\nb\"\n".repeat(1200)
    expect run_command("score model -", input: rows) == printed("""
      Scored on:   2,400 rows (mistakes 1,200, cost 1,200)
      a�b: 1,200 of 1,200 right
      c: 0 of 1,200 right, 1,200 taken for a�b
      """)
  })
}

test "on a model's validation rows, score gives the figure that pruning ended with" (case: Case)
    with scenarios {
  with_tool(() => {
    summary = train_on(case, validates: true).stdout
    (_, some(report)) = summary.cut_text("validation rows") else panic("it was pruned")
    (_, some(figure)) = report.lines()[0].cut_last(' ') else panic("the line has words")
    totals = run_command("score model others.csv").stdout
    expect totals.lines()[0].ends_with(", cost {figure}")
    if not summary.contains("Costs:") {
      expect totals.contains("(mistakes {figure.trim_suffix(")")},")
    }
  })
}
