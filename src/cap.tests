import server/scenarios { CommandResult, run_command, write_file }
import ./columns { borrowed }
import ./model { Cap, Pruning }
import ./model_file
import ./plain
import ./prune { LeafCosts, prune }
import ./samples { costing, examples, grown, shape }
import ./tables { Case, ValidatedOn, sheet_of }
import ./tool { four_labels, printed, repeated, train_four, train_on, unvalidated, with_tool }
import ./train { printed_and_saved, train, tree_text }

// Each line stands for that many rows.
fn tree_of(lines: [(Size, Text)], costs: Costs = Costs()) -> Node {
  grown(lines.flat_map(((count, line)) => List.filled(count, copy line)), costs: costs)
}

// The shapes that a tree is cut down to, by caps of 0 and up.
fn shapes(root: Node, costs: Costs = Costs()) -> List<Text> {
  List.filled_by(root.question_count() + 1, cap => shape(cut_down(root, cap, costs)))
}

test "the question that saves the least goes first" {
  expect shapes(tree_of([(2, "1 A"), (9, "2 B"), (9, "3 C"), (3, "4 D")]))
    == ["B23", "(B11 C12)", "(B11 (C9 D3))", "((A2 B9) (C9 D3))"]
}

test "in a tie, the question that's printed last goes first" {
  expect shapes(tree_of([(2, "1 A"), (9, "2 B"), (9, "3 C"), (2, "4 D")]))[2] == "((A2 B9) C11)"
}

test "savings are weighed by cost" {
  costs = costing([("A", 2)])
  root = tree_of([(2, "1 A"), (9, "2 B"), (9, "3 C"), (3, "4 D")], costs)
  expect shapes(root, costs)[2] == "((A2 B9) C12)"
}

test "a question that saves nothing stays only as long as one below it" {
  expect shapes(tree_of([(5, "1 A"), (3, "2 B"), (4, "3 A")])) == ["A12", "A12", "(A5 (B3 A4))"]
}

// Gives the shape that's left, and its cost on the validation rows.
fn pruned_again_on(validation: [Text], root: Node) -> (Text, Size) {
  rows = examples(validation)
  leaf_costs = LeafCosts.on(root, borrowed(rows), Costs())
  left = prune(root, :unhelpful_or_idle, leaf_costs, Costs(), proof_only(borrowed(rows)))
  (shape(left.root), left.cost_after)
}

test "a question goes if it only helped on the validation rows through one that was cut" {
  root = tree_of([(9, "1 A"), (4, "2 B"), (2, "3 C")])
  cut = cut_down(root, 1, Costs())
  expect shape(cut) == "(A9 B6)"
  expect pruned_again_on(["3 C"], root) == ("(A9 (B4 C2))", 0)
  expect pruned_again_on(["3 C"], cut) == ("A15", 1)
  expect pruned_again_on(["3 C", "2 B"], cut) == ("(A9 B6)", 1)
}

test "a question goes too if that leaves it saving nothing on the training rows" {
  // As a leaf, the no branch has a tie, and so predicts A. That helps only on the validation rows.
  root = tree_of([(9, "1 B"), (3, "2 A"), (3, "3 B")])
  expect shape(root) == "(B9 (A3 B3))"
  expect pruned_again_on(["2 A"], root) == ("B15", 1)
}

test "every cap gives what the plain version gets by one cut at a time" (case: Case) {
  (rows, validation) = case.rows()
  uncapped = train(sheet_of(rows), case.settings()).model
  grown = case.plain_tree()
  for cap in 0..=uncapped.root.question_count() {
    settings = case.capped_at(cap)
    capped = train(sheet_of(rows), settings).model
    expect tree_text(capped.root) == plain.text(plain.cap(grown, cap))

    model = train(sheet_of(rows), settings, :file(sheet_of(validation))).model
    pruned = plain.prune(grown, validation)
    left = plain.cap_pruned(pruned, cap, validation)
    expect tree_text(model.root) == plain.text(left)
    expect model.pruning == Pruning {
      rows: validation.size,
      questions_before: plain.question_count(grown),
      cost_before: plain.cost(grown, validation),
      cost_after: plain.cost(pruned, validation),
      form: :current,
    }

    if cap < plain.question_count(pruned) {
      expect model.cap == Cap {
        max_questions: cap,
        questions_before: plain.question_count(pruned),
        cost_after: plain.cost(left, validation),
      }
    } else {
      expect model.cap is none
    }
  }
}

fn questions_in(saved: Str) -> Size { model_file.decode(saved).root.question_count() }

test "a tree that fits its cap is left as it is, and any other is made to fit" (
  case: Case,
  how: ValidatedOn,
) {
  (training, validation) = (sheet_of(case.rows().0), how.validation(sheet_of(case.rows().1)))
  uncapped = printed_and_saved(training, case.settings(), validation)
  for cap in 0..=questions_in(uncapped.1) + 1 {
    capped = printed_and_saved(training, case.capped_at(cap), validation)
    expect questions_in(capped.1) <= cap
    expect (capped == uncapped) == (questions_in(uncapped.1) <= cap)
  }
}

// These give a tree of four questions.
const reviewed_loans: Text = repeated("score,debt,home,outcome", [
  (2, "500,10,own,repaid"),
  (3, "500,60,own,default"),
  (5, "500,60,rent,default"),
  (6, "700,10,own,repaid"),
  (4, "700,10,rent,repaid"),
  (5, "700,60,own,repaid"),
  (3, "700,60,rent,review"),
])

const train_pairs = "train t.csv -l outcome --min-leaf 2"

test "a cap has to be a whole number, 0 or more" with scenarios {
  with_tool(() => {
    result = run_command(
      "train loans.csv -l decision --max-questions{each(" 2.5", " -1", " two", " 1e1", "=", "")}"
    )
    expect result.exit_code == 2 and result.stdout == ""
    expect result.stderr.contains("max-questions")
  })
}

test "a cap cuts the question that saves the least, and the cut tree is saved" with scenarios {
  with_tool(() => {
    write_file("t.csv", reviewed_loans)
    trained = run_command("{train_pairs} --max-questions 3 -o m.json")
    expect trained == printed("""
      Predicts:    outcome
      Numbers:     score, debt
      Categories:  home
      Grown on:    28 rows, at least 2 rows in a leaf, at most 30 questions deep
      Pruned on:   no validation rows

      Is score at most 600?  [28 rows: repaid ×17, default ×8, review ×3]
      │  if missing: take no
      ├─ yes: predict default  [10 rows: default ×8, repaid ×2]
      └─ no: Is home "own"?  [18 rows: repaid ×15, review ×3]
         │  if missing: take yes
         ├─ yes: predict repaid  [11 rows: repaid ×11]
         └─ no: Is debt at most 35?  [7 rows: repaid ×4, review ×3]
            │  if missing: take yes
            ├─ yes: predict repaid  [4 rows: repaid ×4]
            └─ no: predict review  [3 rows: review ×3]
      """)
    explained = run_command("explain m.json -", input: "score,debt,home\n500,10,own\n700,60,rent\n")
    expect explained == printed("""
      Row 1: outcome = default
        1. Is score at most 600?  yes (score is 500)
        Predict default, from this leaf  [10 rows: default ×8, repaid ×2]

      Row 2: outcome = review
        1. Is score at most 600?  no (score is 700)
        2. Is home "own"?  no (home is "rent")
        3. Is debt at most 35?  no (debt is 60)
        Predict review, from this leaf  [3 rows: review ×3]
      """)
  })
}

test "a cap leaves no question to cut that saves nothing" with scenarios {
  with_tool(() => {
    write_file("t.csv", repeated("score,debt,home,outcome", [
      (4, "500,10,own,default"),
      (3, "500,60,own,default"),
      (3, "500,60,rent,default"),
      (6, "700,10,own,repaid"),
      (4, "700,10,rent,repaid"),
      (5, "700,60,own,repaid"),
      (3, "700,60,rent,review"),
    ]))
    trained = run_command("{train_pairs} --max-questions 2")
    expect trained == printed("""
      Predicts:    outcome
      Numbers:     score, debt
      Categories:  home
      Grown on:    28 rows, at least 2 rows in a leaf, at most 30 questions deep
      Pruned on:   no validation rows

      Is score at most 600?  [28 rows: repaid ×15, default ×10, review ×3]
      │  if missing: take no
      ├─ yes: predict default  [10 rows: default ×10]
      └─ no: predict repaid  [18 rows: repaid ×15, review ×3]
      """)
  })
}

test "of two questions that save as much, a cap cuts the one that's printed last" with scenarios {
  with_tool(() => {
    write_file("t.csv", repeated("score,debt,outcome", [
      (2, "500,10,review"),
      (5, "500,60,deny"),
      (5, "700,10,approve"),
      (2, "700,60,refer"),
    ]))
    trained = run_command("{train_pairs} --max-questions 2")
    expect trained == printed("""
      Predicts:    outcome
      Numbers:     score, debt
      Categories:  (none)
      Grown on:    14 rows, at least 2 rows in a leaf, at most 30 questions deep
      Pruned on:   no validation rows

      Is score at most 600?  [14 rows: approve ×5, deny ×5, refer ×2, review ×2]
      │  if missing: take yes
      ├─ yes: Is debt at most 35?  [7 rows: deny ×5, review ×2]
      │  │  if missing: take no
      │  ├─ yes: predict review  [2 rows: review ×2]
      │  └─ no: predict deny  [5 rows: deny ×5]
      └─ no: predict approve  [7 rows: approve ×5, refer ×2]
      """)
  })
}

test "a cap weighs what questions save by cost" with scenarios {
  with_tool(() => {
    write_file("t.csv", repeated("score,debt,outcome", [
      (3, "500,10,review"),
      (7, "500,60,deny"),
      (7, "700,10,approve"),
      (2, "700,60,refer"),
    ]))
    trained = run_command("{train_pairs} --cost refer=2 --max-questions 2")
    expect trained == printed("""
      Predicts:    outcome
      Numbers:     score, debt
      Categories:  (none)
      Costs:       refer=2
      Grown on:    19 rows, at least 2 rows in a leaf, at most 30 questions deep
      Pruned on:   no validation rows

      Is score at most 600?  [19 rows: approve ×7, deny ×7, review ×3, refer ×2]
      │  if missing: take yes
      ├─ yes: predict deny  [10 rows: deny ×7, review ×3]
      └─ no: Is debt at most 35?  [9 rows: approve ×7, refer ×2]
         │  if missing: take yes
         ├─ yes: predict approve  [7 rows: approve ×7]
         └─ no: predict refer  [2 rows: refer ×2]
      """)
  })
}

test "a cap of 0 gives one leaf" with scenarios {
  with_tool(() => {
    write_file("t.csv", reviewed_loans)
    trained = run_command("{train_pairs} --max-questions 0")
    expect trained == printed("""
      Predicts:    outcome
      Numbers:     score, debt
      Categories:  home
      Grown on:    28 rows, at least 2 rows in a leaf, at most 30 questions deep
      Pruned on:   no validation rows

      predict repaid  [28 rows: repaid ×17, default ×8, review ×3]
      """)
  })
}

test "a cap comes after pruning" with scenarios {
  with_tool(() => {
    write_file("t.csv", reviewed_loans)
    write_file("v.csv", repeated("score,debt,home,outcome", [
      (1, "500,10,own,default"),
      (3, "500,60,rent,default"),
      (3, "700,10,rent,repaid"),
      (1, "700,60,rent,repaid"),
      (2, "700,60,own,repaid"),
    ]))
    trained = run_command("{train_pairs} --validation v.csv --max-questions 1")
    expect trained.stderr == unvalidated("review")
    expect CommandResult { ..trained, stderr: "" } == printed("""
      Predicts:    outcome
      Numbers:     score, debt
      Categories:  home
      Grown on:    28 rows, at least 2 rows in a leaf, at most 30 questions deep
      Pruned on:   10 validation rows (questions 4 → 1, mistakes 2 → 0)

      Is score at most 600?  [28 rows: repaid ×17, default ×8, review ×3]
      │  if missing: take no
      ├─ yes: predict default  [10 rows: default ×8, repaid ×2]
      └─ no: predict repaid  [18 rows: repaid ×15, review ×3]
      """)
  })
}

test "a cap comes after pruning on held-out rows too" with scenarios {
  with_tool(() => {
    write_file("t.csv", repeated("x,y", [(18, "1,A"), (8, "2,B"), (4, "3,C")]))
    trained = run_command("train t.csv -l y --min-leaf 1 --hold-out 50 --max-questions 1 -o m.json")
    expect trained == printed("""
      Predicts:    y
      Numbers:     x
      Categories:  (none)
      Grown on:    15 rows, at least 1 row in a leaf, at most 30 questions deep
      Pruned on:   15 validation rows (questions 2 → 2, mistakes 0 → 0)
      Capped at:   1 question (questions 2 → 1, mistakes 0 → 2)

      Is x at most 1.5?  [15 rows: A ×9, B ×4, C ×2]
      │  if missing: take yes
      ├─ yes: predict A  [9 rows: A ×9]
      └─ no: predict B  [6 rows: B ×4, C ×2]
      """)
    expect run_command("show m.json --brief")
      == CommandResult { stdout: trained.stdout.replace("│  if missing: take yes\n", "") }
  })
}

test "a cap leaves no question that doesn't help on the validation rows" with scenarios {
  with_tool(() => {
    write_file("t.csv", reviewed_loans)

    // It takes three questions to get this row right.
    write_file("v.csv", "score,debt,home,outcome\n700,60,rent,review\n")
    trained = run_command("{train_pairs} --validation v.csv --max-questions 2").stdout
    expect trained.contains("(questions 4 → 3, mistakes 0 → 0)\nCapped at:   2 questions (")
    expect trained.contains("(questions 3 → 0, mistakes 0 → 1)\n\npredict repaid  [28 rows")
  })
}

test "a cap of 1 can leave no question, if the first one doesn't help alone" with scenarios {
  with_tool(() => {
    write_file("t.csv", repeated("x,y", [(9, "1,A"), (4, "2,B"), (2, "3,C")]))
    write_file("v.csv", "x,y\n3,C\n")
    trained = run_command("train t.csv -l y --min-leaf 1 --validation v.csv --max-questions 1")
    expect trained.stderr == unvalidated("A") + unvalidated("B")
    expect CommandResult { ..trained, stderr: "" } == printed("""
      Predicts:    y
      Numbers:     x
      Categories:  (none)
      Grown on:    15 rows, at least 1 row in a leaf, at most 30 questions deep
      Pruned on:   1 validation row (questions 2 → 2, mistakes 0 → 0)
      Capped at:   1 question (questions 2 → 0, mistakes 0 → 1)

      predict A  [15 rows: A ×9, B ×4, C ×2]
      """)
  })
}

// The lines from "Pruned on" to the end of the summary.
fn pruning_lines(trained: CommandResult) -> List<Text> {
  (summary, _) = trained.stdout.cut_text("\n\n")
  (_, some(rest)) = summary.cut_text(" deep\n") else panic("it has a summary")
  rest.lines().map(line => copy line)
}

test "a cap can raise the validation cost, and the summary, show and score agree" with scenarios {
  with_tool(() => {
    write_file("t.csv", reviewed_loans)
    trained = run_command("{train_pairs} --validation t.csv --max-questions 1 -o m.json")
    expect pruning_lines(trained) == [
      "Pruned on:   28 validation rows (questions 4 → 4, mistakes 0 → 0)",
      "Capped at:   1 question (questions 4 → 1, mistakes 0 → 5)",
    ]
    expect run_command("show m.json") == trained
    expect run_command("score m.json t.csv").stdout.contains("(mistakes 5, cost 5)")
  })
}

test "what a cap cost has a line of its own, below what pruning did" with scenarios {
  with_tool(files: four_labels, () => {
    trained = run_command("{train_four} --max-questions 1 --cost B=2")
    expect trained == printed("""
      Predicts:    y
      Numbers:     x
      Categories:  (none)
      Costs:       B=2
      Grown on:    16 rows, at least 1 row in a leaf, at most 30 questions deep
      Pruned on:   7 validation rows (questions 3 → 2, cost 2 → 1)
      Capped at:   1 question (questions 2 → 1, cost 1 → 5)

      Is x at most 1.5?  [16 rows: A ×9, B ×4, C ×2, D ×1]
      │  if missing: take yes
      ├─ yes: predict A  [9 rows: A ×9]
      └─ no: predict B  [7 rows: B ×4, C ×2, D ×1]
      """)
    expect run_command("show m.json") == trained
    expect run_command("score m.json v.csv").stdout.contains("(mistakes 5, cost 5)")
  })
}

test "under any cap, pruning reads as it does without one, and the cap's line is true" (
  case: Case,
  validates: Bool,
) with scenarios {
  (rows, others) = case.rows()
  grown = case.plain_tree()
  pruned = plain.prune(grown, others)
  measure = if case.given_costs().any(each => each.cost > 1) { "cost" } else { "mistakes" }
  with_tool(() => {
    uncapped = pruning_lines(train_on(case, validates))
    for cap in 0..=plain.question_count(pruned) {
      left = plain.cap_pruned(pruned, cap, others)
      cost = plain.cost(left, others).with_commas()
      var expected = copy uncapped
      if validates and cap < plain.question_count(pruned) {
        questions = "questions {plain.question_count(pruned)} → {plain.question_count(left)}"
        costs = "{measure} {plain.cost(pruned, others).with_commas()} → {cost}"
        expected.push("Capped at:   {cap.with_noun("question")} ({questions}, {costs})")
      }

      trained = train_on(case, validates, " --max-questions {cap}")
      expect pruning_lines(trained) == expected
      expect run_command("show model").stdout == trained.stdout
      if validates {
        expect expected[expected.size - 1].ends_with(" → {cost})")
        expect run_command("score model others.csv").stdout.contains(", cost {cost})\n")
      }
    }
  })
}
