import server/scenarios { read_file, run_command, write_file }
import ./backups { payslips }
import ./samples { costing, grown }
import ./show
import ./tables { Case, ValidatedOn, sheet_of }
import ./tool {
  four_labels, invalid_model, printed, train_and_save, train_four, train_on, with_tool,
}
import ./train { prune_and_cap, train }
import ./validation { Validation }

// Its pruning is in the current form, as a newly trained model's is.
fn model_of(lines: [Text], max_depth: Size = 9, costs: Costs = Costs()) -> Model {
  root = grown(lines, max_depth: max_depth, costs: costs)
  questions_before = root.question_count() + 1
  Model {
    label: "y",
    columns: [Column { name: "size", kind: :number }, Column { name: "color", kind: :category }],
    missing_words: ["?"],
    limits: Limits { min_leaf: 1, max_depth, max_backups: 3 },
    costs,
    root,
    pruning: Pruning { rows: 4, questions_before, cost_before: 2, cost_after: 1, form: :current },
  }
}

fn in_form(model: Model, form: PruningForm) -> Model {
  Model { ..model, pruning: model.pruning.map(pruning => Pruning { ..pruning, form }) }
}

const small: List<Text> = ["0.1 red A", "0.2 red A", "0.4 tan B", "0.7 tan C"]

test "a saved model reads back the same, with either form of pruning" {
  model = in_form(model_of(small), each(PruningForm.all))
  expect decode(encode(model)) == model
}

test "a tree that's deeper than JSON can nest reads back the same" {
  model = model_of(List.filled_by(600, at => "{at} red {at % 2}"), max_depth: 600)
  expect model.root.question_count() == 599
  expect decode(encode(model)) == model
}

test "whatever training makes is accepted, and reads back the same" (case: Case) {
  (rows, others) = case.rows()
  caps: List<Size?> = [none, 0, 1, 2]
  for cap in caps {
    for how in ValidatedOn.all {
      model = train(sheet_of(rows), case.capped_at(cap), how.validation(sheet_of(others))).model
      expect decode(encode(model)) == model
    }
  }
}

test "a limit that needs every digit reads back the same" {
  low = each(F64.min_value(), -1e-310, 0.1 + 0.2, 1e22, 1.7e308)
  model = model_of(["{low} red A", "{low.nextafter(F64.infinity())} red B"])
  expect model.root.question_count() == 1 and decode(encode(model)) == model
}

fn problem_in(file: ModelFile) -> Text {
  _ = decode(json.encode(file)) catch e {
    return e.message.trim_prefix("this isn't a valid model: ")
  }

  "none"
}

// Makes the change to a model with each form of pruning, and expects the same of both.
fn problem_after(change: fn(edit ModelFile)) -> Text {
  problems = PruningForm.all.map(form => {
    var file = json.decode<ModelFile>(encode(in_form(model_of(small), form)))
    change(edit file)
    problem_in(file)
  })

  expect problems[0] == problems[1]
  problems[0]
}

test "a model that contradicts itself is refused" {
  expect problem_after(file => file.nodes.clear()) == "its nodes don't make one tree"
  expect problem_after(file => file.nodes[0].rule = none) == "its nodes don't make one tree"
  expect problem_after(file => file.nodes.truncate(4)) == "a question lacks a branch"
  expect problem_after(file => file.nodes[1].counts[0].count = 3) == "its counts don't add up"
  expect problem_after(file => file.nodes[1].counts.clear()) == "a node's counts are impossible"
  expect problem_after(file => file.nodes[0].counts[0].count = 1 << 56)
    == "a node's counts are impossible"
  expect problem_after(file => file.limits.min_leaf = 2) == "a node has fewer rows than the minimum"
  expect problem_after(file => file.columns.truncate(1)) == "a question doesn't fit its column"
  expect problem_after(file => file.columns.reverse()) == "a question doesn't fit its column"
}

test "a leaf can't be given another label than its parent counted" {
  expect problem_after(file => file.nodes[1].counts[0].label = each("B", "new"))
    == "its counts don't add up"
  expect problem_after(file => file.nodes[0].counts[0].label = "new") == "its counts don't add up"
}

test "a label is counted once in a node, and only if it has rows" {
  half = LabelCount { label: "A", count: 1 }
  expect problem_after(file => file.nodes[1].counts = [half, half])
    == "a node's counts are impossible"
  expect problem_after(file => file.nodes[1].counts.push(LabelCount { label: "B", count: 0 }))
    == "a node's counts are impossible"
}

fn problem_with_rule(change: fn(edit Rule)) -> Text {
  problem_after(file => {
    if edit file.nodes[0].rule is some(rule) { change(edit rule) }
  })
}

// The root has four rows.
fn is_possible_agreement(agreed: Size, compared: Size) -> Bool {
  problem = problem_with_rule(rule => {
    rule.backups[0].agreed = agreed
    rule.backups[0].compared = compared
  })

  expect problem == "none" or problem == "a backup's counts are impossible"
  problem == "none"
}

test is_possible_agreement {
  4, 4     => true
  3, 4     => true
  2, 3     => true
  2, 2     => true
  500, 100 => false
  4, 3     => false
  5, 5     => false
  2, 4     => false
  1, 1     => false
  0, 0     => false
}

test "a backup has a column of its own" {
  expect problem_with_rule(rule => rule.backups.push(rule.backups[0]))
    == "a backup repeats a column"
  expect problem_with_rule(rule => rule.backups[0].question = rule.question)
    == "a backup repeats a column"
  expect problem_with_rule(rule => rule.backups[0].question.column = 2)
    == "a question doesn't fit its column"
}

test "a model's summary has to fit its tree" {
  expect problem_after(file => file.limits.max_depth = 2) == "none"
  expect problem_after(file => file.limits.max_depth = 1) == "it's deeper than its maximum"
  expect problem_after(file => file.limits.max_backups = 1) == "none"
  expect problem_after(file => file.limits.max_backups = 0) == "a question has too many backups"
  expect problem_after(file => file.columns[1].name = each("size", "y"))
    == "two columns have the same name"
}

test "a model's pruning has to be possible, in either form" {
  form = each(PruningForm.all)
  edge = Pruning { rows: 2, questions_before: 2, cost_before: 1, cost_after: 1, form }
  expect problem_after(file => file.pruning = SavedPruning(edge)) == "none"
  impossible = each(
    Pruning { ..edge, questions_before: 1 },
    Pruning { ..edge, cost_before: 0 },  // The cost rose, though no question was cut.
    Pruning { ..edge, questions_before: 3, cost_before: 3 },
    Pruning { ..edge, rows: 1 },                    // The questions that are left get no row right.
    Pruning { ..edge, rows: 40, cost_before: 30 },  // No question was cut.
    Pruning { ..edge, rows: 0, cost_before: 0, cost_after: 0 },
  )

  expect problem_after(file => file.pruning = SavedPruning(impossible))
    == "its pruning counts are impossible"
}

// What a model says of its pruning and its cap, with the questions that are left.
data Summary { left: Size, pruning: Pruning, cap: Cap? = none }

// These have no question, one and two.
fn small_models() -> List<Model> {
  rows: List<Text> = ["1 red A", "2 red B", "3 red C"]
  List.filled_by(3, questions => model_of(rows[..questions + 1]))
}

// Prunes each model on every file of one or two rows, with every cap.
fn real_summaries(models: [Model]) -> List<Summary> {
  lines = [1, 2, 3].flat_map(size => ["A", "B", "C", "D"].map(label => "{size},red,{label}\n"))
  var found = List<Summary>()
  for rows in lines + lines.flat_map(first => lines.map(second => first + second)) {
    validation = Validation.file(sheet.parse("size,color,y\n{rows}"))
    for model in models {
      for cap in 0..=model.root.question_count() {
        var cut = copy model
        prune_and_cap(edit cut, validation.apply_to(model, []), cap)
        pruning = cut.pruning else panic("it was just pruned")
        found.push(Summary { left: cut.root.question_count(), pruning, cap: cut.cap })
      }
    }
  }

  found
}

// Before caps were saved, pruning ended with the capped tree's cost.
fn Summary.as_saved_earlier(self) -> Summary {
  cost_after = @cap?.cost_after else @pruning.cost_after
  Summary { left: @left, pruning: Pruning { ..@pruning, cost_after, form: :earlier } }
}

// Gives no cap, and every cap that's about two questions and two rows, or a little more.
fn small_caps() -> List<Cap?> {
  var caps: List<Cap?> = [none]
  for max_questions in 0..=2 {
    for questions_before in 0..=3 {
      caps.push(Cap { max_questions, questions_before, cost_after: none })
      for cost_after in 0..=3 {
        caps.push(Cap { max_questions, questions_before, cost_after })
      }
    }
  }

  caps
}

// Training can't give this one: a single cut mends both rows, so they share a label, and a leaf
// would get both right or both wrong. The reader only checks bounds, and doesn't reason that far.
const within_bounds = Summary {
  left: 0,
  pruning: Pruning { rows: 2, questions_before: 2, cost_before: 2, cost_after: 0, form: :current },
  cap: Cap { max_questions: 0, questions_before: 1, cost_after: 1 },
}

test "a small summary is accepted just if training can give it, or used to" {
  models = small_models()
  var real = Set.of(real_summaries(models).flat_map(each => [each.as_saved_earlier(), copy each]))
  real.add(within_bounds)
  (left, form) = (each(0..=2), each(PruningForm.all))
  for rows in 0..=2 {
    for questions_before in 0..=2 {
      for cost_before in 0..=3 {
        for cost_after in 0..=3 {
          pruning = Pruning { rows, questions_before, cost_before, cost_after, form }
          for cap in small_caps() {
            model = Model { ..models[left], pruning, cap }
            if real.has(Summary { left, pruning, cap }) {
              expect decode(encode(model)) == model
            } else {
              expect decode(encode(model)) fails BadInput { .. }
            }
          }
        }
      }
    }
  }
}

// The tree has two questions, and no validation rows.
fn problem_with_cap(max_questions: Size, questions_before: Size, cost_after: Size?) -> Text {
  problem_after(file => {
    file.pruning = none
    file.cap = Cap { max_questions, questions_before, cost_after }
  })
}

test problem_with_cap {
  2, 3, none => "none"
  1, 3, none => "it has more questions than its cap"
  3, 3, none => "its cap's counts are impossible"
  2, 3, 1    => "its cap's counts are impossible"
}

test "too many questions are reported before an impossible pruning, and that before its cap" {
  pruning = Pruning { rows: 0, questions_before: 3, cost_before: 0, cost_after: 0, form: :current }

  (max_questions, problem) =
    each((1, "it has more questions than its cap"), (3, "its pruning counts are impossible"))

  expect problem_after(file => {
    file.pruning = SavedPruning(pruning)
    file.cap = Cap { max_questions, questions_before: 3, cost_after: none }
  }) == problem
}

test "a damaged model is refused, or can be printed" (position: u16, byte: u8) {
  var contents = json.encode(json.decode<ModelFile>(encode(model_of(small)))).into_bytes()
  at = Int(position) % contents.size
  contents[at] = byte
  model = decode(contents) catch BadInput(_) { return }
  expect show.model_text(model).starts_with("Predicts:")
}

test "a model keeps its costs, and the labels that they pick" {
  costs = costing([("held out", 1000), ("C", 3)])
  model = model_of(small, max_depth: 0, costs: costs)
  expect model.root.tally.label() == "C" and decode(encode(model)) == model
}

test "a cost has to be in range, and a label has only one" {
  saved = json.encode(json.decode<ModelFile>(encode(model_of(small, costs: costing([("C", 777)])))))
  expect decode(saved.replace("777", "1000")).costs == costing([("C", 1000)])
  expect decode(saved.replace("777", "1")).costs.is_empty()
  expect decode(saved.replace("777", each("0", "-5", "1001", "2.5"))) fails BadInput { .. }

  first = LabelCost { label: "C", cost: each(1, 5) }
  expect problem_after(file => file.costs = [first, LabelCost { label: "C", cost: each(1, 5) }])
    == "a label has two costs"
}

// The tree has two questions, and its highest cost is 5.
fn is_possible_pruning(form: PruningForm, rows: Size, cost_before: Size, cost_after: Size) -> Bool {
  problem = problem_after(file => {
    file.costs = costing([("A", 2), ("B", 5), ("C", 3)]).list()
    file.pruning =
      SavedPruning(Pruning { rows, questions_before: 3, cost_before, cost_after, form })
  })

  expect problem == "none" or problem == "its pruning counts are impossible"
  problem == "none"
}

test is_possible_pruning {
  :earlier, 2, 10, 9      => true
  :earlier, 2, 11, 9      => false
  :earlier, 2, 10, 10     => false
  :earlier, 2, 8, 9       => true
  :earlier, 2, 8, 10      => false
  :earlier, 1 << 56, 9, 8 => true
  :current, 2, 10, 9      => true
  :current, 2, 11, 9      => false
  :current, 2, 10, 10     => false
  :current, 2, 8, 9       => false
  :current, 2, 8, 10      => false
  :current, 1 << 56, 9, 8 => true
}

test "a model from before there were costs is read, and written back the same" {
  earlier = `{"label":"y","columns":[],"missing_words":["?","NA"],`
    + `"limits":{"min_leaf":1,"max_depth":30,"max_backups":3},`
    + `"pruning":{"rows":3,"questions_before":1,"mistakes_before":2,"mistakes_after":1},`
    + `"nodes":[{"counts":[{"label":"B","count":2},{"label":"A","count":1}]}]}`
  model = decode(earlier)
  expect model.root.tally.label() == "B" and model.pruning?.cost_after == 1
  expect model.pruning?.form == :earlier
  expect encode(model) == json.pretty(earlier) + "\n"
}

test "a capped model from before caps were saved is used as it was" with scenarios {
  earlier = `{"label":"y","columns":[{"name":"x","kind":"number"}],"missing_words":["?","NA"],`
    + `"limits":{"min_leaf":1,"max_depth":30,"max_backups":3},`
    + `"pruning":{"rows":7,"questions_before":3,"mistakes_before":2,"mistakes_after":5},`
    + `"nodes":[{"counts":[{"label":"A","count":9},{"label":"B","count":4},`
    + `{"label":"C","count":2},{"label":"D","count":1}],`
    + `"rule":{"question":{"column":0,"test":{"at_most":1.5}},"backups":[],"fallback":true}},`
    + `{"counts":[{"label":"A","count":9}]},`
    + `{"counts":[{"label":"B","count":4},{"label":"C","count":2},{"label":"D","count":1}]}]}`
  with_tool(files: four_labels, () => {
    write_file("old.json", earlier)
    expect run_command("show old.json") == printed("""
      Predicts:    y
      Numbers:     x
      Categories:  (none)
      Grown on:    16 rows, at least 1 row in a leaf, at most 30 questions deep
      Pruned on:   7 validation rows (questions 3 → 1, mistakes 2 → 5)

      Is x at most 1.5?  [16 rows: A ×9, B ×4, C ×2, D ×1]
      │  if missing: take yes
      ├─ yes: predict A  [9 rows: A ×9]
      └─ no: predict B  [7 rows: B ×4, C ×2, D ×1]
      """)
    _ = run_command("{train_four} --max-questions 1")
    command = each("predict", "explain", "score")
    used = run_command("{command} old.json v.csv")
    expect used.exit_code == 0 and used == run_command("{command} m.json v.csv")
  })
}

test "a model that was saved with its weaker backup first still asks that first" with scenarios {
  with_tool(() => {
    _ = run_command("train - -l decision -o m.json", input: payslips)
    model = decode(read_file("m.json") else "")
    var fork = copy (model.root.fork else panic("it has a question"))
    fork.rule.backups.reverse()
    root = Node.branch(model.root.tally, fork)
    write_file("m.json", encode(Model { ..model, root }))
    expect run_command("show m.json").stdout.contains("if missing: Is zone")
    expect run_command("predict m.json -", input: "income,zone,payslip\n,north,380\n")
      == printed("row,prediction\n1,deny")
  })
}

test "show prints the tree that train saved" with scenarios {
  with_tool(() => {
    trained = run_command(train_and_save)
    expect trained.exit_code == 0 and run_command("show model") == trained
    expect run_command("show model --brief").stdout.ends_with("""
      Is years at most 4.5?  [10 rows: approve ×4, deny ×4, review ×2]
      ├─ yes: predict deny  [4 rows: deny ×4]
      └─ no: Is region "south"?  [6 rows: approve ×4, review ×2]
         ├─ yes: predict review  [2 rows: review ×2]
         └─ no: predict approve  [4 rows: approve ×4]

      """)
    refusal = invalid_model("loans.csv", reason: "").stderr.trim_suffix("\n")
    expect run_command("show loans.csv").stderr.starts_with(refusal)
  })
}

test "a model whose counts were edited is refused by every command" with scenarios {
  (original, edited, reason) = each(
    (`"review"`, `"deny"`, "a node's counts are impossible"),
    (`"deny"`, `"maybe"`, "its counts don't add up"),
    (`"agreed": 8`, `"agreed": 500`, "a backup's counts are impossible"),
  )

  with_tool(() => {
    _ = run_command(train_and_save)
    (before, some(after)) = (read_file("model") else "").cut_text(original) else panic("it's there")
    write_file("model", "{before}{edited}{after}")
    expect run_command(
      each(
        "show model",
        "predict model loans.csv",
        "explain model loans.csv",
        "score model loans.csv",
      )
    ) == invalid_model("model", reason)
  })
}

test "a model that's edited so that pruning adds mistakes is refused" with scenarios {
  with_tool(files: four_labels, () => {
    _ = run_command(train_four)
    saved = read_file("m.json") else ""
    write_file("m.json", saved.replace(`"mistakes_after": 1`, `"mistakes_after": 5`))
    expect run_command("show m.json")
      == invalid_model("m.json", "its pruning counts are impossible")
  })
}

test "a model with more questions than its cap is refused, even with no pruning" with scenarios {
  saved = `{"label":"y","columns":[{"name":"x","kind":"number"}],"missing_words":["?","NA"],`
    + `"limits":{"min_leaf":1,"max_depth":30,"max_backups":3},`
    + `"cap":{"max_questions":0,"questions_before":2},`
    + `"nodes":[{"counts":[{"label":"A","count":2},{"label":"B","count":1}],`
    + `"rule":{"question":{"column":0,"test":{"at_most":1.5}},"backups":[],"fallback":true}},`
    + `{"counts":[{"label":"A","count":2}]},{"counts":[{"label":"B","count":1}]}]}`
  with_tool(() => {
    write_file("m.json", saved)
    expect run_command("show m.json")
      == invalid_model("m.json", "it has more questions than its cap")
  })
}

// Trains as `train_on` does, and splits the saved model where its nodes start.
fn saved_parts(case: Case, validates: Bool, cap: Size) -> (Text, Text) {
  expect train_on(case, validates, " --max-questions {cap}").exit_code == 0
  saved = read_file("model") else ""
  (head, some(nodes)) = saved.cut_text(`"nodes"`) else panic("it has nodes")
  (copy head, `"nodes"` + nodes)
}

test "no new model can be edited so that its pruning adds cost" (case: Case) with scenarios {
  with_tool(() => {
    (head, nodes) = saved_parts(case, validates: true, cap: each(0, 1, 99))
    pruning = decode(head + nodes).pruning else panic("it was pruned")
    field = `"mistakes_after": `
    edited = head.replace("{field}{pruning.cost_after}", "{field}{pruning.cost_before + 1}")
    write_file("m.json", edited + nodes)
    expect run_command("show m.json")
      == invalid_model("m.json", "its pruning counts are impossible")
  })
}

test "no model that a cap cut can be given a tree that exceeds it" (case: Case, validates: Bool)
    with scenarios {
  with_tool(() => {
    (head, nodes) = saved_parts(case, validates, cap: 99)
    for cap in 0..decode(head + nodes).root.question_count() {
      write_file("m.json", saved_parts(case, validates, cap).0 + nodes)
      expect run_command("show m.json")
        == invalid_model("m.json", "it has more questions than its cap")
    }
  })
}
