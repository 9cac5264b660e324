// A slow and obvious version of training, written from README.md. It shares no code with the real
// one. Numbers are counted in thousandths, so that its arithmetic is exact.

pub type Value = number(Int) | category(Text)
pub data Row { values: List<Value?>, label: Text, cost: Int = 1 }
pub data Options { min_leaf: Int, max_depth: Int, max_backups: Int }

// Asks if a number is at most the operand, or if a category is the operand.
data Ask { column: Int, operand: Value }
data StandIn { ask: Ask, if_yes: Bool, saved: Int, agreed: Int, compared: Int }
data Split { ask: Ask, stand_ins: List<StandIn>, fallback: Bool }
pub type Tree = leaf(List<Row>) | fork(List<Row>, Split, Tree, Tree)

fn answer(ask: Ask, row: Row) -> Bool? {
  value = try row.values[ask.column]
  if value is :number(n) and ask.operand is :number(limit) { return n <= limit }
  value == ask.operand
}

fn goes_yes(split: Split, row: Row) -> Bool {
  if answer(split.ask, row) is some(yes) { return yes }
  for stand_in in split.stand_ins {
    if answer(stand_in.ask, row) is some(yes) { return yes == stand_in.if_yes }
  }

  split.fallback
}

fn answering(rows: [Row], ask: Ask, yes: Bool) -> List<Row> {
  rows.filter(row => answer(ask, row) == yes)
}

// The middle, rounded as far as it can be without moving by more than an eighth of the gap.
fn limit(low: Int, high: Int) -> Int {
  middle = (low + high) / 2
  for unit in [1000, 100, 10] {
    rounded = middle.sign() * ((middle.abs() + unit / 2) / unit * unit)
    if 8 * (rounded - middle).abs() <= high - low { return rounded }
  }

  middle
}

// Every question about the column that gets each answer from enough rows, in the order for ties.
fn asks(rows: [Row], column: Int, options: Options) -> List<Ask> {
  var numbers = Set<Int>(), categories = Set<Text>()
  for value in rows.filter_map(row => row.values[column]) {
    match value {
      :number(n) => numbers.add(n)
      :category(name) => categories.add(name)
    }
  }

  var all = categories.keys().sorted().map(name => Ask { column, operand: :category(name) })
  rising = numbers.keys().sorted()
  for at in 1..rising.size {
    all.push(Ask { column, operand: :number(limit(rising[at - 1], rising[at])) })
  }

  all.filter(ask => [true, false].all(yes => answering(rows, ask, yes).size >= options.min_leaf))
}

data Exact { top: i128, bottom: i128 }

fn Exact.minus(self, other: Exact) -> Exact {
  Exact { top: @top * other.bottom - other.top * @bottom, bottom: @bottom * other.bottom }
}

// The Gini impurity times the number of rows, where each stands as many times as it costs.
fn impurity(rows: [Row]) -> Exact {
  unlike_pairs = rows.sum(a => rows.sum(b => if a.label != b.label { a.cost * b.cost } else { 0 }))
  Exact { top: unlike_pairs, bottom: rows.sum(row => row.cost) }
}

fn best_ask(rows: [Row], options: Options) -> Ask? {
  var best: Ask? = none, best_gain = Exact { top: 0, bottom: 1 }
  for column in 0..rows[0].values.size {
    for ask in asks(rows, column, options) {
      (yes, no) = (answering(rows, ask, true), answering(rows, ask, false))
      gain = impurity(yes + no).minus(impurity(yes)).minus(impurity(no))
      if gain.minus(best_gain).top > 0 { (best, best_gain) = (ask, gain) }
    }
  }

  best
}

fn best_stand_in(rows: [Row], main: Ask, column: Int, options: Options) -> StandIn? {
  both = rows.filter(row => answer(main, row) is not none and row.values[column] is not none)
  wrong_without = min(answering(both, main, true).size, answering(both, main, false).size)
  var best: StandIn? = none
  for ask in asks(both, column, options) {
    for if_yes in [true, false] {
      wrong = both.count(row => (answer(ask, row) == if_yes) != answer(main, row))
      if wrong > 0 and F64(both.size - 2 * wrong) < 3.0 * F64(both.size).sqrt() { continue }
      saved = wrong_without - wrong
      if saved > (best?.saved else 0) and saved * saved >= wrong_without {
        best = StandIn { ask, if_yes, saved, agreed: both.size - wrong, compared: both.size }
      }
    }
  }

  best
}

pub fn grow(rows: [Row], options: Options, depth: Int = 0) -> Tree {
  if depth == options.max_depth { return :leaf(rows) }
  ask = best_ask(rows, options) else return :leaf(rows)
  others = List.filled_by(rows[0].values.size, at => at).filter(column => column != ask.column)
  var ranked = others
    .filter_map(column => best_stand_in(rows, ask, column, options))
    .sorted_by(stand_in => (-stand_in.saved, stand_in.ask.column))
  ranked.truncate(options.max_backups)
  stand_ins = ranked.sorted_by(each => -F64(each.agreed) / F64(each.compared))
  fallback = answering(rows, ask, true).size >= answering(rows, ask, false).size
  split = Split { ask, stand_ins, fallback }
  yes = grow(rows.filter(row => goes_yes(split, row)), options, depth + 1)
  no = grow(rows.filter(row => not goes_yes(split, row)), options, depth + 1)
  :fork(rows, split, yes, no)
}

// Each label with its number of rows, commonest first.
fn label_counts(rows: [Row]) -> List<(Text, Int)> {
  Set.of(rows.map(row => row.label))
    .keys()
    .map(label => (label, rows.count(row => row.label == label)))
    .sorted_by(each => (-each.1, each.0[..]))
}

fn cost_if(label: Str, rows: [Row]) -> Int {
  rows.filter(row => row.label != label).sum(row => row.cost)
}

fn cheapest(rows: [Row]) -> Text {
  label_counts(rows).map(each => (cost_if(each.0, rows), each.0)).sorted()[0].1
}

pub fn predict(tree: Tree, row: Row) -> Text {
  match tree {
    :leaf(rows) => cheapest(rows)
    :fork(_, split, yes, no) => predict(if goes_yes(split, row) { yes } else { no }, row)
  }
}

pub fn mistakes(tree: Tree, rows: [Row]) -> Int {
  rows.count(row => predict(tree, row) != row.label)
}

pub fn cost(tree: Tree, rows: [Row]) -> Int {
  rows.filter(row => predict(tree, row) != row.label).sum(row => row.cost)
}

pub fn prune(tree: Tree, validation: [Row]) -> Tree {
  :fork(rows, split, yes, no) = tree else return tree
  kept = Tree.fork(
    rows,
    split,
    prune(yes, validation.filter(row => goes_yes(split, row))),
    prune(no, validation.filter(row => not goes_yes(split, row))),
  )

  if cost(kept, validation) < cost(:leaf(rows), validation) { kept } else { :leaf(rows) }
}

// For each question with a leaf on each side, in printed order: what it saves on the training rows,
// and the tree without it.
fn cuts(tree: Tree) -> List<(Int, Tree)> {
  :fork(rows, split, yes, no) = tree else return []
  if yes is :leaf(_) and no is :leaf(_) {
    return [(cost(:leaf(rows), rows) - cost(tree, rows), :leaf(rows))]
  }

  cuts(yes).map(((saved, rest)) => (saved, Tree.fork(rows, split, rest, no)))
    + cuts(no).map(((saved, rest)) => (saved, Tree.fork(rows, split, yes, rest)))
}

fn cut_down(tree: Tree, max_questions: Int) -> Tree {
  options = cuts(tree)
  least = options.map(each => each.0).min() else return tree
  if question_count(tree) <= max_questions and least > 0 { return tree }
  last = options.last_where(each => each.0 == least) else panic("one of them is the least")
  cut_down(last.1, max_questions)
}

pub fn cap(tree: Tree, max_questions: Int) -> Tree {
  if question_count(tree) <= max_questions { tree } else { cut_down(tree, max_questions) }
}

// The tree has been pruned on these rows. Once it's cut, it has to suit both them and the cap.
pub fn cap_pruned(tree: Tree, max_questions: Int, validation: [Row]) -> Tree {
  if question_count(tree) <= max_questions { return tree }
  var left = tree
  for _ in 0..question_count(tree) { left = prune(cut_down(left, max_questions), validation) }
  left
}

pub fn value_text(value: Value) -> Text {
  match value {
    :number(n) => "{F64(n) / 1000.0}"
    :category(name) => name
  }
}

fn ask_text(ask: Ask) -> Text {
  "{ask.column}{if ask.operand is :number(_) { "<=" } else { "=" }}{value_text(ask.operand)}"
}

pub fn text(tree: Tree) -> Text {
  match tree {
    :leaf(rows) => "{cheapest(rows)}{rows.size} {label_counts(rows)}"
    :fork(rows, split, yes, no) => {
      stand_ins = split.stand_ins.map(
        each => "{ask_text(each.ask)}:{each.if_yes} {each.agreed}/{each.compared}"
      )
      rule = "{ask_text(split.ask)} {stand_ins} {split.fallback}"
      "({rows.size} {label_counts(rows)} {rule} {text(yes)} {text(no)})"
    }
  }
}

fn question_words(ask: Ask, if_yes: Bool) -> Text {
  words = match ask.operand {
    :number(_) => if if_yes { "at most " } else { "above " }
    :category(_) => if if_yes { "" } else { "other than " }
  }

  "Is {ask.column} {words}{quoted(ask.operand)}?"
}

fn quoted(value: Value) -> Text {
  if value is :category(name) { "\"{name}\"" } else { value_text(value) }
}

fn counts_words(rows: [Row]) -> Text {
  counts = label_counts(rows).map(each => "{each.0} ×{each.1}").join(", ")
  "[{rows.size.with_noun("row", "rows")}: {counts}]"
}

// Each line's answer is worked out from its own question, as a reader would.
fn asked_line(ask: Ask, if_yes: Bool, row: Row) -> Text {
  value = row.values[ask.column]
    else return "{question_words(ask, if_yes)}  unknown ({ask.column} is missing)"
  said = if answer(ask, row) == if_yes { "yes" } else { "no" }
  "{question_words(ask, if_yes)}  {said} ({ask.column} is {quoted(value)})"
}

// The lines of an explanation below its first, without their indents.
pub fn path(tree: Tree, row: Row, step: Int = 1) -> List<Text> {
  match tree {
    :leaf(rows) => {
      (label, first) = (cheapest(rows), label_counts(rows)[0].0)
      last = "Predict {label}, from this leaf  {counts_words(rows)}"
      if label == first { return [last] }
      (own, other) = (cost_if(label, rows).with_commas(), cost_if(first, rows).with_commas())
      [last, "On these rows, predicting {label} costs {own}, and {first} would cost {other}"]
    }
    :fork(_, split, yes, no) => {
      var lines: List<Text> = ["{step}. {asked_line(split.ask, true, row)}"]
      var is_answered = answer(split.ask, row) is not none
      for stand_in in split.stand_ins {
        if is_answered { break }
        lines.push("Backup: {asked_line(stand_in.ask, stand_in.if_yes, row)}")
        is_answered = answer(stand_in.ask, row) is not none
      }

      if not is_answered {
        taken = if split.fallback { "yes" } else { "no" }
        lines.push("Take {taken}, as at least half of the training rows that could answer did")
      }

      lines + path(if goes_yes(split, row) { yes } else { no }, row, step + 1)
    }
  }
}

pub fn question_count(tree: Tree) -> Int {
  :fork(_, _, yes, no) = tree else return 0
  1 + question_count(yes) + question_count(no)
}

// The lines of a printed tree, below its summary.
pub fn checklist(tree: Tree) -> List<Text> {
  match tree {
    :leaf(rows) => ["predict {cheapest(rows)}  {counts_words(rows)}"]
    :fork(rows, split, yes, no) => {
      var lines: List<Text> = ["{question_words(split.ask, true)}  {counts_words(rows)}"]
      for at, each in split.stand_ins {
        lead = if at == 0 { "if missing" } else { "  then try" }
        agreement = "agrees on {each.agreed} of {each.compared} rows"
        lines.push("│  {lead}: {question_words(each.ask, each.if_yes)}  ({agreement})")
      }

      lead = if split.stand_ins.is_empty() { "if missing" } else { " otherwise" }
      lines.push("│  {lead}: take {if split.fallback { "yes" } else { "no" }}")
      for at, line in checklist(yes) {
        lines.push("{if at == 0 { "├─ yes: " } else { "│  " }}{line}")
      }

      for at, line in checklist(no) {
        lines.push("{if at == 0 { "└─ no: " } else { "   " }}{line}")
      }

      lines
    }
  }
}

// The lines that `score` prints.
pub fn score(tree: Tree, rows: [Row]) -> List<Text> {
  totals = "mistakes {mistakes(tree, rows)}, cost {cost(tree, rows).with_commas()}"
  var lines: List<Text> = ["Scored on:   {rows.size} rows ({totals})"]
  for label in Set.of(rows.map(row => row.label)).keys().sorted() {
    given = rows.filter(row => row.label == label).map(row => predict(tree, row))
    var line = "{label}: {given.count(each => each == label)} of {given.size} right"
    for wrong in Set.of(given).keys().sorted() {
      if wrong != label {
        line.add(", {given.count(each => each == wrong)} taken for {wrong}")
      }
    }

    lines.push(line)
  }

  lines
}
