// Judges a model on labeled rows, at the model's own costs.
part proofs/score

import ./columns { Cell, Example }
import ./costs { Costs }
import ./model { Model }
import ./predict { leaf_for, walk }
import ./prune { cost_of, cutting_keeps_the_rules, pruned }
import ./sheet { Sheet, position }
import ./train { is_pruned_on }
import ./tree { Node, is_cut_from, no_rows_of, yes_rows_of }
import ./validation { can_validate, read_validation, validation_rows }
import ./wording { add_line, row_count }

pub data Outcome { label: Text, predicted: Text }

pub data Score {
  rows: Size,
  mistakes: Size = 0,
  cost: Size = 0,
  counts: Map<Outcome, Int> = Map(),  // The number of rows with each outcome that occurred.
}

spec fn is_right(root: Node, row: Example) -> Bool { leaf_for(root, row.cells).predicts(row.label) }

spec fn cost_by_row(root: Node, rows: [read Example], costs: Costs) -> Int {
  rows.sum(row => if is_right(root, row) { 0 } else { costs.of(row.label) })
}

// Each row is counted once, under its own label and that of the leaf that it lands in.
spec fn Score.counts_each(self, root: Node, rows: [read Example]) -> Bool {
  @mistakes == rows.count(row => not is_right(root, row)) and every outcome: Outcome {
    (@counts.get(outcome) else 0) == rows.count(
      row => row.label == outcome.label and leaf_for(root, row.cells).predicts(outcome.predicted)
    )
  }
}

pub fn score(model: Model, labeled: Sheet) -> Score {
  claim succeeds == can_validate(model, labeled)
  claim if succeeds {
    examples = validation_rows(model, labeled)
    result.rows == examples.size
      and result.counts_each(model.root, examples)
      and result.cost == cost_of(model.root, examples, model.costs)
  }

  spec examples = validation_rows(model, labeled)
  var rows = read_validation(model, labeled)
  label_at = position(labeled.names, model.label)
  var found = Score { rows: labeled.rows.size }
  spec in_full = rows.in_full
  for at, row in labeled.rows {
    invariant identical(rows.in_full, in_full) and found.rows == examples.size
    invariant found.counts_each(model.root, examples[..at])
    invariant found.cost == cost_by_row(model.root, examples[..at], model.costs)

    rows.select(at)
    outcome = Outcome { label: row[label_at], predicted: walk(model.root, rows.cells).leaf.label() }
    found.counts.get_or_insert(outcome, 0) += 1
    if outcome.predicted != outcome.label {
      found.mistakes += 1
      found.cost += model.costs.of(outcome.label)
    }
  }

  proof rows_add_up_to_cost(model.root, examples, model.costs)
  found
}

// On a model's own validation rows, its score has the cost that the cap or else pruning ended with.
// That holds even though fewer of their columns are read, as the tree now asks about fewer.
pub proof fn agrees_with_pruning(
  before: Model,
  after: Model,
  validation: Sheet,
  max_questions: Size?,
) {
  require can_validate(before, validation)
  require is_pruned_on(after, before, validation_rows(before, validation), max_questions)
  claim can_validate(after, validation)
  claim (after.cap?.cost_after else after.pruning?.cost_after)
    == cost_of(after.root, validation_rows(after, validation), after.costs)

  (full, fewer) = (validation_rows(before, validation), validation_rows(after, validation))
  pruning_asks_nothing_new(before.root, full, before.costs)
  uncapped = pruned(before.root, full, before.costs)
  if is_cut_from(after.root, uncapped) {
    cutting_keeps_the_rules(after.root, uncapped, before.costs)
  }

  prove every column: Int {
    if after.root.asks_about(column) { before.root.asks_about(column) }
  }

  prove every at in 0..full.size {
    identical(leaf_for(after.root, full[at].cells), leaf_for(after.root, fewer[at].cells))
  } by {
    only_asked_cells_matter(after.root, full[at].cells, fewer[at].cells)
  }

  prove cost_by_row(after.root, full, after.costs) == cost_by_row(after.root, fewer, after.costs)
  rows_add_up_to_cost(after.root, full, after.costs)

  // So the leaves' costs add up to the same with fewer columns.
  rows_add_up_to_cost(after.root, fewer, after.costs)
}

pub fn Score.report(self) -> Text {
  var out = ""
  totals = "mistakes {@mistakes.with_commas()}, cost {@cost.with_commas()}"
  add_line(edit out, "Scored on:   {row_count(@rows)} ({totals})")
  sorted = @counts.entry_list().sorted_by(each => (each.key.label[..], each.key.predicted[..]))
  for group in sorted.chunks_by(each => each.key.label[..]) {
    label = group[0].key.label
    right = @counts.get(Outcome { label, predicted: label }) else 0
    var line =
      "{label}: {right.with_commas()} of {group.sum(each => each.value).with_commas()} right"
    for each in group {
      if each.key.predicted != label {
        line.add(", {each.value.with_commas()} taken for {each.key.predicted}")
      }
    }

    add_line(edit out, line)
  }

  out
}
