// Judges a model on labeled rows, at the model's own costs.
import ./model { Model }
import ./predict { walk }
import ./sheet { Sheet, position }
import ./train { can_validate, read_validation }
import ./wording { add_line, row_count }

pub data Outcome { label: Text, predicted: Text }

pub data Score {
  rows: Size,
  mistakes: Size = 0,
  cost: Size = 0,
  counts: Map<Outcome, Int> = Map(),  // The number of rows with each outcome that occurred.
}

pub fn score(model: Model, labeled: Sheet) -> Score {
  claim succeeds == can_validate(model, labeled)

  var rows = read_validation(model, labeled)
  label_at = position(labeled.names, model.label)
  var found = Score { rows: labeled.rows.size }
  for at, row in labeled.rows {
    rows.select(at)
    outcome = Outcome { label: row[label_at], predicted: walk(model.root, rows.cells).leaf.label() }
    found.counts.get_or_insert(outcome, 0) += 1
    if outcome.predicted != outcome.label {
      found.mistakes += 1
      found.cost += model.costs.of(outcome.label)
    }
  }

  found
}

pub fn Score.report(self) -> Text {
  var out = ""
  totals = "mistakes {@mistakes.with_commas()}, cost {@cost.with_commas()}"
  add_line(edit out, "Scored on:   {row_count(@rows)} ({totals})")
  sorted = @counts.entry_list().sorted_by(each => (each.key.label[..], each.key.predicted[..]))
  for group in sorted.chunks_by(each => each.key.label[..]) {
    label = group[0].key.label
    right = @counts.get(Outcome { label, predicted: label }) else 0
    var line =
      "{label}: {right.with_commas()} of {group.sum(each => each.value).with_commas()} right"
    for each in group {
      if each.key.predicted != label {
        line.add(", {each.value.with_commas()} taken for {each.key.predicted}")
      }
    }

    add_line(edit out, line)
  }

  out
}
