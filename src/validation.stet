// Finds and reads the labeled rows that a model is pruned or scored on.
import ./columns { Example, as_borrowed, borrowed }
import ./dataset { check_labels, has_labels }
import ./hold_out { Percent }
import ./model { Model, Rows }
import ./prune { LeafCosts }
import ./sheet { BadInput, Sheet, position }

// Where the validation rows come from.
pub type Validation = nothing | held_out(Percent) | file(Sheet)

// A mistake in the validation file, where a plain BadInput from training is in the training file.
pub data BadValidation { message: Text }

// All that training needs to know of the validation rows, wherever they came from.
pub data Validated {
  row_count: Size,
  labels: Set<Text>,
  leaf_costs: LeafCosts,
  rows: ProofOnly<List<read Example>>,
}

pub spec fn Validated.is_for(self, model: Model) -> Bool {
  @row_count == @rows.size and @leaf_costs.are_for(model.root, @rows, model.costs)
}

// Returns the rows to grow on, and those that are held out.
pub fn Validation.divide(self, rows: [Example]) -> (List<read Example>, List<read Example>) {
  from rows

  :held_out(percent) = self else return (borrowed(rows), [])
  (growing, held) = hold_out.divide(rows, percent)
  if held.is_empty() {
    fail BadInput { message: "there are too few rows to hold out {percent}% of them" }
  }

  (growing, held)
}

// Takes the validation rows through a grown tree. `held` has those that `divide` held out.
pub fn Validation.apply_to(self, model: Model, held: List<read Example>) -> Validated? {
  match self {
    :nothing => none
    :held_out(_) => validate_on_examples(model, held)
    :file(labeled) => validate_on_sheet(model, labeled) catch BadInput(bad) {
      fail BadValidation { message: bad.message }
    }
  }
}

fn validate_on_examples(model: Model, rows: List<read Example>) -> Validated {
  claim result.is_for(model) and identical(result.rows, rows)

  Validated {
    row_count: rows.size,
    labels: Set.of(rows.map(row => row.label)),
    leaf_costs: LeafCosts.on(model.root, rows, model.costs),
    rows: proof_only(rows),
  }
}

// A model may have far more columns than its tree asks about, so no row is made into an Example.
fn validate_on_sheet(model: Model, labeled: Sheet) -> Validated {
  claim succeeds == can_validate(model, labeled)
  claim if succeeds {
    result.is_for(model) and identical(result.rows[..], validation_rows(model, labeled))
  }

  spec examples = validation_rows(model, labeled)
  var rows = read_validation(model, labeled), leaf_costs = LeafCosts.new(model.root)
  label_at = position(labeled.names, model.label)
  spec in_full = rows.in_full
  for at, row in labeled.rows {
    invariant identical(rows.in_full, in_full)
      and leaf_costs.are_for(model.root, examples[..at], model.costs)

    rows.select(at)
    leaf_costs.add_row(model.root, rows.cells, row[label_at], model.costs.of(row[label_at]))
  }

  Validated {
    row_count: labeled.rows.size,
    labels: Set.of(labeled.rows.map(row => row[label_at])),
    leaf_costs,
    rows: proof_only(examples),
  }
}

pub spec fn validation_rows(model: Model, validation: Sheet) -> [read Example] {
  as_borrowed(validation.rows.map(row => model.example_of(validation.names, row)))
}

pub spec fn can_validate(model: Model, validation: Sheet) -> Bool {
  validation.rows.size > 0
    and has_labels(validation, model.label, model.missing_words)
    and model.can_read(validation.names, validation.rows)
}

// Reads labeled rows to prune or score on.
pub fn read_validation(model: Model, validation: Sheet) -> Rows {
  claim succeeds == can_validate(model, validation)
  claim if succeeds {
    result.in_full.size == validation.rows.size and every at, cells in result.in_full {
      identical(cells[..], model.cells_of(validation.names, validation.rows[at]))
    }
  }

  check_labels(validation, model.label, model.missing_words)
  if validation.rows.is_empty() { fail BadInput { message: "there are no validation rows" } }
  model.read_cells(validation)
}
