// Reads the labeled rows that a model is pruned or scored on.
import ./columns { Example, as_borrowed }
import ./dataset { check_labels, has_labels }
import ./model { Model, Rows }
import ./sheet { BadInput, Sheet }

pub spec fn validation_rows(model: Model, validation: Sheet) -> [read Example] {
  as_borrowed(validation.rows.map(row => model.example_of(validation.names, row)))
}

pub spec fn can_validate(model: Model, validation: Sheet) -> Bool {
  validation.rows.size > 0
    and has_labels(validation, model.label, model.missing_words)
    and model.can_read(validation.names, validation.rows)
}

// Reads labeled rows to prune or score on.
pub fn read_validation(model: Model, validation: Sheet) -> Rows {
  claim succeeds == can_validate(model, validation)
  claim if succeeds {
    result.in_full.size == validation.rows.size and every at, cells in result.in_full {
      identical(cells[..], model.cells_of(validation.names, validation.rows[at]))
    }
  }

  check_labels(validation, model.label, model.missing_words)
  if validation.rows.is_empty() { fail BadInput { message: "there are no validation rows" } }
  model.read_cells(validation)
}
