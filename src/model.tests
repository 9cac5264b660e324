import sim
import tasks
import ./predict { predictions_csv }
import ./settings { Settings }
import ./tables { Case, sheet_of }
import ./train
import ./validation { Validation }

// Adds columns that the tree doesn't ask about.
fn widened(model: Model, extra: Size) -> Model {
  unused = List.filled_by(extra, at => Column { name: "unused {at}", kind: :number })
  Model { ..model, columns: model.columns + unused }
}

test "a model with thousands of columns predicts a file of one column in little memory" {
  limits = Limits { min_leaf: 1, max_depth: 1, max_backups: 0 }
  settings = Settings { label: "y", missing_words: [], limits }
  model = widened(train.train(sheet.parse("x,y\n1,A\n2,B\n"), settings).model, 2000)
  rows = sheet.parse("x\n" + "2\n".repeat(2000))
  predicted = tasks.isolated(
    limits: tasks.Limits { memory: 16 << 20 },
    () => predictions_csv(model, model.read_cells(rows)),
  )

  expect predicted.ends_with("\n2000,B\n")
}

fn bytes_to_use(take model: Model, rows: Sheet, validates: Bool) -> Int {
  validation = Validation.file(rows)
  sim.bytes_allocated(() => {
    if validates {
      train.prune_and_cap(edit model, validation.apply_to(model, []), none)
    } else {
      _ = predictions_csv(model, model.read_cells(rows))
    }
  })
}

test "what a model's unused columns cost doesn't grow with the rows" (case: Case) {
  (rows, others) = case.rows()
  model = train.train(sheet_of(rows), case.settings()).model
  validates = each(false, true)
  costs = [sheet_of(others), sheet_of(others + others)].map(
    file => bytes_to_use(widened(model, 100), file, validates)
      - bytes_to_use(model, file, validates)
  )

  expect costs[0] == costs[1]
}
