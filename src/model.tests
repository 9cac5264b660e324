import tasks
import ./predict { predictions_csv }
import ./train { Settings }

// Adds columns that the tree doesn't ask about.
fn widened(model: Model, extra: Size) -> Model {
  unused = List.filled_by(extra, at => Column { name: "unused {at}", kind: :number })
  Model { ..model, columns: model.columns + unused }
}

test "a model with thousands of columns predicts a file of one column in little memory" {
  limits = Limits { min_leaf: 1, max_depth: 1, max_backups: 0 }
  settings = Settings { label: "y", missing_words: [], limits }
  model = widened(train.train(sheet.parse("x,y\n1,A\n2,B\n"), settings), 2000)
  rows = sheet.parse("x\n" + "2\n".repeat(2000))
  predicted = tasks.isolated(
    limits: tasks.Limits { memory: 16 << 20 },
    () => predictions_csv(model, model.read_cells(rows)),
  )

  expect predicted.ends_with("\n2000,B\n")
}
