// A trained tree, with all that's needed to describe it and to read new rows for it.
import ./columns { Cell, Column, parse_cell }
import ./grow { Limits }
import ./sheet { Sheet, bad_line, position }
import ./tree { Node }

pub data Model {
  label: Text,            // The name of the column that's predicted.
  columns: List<Column>,  // A question's `column` is a position in this list.
  missing_words: List<Text>,
  limits: Limits,
  root: Node,
  pruning: Pruning? = none,
}

// What pruning on validation rows did.
pub data Pruning { rows: Size, questions_before: Size, mistakes_before: Size, mistakes_after: Size }

// Returns each row's cells, in the order of the model's columns. The sheet needs only the columns
// that the tree asks about, in any order, and the others come back as missing.
pub fn Model.read_cells(self, rows: Sheet) -> List<List<Cell>> {
  var is_asked = List.filled(@columns.size, false)
  @root.mark_columns(edit is_asked)
  var positions = List<Size?>()
  for at, column in @columns {
    positions.push(if is_asked[at] { position(rows.names, column.name) } else { none })
  }

  var all = List<List<Cell>>()
  for row_at, row in rows.rows {
    all.push(List.filled_by(@columns.size, at => {
      text = row[positions[at] else return Cell.missing]
      parse_cell(text, @columns[at].kind, @missing_words)
        else fail bad_line(rows.lines[row_at], "{@columns[at].name} is \"{text}\", not a number")
    }))
  }

  all
}
