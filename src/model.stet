// A trained tree, with all that's needed to describe it and to read new rows for it.
import ./columns { Cell, Column, Example, cell_for, parse_cell }
import ./grow { Limits }
import ./sheet { Sheet, bad_line, position, text_under }
import ./tree { Node }

pub data Model {
  label: Text,            // The name of the column that's predicted.
  columns: List<Column>,  // A question's `column` is a position in this list.
  missing_words: List<Text>,
  limits: Limits,
  root: Node,
  pruning: Pruning? = none,
}

// What pruning on validation rows did.
pub data Pruning { rows: Size, questions_before: Size, mistakes_before: Size, mistakes_after: Size }

// Is none if the tree needs a number there, and the row has a word.
spec fn Model.cell_at(self, at: Int, names: [Text], row: [Text]) -> Cell? {
  column = try @columns.get(at)
  if not @root.asks_about(at) { return :missing }
  cell_for(text_under(column.name, names, row), column.kind, @missing_words)
}

pub spec fn Model.cells_of(self, names: [Text], row: [Text]) -> [Cell] {
  claim result.size == @columns.size

  range_list(0, @columns.size).map(at => @cell_at(at, names, row) else :missing)
}

pub spec fn Model.example_of(self, names: [Text], row: [Text]) -> Example {
  Example { cells: @cells_of(names, row), label: text_under(@label, names, row) }
}

spec fn Model.can_read_row(self, names: [Text], row: [Text]) -> Bool {
  every at in 0..@columns.size { @cell_at(at, names, row) is not none }
}

pub spec fn Model.can_read(self, names: [Text], rows: [List<Text>]) -> Bool {
  (every at, column in @columns { names.has(column.name) or not @root.asks_about(at) })
    and every row in rows { @can_read_row(names, row) }
}

// Returns each row's cells, in the order of the model's columns. The sheet needs only the columns
// that the tree asks about, in any order, and the others come back as missing.
pub fn Model.read_cells(self, rows: Sheet) -> List<List<Cell>> {
  claim succeeds == @can_read(rows.names, rows.rows)
  claim if succeeds {
    result.size == rows.rows.size
      and every at, cells in result { identical(cells[..], @cells_of(rows.names, rows.rows[at])) }
  }

  positions = @find_columns(rows.names)
  var all = List<List<Cell>>()
  for at, row in rows.rows {
    invariant all.size == at
    invariant every done, cells in all {
      @can_read_row(rows.names, rows.rows[done])
        and identical(cells[..], @cells_of(rows.names, rows.rows[done]))
    }

    all.push(@read_row(row, rows.lines[at], positions, proof_only(rows.names)))
  }

  all
}

spec fn Model.has_columns_at(self, positions: [Size?], names: [Text]) -> Bool {
  positions.size == @columns.size and every at, found in positions {
    if @root.asks_about(at) {
      found is not none and found == names.find_where(name => name == @columns[at].name)
    } else {
      found is none
    }
  }
}

// Returns where each column is among the names, or none for one that the tree doesn't ask about.
fn Model.find_columns(self, names: [Text]) -> List<Size?> {
  claim succeeds == @can_read(names, [])
  claim if succeeds { @has_columns_at(result, names) }

  var is_asked = List.filled(@columns.size, false)
  @root.mark_columns(edit is_asked)
  var positions = List<Size?>()
  for at, column in @columns {
    positions.push(if is_asked[at] { position(names, column.name) } else { none })
  }

  positions
}

fn Model.read_row(
  self,
  row: [Text],
  line: Size,
  positions: [Size?],
  names: ProofOnly<List<Text>>,
) -> List<Cell> {
  proved require @has_columns_at(positions, names)
  claim succeeds == @can_read_row(names, row)
  claim if succeeds { identical(result[..], @cells_of(names, row)) }

  List.filled_by(@columns.size, at => {
    text = row[positions[at] else return Cell.missing]
    parse_cell(text, @columns[at].kind, @missing_words)
      else fail bad_line(line, "{@columns[at].name} is \"{text}\", not a number")
  })
}
