// A trained tree, with all that's needed to describe it and to read new rows for it.
import ./columns { Cell, Column, Example, Missing, cell_for, parse_cell }
import ./costs { Costs }
import ./grow { Limits }
import ./sheet { Sheet, bad_line, positions, text_under }
import ./tree { Node }

pub data Model {
  label: Text,            // The name of the column that's predicted.
  columns: List<Column>,  // A question's `column` is a position in this list.
  missing_words: List<Text>,
  limits: Limits,
  costs: Costs = Costs(),
  root: Node,
  pruning: Pruning? = none,
  cap: Cap? = none,  // A cap that cut nothing leaves no trace.
}

// What pruning on validation rows did.
pub data Pruning {
  rows: Size,
  questions_before: Size,
  cost_before: Size,
  cost_after: Size,
  form: PruningForm,
}

// Training gives the current form, which leaves out what a cap cut. The earlier one is in models
// from before caps were saved. It counts a cap's cuts as pruning, so its cost may rise.
pub type PruningForm = current | earlier

// What a cap did to the pruned tree. It has a cost just if there were validation rows.
pub data Cap { max_questions: Size, questions_before: Size, cost_after: Size? }

// The number of questions that pruning left, before any cap.
pub fn Model.pruned_questions(self) -> Size { @cap?.questions_before else @root.question_count() }

// Is none if the tree needs a number there, and the row has a word.
spec fn Model.cell_at(self, at: Int, names: [Text], row: [Text]) -> Cell? {
  column = try @columns.get(at)
  if not @root.asks_about(at) { return :missing }
  cell_for(text_under(column.name, names, row), column.kind, @missing_words)
}

pub spec fn Model.cells_of(self, names: [Text], row: [Text]) -> [Cell] {
  claim result.size == @columns.size

  range_list(0, @columns.size).map(at => @cell_at(at, names, row) else :missing)
}

pub spec fn Model.example_of(self, names: [Text], row: [Text]) -> Example {
  Example { cells: @cells_of(names, row), label: text_under(@label, names, row) }
}

spec fn Model.can_read_row(self, names: [Text], row: [Text]) -> Bool {
  every at in 0..@columns.size { @cell_at(at, names, row) is not none }
}

pub spec fn Model.can_read(self, names: [Text], rows: [List<Text>]) -> Bool {
  (every at, column in @columns { names.has(column.name) or not @root.asks_about(at) })
    and every row in rows { @can_read_row(names, row) }
}

// A column that the tree asks about, and its position in a sheet.
data Place { column: Size, position: Size }

// Rows to take through a tree. It may ask about few of its model's columns, so only those are kept.
pub type Rows {
  places: List<Place>,
  kept: List<List<Cell>>,  // Each row has a cell for each place.
  // The selected row, in the order of the model's columns. Those that aren't kept are missing.
  pub readonly cells: List<Cell>,
  pub readonly in_full: ProofOnly<List<List<Cell>>>,  // Every row in that form, for claims.
}
  claim @kept.size == @in_full.size and every at, row in @in_full {
    is_kept_from(row, @kept[at], @places) and is_same_elsewhere(row, @cells, @places)
  }

spec fn is_kept_from(row: [Cell], kept: [Cell], places: [Place]) -> Bool {
  kept.size == places.size and every at, place in places {
    place.column < row.size and identical(kept[at], row[place.column])
  }
}

spec fn is_same_elsewhere(row: [Cell], other: [Cell], places: [Place]) -> Bool {
  row.size == other.size and every column, cell in row {
    identical(cell, other[column]) or any place in places { place.column == column }
  }
}

pub fn Rows.count(self) -> Size {
  claim result == @in_full.size

  @kept.size
}

pub fn Rows.select(edit self, row: Size) {
  require row < @count()
  claim identical(@in_full, old @in_full)
  claim identical(@cells, @in_full[row])

  for at, place in @places { @cells[place.column] = @kept[row][at] }
}

// The sheet needs only the columns that the tree asks about, in any order.
pub fn Model.read_cells(self, rows: Sheet) -> Rows {
  claim succeeds == @can_read(rows.names, rows.rows)
  claim if succeeds {
    result.in_full.size == rows.rows.size and every at, cells in result.in_full {
      identical(cells[..], @cells_of(rows.names, rows.rows[at]))
    }
  }

  places = @find_columns(rows.names)
  missing = Missing(@missing_words)
  var kept = List<List<Cell>>()
  for at, row in rows.rows {
    invariant kept.size == at
    invariant every done, cells in kept {
      @can_read_row(rows.names, rows.rows[done])
        and is_kept_from(@cells_of(rows.names, rows.rows[done]), cells, places)
    }

    kept.push(@read_row(row, rows.lines[at], places, missing, proof_only(rows.names)))
  }

  Rows {
    places,
    kept,
    cells: List.filled(@columns.size, Cell.missing),
    in_full: proof_only(rows.rows.map(row => @example_of(rows.names, row).cells)),
  }
}

// The places are those of the columns that the tree asks about.
spec fn Model.has_columns_at(self, places: [Place], names: [Text]) -> Bool {
  (every place in places {
    place.column < @columns.size
      and @root.asks_about(place.column)
      and names.find_where(name => name == @columns[place.column].name) == place.position
  })
    and every column in 0..@columns.size {
      not @root.asks_about(column) or any place in places { place.column == column }
    }
}

fn Model.find_columns(self, names: [Text]) -> List<Place> {
  claim succeeds == @can_read(names, [])
  claim if succeeds { @has_columns_at(result, names) }

  var is_asked = List.filled(@columns.size, false)
  @root.mark_columns(edit is_asked)
  asked = List.filled_by(@columns.size, at => at).filter(at => is_asked[at])
  found_at = positions(names, asked.map(at => @columns[at].name))
  List.filled_by(asked.size, at => Place { column: asked[at], position: found_at[at] })
}

fn Model.read_row(
  self,
  row: [Text],
  line: Size,
  places: [Place],
  missing: Missing,
  names: ProofOnly<List<Text>>,
) -> List<Cell> {
  proved require @has_columns_at(places, names), identical(missing.words, @missing_words)
  claim succeeds == @can_read_row(names, row)
  claim if succeeds { is_kept_from(@cells_of(names, row), result, places) }

  places.map(place => {
    text = row[place.position]
    column = @columns[place.column]
    parse_cell(text, column.kind, missing)
      else fail bad_line(line, "{column.name} is \"{text}\", not a number")
  })
}
