// Reads CSV text into named columns of trimmed cells. It doesn't know what the cells mean.
import csv

pub data Sheet {
  names: List<Text>,
  rows: List<List<Text>>,  // Each has a cell for every name.
  lines: List<Size>,       // The line on which each row starts, for messages.
}

// Something in an input file that the user has to mend.
pub data BadInput { message: Text }

pub fn bad_line(line: Int, message: Str) -> BadInput {
  BadInput { message: "line {line}: {message}" }
}

pub fn parse(text: Str) -> Sheet {
  // Blank lines are kept, since in a file with one column they're rows with a missing value.
  var reader = csv.reader_with_blank_lines(text.trim_prefix("\u{feff}"), ',')
  var sheet = Sheet { names: [], rows: [], lines: [] }
  while next_row(edit reader) is some(row) {
    if row == [""] and sheet.names.size != 1 { continue }
    if sheet.names.is_empty() {
      check_names(row, reader.line)
      sheet.names = row
    } else if row.size == sheet.names.size {
      sheet.rows.push(row)
      sheet.lines.push(reader.line)
    } else {
      expected = sheet.names.size.with_noun("cell", "cells")
      fail bad_line(reader.line, "expected {expected}, but found {row.size}")
    }
  }

  if sheet.names.is_empty() { fail BadInput { message: "there's no header row" } }
  sheet
}

fn next_row(edit reader: csv.Reader) -> List<Text>? {
  has_row = reader.next() catch e { fail bad_line(e.line, "{e.kind.message()}") }
  if has_row { reader.row.map(cell => copy cell.trim()) } else { none }
}

fn check_names(names: [Text], line: Int) {
  var seen = Set<Text>()
  for at, name in names {
    if name.is_empty() { fail bad_line(line, "column {at + 1} has no name") }
    if seen.has(name) { fail bad_line(line, "two columns are named \"{name}\"") }
    seen.add(name)
  }
}

// What a row has under this name, for claims.
pub spec fn text_under(name: Str, names: [Text], row: [Text]) -> Text {
  claim result.size <= Size.max_items()

  at = names.find_where(each => each == name) else return ""
  text = row.get(at) else return ""
  if text.size <= Size.max_items() { text } else { "" }  // No real text is longer.
}

pub spec fn texts_under(wanted: List<Text>, names: [Text], row: [Text]) -> List<Text> {
  wanted.map(name => text_under(name, names, row))
}

pub fn position(names: [Text], name: Str) -> Size {
  claim fails == not names.has(name)
  claim if succeeds { names.find_where(each => each == name) == result }

  names.find_where(each => each == name) else fail no_such_column(name)
}

// Finds many names without searching for each, since a file may have a great many columns.
pub fn positions(names: [Text], wanted: [Text]) -> List<Size> {
  claim succeeds == every name in wanted { names.has(name) }
  claim if succeeds {
    result.size == wanted.size
      and every at, name in wanted { names.find_where(each => each == name) == result[at] }
  }

  var by_name = Map<Str, Size>()
  for at, name in names {
    invariant every key: Str {
      by_name.get(key) == names[..at].find_where(each => each == key)
    }

    if not by_name.has(name) { by_name[name] = at }
  }

  wanted.map(name => by_name.get(name) else fail no_such_column(name))
}

// Refuses the first wanted name that no column has.
pub fn check_columns(names: [Text], wanted: [Text]) {
  claim succeeds == every name in wanted { names.has(name) }

  present = Set.of(names.map(name => name[..]))
  for name in wanted {
    if not present.has(name) { fail no_such_column(name) }
  }
}

fn no_such_column(name: Str) -> BadInput {
  BadInput { message: "there's no column named \"{name}\"" }
}
