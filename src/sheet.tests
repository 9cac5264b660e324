test "cells are unquoted and trimmed, and each row knows its line" {
  sheet = parse("\u{feff}\"a\", b \r\n\r\n 1 ,\"x,\ny\"\r\n2,\r\n")
  expect sheet == Sheet { names: ["a", "b"], rows: [["1", "x,\ny"], ["2", ""]], lines: [3, 5] }
}

test "a blank line is a row only in a file with one column" {
  expect parse("\na\n1\n\n2\n").rows == [["1"], [""], ["2"]]
  expect parse("a,b\n1,2\n\n,\n").rows == [["1", "2"], ["", ""]]
}

test "a malformed file is refused with its line" {
  expect parse("") fails BadInput { message: "there's no header row" }
  expect parse("a,,b") fails BadInput { message: "line 1: column 2 has no name" }
  expect parse("a,b, a") fails BadInput { message: "line 1: two columns are named \"a\"" }
  expect parse("a,b\n1,2\n3") fails BadInput { message: "line 3: expected 2 cells, but found 1" }
  expect parse("a,b\n1,\"2") fails BadInput { message: "line 2: a quote isn't closed" }
}

test "any text is read into full rows, or refused" (text: Text) {
  sheet = parse(text) catch BadInput(_) { return }
  expect sheet.rows.all(row => row.size == sheet.names.size)
  expect sheet.lines.size == sheet.rows.size
}
