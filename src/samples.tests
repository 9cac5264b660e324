// Rows for the tests of several modules.
import ./columns { Cell, Example, parse_cell }

// Reads rows such as "1 red ? A", whose last word is the label.
pub fn examples(lines: [Text]) -> List<Example> {
  lines.map(line => {
    words = line.words().list()
    Example { cells: words[..words.size - 1].map(cell), label: words[words.size - 1] }
  })
}

pub fn cell(word: Str) -> Cell { parse_cell(word, :number, ["?"]) else :category(word) }

pub fn borrowed(rows: [Example]) -> List<read Example> {
  var all = List<read Example>()
  for row in rows { all.push(row) }
  all
}
