// Rows for the tests of several modules.
import ./columns { Cell, Example, Missing, borrowed, parse_cell }
import ./costs { Cost, Costs, LabelCost }
import ./grow { Limits }
import ./sweep { MinRows }
import ./tree { Node }

// Reads rows such as "1 red ? A", whose last word is the label.
pub fn examples(lines: [Text]) -> List<Example> {
  lines.map(line => {
    words = line.words().list()
    Example { cells: words[..words.size - 1].map(cell), label: words[words.size - 1] }
  })
}

pub fn cell(word: Str) -> Cell {
  parse_cell(word, :number, Missing(["?"])) else :category(word)
}

pub fn costing(given: [(Text, Cost)]) -> Costs {
  Costs.from_list(given.map(((label, cost)) => LabelCost { label, cost }))
    else panic("each label is given once")
}

pub fn grown(
  lines: [Text],
  min_leaf: MinRows = 1,
  max_depth: Size = 9,
  costs: Costs = Costs(),
) -> Node {
  rows = examples(lines)
  grow.grow(borrowed(rows), Limits { min_leaf, max_depth, max_backups: 3 }, costs)
}

// Writes each leaf as its label and its number of rows.
pub fn shape(node: Node) -> Text {
  fork = node.fork else return "{node.tally.label()}{node.tally.size}"
  "({shape(fork.yes)} {shape(fork.no)})"
}
