// Random tables that are full of ties and missing values, for tests of the whole of training.
import random
import ./costs { Costs, LabelCost }
import ./grow { Limits }
import ./plain { Row, Value }
import ./rule { Backup }
import ./settings { Settings }
import ./sheet { Sheet }
import ./train
import ./tree { Node }
import ./validation { Validation }

type Small = Int where 0 <= it <= 3
pub data Case { seed: u32, min_leaf: Small, max_depth: Small, max_backups: Small, costs: Pricing }

// Low costs make many ties.
type Pricing = all_one | low | wide

pub fn Case.settings(self) -> Settings {
  limits = Limits {
    min_leaf: @min_leaf + 1,
    max_depth: 2 * @max_depth + 1,
    max_backups: @max_backups,
  }

  costs = Costs.from_list(@given_costs()) else panic("each label is given once")
  Settings { label: "y", missing_words: [], limits, costs }
}

pub fn Case.capped_at(self, max_questions: Size?) -> Settings {
  Settings { ..@settings(), max_questions }
}

// The plain version's tree for the training rows, pruned on those rows alone.
pub fn Case.plain_tree(self) -> plain.Tree {
  rows = @rows().0
  Limits { min_leaf, max_depth, max_backups } = @settings().limits
  plain.prune(plain.grow(rows, plain.Options { min_leaf, max_depth, max_backups }), rows)
}

pub type ValidatedOn = nothing | held_rows | file

pub fn ValidatedOn.validation(self, file: Sheet) -> Validation {
  match self {
    :nothing => :nothing
    :held_rows => :held_out(30)
    :file => :file(file)
  }
}

// These are sorted by label.
pub fn Case.given_costs(self) -> List<LabelCost> {
  if @costs is :all_one { return [] }
  named = Set.of(@rows().0.map(row => (row.label, row.cost))).keys().sorted()
  named.map(((label, cost)) => LabelCost { label, cost })
}

// Returns training rows and validation rows, with the same columns.
pub fn Case.rows(self) -> (List<Row>, List<Row>) {
  var rng = random.new(@seed)
  columns = List.filled_by(1 + rng.below(6), _ => random_column(edit rng))
  labels = ["B", "A", "a", "C", "é"][..2 + rng.below(4)]
  var training = random_rows(edit rng, columns, labels)
  var validation = random_rows(edit rng, columns, labels)

  // Only a label that has a training row can be given a cost.
  for label in labels.filter(label => training.any(row => row.label == label)) {
    cost = match @costs {
      :all_one => 1
      :low => 1 + rng.below(3)
      :wide => [1, 5, 1 + rng.below(1000), 1000][rng.below(4)]
    }

    for edit row in training {
      if row.label == label { row.cost = cost }
    }

    for edit row in validation {
      if row.label == label { row.cost = cost }
    }
  }

  (training, validation)
}

// A column's values fall in four bands, with `band_size` different values in each.
data Bands {
  is_category: Bool,
  band_size: Int,
  first: Int,
  step: Int,
  missing_tenths: Int,
  stray_odds: Int,  // One row in this many gets a random band. Backups need columns with few.
}

// Numbers are whole quarters, which floats hold exactly, so the plain version rounds them alike.
fn random_column(edit rng: random.Rng) -> Bands {
  Bands {
    is_category: rng.below(3) == 0,
    band_size: [1, 1, 3, 50][rng.below(4)],
    first: [0, -2000, -40_250, 1_000_000_500][rng.below(4)],
    step: [1000, -1000, 250, -1750, 33_000][rng.below(5)],
    missing_tenths: [0, 2, 2, 6][rng.below(4)],
    stray_odds: [3, 3, 10, 20][rng.below(4)],
  }
}

fn Bands.draw(self, edit rng: random.Rng, band: Int) -> Value? {
  if rng.below(10) < @missing_tenths { return none }
  rank = band * @band_size + rng.below(@band_size)
  if @is_category { :category("v{rank % 12}") } else { :number(@first + rank * @step) }
}

// Each column and the label often follow one hidden band, so there's something to learn.
fn random_rows(edit rng: random.Rng, columns: [Bands], labels: [Str]) -> List<Row> {
  var rows = List<Row>()
  for _ in 0..10 + rng.below(51) {
    hidden = rng.below(4)
    var values = List<Value?>()
    for column in columns {
      band = if rng.below(column.stray_odds) == 0 { rng.below(4) } else { hidden }
      values.push(column.draw(edit rng, band))
    }

    label = if rng.below(4) == 0 { rng.below(labels.size) } else { hidden % labels.size }
    rows.push(Row { values, label: labels[label] })
  }

  rows
}

// The columns are named by their positions, and the label comes among them.
pub fn csv_of(rows: [Row]) -> Text {
  var text = line_of(List.filled_by(rows[0].values.size, at => "{at}"), "y")
  for row in rows {
    cells = row.values.map(value => value.map(plain.value_text) else "")
    text.add(line_of(cells, row.label))
  }

  text
}

pub fn sheet_of(rows: [Row]) -> Sheet { sheet.parse(csv_of(rows)) }

fn line_of(take cells: List<Text>, label: Str) -> Text {
  cells.insert(cells.size / 2, label)
  "{cells.join(",")}\n"
}

fn backups_in(node: Node) -> List<List<Backup>> {
  fork = node.fork else return []
  [copy fork.rule.backups] + backups_in(fork.yes) + backups_in(fork.no)
}

// Without these, the tests that draw tables would pass and yet say little about backups.
test "the tables give plenty of backups that are sometimes wrong, or share a question" {
  var rng = random.new(5), found = List<List<Backup>>()
  for seed in 0..1000 {
    (min_leaf, max_depth, max_backups) = (rng.below(4), rng.below(4), rng.below(4))
    case = Case { seed: u32(seed), min_leaf, max_depth, max_backups, costs: :low }
    found.append(backups_in(train.train(sheet_of(case.rows().0), case.settings()).model.root))
  }

  expect found.sum(backups => backups.count(each => each.agreed < each.compared)) >= 600
  expect found.count(backups => backups.size >= 2) >= 200
}
