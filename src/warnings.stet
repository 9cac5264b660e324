// Points out input that training accepts, but that probably isn't what the user meant.
import ./columns { is_missing, is_number, looks_like }
import ./model { Model }
import ./settings { Settings }
import ./sheet { Sheet }

// One slip, such as "n/a" or "12kg", turns a column of numbers into categories. This returns a
// warning for each column that has both a number and a word, so that the user can find the slip,
// and for each that has only amounts, such as "$52,000".
pub fn column_warnings(training: Sheet, settings: Settings) -> List<Text> {
  missing_words = settings.missing_words
  var found = List<Text>()
  for at, name in training.names {
    if is_named(name, settings) { continue }
    first =
      training.rows.find_where(row => looks_like(row[at], missing_words) == :category) else continue
    slip = "line {training.lines[first]} has \"{training.rows[first][at]}\""
    if training.rows.any(row => looks_like(row[at], missing_words) == :number) {
      found.push("{name} is read as categories, because {slip} (see --missing and --category)")
    } else if training.rows.all(row => is_missing(row[at], missing_words) or is_amount(row[at])) {
      found.push("{name} looks like numbers, but {slip}, so it holds categories (see --category)")
    }
  }

  found
}

// The user has already said what such a column is for.
fn is_named(column: Str, settings: Settings) -> Bool {
  column == settings.label or settings.ignored.has(column) or settings.categories.has(column)
}

// Returns true if a cell would be a number without its commas and signs.
fn is_amount(text: Str) -> Bool {
  var bare = ""
  for char in text.chars {
    if char is not ',' | '$' | '€' | '£' | '%' { bare.push_char(char) }
  }

  is_number(bare.trim())
}

const max_labels_named = 10

// Pruning gains nothing by a label that its rows lack, so it may cut every question that finds one.
// `validated` has the labels of those rows.
pub fn label_warnings(model: Model, validated: Set<Text>) -> List<Text> {
  if model.pruning is none { return [] }
  grown = model.root.tally.counts.map(each => each.label)
  lacking = grown.filter(label => not validated.has(label)).sorted()
  var found = lacking.first_items(max_labels_named)
    .map(label => "no validation row has the label \"{label}\"")
  if lacking.size > max_labels_named {
    more = (lacking.size - max_labels_named).with_noun("more label has", "more labels have")
    found.push("{more} no validation row")
  }

  found
}
