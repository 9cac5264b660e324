// What the user asked of training.
import ./costs { Costs }
import ./grow { Limits }
import ./sheet { positions, texts_under }

pub data Settings {
  label: Text,
  categories: Set<Text> = Set(),  // Columns that are categories even if they look like numbers.
  ignored: Set<Text> = Set(),
  missing_words: List<Text>,
  limits: Limits,
  costs: Costs = Costs(),
  max_questions: Size? = none,
}

// The settings that say how to read a row, once its ignored columns have been taken out.
pub data Reading { label: Text, categories: Set<Text>, missing_words: List<Text> }

pub fn Settings.reading(self) -> Reading {
  // The claims about a dataset's cells go by this, so it has to be what the user asked for.
  claim result.label == @label
    and result.categories == @categories
    and result.missing_words == @missing_words

  Reading { label: @label, categories: @categories, missing_words: @missing_words }
}

// The label is never asked about, so --ignore doesn't take it out.
pub fn Settings.kept_names(self, names: [Text]) -> List<Text> {
  names.filter(name => name == @label or not @ignored.has(name))
}

pub fn Settings.kept_rows(self, names: [Text], take rows: List<List<Text>>) -> List<List<Text>> {
  claim if @ignored.is_empty() {
    identical(result, old rows)
  } else {
    identical(result, (old rows).map(row => texts_under(@kept_names(names), names, row)))
  }

  if @ignored.is_empty() { return rows }
  found_at = positions(names, @kept_names(names)) catch _ { panic("these are among the names") }
  for edit row in rows { row = found_at.map(at => row[at]) }
  rows
}

pub spec fn Settings.fits(self, names: [Text]) -> Bool {
  names.has(@label) and every name in @categories.keys() + @ignored.keys() { names.has(name) }
}
