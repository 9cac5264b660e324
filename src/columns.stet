// Decides which columns hold numbers and which hold categories, and gives cells their values.

pub type Kind = number | category
pub data Column { name: Text, kind: Kind }
pub type Number = F64 where not it.is_nan()
pub type Cell = missing | number(Number) | category(Text)

// A row whose label is known. It has a cell for each column that questions may ask about.
pub data Example { cells: List<Cell>, label: Text }

pub spec fn have_width(rows: [read Example], width: Int) -> Bool {
  every row in rows { row.cells.size == width }
}

pub spec fn as_borrowed(rows: [Example]) -> [read Example] { rows.map(row => row) }

// Growing passes around lists of these, so that no row is copied.
pub fn borrowed(rows: [Example]) -> List<read Example> {
  claim identical(result[..], as_borrowed(rows))

  var all = List<read Example>()
  for row in rows { all.push(row) }
  all
}

pub const default_missing_words: List<Text> = ["?", "NA"]

pub spec fn means_missing(text: Str, missing_words: [Text]) -> Bool {
  text.size == 0 or any word in missing_words { word == text }
}

// This goes by spelling alone. In a column of numbers, `parse_cell` also matches by value.
pub fn is_missing(text: Str, missing_words: [Text]) -> Bool {
  claim result == means_missing(text, missing_words)

  text.is_empty() or missing_words.any(word => word == text)
}

pub fn is_number(text: Str) -> Bool { text.to_float() is not none }

// The kind of column that this cell would make by itself, or none if it's missing. That goes by
// spelling, since the column's kind isn't known yet.
pub fn looks_like(text: Str, missing_words: [Text]) -> Kind? {
  if is_missing(text, missing_words) { return none }
  if is_number(text) { :number } else { :category }
}

// A column holds numbers if every value that isn't missing is one.
pub fn infer_kind(rows: [List<Text>], position: Size, missing_words: [Text]) -> Kind {
  has_word = rows.any(row => looks_like(row[position], missing_words) == :category)
  if has_word { :category } else { :number }
}

// What a cell's text stands for, for claims.
pub spec fn cell_for(text: Str, kind: Kind, missing_words: [Text]) -> Cell? {
  require text.size <= Size.max_items()

  if means_missing(text, missing_words) { return :missing }
  if kind is :category { return :category(text) }
  value = try text.to_float()
  if any word in missing_words { word.to_float() == value } { return :missing }
  :number(try Number.of(value + 0.0))
}

// The missing words, and the values of those that are numbers, so that no cell parses them again.
pub type Missing { pub readonly words: List<Text>, numbers: List<F64> }
  claim identical(@numbers, @words.filter_map(word => word.to_float()))

pub fn Missing.new(words: [Text]) -> Missing {
  claim identical(result.words[..], words)

  Missing { words, numbers: words.filter_map(word => word.to_float()) }
}

// Returns none if the column holds numbers and the text isn't one.
pub fn parse_cell(text: Str, kind: Kind, missing: Missing) -> Cell? {
  claim identical(result, cell_for(text, kind, missing.words))

  if is_missing(text, missing.words) { return :missing }
  match kind {
    :number => {
      value = try text.to_float()

      // An export may write -999 as -999.0.
      if missing.numbers.any(number => number == value) { return :missing }
      :number(value + 0.0)  // The sum turns -0 into 0, so they sort alike.
    }
    :category => :category(text)
  }
}
