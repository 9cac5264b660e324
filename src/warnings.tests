import ./grow { Limits }

// With "?" and "-999" for missing. Beside a word, -999.0 is a category, and so isn't missing.
table Entry      | text: Str    | is_number: Bool | is_word: Bool | is_amount: Bool {
  whole          | "1"          | true            | false         | false
  decimal        | "-2.5e3"     | true            | false         | false
  respelled_mark | "-999.0"     | true            | false         | false
  slip           | "N/A"        | false           | true          | false
  with_unit      | "12kg"       | false           | true          | false
  empty          | ""           | false           | false         | false
  missing_word   | "?"          | false           | false         | false
  missing_number | "-999"       | false           | false         | false
  with_commas    | "1,234,567"  | false           | true          | true
  dollars        | "-$1,000.50" | false           | true          | true
  euros          | "12 €"       | false           | true          | true
  pounds         | "£999"       | false           | true          | true
  percent        | "7.5%"       | false           | true          | true
  yen            | "¥500"       | false           | true          | false
  in_brackets    | "($20)"      | false           | true          | false
  with_spaces    | "$1 000"     | false           | true          | false
  only_signs     | "$$"         | false           | true          | false
}

// Only x may get a warning, as the other columns are the label or are named by an option.
fn check_warnings(entries: [Entry]) {
  file = Sheet {
    names: ["id", "x", "zone", "y"],
    rows: entries.map(entry => List.filled(4, copy entry.text)),
    lines: List.filled_by(entries.size, at => at + 2),
  }

  settings = Settings {
    label: "y",
    categories: Set.of(["zone"]),
    ignored: Set.of(["id"]),
    missing_words: ["?", "-999"],
    limits: Limits { min_leaf: 1, max_depth: 1, max_backups: 0 },
  }

  found = column_warnings(file, settings)
  if entries.any(entry => entry.is_number)
      and entries.find_where(entry => entry.is_word) is some(at) {
    reason = "because line {at + 2} has \"{entries[at].text}\""
    expect found == ["x is read as categories, {reason} (see --missing and --category)"]
  } else if entries.all(entry => entry.is_amount or not entry.is_word)
      and entries.find_where(entry => entry.is_amount) is some(at) {
    reason = "but line {at + 2} has \"{entries[at].text}\""
    expect found == ["x looks like numbers, {reason}, so it holds categories (see --category)"]
  } else {
    expect found.is_empty()
  }
}

test "a column gets a warning just if it mixes numbers and words or is all amounts" (
  entries: List<Entry>,
) {
  check_warnings(entries)
}

// A long list is seldom all amounts.
test "every column of three values gets the right warning" {
  for first in Entry.all {
    for second in Entry.all {
      for third in Entry.all { check_warnings([first, second, third]) }
    }
  }
}
