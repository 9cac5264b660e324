// A question about one cell of a row.
import ./columns { Cell, Example }

pub type Test = at_most(F64) | equals(Text)
pub data Question { column: Size, test: Test }

// What a question means, for claims.
pub spec fn answer_to(question: Question, cells: [Cell]) -> Bool? {
  cell = cells.get(question.column) else return none
  match question.test {
    :at_most(limit) => if cell is :number(value) { value <= limit } else { none }
    :equals(wanted) => if cell is :category(value) { value == wanted } else { none }
  }
}

pub spec fn count_answering(question: Question, rows: [read Example], is_yes: Bool) -> Int {
  rows.count(row => answer_to(question, row.cells) == is_yes)
}

// Each answer comes from at least `min_rows` rows, not counting those that need a backup.
pub spec fn is_allowed(question: Question, rows: [read Example], min_rows: Int) -> Bool {
  count_answering(question, rows, true) >= min_rows
    and count_answering(question, rows, false) >= min_rows
}

// Returns none if the cell is missing.
pub fn Question.answer(self, cells: [Cell]) -> Bool? {
  claim result == answer_to(self, cells)
  claim (result is none) == (cells[@column] is :missing)

  match (@test, cells[@column]) {
    (_, :missing) => none
    (:at_most(limit), :number(value)) => value <= limit
    (:equals(wanted), :category(value)) => value == wanted
    else => panic("a question has the same kind as its column")
  }
}

// Returns a limit that `low` is within and `high` isn't. It's near the middle, where it's fairest
// to new rows, and has few digits, so that it's easy to read.
pub fn limit_between(low: F64, high: F64) -> F64 {
  require low < high
  claim low <= result < high

  middle = low / 2.0 + high / 2.0  // Halving first can't overflow.
  slack = high / 8.0 - low / 8.0
  for rounded in roundings(middle) {
    if (rounded - middle).abs() <= slack and low <= rounded < high { return rounded }
  }

  if low <= middle < high { middle } else { low }
}

// Rounds to more and more decimal places, and then to more and more significant digits, which is
// the only way to shorten a tiny or a huge number.
fn roundings(number: F64) -> List<F64> {
  var found = List<F64>()
  if number.abs() < 1e15 {
    // The sum turns -0 into 0.
    for places in 0..=15 { found.push(number.round_to(places) + 0.0) }
  }

  (digits, exponent) = number.decimal_digits() else panic("cells hold finite numbers")
  for dropped in reverse 1..=16 {
    unit = Int(10).pow(dropped)
    found.push(F64.from_decimal((digits + unit / 2).floor_div(unit), exponent + dropped))
  }

  found
}
