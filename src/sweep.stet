// Tries every question about one column. The caller says what class each row is in and how to score
// a question, so the same search finds both main questions and their backups.
import ./columns { Example }
import ./fraction { Fraction }
import ./question { Question, limit_between }

pub type MinRows = Int where it >= 1

// Rows, and the class of each, which is a number below `class_count`.
pub data Classified { rows: List<read Example>, classes: List<Size>, class_count: Size }

// The number of rows of each class, with their total and the sum of their squares.
pub type Counts {
  pub readonly by_class: List<Int>,
  pub readonly size: Int = 0,
  pub readonly squares: Int = 0,
}

fn Counts.change(edit self, class: Size, change: Int) {
  before = @by_class[class]
  after = before + change
  @by_class[class] = after
  @size += change
  @squares += after * after - before * before
}

// How a question divides the rows that can answer it.
pub type Division { pub readonly all: Counts, pub readonly yes: Counts, pub readonly no: Counts }

fn Division.all_no(all: Counts) -> Division {
  Division { all, yes: Counts { by_class: List.filled(all.by_class.size, 0) }, no: all }
}

fn Division.move_to_yes(edit self, class: Size, count: Int) {
  @yes.change(class, count)
  @no.change(class, -count)
}

fn Division.is_allowed(self, min_rows: MinRows) -> Bool {
  @yes.size >= min_rows and @no.size >= min_rows
}

pub data Candidate { question: Question, score: Fraction }

// Returns the question with the highest score above zero, of those that get each answer from at
// least `min_rows` rows. A tie goes to the lowest limit, or to the category that sorts first.
pub fn best_in_column(
  sample: Classified,
  column: Size,
  min_rows: MinRows,
  score: fn(Division) -> Fraction,
) -> Candidate? {
  var all = Counts { by_class: List.filled(sample.class_count, 0) }
  var numbers = List<(F64, Size)>(), categories = Map<Str, List<Size>>()
  for at, row in sample.rows {
    class = sample.classes[at]
    match row.cells[column] {
      :missing => continue
      :number(value) => numbers.push((value, class))
      :category(value) => categories.get_or_insert(value, []).push(class)
    }

    all.change(class, 1)
  }

  if categories.is_empty() {
    best_limit(numbers, Division.all_no(all), column, min_rows, score)
  } else {
    best_category(categories, Division.all_no(all), column, min_rows, score)
  }
}

fn best_limit(
  take numbers: List<(F64, Size)>,
  take division: Division,
  column: Size,
  min_rows: MinRows,
  score: fn(Division) -> Fraction,
) -> Candidate? {
  numbers.sort_by_int(((value, _)) => Int(i128(value.ordered_bits()) + Int.min_value()))
  var best_score = Fraction.whole(0), best_gap: (F64, F64)? = none
  for at in 1..numbers.size {
    (low, class) = numbers[at - 1]
    (high, _) = numbers[at]
    division.move_to_yes(class, 1)
    if not (low < high and division.is_allowed(min_rows)) { continue }

    scored = score(division)
    if scored.exceeds(best_score) { (best_score, best_gap) = (scored, (low, high)) }
  }

  (low, high) = try best_gap
  question = Question { column, test: :at_most(limit_between(low, high)) }
  Candidate { question, score: best_score }
}

fn best_category(
  categories: Map<Str, List<Size>>,
  take division: Division,
  column: Size,
  min_rows: MinRows,
  score: fn(Division) -> Fraction,
) -> Candidate? {
  var best_score = Fraction.whole(0), best_name: Str? = none
  for name in categories.keys().sorted() {
    classes = categories.get(name) else panic("the name is one of the keys")
    for class in classes { division.move_to_yes(class, 1) }
    if division.is_allowed(min_rows) {
      scored = score(division)
      if scored.exceeds(best_score) { (best_score, best_name) = (scored, name) }
    }

    for class in classes { division.move_to_yes(class, -1) }
  }

  Candidate { question: Question { column, test: :equals(try best_name) }, score: best_score }
}
