// Tries every question about one column. The caller says what class each row is in and how to score
// a question, so the same search finds both main questions and their backups.
import ./columns { Example, Number }
import ./fraction { Fraction }
import ./question { Question, count_answering, is_allowed, limit_between }

pub type MinRows = Int where it >= 1

// Rows, and the class of each, which is a number below `class_count`.
pub data Classified { rows: List<read Example>, classes: List<Size>, class_count: Size }

// The number of rows of each class, with their total and the sum of their squares.
pub type Counts {
  pub readonly by_class: List<Int>,
  pub readonly size: Int = 0,
  pub readonly squares: Int = 0,
}

fn Counts.change(edit self, class: Size, change: Int) {
  before = @by_class[class]
  after = before + change
  @by_class[class] = after
  @size += change
  @squares += after * after - before * before
}

// How a question divides the rows that can answer it.
pub type Division { pub readonly all: Counts, pub readonly yes: Counts, pub readonly no: Counts }

fn Division.all_no(all: Counts) -> Division {
  Division { all, yes: Counts { by_class: List.filled(all.by_class.size, 0) }, no: all }
}

fn Division.move_to_yes(edit self, class: Size, count: Int) {
  @yes.change(class, count)
  @no.change(class, -count)
}

// A count of -1 moves them back.
fn Division.move_all_to_yes(edit self, classes: [Size], count: Int) {
  claim @yes.size == old @yes.size + count * classes.size
  claim @no.size == old @no.size - count * classes.size

  for at, class in classes {
    invariant @yes.size == old @yes.size + count * at and @no.size == old @no.size - count * at

    @move_to_yes(class, count)
  }
}

fn Division.is_allowed(self, min_rows: MinRows) -> Bool {
  @yes.size >= min_rows and @no.size >= min_rows
}

pub data Candidate { question: Question, score: Fraction }

// Returns the question with the highest score above zero, of those that get each answer from at
// least `min_rows` rows. A tie goes to the lowest limit, or to the category that sorts first.
pub fn best_in_column(
  sample: Classified,
  column: Size,
  min_rows: MinRows,
  score: fn(Division) -> Fraction,
) -> Candidate? {
  claim if result is some(best) {
    best.question.column == column and is_allowed(best.question, sample.rows, min_rows)
  }

  var all = Counts { by_class: List.filled(sample.class_count, 0) }
  var numbers = List<(Number, Size)>(), categories = Map<Str, List<Size>>()
  for at, row in sample.rows {
    invariant if categories.is_empty() { all.size == numbers.size }
    invariant every limit: F64, is_yes: Bool {
      count_numbers(numbers, limit, is_yes)
        == count_answering(Question { column, test: :at_most(limit) }, sample.rows[..at], is_yes)
    }

    invariant every name: Text {
      (categories.get(name)?.size else 0)
        == count_answering(Question { column, test: :equals(name) }, sample.rows[..at], true)
    }

    invariant every name: Text {
      all.size - numbers.size - (categories.get(name)?.size else 0)
        == count_answering(Question { column, test: :equals(name) }, sample.rows[..at], false)
    }

    class = sample.classes[at]
    match row.cells[column] {
      :missing => continue
      :number(value) => numbers.push((value, class))
      :category(value) => categories.get_or_insert(value, []).push(class)
    }

    all.change(class, 1)
  }

  if categories.is_empty() {
    best_limit(numbers, Division.all_no(all), column, min_rows, score)
  } else if numbers.is_empty() {
    best_category(categories, Division.all_no(all), column, min_rows, score)
  } else {
    panic("a column holds numbers or categories, but not both")
  }
}

spec fn count_numbers(numbers: [(Number, Size)], limit: F64, is_yes: Bool) -> Int {
  numbers.count(each => (each.0 <= limit) == is_yes)
}

spec fn is_rising(numbers: [(Number, Size)]) -> Bool {
  every j in 0..numbers.size {
    every i in 0..j { numbers[i].0 <= numbers[j].0 }
  }
}

fn sort_numbers(edit numbers: List<(Number, Size)>) {
  claim is_permutation(numbers, old numbers) and is_rising(numbers)

  numbers.sort_by_int(((value, _)) => Int(i128(value.ordered_bits()) + Int.min_value()))
}

// A limit between two neighbors says yes to the numbers before it, and no to the rest.
proof fn limit_cuts_at(numbers: [(Number, Size)], at: Int, limit: F64) {
  require is_rising(numbers), 0 < at < numbers.size, numbers[at - 1].0 <= limit < numbers[at].0
  claim count_numbers(numbers, limit, true) == at
    and count_numbers(numbers, limit, false) == numbers.size - at

  prove every i, each in numbers { (each.0 <= limit) == (i < at) }
  prove count_numbers(numbers[..at], limit, true) == at
    and count_numbers(numbers[..at], limit, false) == 0
  prove count_numbers(numbers[at..], limit, true) == 0
    and count_numbers(numbers[at..], limit, false) == numbers.size - at
}

fn best_limit(
  take numbers: List<(Number, Size)>,
  take division: Division,
  column: Size,
  min_rows: MinRows,
  score: fn(Division) -> Fraction,
) -> Candidate? {
  proved require division.yes.size == 0 and division.no.size == numbers.size
  claim if result is some(best) {
    best.question.column == column
      and best.question.test is :at_most(limit)
      and count_numbers(old numbers, limit, true) >= min_rows
      and count_numbers(old numbers, limit, false) >= min_rows
  }

  sort_numbers(edit numbers)
  var best_score = Fraction.whole(0), best_cut: Size? = none
  for at in 1..numbers.size {
    invariant division.yes.size == at - 1 and division.no.size == numbers.size - (at - 1)
    invariant if best_cut is some(cut) { min_rows <= cut <= numbers.size - min_rows }

    (low, class) = numbers[at - 1]
    (high, _) = numbers[at]
    division.move_to_yes(class, 1)
    if not (low < high and division.is_allowed(min_rows)) { continue }

    scored = score(division)
    if scored.exceeds(best_score) { (best_score, best_cut) = (scored, at) }
  }

  cut = try best_cut
  limit = limit_between(numbers[cut - 1].0, numbers[cut].0)
  proof limit_cuts_at(numbers, cut, limit)
  Candidate { question: Question { column, test: :at_most(limit) }, score: best_score }
}

fn best_category(
  categories: Map<Str, List<Size>>,
  take division: Division,
  column: Size,
  min_rows: MinRows,
  score: fn(Division) -> Fraction,
) -> Candidate? {
  proved require division.yes.size == 0
  claim if result is some(best) {
    best.question.column == column
      and best.question.test is :equals(name)
      and min_rows <= (categories.get(name)?.size else 0) <= (old division).no.size - min_rows
  }

  var best_score = Fraction.whole(0), best_name: Str? = none
  for name in categories.keys().sorted() {
    invariant division.yes.size == 0 and division.no.size == (old division).no.size
    invariant if best_name is some(best) {
      min_rows <= (categories.get(best)?.size else 0) <= division.no.size - min_rows
    }

    classes = categories.get(name) else panic("the name is one of the keys")
    division.move_all_to_yes(classes, 1)
    if division.is_allowed(min_rows) {
      scored = score(division)
      if scored.exceeds(best_score) { (best_score, best_name) = (scored, name) }
    }

    division.move_all_to_yes(classes, -1)
  }

  Candidate { question: Question { column, test: :equals(try best_name) }, score: best_score }
}
