// Picks the question that best separates the labels of some rows.
part proofs/split

import ./columns { Example, have_width }
import ./division { Division, sum_of_squares }
import ./fraction { Fraction, Ratio, is_greater }
import ./question { Question, answer_to, is_allowed }
import ./sweep { Candidate, Classified, MinRows, Scorer, Search }
import ./tally { count_labeled }

// Of the ways to draw two rows, with replacement, those that give different labels. Divided by the
// number of rows, it's their Gini impurity times that number.
spec fn unlike_pairs(rows: [read Example]) -> Int {
  rows.sum(row => rows.size - count_labeled(rows, row.label))
}

// The fall in Gini impurity, times the number of rows that can answer. So a column counts for less
// the more of it is missing.
spec fn gain(question: Question, rows: [read Example]) -> Ratio {
  yes = rows.filter(row => answer_to(question, row.cells) == true)
  no = rows.filter(row => answer_to(question, row.cells) == false)
  before = unlike_pairs(yes + no) * yes.size * no.size
  after = (unlike_pairs(yes) * no.size + unlike_pairs(no) * yes.size) * (yes.size + no.size)
  Ratio { top: before - after, bottom: max(yes.size * no.size * (yes.size + no.size), 1) }
}

pub spec fn is_useful(question: Question, rows: [read Example], min_rows: Int) -> Bool {
  opaque

  is_allowed(question, rows, min_rows) and is_greater(gain(question, rows), Ratio.zero())
}

// No other question gains more, whatever its column, limit or category, and none about an earlier
// column gains as much.
pub spec fn is_best(question: Question, rows: [read Example], min_rows: Int) -> Bool {
  opaque

  claim if result { is_allowed(question, rows, min_rows) }

  is_useful(question, rows, min_rows) and every other: Question {
    if is_allowed(other, rows, min_rows) {
      not is_greater(gain(other, rows), gain(question, rows))
        and (other.column >= question.column or is_greater(gain(question, rows), gain(other, rows)))
    }
  }
}

pub fn best_question(rows: [read Example], column_count: Size, min_rows: MinRows) -> Question? {
  proved require have_width(rows, column_count)
  claim if result is some(question) { is_best(question, rows, min_rows) }
  claim if result is none {
    every other: Question { not is_useful(other, rows, min_rows) }
  }

  (sample, labels) = classify_by_label(rows)
  if labels.size < 2 {
    prove every other: Question { not is_useful(other, rows, min_rows) } by {
      one_label_gains_nothing(sample, labels, other)
    }

    return none
  }

  var best: Candidate? = none
  for column in 0..column_count {
    invariant is_best_before(column, best, rows, min_rows)

    search = Search { sample, column, min_rows, scorer: GiniGain {} }
    offer = search.best()
    proof offer_is_columns_best(search, labels, offer)
    proof better_offer_wins(column, best, offer, rows, min_rows)
    candidate = offer else continue

    // Only a higher score displaces an earlier column.
    if candidate.score.exceeds(best?.score else Fraction.whole(0)) { best = candidate }
  }

  proof no_column_is_left(column_count, best, rows, min_rows)
  best?.question
}

// Also returns the label that each class stands for.
fn classify_by_label(rows: [read Example]) -> (Classified, List<Str>) {
  claim identical(result.0.rows[..], rows) and are_classes_of(result.1, result.0)

  var numbers = Map<Str, Size>(), classes = List<Size>()
  for at, row in rows {
    invariant classes.size == at
    invariant every i, entry in numbers.entry_list() { entry.value == i }
    invariant every i, class in classes { numbers.get(rows[i].label) == class }

    next = numbers.size
    classes.push(numbers.get_or_insert(row.label[..], next))
  }

  (Classified { rows, classes, class_count: numbers.size }, numbers.keys())
}

// Works out the gain from running counts. A group of n rows has n times its impurity equal to
// n - squares / n.
data GiniGain {}

GiniGain is Scorer {
  spec fn exact(self, yes: [Int], no: [Int]) -> Ratio {
    gain_from_squares(
      yes.sum(),
      no.sum(),
      sum_of_squares(yes),
      sum_of_squares(no),
      sum_of_squares(both(yes, no)),
    )
  }

  fn score(self, division: Division) -> Fraction {
    prove identical(division.all.by_class[..], both(division.yes.by_class, division.no.by_class))

    (all, yes, no) = (i128(division.all.size), i128(division.yes.size), i128(division.no.size))
    apart = Fraction(division.yes.squares * no + division.no.squares * yes, yes * no)
    apart.minus(Fraction(division.all.squares, all))
  }
}
