// Picks the question that best separates the labels of some rows.
import ./columns { Example }
import ./division { Division, sum_of_squares }
import ./fraction { Fraction, Ratio, is_greater }
import ./question { Question, is_allowed }
import ./sweep { Candidate, Classified, MinRows, Scorer, Search }

// Returns none if no question that leaves `min_rows` rows on each side separates the labels at all.
pub fn best_question(rows: [read Example], column_count: Size, min_rows: MinRows) -> Question? {
  claim if result is some(question) { is_allowed(question, rows, min_rows) }

  sample = classify_by_label(rows)
  if sample.class_count < 2 { return none }

  var candidates = List<Candidate>()
  for column in 0..column_count {
    invariant every each in candidates { is_allowed(each.question, rows, min_rows) }

    if (Search { sample, column, min_rows, scorer: GiniGain {} }).best() is some(candidate) {
      candidates.push(candidate)
    }
  }

  candidates[try first_best(candidates)].question
}

fn classify_by_label(rows: [read Example]) -> Classified {
  var numbers = Map<Str, Size>(), classes = List<Size>()
  for row in rows {
    next = numbers.size
    classes.push(numbers.get_or_insert(row.label[..], next))
  }

  Classified { rows, classes, class_count: numbers.size }
}

// The fall in Gini impurity, times the number of rows that can answer. So a column counts for less
// the more of it is missing. A group of n rows has n times its impurity equal to n - squares / n.
data GiniGain {}

GiniGain is Scorer {
  spec fn exact(self, yes: [Int], no: [Int]) -> Ratio {
    gini_gain(
      yes.sum(),
      no.sum(),
      sum_of_squares(yes),
      sum_of_squares(no),
      sum_of_squares(both(yes, no)),
    )
  }

  fn score(self, division: Division) -> Fraction {
    prove identical(division.all.by_class[..], both(division.yes.by_class, division.no.by_class))

    (all, yes, no) = (i128(division.all.size), i128(division.yes.size), i128(division.no.size))
    top = (division.yes.squares * no + division.no.squares * yes) * all
      - division.all.squares * yes * no
    Fraction { top, bottom: yes * no * all }
  }
}

spec fn both(yes: [Int], no: [Int]) -> [Int] {
  range_list(0, min(yes.size, no.size)).map(class => yes[class] + no[class])
}

spec fn gini_gain(yes: Int, no: Int, yes_squares: Int, no_squares: Int, all_squares: Int) -> Ratio {
  top = (yes_squares * no + no_squares * yes) * (yes + no) - all_squares * yes * no
  Ratio { top, bottom: max(yes * no * (yes + no), 1) }
}

// Returns the position of the highest score, and of the first one if several tie.
fn first_best(candidates: [Candidate]) -> Size? {
  claim (result is none) == candidates.is_empty()
  claim if result is some(best) {
    best < candidates.size and every at, other in candidates {
      not is_greater(other.score.exact(), candidates[best].score.exact())
        and (at >= best or is_greater(candidates[best].score.exact(), other.score.exact()))
    }
  }

  if candidates.is_empty() { return none }
  var best = 0
  for at, candidate in candidates {
    if candidate.score.exceeds(candidates[best].score) { best = at }
  }

  best
}
