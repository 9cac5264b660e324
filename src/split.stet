// Picks the question that best separates the labels of some rows.
part proofs/split

import ./columns { Example, have_width }
import ./costs { Cost, Costs }
import ./division { Division, sum_of_squares, weighed }
import ./fraction { Fraction, Ratio, is_greater }
import ./question { Question, answer_to, is_allowed }
import ./sweep { Candidate, Classified, MinRows, Scorer, Search }
import ./tally { count_labeled }

// The number of rows, if each stood there as many times as its label costs.
spec fn weight(rows: [read Example], costs: Costs) -> Int { rows.sum(row => costs.of(row.label)) }

// Of the ways to draw two of those rows, with replacement, those that give different labels.
// Divided by their weight, it's their Gini impurity times that weight.
spec fn unlike_pairs(rows: [read Example], costs: Costs) -> Int {
  rows.sum(row => {
    cost = costs.of(row.label)
    cost * (weight(rows, costs) - cost * count_labeled(rows, row.label))
  })
}

// The fall in Gini impurity, times the weight of the rows that can answer. So a column counts for
// less the more of it is missing.
spec fn gain(question: Question, rows: [read Example], costs: Costs) -> Ratio {
  yes = rows.filter(row => answer_to(question, row.cells) == true)
  no = rows.filter(row => answer_to(question, row.cells) == false)
  gain_between(yes, no, costs)
}

spec fn gain_between(yes: [read Example], no: [read Example], costs: Costs) -> Ratio {
  (yes_weight, no_weight) = (weight(yes, costs), weight(no, costs))
  all_weight = yes_weight + no_weight
  before = unlike_pairs(yes + no, costs) * yes_weight * no_weight
  after = (unlike_pairs(yes, costs) * no_weight + unlike_pairs(no, costs) * yes_weight) * all_weight
  Ratio { top: before - after, bottom: max(yes_weight * no_weight * all_weight, 1) }
}

pub spec fn is_useful(
  question: Question,
  rows: [read Example],
  min_rows: Int,
  costs: Costs,
) -> Bool {
  opaque

  is_allowed(question, rows, min_rows) and is_greater(gain(question, rows, costs), Ratio.zero())
}

// No other question gains more, whatever its column, limit or category, and none about an earlier
// column gains as much.
pub spec fn is_best(question: Question, rows: [read Example], min_rows: Int, costs: Costs) -> Bool {
  opaque

  claim if result { is_allowed(question, rows, min_rows) }

  is_useful(question, rows, min_rows, costs) and every other: Question {
    if is_allowed(other, rows, min_rows) {
      not is_greater(gain(other, rows, costs), gain(question, rows, costs))
        and (other.column >= question.column
          or is_greater(gain(question, rows, costs), gain(other, rows, costs)))
    }
  }
}

pub fn best_question(
  rows: [read Example],
  column_count: Size,
  min_rows: MinRows,
  costs: Costs,
) -> Question? {
  proved require have_width(rows, column_count)
  claim if result is some(question) { is_best(question, rows, min_rows, costs) }
  claim if result is none {
    every other: Question { not is_useful(other, rows, min_rows, costs) }
  }

  (sample, labels) = classify_by_label(rows, costs)
  if labels.size < 2 {
    prove every other: Question { not is_useful(other, rows, min_rows, costs) } by {
      one_label_gains_nothing(sample, labels, other, costs)
    }

    return none
  }

  var best: Candidate? = none
  for column in 0..column_count {
    invariant is_best_before(column, best, rows, min_rows, costs)

    search = Search { sample, column, min_rows, scorer: GiniGain {} }
    offer = search.best()
    proof offer_is_columns_best(search, labels, offer, costs)
    proof better_offer_wins(column, best, offer, rows, min_rows, costs)
    candidate = offer else continue

    // Only a higher score displaces an earlier column.
    if candidate.score.exceeds(best?.score else Fraction.whole(0)) { best = candidate }
  }

  proof no_column_is_left(column_count, best, rows, min_rows, costs)
  best?.question
}

// Also returns the label that each class stands for.
fn classify_by_label(rows: [read Example], costs: Costs) -> (Classified, List<Str>) {
  claim identical(result.0.rows[..], rows) and are_classes_of(result.1, result.0, costs)

  var numbers = Map<Str, Size>(), classes = List<Size>()
  for at, row in rows {
    invariant classes.size == at
    invariant every i, entry in numbers.entry_list() { entry.value == i }
    invariant every i, class in classes { numbers.get(rows[i].label) == class }

    next = numbers.size
    classes.push(numbers.get_or_insert(row.label[..], next))
  }

  labels = numbers.keys()
  (Classified { rows, classes, weights: labels.map(label => costs.of(label)) }, labels)
}

// Works out the gain from running counts. A group that weighs n has n times its impurity equal to
// n - squares / n.
data GiniGain {}

GiniGain is Scorer {
  spec fn exact(self, yes: [Int], no: [Int], weights: [Cost]) -> Ratio {
    gain_from_weights(weighed(yes, weights), weighed(no, weights))
  }

  fn score(self, division: Division) -> Fraction {
    proof weights_add_up(division)

    (all, yes, no) = (division.all_sums, division.yes_sums, division.no_sums)
    apart =
      Fraction(yes.squares * no.weight + no.squares * yes.weight, i128(yes.weight) * no.weight)
    apart.minus(Fraction(all.squares, all.weight))
  }
}
