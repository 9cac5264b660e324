// Why scores that come from counts by class are the gains, and why the best column's is the best.
part of split

spec fn both(yes: [Int], no: [Int]) -> [Int] {
  range_list(0, min(yes.size, no.size)).map(class => yes[class] + no[class])
}

proof fn weights_add_up(division: Division) {
  claim identical(
    weighed(division.all.by_class, division.weights),
    both(
      weighed(division.yes.by_class, division.weights),
      weighed(division.no.by_class, division.weights),
    ),
  )
  claim division.all_sums.weight == division.yes_sums.weight + division.no_sums.weight
}

spec fn gain_from_weights(yes: [Int], no: [Int]) -> Ratio {
  gain_from_squares(
    yes.sum(),
    no.sum(),
    sum_of_squares(yes),
    sum_of_squares(no),
    sum_of_squares(both(yes, no)),
  )
}

spec fn gain_from_squares(
  yes: Int,
  no: Int,
  yes_squares: Int,
  no_squares: Int,
  all_squares: Int,
) -> Ratio {
  top = (yes_squares * no + no_squares * yes) * (yes + no) - all_squares * yes * no
  Ratio { top, bottom: max(yes * no * (yes + no), 1) }
}

spec fn are_classes_of(labels: [Str], sample: Classified, costs: Costs) -> Bool {
  labels.size == sample.weights.size
    and (every class, label in labels { sample.weights[class] == costs.of(label) })
    and sample.classes.size == sample.rows.size
    and labels.all_distinct(label => label)
    and every at, class in sample.classes {
      class < labels.size and labels[class] == sample.rows[at].label
    }
}

spec fn answering(question: Question, rows: [read Example], is_yes: Bool) -> [read Example] {
  rows.filter(row => answer_to(question, row.cells) == is_yes)
}

spec fn label_weights(rows: [read Example], labels: [Str], costs: Costs) -> [Int] {
  labels.map(label => count_labeled(rows, label) * costs.of(label))
}

spec fn lists_each_once(labels: [Str], rows: [read Example]) -> Bool {
  labels.all_distinct(label => label) and every row in rows { labels.has(row.label) }
}

proof fn sum_by_labels(rows: [read Example], labels: [Str], value: fn(Str) -> Int) {
  require lists_each_once(labels, rows)
  claim rows.sum(row => value(row.label))
    == labels.sum(label => count_labeled(rows, label) * value(label))

  if rows.last() is some(last) {
    before = rows[..rows.size - 1]
    sum_by_labels(before, labels, value)

    // The last row adds its value to its own label's term, and to no other.
    prove every label in labels {
      count_labeled(rows, label) * value(label)
        == count_labeled(before, label) * value(label)
          + if label == last.label { value(label) } else { 0 }
    }
  }
}

proof fn squares_count_pairs(rows: [read Example], labels: [Str], costs: Costs) {
  require lists_each_once(labels, rows)
  claim label_weights(rows, labels, costs).sum() == weight(rows, costs)
  claim sum_of_squares(label_weights(rows, labels, costs))
    == weight(rows, costs) * weight(rows, costs) - unlike_pairs(rows, costs)

  sum_by_labels(rows, labels, label => costs.of(label))
  sum_by_labels(
    rows,
    labels,
    label => costs.of(label) * costs.of(label) * count_labeled(rows, label),
  )
}

proof fn classes_count_labels(
  sample: Classified,
  labels: [Str],
  question: Question,
  is_yes: Bool,
  costs: Costs,
) {
  require are_classes_of(labels, sample, costs)
  claim identical(
    weighed(sample.by_class(question, is_yes), sample.weights),
    label_weights(answering(question, sample.rows, is_yes), labels, costs),
  )
  claim lists_each_once(labels, answering(question, sample.rows, is_yes))
}

proof fn score_is_gain(search: Search<GiniGain>, labels: [Str], question: Question, costs: Costs) {
  require are_classes_of(labels, search.sample, costs)
  claim search.score_of(question) == gain(question, search.sample.rows, costs)

  yes = answering(question, search.sample.rows, true)
  no = answering(question, search.sample.rows, false)
  classes_count_labels(search.sample, labels, question, true, costs)
  classes_count_labels(search.sample, labels, question, false, costs)
  label_weights_give_gain(yes, no, labels, costs)
}

proof fn label_weights_give_gain(
  yes: [read Example],
  no: [read Example],
  labels: [Str],
  costs: Costs,
) {
  require lists_each_once(labels, yes), lists_each_once(labels, no)
  claim gain_from_weights(label_weights(yes, labels, costs), label_weights(no, labels, costs))
    == gain_between(yes, no, costs)

  prove identical(
    both(label_weights(yes, labels, costs), label_weights(no, labels, costs)),
    label_weights(yes + no, labels, costs),
  )
  prove weight(yes + no, costs) == weight(yes, costs) + weight(no, costs)

  squares_count_pairs(yes, labels, costs)
  squares_count_pairs(no, labels, costs)
  squares_count_pairs(yes + no, labels, costs)
}

proof fn one_label_gains_nothing(
  sample: Classified,
  labels: [Str],
  question: Question,
  costs: Costs,
) {
  require are_classes_of(labels, sample, costs), labels.size < 2
  claim gain(question, sample.rows, costs).top == 0

  yes = answering(question, sample.rows, true)
  no = answering(question, sample.rows, false)
  one_label_is_pure(yes + no, labels, costs)
  one_label_is_pure(yes, labels, costs)
  one_label_is_pure(no, labels, costs)
}

proof fn one_label_is_pure(rows: [read Example], labels: [Str], costs: Costs) {
  require lists_each_once(labels, rows), labels.size < 2
  claim unlike_pairs(rows, costs) == 0

  squares_count_pairs(rows, labels, costs)
}

spec fn score_or_zero(found: Candidate?) -> Ratio {
  if found is some(best) { best.score.exact() } else { Ratio.zero() }
}

spec fn is_scored(candidate: Candidate, rows: [read Example], min_rows: Int, costs: Costs) -> Bool {
  is_allowed(candidate.question, rows, min_rows)
    and candidate.score.exact().top > 0
    and gain(candidate.question, rows, costs) == candidate.score.exact()
}

spec fn is_best_in(
  column: Int,
  found: Candidate?,
  rows: [read Example],
  min_rows: Int,
  costs: Costs,
) -> Bool {
  if found is some(best)
      and not (best.question.column == column and is_scored(best, rows, min_rows, costs)) {
    return false
  }

  every other: Question {
    if other.column == column and is_allowed(other, rows, min_rows) {
      not is_greater(gain(other, rows, costs), score_or_zero(found))
    }
  }
}

// It's the best of the questions about the columns before `end`.
spec fn is_best_before(
  end: Int,
  found: Candidate?,
  rows: [read Example],
  min_rows: Int,
  costs: Costs,
) -> Bool {
  if found is some(best)
      and not (best.question.column < end and is_scored(best, rows, min_rows, costs)) {
    return false
  }

  every other: Question {
    if other.column < end and is_allowed(other, rows, min_rows) {
      not is_greater(gain(other, rows, costs), score_or_zero(found))
        and (other.column >= (found?.question.column else 0)
          or is_greater(score_or_zero(found), gain(other, rows, costs)))
    }
  }
}

proof fn offer_is_columns_best(
  search: Search<GiniGain>,
  labels: [Str],
  offer: Candidate?,
  costs: Costs,
) {
  require are_classes_of(labels, search.sample, costs), search.is_answered_by(offer)
  claim is_best_in(search.column, offer, search.sample.rows, search.min_rows, costs)

  prove every question: Question {
    search.score_of(question) == gain(question, search.sample.rows, costs)
  } by {
    score_is_gain(search, labels, question, costs)
  }
}

proof fn better_offer_wins(
  column: Int,
  best: Candidate?,
  offer: Candidate?,
  rows: [read Example],
  min_rows: Int,
  costs: Costs,
) {
  require is_best_before(column, best, rows, min_rows, costs),
    is_best_in(column, offer, rows, min_rows, costs)
  claim if is_greater(score_or_zero(offer), score_or_zero(best)) {
    is_best_before(column + 1, offer, rows, min_rows, costs)
  } else {
    is_best_before(column + 1, best, rows, min_rows, costs)
  }
}

proof fn no_column_is_left(
  width: Size,
  found: Candidate?,
  rows: [read Example],
  min_rows: MinRows,
  costs: Costs,
) {
  require have_width(rows, width), is_best_before(width, found, rows, min_rows, costs)
  claim if found is some(best) { is_best(best.question, rows, min_rows, costs) }
  claim if found is none {
    every other: Question { not is_useful(other, rows, min_rows, costs) }
  }

  prove every other: Question {
    if other.column >= width { not is_allowed(other, rows, min_rows) }
  }
}
