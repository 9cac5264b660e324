// Why scores that come from counts by class are the gains, and why the best column's is the best.
part of split

spec fn both(yes: [Int], no: [Int]) -> [Int] {
  range_list(0, min(yes.size, no.size)).map(class => yes[class] + no[class])
}

spec fn gain_from_squares(
  yes: Int,
  no: Int,
  yes_squares: Int,
  no_squares: Int,
  all_squares: Int,
) -> Ratio {
  top = (yes_squares * no + no_squares * yes) * (yes + no) - all_squares * yes * no
  Ratio { top, bottom: max(yes * no * (yes + no), 1) }
}

spec fn are_classes_of(labels: [Str], sample: Classified) -> Bool {
  labels.size == sample.class_count
    and sample.classes.size == sample.rows.size
    and labels.all_distinct(label => label)
    and every at, class in sample.classes {
      class < labels.size and labels[class] == sample.rows[at].label
    }
}

spec fn answering(question: Question, rows: [read Example], is_yes: Bool) -> [read Example] {
  rows.filter(row => answer_to(question, row.cells) == is_yes)
}

spec fn label_counts(rows: [read Example], labels: [Str]) -> [Int] {
  labels.map(label => count_labeled(rows, label))
}

spec fn lists_each_once(labels: [Str], rows: [read Example]) -> Bool {
  labels.all_distinct(label => label) and every row in rows { labels.has(row.label) }
}

proof fn sum_by_labels(rows: [read Example], labels: [Str], weight: fn(Str) -> Int) {
  require lists_each_once(labels, rows)
  claim rows.sum(row => weight(row.label))
    == labels.sum(label => count_labeled(rows, label) * weight(label))

  if rows.last() is some(last) {
    before = rows[..rows.size - 1]
    sum_by_labels(before, labels, weight)

    // The last row adds its weight to its own label's term, and to no other.
    prove every label in labels {
      count_labeled(rows, label) * weight(label)
        == count_labeled(before, label) * weight(label)
          + if label == last.label { weight(label) } else { 0 }
    }
  }
}

proof fn squares_count_pairs(rows: [read Example], labels: [Str]) {
  require lists_each_once(labels, rows)
  claim label_counts(rows, labels).sum() == rows.size
  claim sum_of_squares(label_counts(rows, labels)) == rows.size * rows.size - unlike_pairs(rows)

  sum_by_labels(rows, labels, _ => 1)
  sum_by_labels(rows, labels, label => count_labeled(rows, label))
}

proof fn classes_count_labels(sample: Classified, labels: [Str], question: Question, is_yes: Bool) {
  require are_classes_of(labels, sample)
  claim identical(
    sample.by_class(question, is_yes),
    label_counts(answering(question, sample.rows, is_yes), labels),
  )
  claim lists_each_once(labels, answering(question, sample.rows, is_yes))
}

proof fn score_is_gain(search: Search<GiniGain>, labels: [Str], question: Question) {
  require are_classes_of(labels, search.sample)
  claim search.score_of(question) == gain(question, search.sample.rows)

  yes = answering(question, search.sample.rows, true)
  no = answering(question, search.sample.rows, false)
  classes_count_labels(search.sample, labels, question, true)
  classes_count_labels(search.sample, labels, question, false)
  prove identical(
    both(label_counts(yes, labels), label_counts(no, labels)),
    label_counts(yes + no, labels),
  )
  squares_count_pairs(yes, labels)
  squares_count_pairs(no, labels)
  squares_count_pairs(yes + no, labels)
  squares_give_gain(yes.size, no.size, unlike_pairs(yes), unlike_pairs(no), unlike_pairs(yes + no))
}

proof fn squares_give_gain(yes: Int, no: Int, yes_pairs: Int, no_pairs: Int, all_pairs: Int) {
  claim gain_from_squares(
    yes,
    no,
    yes * yes - yes_pairs,
    no * no - no_pairs,
    (yes + no) * (yes + no) - all_pairs,
  ).top == all_pairs * yes * no - (yes_pairs * no + no_pairs * yes) * (yes + no)
}

proof fn one_label_gains_nothing(sample: Classified, labels: [Str], question: Question) {
  require are_classes_of(labels, sample), labels.size < 2
  claim gain(question, sample.rows).top == 0

  yes = answering(question, sample.rows, true)
  no = answering(question, sample.rows, false)
  one_label_is_pure(yes, labels)
  one_label_is_pure(no, labels)
  one_label_is_pure(yes + no, labels)
}

proof fn one_label_is_pure(rows: [read Example], labels: [Str]) {
  require lists_each_once(labels, rows), labels.size < 2
  claim unlike_pairs(rows) == 0
}

spec fn score_or_zero(found: Candidate?) -> Ratio {
  if found is some(best) { best.score.exact() } else { Ratio.zero() }
}

spec fn is_scored(candidate: Candidate, rows: [read Example], min_rows: Int) -> Bool {
  is_allowed(candidate.question, rows, min_rows)
    and candidate.score.exact().top > 0
    and gain(candidate.question, rows) == candidate.score.exact()
}

spec fn is_best_in(column: Int, found: Candidate?, rows: [read Example], min_rows: Int) -> Bool {
  if found is some(best)
      and not (best.question.column == column and is_scored(best, rows, min_rows)) {
    return false
  }

  every other: Question {
    if other.column == column and is_allowed(other, rows, min_rows) {
      not is_greater(gain(other, rows), score_or_zero(found))
    }
  }
}

// It's the best of the questions about the columns before `end`.
spec fn is_best_before(end: Int, found: Candidate?, rows: [read Example], min_rows: Int) -> Bool {
  if found is some(best) and not (best.question.column < end and is_scored(best, rows, min_rows)) {
    return false
  }

  every other: Question {
    if other.column < end and is_allowed(other, rows, min_rows) {
      not is_greater(gain(other, rows), score_or_zero(found))
        and (other.column >= (found?.question.column else 0)
          or is_greater(score_or_zero(found), gain(other, rows)))
    }
  }
}

proof fn offer_is_columns_best(search: Search<GiniGain>, labels: [Str], offer: Candidate?) {
  require are_classes_of(labels, search.sample), search.is_answered_by(offer)
  claim is_best_in(search.column, offer, search.sample.rows, search.min_rows)

  prove every question: Question {
    search.score_of(question) == gain(question, search.sample.rows)
  } by {
    score_is_gain(search, labels, question)
  }
}

proof fn better_offer_wins(
  column: Int,
  best: Candidate?,
  offer: Candidate?,
  rows: [read Example],
  min_rows: Int,
) {
  require is_best_before(column, best, rows, min_rows), is_best_in(column, offer, rows, min_rows)
  claim if is_greater(score_or_zero(offer), score_or_zero(best)) {
    is_best_before(column + 1, offer, rows, min_rows)
  } else {
    is_best_before(column + 1, best, rows, min_rows)
  }
}

proof fn no_column_is_left(
  width: Size,
  found: Candidate?,
  rows: [read Example],
  min_rows: MinRows,
) {
  require have_width(rows, width), is_best_before(width, found, rows, min_rows)
  claim if found is some(best) { is_best(best.question, rows, min_rows) }
  claim if found is none {
    every other: Question { not is_useful(other, rows, min_rows) }
  }

  prove every other: Question {
    if other.column >= width { not is_allowed(other, rows, min_rows) }
  }
}
