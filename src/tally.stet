// Counts rows by their labels, and picks the label that's cheapest to predict for them.
import ./columns { Example }
import ./costs { Costs }

pub data LabelCount { label: Text, count: Size }

pub type Tally {
  pub readonly counts: List<LabelCount>,
  pub readonly size: Size,
  predicted: Size,  // A position in `counts`. It's kept so that no row has to search for it.
}
  claim @counts.all_distinct(each => each.label) and every each in @counts { each.count > 0 }
  // The commonest label comes first, and labels that tie are in sorted order.
  claim is_commonest_first(@counts)

spec fn is_commonest_first(counts: [LabelCount]) -> Bool {
  every j, later in counts {
    every i in 0..j {
      counts[i].count > later.count
        or (counts[i].count == later.count and counts[i].label <= later.label)
    }
  }
}

spec fn total_for(counts: [LabelCount], label: Str) -> Int {
  counts.sum(each => if each.label == label { each.count } else { 0 })
}

pub spec fn Tally.rows_with(self, label: Str) -> Int { total_for(@counts, label) }

pub spec fn count_labeled(rows: [read Example], label: Str) -> Int {
  rows.count(row => row.label == label)
}

// It counts just these rows, in all and for each label.
pub spec fn Tally.describes(self, rows: [read Example]) -> Bool {
  @size == rows.size and every label: Str { @rows_with(label) == count_labeled(rows, label) }
}

pub spec fn Tally.adds_up(self, yes: Tally, no: Tally) -> Bool {
  @size == yes.size + no.size and every label: Str {
    @rows_with(label) == yes.rows_with(label) + no.rows_with(label)
  }
}

// The predicted label has the greatest count times cost, and sorts before any that ties.
pub spec fn Tally.predicts_by(self, costs: Costs) -> Bool {
  is_weightiest(@predicted, @counts, costs)
}

spec fn is_weightiest(at: Int, counts: [LabelCount], costs: Costs) -> Bool {
  best = counts.get(at) else return counts.size == 0
  every other in counts {
    lead = best.count * costs.of(best.label) - other.count * costs.of(other.label)
    lead > 0 or (lead == 0 and best.label <= other.label)
  }
}

pub fn Tally.of(rows: [read Example], costs: Costs) -> Tally {
  claim result.describes(rows) and result.predicts_by(costs)

  var by_label = Map<Str, Int>()
  for at, row in rows {
    invariant every label: Str {
      (by_label.get(label) else 0) == count_labeled(rows[..at], label)
    }

    invariant every _, count in by_label { 0 < count <= at }

    by_label.increment(row.label[..])
  }

  counts = by_label.map((label, count) => LabelCount { label, count })
  prove every label: Str { total_for(counts, label) == (by_label.get(label) else 0) }

  Tally.new(counts, rows.size, costs)
}

// Returns none unless each label is given once and has rows, and a list could hold them all.
pub fn Tally.from_counts(counts: [LabelCount], costs: Costs) -> Tally? {
  claim if result is some(tally) { tally.predicts_by(costs) }

  var size: Size = 0, seen = Set<Str>()
  for each in counts {
    if each.count == 0 or seen.has(each.label) { return none }
    seen.add(each.label)
    size = try Size.of(size + each.count)
  }

  if size == 0 { none } else { Tally.new(counts, size, costs) }
}

fn Tally.new(counts: [LabelCount], size: Size, costs: Costs) -> Tally {
  proved require counts.all_distinct(each => each.label), every each in counts { each.count > 0 }
  claim result.size == size and result.predicts_by(costs)
  claim every label: Str { result.rows_with(label) == total_for(counts, label) }

  sorted = commonest_first(counts)
  predicted = sorted.find_min_by(each => (-each.weight(costs), each.label[..]))
  Tally { counts: sorted, size, predicted: predicted else 0 }
}

// What it costs to get all of these rows wrong. A saved model's counts can be too large for an Int
// to hold that.
fn LabelCount.weight(self, costs: Costs) -> i128 { i128(@count) * costs.of(@label) }

// Returns true if the two share out these rows, label by label.
pub fn Tally.is_sum_of(self, yes: Tally, no: Tally) -> Bool {
  claim if result { @adds_up(yes, no) }

  var left = Map<Text, Int>()
  @add_to(edit left, 1)
  yes.add_to(edit left, -1)
  no.add_to(edit left, -1)
  @size == yes.size + no.size and left.all((_, count) => count == 0)
}

fn Tally.add_to(self, edit totals: Map<Text, Int>, sign: Int) {
  claim every label: Str {
    (totals.get(label) else 0) == ((old totals).get(label) else 0) + sign * @rows_with(label)
  }

  for at, each in @counts {
    invariant every label: Str {
      (totals.get(label) else 0)
        == ((old totals).get(label) else 0) + sign * total_for(@counts[..at], label)
    }

    totals.get_or_insert(each.label, 0) += sign * each.count
  }
}

fn commonest_first(counts: [LabelCount]) -> List<LabelCount> {
  claim is_permutation(result, counts) and is_commonest_first(result)
  claim every label: Str { total_for(result, label) == total_for(counts, label) }

  counts.sorted_by(each => (-each.count, each.label[..]))
}

// The label that a leaf with these rows predicts.
pub fn Tally.label(self) -> Str { @counts[@predicted].label }

// What the mistakes cost, if all of these rows are given this label.
pub fn Tally.cost_if(self, predicted: Str, costs: Costs) -> i128 {
  @counts.sum(each => if each.label == predicted { 0 } else { each.weight(costs) })
}

// What the mistakes cost, if these rows make a leaf.
pub spec fn Tally.cost(self, costs: Costs) -> Int {
  @counts.sum(each => if @predicts(each.label) { 0 } else { each.count * costs.of(each.label) })
}

pub spec fn Tally.predicts(self, label: Str) -> Bool {
  @predicted < @counts.size and @counts[@predicted].label == label
}

// What the mistakes cost, if all of these rows are given this label.
pub spec fn cost_of_predicting(label: Str, rows: [read Example], costs: Costs) -> Int {
  rows.sum(row => if row.label == label { 0 } else { costs.of(row.label) })
}

// No label would cost less than the one that's predicted, and none that ties sorts before it.
pub proof fn predicts_the_cheapest_label(
  tally: Tally,
  rows: [read Example],
  costs: Costs,
  other: Str,
) {
  require tally.describes(rows), tally.predicts_by(costs), rows.size > 0
  claim tally.predicted < tally.counts.size
  claim cost_of_predicting(tally.label(), rows, costs) <= cost_of_predicting(other, rows, costs)
  claim if cost_of_predicting(tally.label(), rows, costs)
      == cost_of_predicting(other, rows, costs) {
    tally.label() <= other
  }

  // Of two labels, the one with the greater count times cost is the cheaper to predict.
  only_its_own_rows_are_free(other, rows, costs)
  prove count_labeled(rows, rows[0].label) > 0

  total_is_its_entry(tally.counts, other)
  total_is_its_entry(tally.counts, tally.label())
}

proof fn only_its_own_rows_are_free(label: Str, rows: [read Example], costs: Costs) {
  claim cost_of_predicting(label, rows, costs)
    == rows.sum(row => costs.of(row.label)) - count_labeled(rows, label) * costs.of(label)

  if rows.size > 0 {
    only_its_own_rows_are_free(label, rows[..rows.size - 1], costs)
  }
}

proof fn total_is_its_entry(counts: [LabelCount], label: Str) {
  require counts.all_distinct(each => each.label)
  claim every each in counts {
    if each.label == label { total_for(counts, label) == each.count }
  }

  claim if every each in counts { each.label != label } { total_for(counts, label) == 0 }

  if counts.size > 0 { total_is_its_entry(counts[..counts.size - 1], label) }
}
