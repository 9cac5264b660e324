// Counts rows by their labels.
import ./columns { Example }

pub data LabelCount { label: Text, count: Size }

pub type Tally { pub readonly counts: List<LabelCount>, pub readonly size: Size }
  claim @counts.all_distinct(each => each.label) and every each in @counts { each.count > 0 }
  // The commonest label comes first, and labels that tie are in sorted order.
  claim is_commonest_first(@counts)

spec fn is_commonest_first(counts: [LabelCount]) -> Bool {
  every j, later in counts {
    every i in 0..j {
      counts[i].count > later.count
        or (counts[i].count == later.count and counts[i].label <= later.label)
    }
  }
}

spec fn total_for(counts: [LabelCount], label: Str) -> Int {
  counts.sum(each => if each.label == label { each.count } else { 0 })
}

pub spec fn Tally.rows_with(self, label: Str) -> Int { total_for(@counts, label) }

pub spec fn count_labeled(rows: [read Example], label: Str) -> Int {
  rows.count(row => row.label == label)
}

// It counts just these rows, in all and for each label.
pub spec fn Tally.describes(self, rows: [read Example]) -> Bool {
  @size == rows.size and every label: Str { @rows_with(label) == count_labeled(rows, label) }
}

pub spec fn Tally.adds_up(self, yes: Tally, no: Tally) -> Bool {
  @size == yes.size + no.size and every label: Str {
    @rows_with(label) == yes.rows_with(label) + no.rows_with(label)
  }
}

pub fn Tally.of(rows: [read Example]) -> Tally {
  claim result.describes(rows)

  var by_label = Map<Str, Int>()
  for at, row in rows {
    invariant every label: Str {
      (by_label.get(label) else 0) == count_labeled(rows[..at], label)
    }

    invariant every _, count in by_label { 0 < count <= at }

    by_label.increment(row.label[..])
  }

  counts = by_label.map((label, count) => LabelCount { label, count })
  prove counts.all_distinct(each => each.label)
  prove every label: Str { total_for(counts, label) == (by_label.get(label) else 0) }

  Tally { counts: commonest_first(counts), size: rows.size }
}

// Returns none unless each label is given once and has rows, and a list could hold them all.
pub fn Tally.from_counts(counts: [LabelCount]) -> Tally? {
  var size: Size = 0, seen = Set<Str>()
  for each in counts {
    if each.count == 0 or seen.has(each.label) { return none }
    seen.add(each.label)
    size = try Size.of(size + each.count)
  }

  if size == 0 { none } else { Tally { counts: commonest_first(counts), size } }
}

// Returns true if the two share out these rows, label by label.
pub fn Tally.is_sum_of(self, yes: Tally, no: Tally) -> Bool {
  claim if result { @adds_up(yes, no) }

  var left = Map<Text, Int>()
  @add_to(edit left, 1)
  yes.add_to(edit left, -1)
  no.add_to(edit left, -1)
  @size == yes.size + no.size and left.all((_, count) => count == 0)
}

fn Tally.add_to(self, edit totals: Map<Text, Int>, sign: Int) {
  claim every label: Str {
    (totals.get(label) else 0) == ((old totals).get(label) else 0) + sign * @rows_with(label)
  }

  for at, each in @counts {
    invariant every label: Str {
      (totals.get(label) else 0)
        == ((old totals).get(label) else 0) + sign * total_for(@counts[..at], label)
    }

    totals.get_or_insert(each.label, 0) += sign * each.count
  }
}

fn commonest_first(counts: [LabelCount]) -> List<LabelCount> {
  claim is_permutation(result, counts) and is_commonest_first(result)
  claim every label: Str { total_for(result, label) == total_for(counts, label) }

  counts.sorted_by(each => (-each.count, each.label[..]))
}

// The label that a leaf with these rows predicts.
pub fn Tally.label(self) -> Str { @counts[0].label }

pub spec fn Tally.predicts(self, label: Str) -> Bool {
  @counts.size > 0 and @counts[0].label == label
}

// No label has more rows than the one that's predicted, and none that ties sorts before it.
pub proof fn predicts_the_commonest_label(tally: Tally, rows: [read Example], other: Str) {
  require tally.describes(rows), rows.size > 0
  claim tally.counts.size > 0
  claim count_labeled(rows, other) <= count_labeled(rows, tally.label())
  claim if count_labeled(rows, other) == count_labeled(rows, tally.label()) {
    tally.label() <= other
  }

  prove count_labeled(rows, rows[0].label) > 0

  total_is_its_entry(tally.counts, other)
}

proof fn total_is_its_entry(counts: [LabelCount], label: Str) {
  require counts.all_distinct(each => each.label)
  claim every each in counts {
    if each.label == label { total_for(counts, label) == each.count }
  }

  claim if every each in counts { each.label != label } { total_for(counts, label) == 0 }

  if counts.size > 0 { total_is_its_entry(counts[..counts.size - 1], label) }
}
