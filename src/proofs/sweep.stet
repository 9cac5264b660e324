// Why one pass over a column's values stands for every question that could be asked about it.
part of sweep

spec fn Search.at_most(self, limit: F64) -> Question {
  Question { column: @column, test: :at_most(limit) }
}

spec fn Search.equals(self, name: Text) -> Question {
  Question { column: @column, test: :equals(name) }
}

// The running counts are the ones that asking each row would give.
spec fn Search.is_divided_as(self, question: Question, division: Division) -> Bool {
  division.yes.size == count_answering(question, @sample.rows, true)
    and division.no.size == count_answering(question, @sample.rows, false)
    and identical(division.yes.by_class[..], @sample.by_class(question, true))
    and identical(division.no.by_class[..], @sample.by_class(question, false))
}

spec fn count_in_class(numbers: [(Number, Size)], class: Int) -> Int {
  numbers.count(each => each.1 == class)
}

spec fn is_total_of(counts: Counts, numbers: [(Number, Size)]) -> Bool {
  counts.size == numbers.size
    and every class, count in counts.by_class { count == count_in_class(numbers, class) }
}

spec fn count_numbers(numbers: [(Number, Size)], limit: F64, is_yes: Bool) -> Int {
  numbers.count(each => (each.0 <= limit) == is_yes)
}

spec fn count_numbers_in_class(
  numbers: [(Number, Size)],
  limit: F64,
  is_yes: Bool,
  class: Int,
) -> Int {
  numbers.count(each => each.1 == class and (each.0 <= limit) == is_yes)
}

// The numbers answer any limit as the rows before `end` do.
spec fn Search.has_numbers(self, numbers: [(Number, Size)], end: Int) -> Bool {
  require 0 <= end <= @sample.rows.size

  (every limit: F64, is_yes: Bool {
    count_numbers(numbers, limit, is_yes)
      == count_answering(@at_most(limit), @sample.rows[..end], is_yes)
  })
    and every limit: F64, is_yes: Bool, class: Size {
      count_numbers_in_class(numbers, limit, is_yes, class)
        == @sample.count(@at_most(limit), is_yes, class, end)
    }
}

spec fn classes_of(categories: Map<Str, List<Size>>, name: Str) -> [Size] {
  if categories.get(name) is some(classes) { classes } else { [] }
}

// Of the rows before `end`, a category's own say yes to it, and all the rest but the numbers say
// no.
spec fn Search.has_categories(
  self,
  categories: Map<Str, List<Size>>,
  all: Counts,
  numbers: [(Number, Size)],
  end: Int,
) -> Bool {
  require 0 <= end <= @sample.rows.size

  (every name: Text {
    own = classes_of(categories, name).size
    own == count_answering(@equals(name), @sample.rows[..end], true)
      and all.size - numbers.size - own
        == count_answering(@equals(name), @sample.rows[..end], false)
  })
    and every name: Text {
      every class, count in all.by_class {
        own = classes_of(categories, name).count(each => each == class)
        own == @sample.count(@equals(name), true, class, end)
          and count - count_in_class(numbers, class) - own
            == @sample.count(@equals(name), false, class, end)
      }
    }
}

spec fn is_rising(numbers: [(Number, Size)]) -> Bool {
  every j in 0..numbers.size {
    every i in 0..j { numbers[i].0 <= numbers[j].0 }
  }
}

spec fn Search.gap_gives(self, low: F64, high: F64, score: Fraction) -> Bool {
  every limit: F64 {
    if low <= limit < high { @gives(@at_most(limit), score) }
  }
}

spec fn Search.is_unbeaten_below(self, value: F64, score: Fraction) -> Bool {
  every limit: F64 {
    if limit < value { not @beats(@at_most(limit), score.exact()) }
  }
}

proof fn order_is_ignored<S: Scorer>(
  search: Search<S>,
  numbers: [(Number, Size)],
  sorted: [(Number, Size)],
) {
  require is_permutation(sorted, numbers), search.has_numbers(numbers, search.sample.rows.size)
  claim search.has_numbers(sorted, search.sample.rows.size)
  claim every class: Size {
    count_in_class(sorted, class) == count_in_class(numbers, class)
  }

  claim if sorted.size > 0 and is_rising(sorted) {
    every limit: F64 {
      if limit < sorted[0].0 { not search.allows(search.at_most(limit)) }
    }
  }

  prove if sorted.size > 0 and is_rising(sorted) {
    every limit: F64 {
      if limit < sorted[0].0 { count_numbers(sorted, limit, true) == 0 }
    }
  }
}

// A limit between two neighbors says yes to the numbers before it, and no to the rest.
proof fn limit_cuts_at(numbers: [(Number, Size)], at: Int, limit: F64) {
  require is_rising(numbers), 0 < at < numbers.size, numbers[at - 1].0 <= limit < numbers[at].0
  claim count_numbers(numbers, limit, true) == at
    and count_numbers(numbers, limit, false) == numbers.size - at
  claim every class: Size {
    count_numbers_in_class(numbers, limit, true, class) == count_in_class(numbers[..at], class)
      and count_numbers_in_class(numbers, limit, false, class)
        == count_in_class(numbers, class) - count_in_class(numbers[..at], class)
  }

  prove every i, each in numbers { (each.0 <= limit) == (i < at) }
  prove count_numbers(numbers[..at], limit, true) == at
    and count_numbers(numbers[..at], limit, false) == 0
  prove every class: Size {
    count_numbers_in_class(numbers[..at], limit, true, class)
        == count_in_class(numbers[..at], class)
      and count_numbers_in_class(numbers[at..], limit, true, class) == 0
      and count_numbers_in_class(numbers[..at], limit, false, class) == 0
      and count_numbers_in_class(numbers[at..], limit, false, class)
        == count_in_class(numbers[at..], class)
  }
}

proof fn limit_divides<S: Scorer>(
  search: Search<S>,
  numbers: [(Number, Size)],
  at: Int,
  limit: F64,
  division: Division,
) {
  require is_rising(numbers), 0 < at < numbers.size, numbers[at - 1].0 <= limit < numbers[at].0
  require search.has_numbers(numbers, search.sample.rows.size)
  require division.all.by_class.size == search.sample.weights.size
  require is_total_of(division.all, numbers), is_total_of(division.yes, numbers[..at])
  claim search.is_divided_as(search.at_most(limit), division)

  limit_cuts_at(numbers, at, limit)
}

// A limit that isn't below the last number gets only one answer.
proof fn no_limit_is_left<S: Scorer>(
  search: Search<S>,
  numbers: [(Number, Size)],
  score: Fraction,
) {
  require is_rising(numbers), search.has_numbers(numbers, search.sample.rows.size)
  require numbers.size == 0 or search.is_unbeaten_below(numbers[numbers.size - 1].0, score)
  claim every limit: F64 { not search.beats(search.at_most(limit), score.exact()) }

  prove every limit: F64 {
    count_numbers(numbers, limit, true) == 0
      or count_numbers(numbers, limit, false) == 0
      or limit < numbers[numbers.size - 1].0
  }
}

proof fn category_divides<S: Scorer>(
  search: Search<S>,
  categories: Map<Str, List<Size>>,
  name: Text,
  division: Division,
) {
  require search.has_categories(categories, division.all, [], search.sample.rows.size)
  require division.all.by_class.size == search.sample.weights.size
  require division.yes.size == classes_of(categories, name).size
  require every class, count in division.yes.by_class {
    count == classes_of(categories, name).count(each => each == class)
  }

  claim search.is_divided_as(search.equals(name), division)
}

proof fn no_question_is_left<S: Scorer>(search: Search<S>, score: Ratio) {
  require every limit: F64 { not search.beats(search.at_most(limit), score) }
  require every name: Text { not search.beats(search.equals(name), score) }
  claim every other: Question { not search.beats(other, score) } by {
    // Every question about the column is of one of these two forms.
    match other.test {
      :at_most(limit) => { prove not search.beats(search.at_most(limit), score) }
      :equals(name) => { prove not search.beats(search.equals(name), score) }
    }
  }
}
