// Tries every question about one column. The caller says what class each row is in and how to score
// a question, so the same search finds both main questions and their backups.
part proofs/sweep

import ./columns { Example, Number }
import ./costs { Cost }
import ./division { Counts, Division }
import ./fraction { Fraction, Ratio, is_greater }
import ./question { Question, answer_to, count_answering, is_allowed, limit_between }

pub type MinRows = Int where it >= 1

// Rows, and the class of each, which is a position in `weights`. A class's weight is for the
// scorer alone, so `min_rows` counts each row once.
pub data Classified { rows: List<read Example>, classes: List<Size>, weights: List<Cost> }

// Of the rows before `end`, the number that are in this class and give this answer.
pub spec fn Classified.count(self, question: Question, is_yes: Bool, class: Int, end: Int) -> Int {
  require 0 <= end <= @rows.size

  range_list(0, end)
    .count(at => @classes.get(at) == class and answer_to(question, @rows[at].cells) == is_yes)
}

pub spec fn Classified.by_class(self, question: Question, is_yes: Bool) -> [Int] {
  range_list(0, @weights.size).map(class => @count(question, is_yes, class, @rows.size))
}

pub trait Scorer {
  // What the score means, given the number of rows of each class that give each answer.
  spec exact(self, yes: [Int], no: [Int], weights: [Cost]) -> Ratio

  score(self, division: Division) -> Fraction
    claim result.exact() == @exact(division.yes.by_class, division.no.by_class, division.weights)
}

pub data Candidate { question: Question, score: Fraction }

// Which questions to try: those about `column` that get each answer from at least `min_rows` rows.
pub data Search<S: Scorer> { sample: read Classified, column: Size, min_rows: MinRows, scorer: S }

pub spec fn Search.allows(self, question: Question) -> Bool {
  question.column == @column and is_allowed(question, @sample.rows, @min_rows)
}

pub spec fn Search.score_of(self, question: Question) -> Ratio {
  @scorer.exact(
    @sample.by_class(question, true),
    @sample.by_class(question, false),
    @sample.weights,
  )
}

pub spec fn Search.gives(self, question: Question, score: Fraction) -> Bool {
  @allows(question) and @score_of(question) == score.exact()
}

pub spec fn Search.beats(self, question: Question, score: Ratio) -> Bool {
  @allows(question) and is_greater(@score_of(question), score)
}

// No question at all beats the one that was found, or scores above zero if none was.
pub spec fn Search.is_answered_by(self, found: Candidate?) -> Bool {
  best = found else return every other: Question { not @beats(other, Ratio.zero()) }
  @gives(best.question, best.score)
    and best.score.exact().top > 0
    and every other: Question { not @beats(other, best.score.exact()) }
}

// Returns the question with the highest score above zero. A tie goes to the lowest limit, or to the
// category that sorts first.
pub fn Search.best(self) -> Candidate? {
  claim @is_answered_by(result)

  var all = Counts.new(@sample.weights.size)
  var numbers = List<(Number, Size)>(), categories = Map<Str, List<Size>>()
  for at, row in @sample.rows {
    invariant all.by_class.size == @sample.weights.size
    invariant @has_numbers(numbers, at)
    invariant @has_categories(categories, all, numbers, at)
    invariant if categories.is_empty() { is_total_of(all, numbers) }

    class = @sample.classes[at]
    match row.cells[@column] {
      :missing => continue
      :number(value) => numbers.push((value, class))
      :category(value) => categories.get_or_insert(value, []).push(class)
    }

    all.change(class, 1)
  }

  if categories.is_empty() {
    @best_limit(numbers, Division.all_no(all, @sample.weights))
  } else if numbers.is_empty() {
    @best_category(categories, Division.all_no(all, @sample.weights))
  } else {
    panic("a column holds numbers or categories, but not both")
  }
}

fn sort_numbers(edit numbers: List<(Number, Size)>) {
  claim is_permutation(numbers, old numbers) and is_rising(numbers)

  // Sorting by an Int key is the fastest way. The ordered bits are a u64, and half of those are too
  // large for an Int, so each is moved down by 2^63, which keeps their order.
  numbers.sort_by_int(((value, _)) => Int(i128(value.ordered_bits()) + Int.min_value()))
}

fn Search.best_limit(
  self,
  take numbers: List<(Number, Size)>,
  take division: Division,
) -> Candidate? {
  proved require @has_numbers(numbers, @sample.rows.size)
  proved require every name: Text { not @allows(@equals(name)) }
  proved require identical(division.weights, @sample.weights[..])
  proved require is_total_of(division.all, numbers), is_total_of(division.yes, [])
  claim @is_answered_by(result)

  sort_numbers(edit numbers)
  proof order_is_ignored(self, old numbers, numbers)
  var best_score = Fraction.whole(0), best_gap: (F64, F64)? = none
  for at in 1..numbers.size {
    // The numbers that the sweep has passed are the ones that say yes.
    invariant division.all == (old division).all and is_total_of(division.yes, numbers[..at - 1])
    invariant if best_gap is some((low, high)) {
      best_score.exact().top > 0 and @gap_gives(low, high, best_score)
    } else {
      best_score.exact() == Ratio.zero()
    }

    invariant numbers.size == 0 or @is_unbeaten_below(numbers[at - 1].0, best_score)

    (low, class) = numbers[at - 1]
    (high, _) = numbers[at]
    division.move_to_yes(class, 1)
    prove is_total_of(division.yes, numbers[..at])
    prove every limit: F64 {
      if low <= limit < high { @is_divided_as(@at_most(limit), division) }
    } by {
      limit_divides(self, numbers, at, limit, division)
    }

    if not (low < high and division.is_allowed(@min_rows)) { continue }

    scored = @scorer.score(division)
    if scored.exceeds(best_score) { (best_score, best_gap) = (scored, (low, high)) }
  }

  proof no_limit_is_left(self, numbers, best_score)
  proof no_question_is_left(self, best_score.exact())
  (low, high) = try best_gap
  question = Question { column: @column, test: :at_most(limit_between(low, high)) }
  Candidate { question, score: best_score }
}

fn Search.best_category(
  self,
  categories: Map<Str, List<Size>>,
  take division: Division,
) -> Candidate? {
  proved require @has_categories(categories, division.all, [], @sample.rows.size)
  proved require every limit: F64 { not @allows(@at_most(limit)) }
  proved require identical(division.weights, @sample.weights[..]), is_total_of(division.yes, [])
  claim @is_answered_by(result)

  names = categories.keys().sorted()
  var best_score = Fraction.whole(0), best_name: Str? = none
  for at, name in names {
    invariant identical(division.weights, @sample.weights[..])
    invariant division.all == (old division).all and is_total_of(division.yes, [])
    invariant if best_name is some(best) {
      best_score.exact().top > 0 and @gives(@equals(best), best_score)
    } else {
      best_score.exact() == Ratio.zero()
    }

    invariant every tried in names[..at] { not @beats(@equals(tried), best_score.exact()) }

    classes = categories.get(name) else panic("the name is one of the keys")
    division.move_all_to_yes(classes, 1)
    prove @is_divided_as(@equals(name), division) by {
      category_divides(self, categories, name, division)
    }

    if division.is_allowed(@min_rows) {
      scored = @scorer.score(division)
      if scored.exceeds(best_score) { (best_score, best_name) = (scored, name) }
    }

    division.move_all_to_yes(classes, -1)
  }

  prove every name: Text {
    if @allows(@equals(name)) { categories.has(name) and names.has(name) }
  }

  proof no_question_is_left(self, best_score.exact())
  question = Question { column: @column, test: :equals(try best_name) }
  Candidate { question, score: best_score }
}
