// Learns where to send the rows that can't answer a question.
import ./columns { Example }
import ./costs { Cost }
import ./division { Division }
import ./fraction { Fraction, Ratio }
import ./question { Question, answer_to, count_answering }
import ./rule { Backup, Rule }
import ./sweep { Classified, MinRows, Scorer, Search }

const yes_class = 0
const no_class = 1

// The rows that answer both questions alike, or else those that answer them in opposite ways.
spec fn count_matching(a: Question, b: Question, is_alike: Bool, rows: [read Example]) -> Int {
  rows.count(
    row => answer_to(a, row.cells) is some(answer)
      and answer_to(b, row.cells) == (answer == is_alike)
  )
}

// "Agrees on X of Y rows" is true of these rows.
spec fn is_measured_on(backup: Backup, question: Question, rows: [read Example]) -> Bool {
  backup.agreed == count_matching(question, backup.question, backup.if_yes, rows)
    and backup.compared - backup.agreed
      == count_matching(question, backup.question, not backup.if_yes, rows)
}

// All that's printed about where missing values go is true of these rows.
pub spec fn is_true_of(rule: Rule, rows: [read Example]) -> Bool {
  rule.fallback
      == (count_answering(rule.question, rows, true) >= count_answering(rule.question, rows, false))
    and every backup in rule.backups { is_measured_on(backup, rule.question, rows) }
}

// No backup comes before one that agrees on a greater share of its rows.
pub spec fn is_surest_first(backups: [Backup]) -> Bool {
  every at, later in backups {
    every earlier in backups[..at] {
      earlier.agreed * later.compared >= later.agreed * earlier.compared
    }
  }
}

// It gets no row wrong, or else is right more often than wrong by at least three times the square
// root of the rows compared.
pub spec fn is_beyond_luck(backup: Backup) -> Bool {
  wrong = backup.compared - backup.agreed
  lead = backup.agreed - wrong
  lead > 0 and (wrong == 0 or lead * lead >= 9 * backup.compared)
}

spec fn is_classed_by(question: Question, sample: Classified) -> Bool {
  sample.weights.size == 2
    and sample.classes.size == sample.rows.size
    and every at, row in sample.rows {
      answer_to(question, row.cells) == (sample.classes[at] == yes_class)
        and sample.classes[at] <= no_class
    }
}

// Each other column offers the question that best imitates this one, and the best of those are
// kept. They're asked in the order of how often they're right.
pub fn learn_rule(
  take question: Question,
  rows: [read Example],
  min_rows: MinRows,
  max_backups: Size,
) -> Rule {
  claim identical(result.question, question) and is_true_of(result, rows)
  claim result.backups.size <= max_backups and is_surest_first(result.backups)
  claim every backup in result.backups { is_beyond_luck(backup) }

  sample = classify_by_answer(question, rows)
  fallback = 2 * sample.classes.count(class => class == yes_class) >= sample.classes.size
  if max_backups == 0 { return Rule { question, backups: [], fallback } }

  var candidates = List<sweep.Candidate>()
  for column in 0..rows[0].cells.size {
    invariant every each in candidates { saves_rows(each.question, sample) }

    if column == question.column { continue }
    if (Search { sample, column, min_rows, scorer: RowsSaved {} }).best() is some(candidate) {
      candidates.push(candidate)
    }
  }

  candidates.sort_with((a, b) => a.score.exceeds(b.score))  // Ties stay in column order.
  var backups = List<Backup>()
  for each in candidates.first_items(max_backups) {
    invariant every backup in backups {
      is_measured_on(backup, question, rows) and is_beyond_luck(backup)
    }

    backups.push(measure(each.question, sample, proof_only(question)))
  }

  Rule { question, backups: surest_first(backups), fallback }
}

// Backups with equal shares stay in the order that they came in.
fn surest_first(take backups: List<Backup>) -> List<Backup> {
  proved require every backup in backups { backup.compared > 0 }
  claim is_permutation(result, old backups) and is_surest_first(result)

  backups.sort_with((a, b) => i128(a.agreed) * b.compared > i128(b.agreed) * a.compared)
  backups
}

// Leaves out the rows that can't answer.
fn classify_by_answer(question: Question, rows: [read Example]) -> Classified {
  from rows
  claim identical(result.rows[..], rows.filter(row => answer_to(question, row.cells) is not none))
  claim is_classed_by(question, result)
  claim result.classes.count(class => class == yes_class) == count_answering(question, rows, true)
  claim result.classes.size
    == count_answering(question, rows, true) + count_answering(question, rows, false)

  var sample = Classified { rows: [], classes: [], weights: [1, 1] }
  for row in rows {
    is_yes = question.answer(row.cells) else continue
    sample.rows.push(row)
    sample.classes.push(if is_yes { yes_class } else { no_class })
  }

  sample
}

// How many more rows a backup sends the right way than if they all took their commoner branch. A
// backup that could have done as well by luck scores 0, and so is never chosen.
data RowsSaved {}

RowsSaved is Scorer {
  spec fn exact(self, yes: [Int], no: [Int], _weights: [Cost]) -> Ratio {
    if yes.size < 2 or no.size < 2 { return Ratio.zero() }
    alike = yes[yes_class] + no[no_class]
    wrong_without = min(yes[yes_class] + no[yes_class], yes[no_class] + no[no_class])
    compared = yes.sum() + no.sum()
    wrong_with = min(alike, compared - alike)
    (saved, lead) = (wrong_without - wrong_with, compared - 2 * wrong_with)
    is_luck = saved * saved < wrong_without or (wrong_with > 0 and lead * lead < 9 * compared)
    Ratio { top: if is_luck { 0 } else { saved }, bottom: 1 }
  }

  fn score(self, division: Division) -> Fraction {
    alike = division.yes.by_class[yes_class] + division.no.by_class[no_class]
    wrong_with = min(alike, division.all.size - alike)
    wrong_without = min(division.all.by_class[yes_class], division.all.by_class[no_class])
    (saved, lead) = (wrong_without - wrong_with, division.all.size - 2 * wrong_with)

    // An unrelated column can save about a square root by luck, and would mislead the reader. On an
    // even split, the best of its many limits does better still, so the lead has a bar of its own.
    // By chance, a lead has a standard deviation of the square root of the rows, and it has to
    // reach three of those. Both sides are squared to stay in whole numbers, which turns the 3
    // into 9.
    is_luck =
      saved * saved < wrong_without or (wrong_with > 0 and lead * lead < 9 * division.all.size)
    Fraction.whole(if is_luck { 0 } else { saved })
  }
}

spec fn saves_rows(question: Question, sample: Classified) -> Bool {
  (yes, no) = (sample.by_class(question, true), sample.by_class(question, false))
  RowsSaved {}.exact(yes, no, sample.weights).top > 0
}

fn measure(question: Question, sample: Classified, imitated: ProofOnly<Question>) -> Backup {
  proved require is_classed_by(imitated, sample)
  claim is_measured_on(result, imitated, sample.rows)
  claim if saves_rows(question, sample) { is_beyond_luck(result) }

  var alike = 0, opposite = 0
  for at, row in sample.rows {
    invariant alike
      == sample.count(question, true, yes_class, at) + sample.count(question, false, no_class, at)
    invariant opposite
      == sample.count(question, true, no_class, at) + sample.count(question, false, yes_class, at)

    is_yes = question.answer(row.cells) else continue
    if is_yes == (sample.classes[at] == yes_class) { alike += 1 } else { opposite += 1 }
  }

  spec (yes, no) = (sample.by_class(question, true), sample.by_class(question, false))
  prove yes[yes_class] + no[no_class] == alike and yes.sum() + no.sum() == alike + opposite

  Backup {
    question,
    if_yes: alike > opposite,
    agreed: max(alike, opposite),
    compared: alike + opposite,
  }
}
