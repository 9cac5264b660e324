// Learns where to send the rows that can't answer a question.
import ./columns { Example }
import ./division { Division }
import ./fraction { Fraction, Ratio }
import ./question { Question }
import ./rule { Backup, Rule }
import ./sweep { Classified, MinRows, Scorer, Search }

const yes_class = 0
const no_class = 1

// Each other column offers the question that best imitates this one, and the best of those are
// kept.
pub fn learn_rule(
  take question: Question,
  rows: [read Example],
  min_rows: MinRows,
  max_backups: Size,
) -> Rule {
  claim identical(result.question, question)

  var sample = Classified { rows: [], classes: [], class_count: 2 }
  for row in rows {
    is_yes = question.answer(row.cells) else continue
    sample.rows.push(row)
    sample.classes.push(if is_yes { yes_class } else { no_class })
  }

  fallback = 2 * sample.classes.count(class => class == yes_class) >= sample.classes.size
  if max_backups == 0 { return Rule { question, backups: [], fallback } }

  var candidates = List<sweep.Candidate>()
  for column in 0..rows[0].cells.size {
    if column == question.column { continue }
    if (Search { sample, column, min_rows, scorer: RowsSaved {} }).best() is some(candidate) {
      candidates.push(candidate)
    }
  }

  candidates.sort_with((a, b) => a.score.exceeds(b.score))  // Ties stay in column order.
  backups = candidates.first_items(max_backups).map(each => measure(each.question, sample))
  Rule { question, backups, fallback }
}

// How many more rows a backup sends the right way than if they all took their commoner branch.
data RowsSaved {}

RowsSaved is Scorer {
  spec fn exact(self, yes: [Int], no: [Int]) -> Ratio {
    if yes.size < 2 or no.size < 2 { return Ratio.zero() }
    alike = yes[yes_class] + no[no_class]
    wrong_without = min(yes[yes_class] + no[yes_class], yes[no_class] + no[no_class])
    saved = wrong_without - min(alike, yes.sum() + no.sum() - alike)
    Ratio { top: if saved * saved >= wrong_without { saved } else { 0 }, bottom: 1 }
  }

  fn score(self, division: Division) -> Fraction {
    alike = division.yes.by_class[yes_class] + division.no.by_class[no_class]
    wrong_with = min(alike, division.all.size - alike)
    wrong_without = min(division.all.by_class[yes_class], division.all.by_class[no_class])
    saved = wrong_without - wrong_with

    // An unrelated column can save about a square root by luck, and would mislead the reader.
    Fraction.whole(if saved * saved >= wrong_without { saved } else { 0 })
  }
}

fn measure(question: Question, sample: Classified) -> Backup {
  var alike = 0, opposite = 0
  for at, row in sample.rows {
    is_yes = question.answer(row.cells) else continue
    if is_yes == (sample.classes[at] == yes_class) { alike += 1 } else { opposite += 1 }
  }

  Backup {
    question,
    if_yes: alike > opposite,
    agreed: max(alike, opposite),
    compared: alike + opposite,
  }
}
