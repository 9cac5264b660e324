// Sends a row down the yes or the no branch of a question, even if the row can't answer it.
import ./columns { Cell }
import ./question { Question, answer_to }

// A question about another column, which stands in for a rule's own.
pub data Backup {
  question: Question,
  if_yes: Bool,    // The branch that its yes stands for. Its no stands for the other.
  agreed: Size,    // Of the `compared` training rows, those that it sends the right way.
  compared: Size,  // The training rows that could answer both questions.
}

pub data Rule {
  question: Question,
  backups: List<Backup>,  // In the order that they're asked.
  fallback: Bool,  // The answer that most training rows gave, for a row that can answer nothing.
}

pub type Source = question | backup(Size) | fallback
pub data Decision { is_yes: Bool, source: Source }

// Which branch a row takes, for claims.
pub spec fn goes_yes(rule: Rule, cells: [Cell]) -> Bool {
  if answer_to(rule.question, cells) is some(is_yes) { return is_yes }
  first = rule.backups.find_where(backup => answer_to(backup.question, cells) is not none)
    else return rule.fallback
  answer_to(rule.backups[first].question, cells) == rule.backups[first].if_yes
}

// The first of the question, the backups and the fallback that has an answer is the one that
// decides.
pub spec fn is_decided_by(rule: Rule, cells: [Cell], source: Source) -> Bool {
  if answer_to(rule.question, cells) is not none { return source is :question }
  first = rule.backups.find_where(backup => answer_to(backup.question, cells) is not none)
    else return source is :fallback
  source is :backup(used) and used == first
}

pub fn Rule.decide(self, cells: [Cell]) -> Decision {
  claim is_decided_by(self, cells, result.source)
  claim result.is_yes == goes_yes(self, cells)

  // A value that's there is never passed over for a worse stand-in.
  claim (result.source is :question) == (cells[@question.column] is not :missing)
  claim if result.source is :backup(used) {
    used < @backups.size
      and cells[@backups[used].question.column] is not :missing
      and every at in 0..used { cells[@backups[at].question.column] is :missing }
  }

  claim if result.source is :fallback {
    every backup in @backups { cells[backup.question.column] is :missing }
  }

  if @question.answer(cells) is some(is_yes) { return Decision { is_yes, source: :question } }
  for at, backup in @backups {
    if backup.question.answer(cells) is some(answer) {
      return Decision { is_yes: answer == backup.if_yes, source: :backup(at) }
    }
  }

  Decision { is_yes: @fallback, source: :fallback }
}
