// Sends a row down the yes or the no branch of a question, even if the row can't answer it.
import ./columns { Cell }
import ./question { Question }

// A question about another column, which stands in for a rule's own.
pub data Backup {
  question: Question,
  if_yes: Bool,    // The branch that its yes stands for. Its no stands for the other.
  agreed: Size,    // Of the `compared` training rows, those that it sends the right way.
  compared: Size,  // The training rows that could answer both questions.
}

pub data Rule {
  question: Question,
  backups: List<Backup>,  // The best is first.
  fallback: Bool,  // The answer that most training rows gave, for a row that can answer nothing.
}

pub type Source = question | backup(Size) | fallback
pub data Decision { is_yes: Bool, source: Source }

pub fn Rule.decide(self, cells: [Cell]) -> Decision {
  if @question.answer(cells) is some(is_yes) { return Decision { is_yes, source: :question } }
  for at, backup in @backups {
    if backup.question.answer(cells) is some(answer) {
      return Decision { is_yes: answer == backup.if_yes, source: :backup(at) }
    }
  }

  Decision { is_yes: @fallback, source: :fallback }
}
