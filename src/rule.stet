// Sends a row down the yes or the no branch of a question, even if the row can't answer it.
import ./columns { Cell }
import ./question { Question }

pub data Rule {
  question: Question,
  fallback: Bool,  // The answer that most training rows gave, for a row that can't answer.
}

pub fn Rule.says_yes(self, cells: [Cell]) -> Bool { @question.answer(cells) else @fallback }
