// Phrases that the printed tree and the explanations share.
import printf
import ./columns { Column }
import ./question { Question, Test }
import ./rule { Backup }
import ./tally { Tally }

// Names and values come from files, so they mustn't be able to break a line or move the cursor.
pub fn add_line(edit out: Text, line: Str) { out.add("{printf.replace_control_chars(line)}\n") }

pub fn yes_or_no(answer: Bool) -> Str {
  if answer { "yes" } else { "no" }
}

pub fn row_count(count: Int) -> Text { count.with_noun("row", "rows") }

fn test_text(test: Test) -> Text {
  match test {
    :at_most(limit) => "at most {limit}"
    :equals(value) => "\"{value}\""
  }
}

pub fn question_text(question: Question, columns: [Column]) -> Text {
  "Is {columns[question.column].name} {test_text(question.test)}?"
}

// Words a backup so that its yes means the yes branch, and the reader has nothing to reverse.
pub fn backup_text(backup: Backup, columns: [Column]) -> Text {
  if backup.if_yes { return question_text(backup.question, columns) }
  name = columns[backup.question.column].name
  match backup.question.test {
    :at_most(limit) => "Is {name} above {limit}?"
    :equals(value) => "Is {name} other than \"{value}\"?"
  }
}

pub fn tally_text(tally: Tally) -> Text {
  counts = tally.counts.map(each => "{each.label} ×{each.count.with_commas()}")
  "[{row_count(tally.size)}: {counts.join(", ")}]"
}
