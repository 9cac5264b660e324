import ./samples { cell }

fn decided(row: Str) -> Decision {
  rule = Rule {
    question: Question { column: 0, test: :at_most(5.0) },
    backups: [
      Backup {
        question: Question { column: 2, test: :equals("red") },
        if_yes: true,
        agreed: 9,
        compared: 9,
      },
      Backup {
        question: Question { column: 1, test: :at_most(0.0) },
        if_yes: false,
        agreed: 8,
        compared: 9,
      },
    ],
    fallback: true,
  }

  rule.decide(row.words().map(cell))
}

test "the first question that a row can answer decides" {
  expect decided("6 1 red") == Decision { is_yes: false, source: :question }
  expect decided("? -1 red") == Decision { is_yes: true, source: :backup(0) }
  expect decided("? 1 tan") == Decision { is_yes: false, source: :backup(0) }
  expect decided("? -1 ?") == Decision { is_yes: false, source: :backup(1) }
  expect decided("? 1 ?") == Decision { is_yes: true, source: :backup(1) }
  expect decided("? ? ?") == Decision { is_yes: true, source: :fallback }
}
