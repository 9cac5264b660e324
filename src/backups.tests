import random
import ./columns { borrowed }
import ./samples { examples }

// Learns a rule for whether the first column is at most 2.5.
fn learned(lines: [Text], max_backups: Size = 9) -> Rule {
  rows = examples(lines)
  learn_rule(Question { column: 0, test: :at_most(2.5) }, borrowed(rows), 1, max_backups)
}

const overlapping: List<Text> = [
  "1 a 9 x 1 L",
  "2 ? 8 x 2 L",
  "3 b 3 x 3 L",
  "4 b 2 x 4 L",
  "5 b ? x 5 L",
  "? a 1 y 0 L",
]

test "backups with equal shares are ranked by the rows that they save, and then by column" {
  expect learned(overlapping).backups == [
    Backup {
      question: Question { column: 2, test: :at_most(6.0) },
      if_yes: false,
      agreed: 4,
      compared: 4,
    },
    Backup {
      question: Question { column: 4, test: :at_most(2.5) },
      if_yes: true,
      agreed: 5,
      compared: 5,
    },
    Backup {
      question: Question { column: 1, test: :equals("a") },
      if_yes: true,
      agreed: 4,
      compared: 4,
    },
  ]
}

test "only the best backups are kept" {
  count = each(0..=3)
  expect learned(overlapping, count).backups == learned(overlapping).backups[..count]
}

test "a backup that's no better than following most rows is left out" {
  rule = learned(["1 a L", "3 a L", "4 b L", "5 b L"])
  expect rule.backups.is_empty() and not rule.fallback
}

test "a backup has to save more rows than luck would" {
  rest: List<Text> = ["1 b L", "1 b L", "3 b L", "3 b L", "3 b L", "3 b L"]
  expect learned(rest + ["1 a L", "1 b L"]).backups.is_empty()  // It saves 1 of 4.
  expect learned(rest + ["1 a L", "1 a L"]).backups.size == 1   // It saves 2 of 4.
}

// The best of all its limits should get through about 2 times in 100.
test "a column of random numbers is seldom a backup, even for an even split" {
  var rng = random.new(1), lucky = 0
  for _ in 0..100 {
    lines = List.filled_by(1000, at => "{2 + at % 2} {rng.below(1000)} L")
    lucky += learned(lines).backups.size
  }

  expect lucky <= 5
}
