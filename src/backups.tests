import random
import ./columns { borrowed }
import ./samples { examples }

// Learns a rule for whether the first column is at most 2.5.
fn learned(lines: [Text], max_backups: Size = 9) -> Rule {
  rows = examples(lines)
  learn_rule(Question { column: 0, test: :at_most(2.5) }, borrowed(rows), 1, max_backups)
}

const overlapping: List<Text> = [
  "1 a 9 x 1 L",
  "2 ? 8 x 2 L",
  "3 b 3 x 3 L",
  "4 b 2 x 4 L",
  "5 b ? x 5 L",
  "? a 1 y 0 L",
]

test "backups with equal shares are ranked by the rows that they save, and then by column" {
  expect learned(overlapping).backups == [
    Backup {
      question: Question { column: 2, test: :at_most(6.0) },
      if_yes: false,
      agreed: 4,
      compared: 4,
    },
    Backup {
      question: Question { column: 4, test: :at_most(2.5) },
      if_yes: true,
      agreed: 5,
      compared: 5,
    },
    Backup {
      question: Question { column: 1, test: :equals("a") },
      if_yes: true,
      agreed: 4,
      compared: 4,
    },
  ]
}

test "only the best backups are kept" {
  count = each(0..=3)
  expect learned(overlapping, count).backups == learned(overlapping).backups[..count]
}

test "a backup that's no better than following most rows is left out" {
  // With 40 more rows, its lead is well beyond luck.
  rule = learned(List.filled(each(0, 40), "5 b L") + ["1 a L", "3 a L", "4 b L", "5 b L"])
  expect rule.backups.is_empty() and not rule.fallback
}

test "a backup has to save more rows than luck would" {
  rest: List<Text> = List.filled(20, "3 b L") + ["1 b L", "1 b L"]
  expect learned(rest + ["1 a L", "1 b L"]).backups.is_empty()  // It saves 1 of 4.
  expect learned(rest + ["1 a L", "1 a L"]).backups.size == 1   // It saves 2 of 4.
}

// Gives the second column of an even split's rows, which is right on the first `agreed` of them.
fn agreeing_on(agreed: Size, at: Size) -> Str {
  if (at % 2 == 0) == (at < agreed) { "a" } else { "b" }
}

fn is_kept(agreed: Size, compared: Size) -> Bool {
  lines = List.filled_by(compared, at => "{2 + at % 2} {agreeing_on(agreed, at)} L")

  // Rows that can't answer both questions have no say.
  uncompared = ["2 ? L", "3 ? L", "? a L"].flat_map(line => List.filled(9, copy line))
  learned(lines + uncompared).backups.size == 1
}

test is_kept {
  27, 36  => true
  26, 36  => false
  9, 36   => true  // It's asked the other way round.
  10, 36  => false
  65, 100 => true
  64, 100 => false
  12, 13  => true
  11, 12  => false
  2, 2    => true  // It gets no row wrong.
}

test "a backup that could be luck takes no place from one that saves fewer rows" {
  lines = List.filled_by(36, at => {
    "{2 + at % 2} {agreeing_on(26, at)} {if at < 4 { agreeing_on(4, at) } else { "?" }} L"
  })

  expect learned(lines, max_backups: 1).backups.map(each => each.question.column) == [2]
}

// The best of all its limits should get through about 2 times in 100.
test "a column of random numbers is seldom a backup, even for an even split" {
  var rng = random.new(1), lucky = 0
  for _ in 0..100 {
    lines = List.filled_by(1000, at => "{2 + at % 2} {rng.below(1000)} L")
    lucky += learned(lines).backups.size
  }

  expect lucky <= 5
}
