import random
import server/scenarios { run_command }
import ./columns { borrowed }
import ./samples { examples }
import ./tool { printed, with_tool }

// Learns a rule for whether the first column is at most 2.5.
fn learned(lines: [Text], max_backups: Size = 9) -> Rule {
  rows = examples(lines)
  learn_rule(Question { column: 0, test: :at_most(2.5) }, borrowed(rows), 1, max_backups)
}

const overlapping: List<Text> = [
  "1 a 9 x 1 L",
  "2 ? 8 x 2 L",
  "3 b 3 x 3 L",
  "4 b 2 x 4 L",
  "5 b ? x 5 L",
  "? a 1 y 0 L",
]

test "backups with equal shares are ranked by the rows that they save, and then by column" {
  expect learned(overlapping).backups == [
    Backup {
      question: Question { column: 2, test: :at_most(6.0) },
      if_yes: false,
      agreed: 4,
      compared: 4,
    },
    Backup {
      question: Question { column: 4, test: :at_most(2.5) },
      if_yes: true,
      agreed: 5,
      compared: 5,
    },
    Backup {
      question: Question { column: 1, test: :equals("a") },
      if_yes: true,
      agreed: 4,
      compared: 4,
    },
  ]
}

test "only the best backups are kept" {
  count = each(0..=3)
  expect learned(overlapping, count).backups == learned(overlapping).backups[..count]
}

test "a backup that's no better than following most rows is left out" {
  // With 40 more rows, its lead is well beyond luck.
  rule = learned(List.filled(each(0, 40), "5 b L") + ["1 a L", "3 a L", "4 b L", "5 b L"])
  expect rule.backups.is_empty() and not rule.fallback
}

test "a backup has to save more rows than luck would" {
  rest: List<Text> = List.filled(20, "3 b L") + ["1 b L", "1 b L"]
  expect learned(rest + ["1 a L", "1 b L"]).backups.is_empty()  // It saves 1 of 4.
  expect learned(rest + ["1 a L", "1 a L"]).backups.size == 1   // It saves 2 of 4.
}

// Gives the second column of an even split's rows, which is right on the first `agreed` of them.
fn agreeing_on(agreed: Size, at: Size) -> Str {
  if (at % 2 == 0) == (at < agreed) { "a" } else { "b" }
}

fn is_kept(agreed: Size, compared: Size) -> Bool {
  lines = List.filled_by(compared, at => "{2 + at % 2} {agreeing_on(agreed, at)} L")

  // Rows that can't answer both questions have no say.
  uncompared = ["2 ? L", "3 ? L", "? a L"].flat_map(line => List.filled(9, copy line))
  learned(lines + uncompared).backups.size == 1
}

test is_kept {
  27, 36  => true
  26, 36  => false
  9, 36   => true  // It's asked the other way round.
  10, 36  => false
  65, 100 => true
  64, 100 => false
  12, 13  => true
  11, 12  => false
  2, 2    => true  // It gets no row wrong.
}

test "a backup that could be luck takes no place from one that saves fewer rows" {
  lines = List.filled_by(36, at => {
    "{2 + at % 2} {agreeing_on(26, at)} {if at < 4 { agreeing_on(4, at) } else { "?" }} L"
  })

  expect learned(lines, max_backups: 1).backups.map(each => each.question.column) == [2]
}

// The best of all its limits should get through about 2 times in 100.
test "a column of random numbers is seldom a backup, even for an even split" {
  var rng = random.new(1), lucky = 0
  for _ in 0..100 {
    lines = List.filled_by(1000, at => "{2 + at % 2} {rng.below(1000)} L")
    lucky += learned(lines).backups.size
  }

  expect lucky <= 5
}

// Zone agrees with the income question on 32 of 40 rows, and payslip on all 10 that have one.
pub const payslips: Text = "income,zone,payslip,decision\n"
  + List
    .filled_by(40, at => {
      income = at + 1
      zone = if (income <= 20) == (income % 5 != 3) { "north" } else { "south" }
      payslip = if income % 4 == 0 { "{income * 10}" } else { "" }
      "{income},{zone},{payslip},{if income <= 20 { "deny" } else { "approve" }}\n"
    })
    .join("")

test "a perfect backup is asked before a weak one that's filled in more often" with scenarios {
  with_tool(() => {
    expect run_command("train - -l decision -o m.json", input: payslips) == printed("""
      Predicts:    decision
      Numbers:     income, payslip
      Categories:  zone
      Grown on:    40 rows, at least 5 rows in a leaf, at most 30 questions deep
      Pruned on:   no validation rows

      Is income at most 20.5?  [40 rows: approve ×20, deny ×20]
      │  if missing: Is payslip at most 220?  (agrees on 10 of 10 rows)
      │    then try: Is zone "north"?  (agrees on 32 of 40 rows)
      │   otherwise: take yes
      ├─ yes: predict deny  [20 rows: deny ×20]
      └─ no: predict approve  [20 rows: approve ×20]
      """)
    unseen = "income,zone,payslip\n,north,380\n,north,\n"
    expect run_command("explain m.json -", input: unseen) == printed("""
      Row 1: decision = approve
        1. Is income at most 20.5?  unknown (income is missing)
           Backup: Is payslip at most 220?  no (payslip is 380)
        Predict approve, from this leaf  [20 rows: approve ×20]

      Row 2: decision = deny
        1. Is income at most 20.5?  unknown (income is missing)
           Backup: Is payslip at most 220?  unknown (payslip is missing)
           Backup: Is zone "north"?  yes (zone is "north")
        Predict deny, from this leaf  [20 rows: deny ×20]
      """)
  })
}

test "a training row asks the perfect backup first too" with scenarios {
  with_tool(() => {
    trained = run_command("train - -l decision", input: "{payslips},north,380,approve")
    expect trained.stdout.ends_with("└─ no: predict approve  [21 rows: approve ×21]\n")
  })
}

test "a backup still gets its place by the rows that it saves" with scenarios {
  with_tool(() => {
    expect run_command("train - -l decision --backups 1", input: payslips).stdout.ends_with("""
      Is income at most 20.5?  [40 rows: approve ×20, deny ×20]
      │  if missing: Is zone "north"?  (agrees on 32 of 40 rows)
      │   otherwise: take yes
      ├─ yes: predict deny  [20 rows: deny ×20]
      └─ no: predict approve  [20 rows: approve ×20]

      """)
  })
}

// Shoe agrees with the income question on 26 of 36 rows, and tenant on 27.
const shoes: Text = "income,shoe,tenant,decision\n"
  + List
    .filled_by(36, at => {
      income = at + 1
      shoe = if (income <= 18) == (income > 1 and income % 4 != 0) { 38 } else { 42 }
      tenant = if (income <= 18) == (income % 4 != 2) { "yes" } else { "no" }
      "{income},{shoe},{tenant},{if income <= 18 { "deny" } else { "approve" }}\n"
    })
    .join("")

test "27 of 36 rows make a backup, and 26 don't" with scenarios {
  with_tool(() => {
    expect run_command("train - -l decision", input: shoes) == printed("""
      Predicts:    decision
      Numbers:     income, shoe
      Categories:  tenant
      Grown on:    36 rows, at least 5 rows in a leaf, at most 30 questions deep
      Pruned on:   no validation rows

      Is income at most 18.5?  [36 rows: approve ×18, deny ×18]
      │  if missing: Is tenant other than "no"?  (agrees on 27 of 36 rows)
      │   otherwise: take yes
      ├─ yes: predict deny  [18 rows: deny ×18]
      └─ no: predict approve  [18 rows: approve ×18]
      """)
  })
}
