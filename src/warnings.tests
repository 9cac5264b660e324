import server/scenarios { CommandResult, read_file, run_command, write_file }
import ./grow { Limits }
import ./model_file
import ./tables { ValidatedOn }
import ./tool { loans, printed, repeated, slip, unvalidated, warning, with_tool }

// With "?" and "-999" for missing. Beside a word, -999.0 is a category, and so isn't missing.
table Entry      | text: Str    | is_number: Bool | is_word: Bool | is_amount: Bool {
  whole          | "1"          | true            | false         | false
  decimal        | "-2.5e3"     | true            | false         | false
  respelled_mark | "-999.0"     | true            | false         | false
  slip           | "N/A"        | false           | true          | false
  with_unit      | "12kg"       | false           | true          | false
  empty          | ""           | false           | false         | false
  missing_word   | "?"          | false           | false         | false
  missing_number | "-999"       | false           | false         | false
  with_commas    | "1,234,567"  | false           | true          | true
  dollars        | "-$1,000.50" | false           | true          | true
  euros          | "12 €"       | false           | true          | true
  pounds         | "£999"       | false           | true          | true
  percent        | "7.5%"       | false           | true          | true
  yen            | "¥500"       | false           | true          | false
  in_brackets    | "($20)"      | false           | true          | false
  with_spaces    | "$1 000"     | false           | true          | false
  only_signs     | "$$"         | false           | true          | false
}

// Only x may get a warning, as the other columns are the label or are named by an option.
fn check_warnings(entries: [Entry]) {
  file = Sheet {
    names: ["id", "x", "zone", "y"],
    rows: entries.map(entry => List.filled(4, copy entry.text)),
    lines: List.filled_by(entries.size, at => at + 2),
  }

  settings = Settings {
    label: "y",
    categories: Set.of(["zone"]),
    ignored: Set.of(["id"]),
    missing_words: ["?", "-999"],
    limits: Limits { min_leaf: 1, max_depth: 1, max_backups: 0 },
  }

  found = column_warnings(file, settings)
  if entries.any(entry => entry.is_number)
      and entries.find_where(entry => entry.is_word) is some(at) {
    reason = "because line {at + 2} has \"{entries[at].text}\""
    expect found == ["x is read as categories, {reason} (see --missing and --category)"]
  } else if entries.all(entry => entry.is_amount or not entry.is_word)
      and entries.find_where(entry => entry.is_amount) is some(at) {
    reason = "but line {at + 2} has \"{entries[at].text}\""
    expect found == ["x looks like numbers, {reason}, so it holds categories (see --category)"]
  } else {
    expect found.is_empty()
  }
}

test "a column gets a warning just if it mixes numbers and words or is all amounts" (
  entries: List<Entry>,
) {
  check_warnings(entries)
}

// A long list is seldom all amounts.
test "every column of three values gets the right warning" {
  for first in Entry.all {
    for second in Entry.all {
      for third in Entry.all { check_warnings([first, second, third]) }
    }
  }
}

test "a stray word in a column of numbers is pointed out" with scenarios {
  with_tool(() => {
    rows = "x,y\n1,A\nn/a,A\n3,B\n"
    result = run_command("train - -l y --min-leaf 1", input: rows)
    expect result.exit_code == 0 and result.stderr == slip(3, "n/a")
    cure = each("--missing n/a", "--category x", "--ignore x")
    expect run_command("train - -l y --min-leaf 1 {cure}", input: rows).stderr == ""
  })
}

test "a column with more words than numbers is pointed out too" with scenarios {
  with_tool(() => {
    result = run_command("train - -l y --min-leaf 1", input: "x,y\n1,a\n2,a\nN/A,b\nN/A,b\nN/A,b\n")
    expect result.stderr == slip(4, "N/A")
    expect CommandResult { ..result, stderr: "" } == printed("""
      Predicts:    y
      Numbers:     (none)
      Categories:  x
      Grown on:    5 rows, at least 1 row in a leaf, at most 30 questions deep
      Pruned on:   no validation rows

      Is x "N/A"?  [5 rows: b ×3, a ×2]
      │  if missing: take yes
      ├─ yes: predict b  [3 rows: b ×3]
      └─ no: predict a  [2 rows: a ×2]
      """)
  })
}

test "a column of amounts is pointed out, and is still read as categories" with scenarios {
  rows = "income,decision\n"
    + List
      .filled_by(12, at => {
        "\"${20 + 5 * at},000\",{if at < 6 { "deny" } else { "approve" }}\n"
      })
      .join("")
  with_tool(() => {
    result = run_command("train - -l decision", input: rows)
    expect result.stderr == warning(
      "income looks like numbers, but line 2 has \"$20,000\", so it holds categories (see --category)"
    )
    expect CommandResult { ..result, stderr: "" } == printed("""
      Predicts:    decision
      Numbers:     (none)
      Categories:  income
      Grown on:    12 rows, at least 5 rows in a leaf, at most 30 questions deep
      Pruned on:   no validation rows

      predict approve  [12 rows: approve ×6, deny ×6]
      """)
  })
}

test "a label with no held-out row is pointed out" with scenarios {
  rows = "x,y\n" + List.filled_by(40, x => "{x},ok\n").join("") + "100,fraud\n101,fraud\n102,fraud"
  with_tool(() => {
    result = run_command("train - -l y --min-leaf 3 --cost fraud=10 --hold-out 10", input: rows)
    expect result.stderr == unvalidated("fraud")
    expect CommandResult { ..result, stderr: "" } == printed("""
      Predicts:    y
      Numbers:     x
      Categories:  (none)
      Costs:       fraud=10
      Grown on:    39 rows, at least 3 rows in a leaf, at most 30 questions deep
      Pruned on:   4 validation rows (questions 1 → 0, cost 0 → 0)

      predict ok  [39 rows: ok ×36, fraud ×3]
      """)
  })
}

test "a label that the validation file spells another way is pointed out" with scenarios {
  with_tool(() => {
    write_file("check.csv", loans.replace("approve", "Approve"))
    result = run_command("train loans.csv -l decision --min-leaf 2 --validation check.csv")
    expect result.exit_code == 0 and result.stderr == unvalidated("approve")
  })
}

type FewRows = Int where 0 <= it <= 3
type Share = Int where 12 <= it <= 80

// Each of up to 20 labels has some rows in the training file, and some in the validation file.
test "just the labels that were grown on and have no validation row are pointed out" (
  counts: [(FewRows, Bool); 20],
  how: ValidatedOn,
  percent: Share,
) with scenarios {
  // These sort in neither the file's order nor that of their counts.
  labels = List.filled_by(20, at => "{["b", "é", "B"][at % 3]}{at * 7 % 20}")
  training = List.filled_by(20, at => (Size(counts[at].0), "{at},{labels[at]}")) + [(9, "20,rest")]
  checked = List.filled_by(20, at => (Size(if counts[at].1 { 1 } else { 0 }), "{at},{labels[at]}"))
  option = match how {
    :nothing => ""
    :held_rows => " --hold-out {percent}"
    :file => " --validation v.csv"
  }

  with_tool(() => {
    write_file("t.csv", repeated("x,y", training))
    write_file("v.csv", repeated("x,y", checked + [(1, "20,rest")]))
    result = run_command("train t.csv -l y --min-leaf 1 -o model{option}")
    expect result.exit_code == 0 and run_command("show model").stdout == result.stdout

    grown = model_file.decode(read_file("model") else "").root.tally.counts
    lacking = grown.filter(each => {
      at = labels.find(each.label)
      match how {
        :nothing => false
        :held_rows => each.count == training[at else 20].0
        :file => at is some(found) and not counts[found].1
      }
    })

    var lines = lacking.map(each => each.label).sorted().map(label => unvalidated(label))
    if lines.size > 10 {
      more = (lines.size - 10).with_noun("more label has", "more labels have")
      lines = lines[..10] + [warning("{more} no validation row")]
    }

    expect result.stderr == lines.join("")
  })
}

test "after ten labels with no validation row, the rest are only counted" with scenarios {
  (count, last) = each(
    (10, "no validation row has the label \"j\""),
    (11, "1 more label has no validation row"),
    (26, "16 more labels have no validation row"),
  )

  with_tool(() => {
    write_file("v.csv", "y\nother\n")
    rows = "y\n" + List.filled_by(count, at => "{Char(u8(97 + at))}\n").join("")
    stderr = run_command("train - -l y --validation v.csv", input: rows).stderr
    expect stderr.lines().size == min(count, 11) and stderr.ends_with(warning(last))
  })
}

test "the ten labels that are pointed out are the first in sorted order" with scenarios {
  labels = "a b c d e f g h i j k l".words().map(label => copy label)
  with_tool(() => {
    write_file("v.csv", "y\nother\n")
    rows = "y\n{labels.reversed().join("\n")}\n"
    result = run_command("train - -l y --validation v.csv", input: rows)
    expect result.stderr
      == labels[..10].map(label => unvalidated(label)).join("")
        + warning("2 more labels have no validation row")
    expect CommandResult { ..result, stderr: "" } == printed("""
      Predicts:    y
      Numbers:     (none)
      Categories:  (none)
      Grown on:    12 rows, at least 5 rows in a leaf, at most 30 questions deep
      Pruned on:   1 validation row (questions 0 → 0, mistakes 1 → 1)

      predict a  [12 rows: {labels.map(label => "{label} ×1").join(", ")}]
      """)
  })
}
