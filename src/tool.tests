// Helpers for the tests that run the real main on a simulated machine. Those tests are kept by
// subject, beside a module's other tests.
import server/scenarios { CommandResult, run_command, write_file }
import ./grow { Limits }
import ./main { run_main }
import ./tables { Case, csv_of }

// The machine starts with these files.
pub fn with_tool(files: [(Text, Text)] = [("loans.csv", loans)], scene: fn()) {
  contents = files.map(each => (each.0[..], each.1.bytes))
  scenarios.run(run_main, autostart: false, files: contents, scene)
}

pub fn printed(lines: Str) -> CommandResult { CommandResult { stdout: "{lines}\n" } }

pub fn refused(exit_code: u8, message: Str) -> CommandResult {
  CommandResult { exit_code, stderr: "dtree: {message}\n" }
}

pub fn warning(message: Str) -> Text { "dtree: warning: {message}\n" }

pub fn slip(line: Size, word: Str) -> Text {
  warning(
    "x is read as categories, because line {line} has \"{word}\" (see --missing and --category)"
  )
}

pub fn unvalidated(label: Str) -> Text { warning("no validation row has the label \"{label}\"") }

pub fn invalid_model(name: Str, reason: Str) -> CommandResult {
  refused(1, "{name}: this isn't a valid model: {reason}")
}

// Each line stands for that many rows.
pub fn repeated(header: Str, lines: [(Size, Text)]) -> Text {
  "{header}\n" + lines.map(((count, line)) => "{line}\n".repeat(count)).join("")
}

// Saves the model as "model", and the case's other rows as "others.csv".
pub fn train_on(case: Case, validates: Bool, more_options: Str = "") -> CommandResult {
  (rows, others) = case.rows()
  Limits { min_leaf, max_depth, max_backups } = case.settings().limits
  write_file("others.csv", csv_of(others))
  limits = "--min-leaf {min_leaf} --max-depth {max_depth} --backups {max_backups}"
  pruning = if validates { " --validation others.csv" } else { "" }
  costs = case.given_costs().reversed().map(each => " --cost {each.label}={each.cost}").join("")
  run_command("train - -l y -o model {limits}{costs}{pruning}{more_options}", input: csv_of(rows))
}

pub const loans = """
  income,years,region,decision
  20,1,north,deny
  25,2,south,deny
  30,3,north,deny
  ?,1,south,deny
  60,6,north,approve
  65,7,north,approve
  70,8,east,approve
  ,9,north,approve
  75,8,south,review
  80,6,south,review
  """

pub const train_and_save = "train loans.csv -l decision --min-leaf 2 -o model"

// These give a warning as training starts.
pub const stray_word = "x,y\n1,A\n2,A\nn/a,B\n"

const rare_loans = """
  score,income,outcome
  500,20,default
  520,22,default
  540,24,repaid
  560,26,repaid
  580,28,repaid
  600,30,repaid
  620,52,default
  640,40,repaid
  660,42,repaid
  680,44,repaid
  700,46,repaid
  720,48,repaid
  740,50,repaid
  760,54,repaid
  """

pub const later_loans = """
  score,income,outcome
  510,20,default
  530,20,repaid
  650,40,default
  660,45,repaid
  680,45,repaid
  700,45,repaid
  720,45,repaid
  740,45,repaid
  """

pub const rare_defaults: List<(Text, Text)> = [("t.csv", rare_loans), ("v.csv", later_loans)]

pub const train_rare = "train t.csv -l outcome --min-leaf 3"

// These give three questions, of which pruning cuts one.
pub const four_labels: List<(Text, Text)> = [
  ("t.csv", repeated("x,y", [(9, "1,A"), (4, "2,B"), (2, "3,C"), (1, "4,D")])),
  ("v.csv", repeated("x,y", [(1, "1,A"), (1, "2,B"), (2, "3,C"), (2, "4,C"), (1, "4,D")])),
]

pub const train_four = "train t.csv -l y --min-leaf 1 --validation v.csv -o m.json"
