// The command line. This is the only module that reads or writes anything.
import cli
import io
import system
import ./columns { default_missing_words }
import ./costs { Costs, LabelCost }
import ./explain { explanation }
import ./grow { Limits }
import ./hold_out { Percent }
import ./model { Model, Rows }
import ./model_file
import ./predict
import ./score { score }
import ./settings { Settings }
import ./sheet { BadInput, Sheet }
import ./show
import ./sweep { MinRows }
import ./train
import ./validation { BadValidation, Validation }
import ./warnings { column_warnings, label_warnings }

// Only `save_model` can change a file, so nothing can get around its check.
claim never uses files except [files.read, save_model]

// Grows a readable classification tree from a CSV file, and explains its predictions.
type Command =
  | train(rows: cli.FileOrDash, TrainOptions)  // grow a tree from labeled rows, and print it
  | show(model: cli.File, ShowOptions)  // print a saved tree
  | predict(model: cli.File, rows: cli.FileOrDash)  // print a label for each row, as CSV
  | explain(model: cli.File, rows: cli.FileOrDash, ExplainOptions)  // print each row's path
  | score(model: cli.File, rows: cli.FileOrDash)  // judge a model on labeled rows

data TrainOptions {
  label: Text,              // the column to predict
  out: cli.File?,           // where to save the model
  validation: cli.File?,    // labeled rows to prune on
  hold_out: Percent?,       // prune on this share of the rows, and grow on the rest
  min_leaf: MinRows = 5,    // the fewest training rows in a leaf
  max_depth: Size = 30,     // the most questions on the way to a leaf
  max_questions: Size?,     // the most questions in the whole tree
  backups: Size = 3,        // the most backups for each question
  category: List<Text>,     // treat a column of numbers as categories
  ignore: List<Text>,       // never ask about a column
  missing: List<Text>,      // a word that means "missing", in place of ? and NA
  cost: List<cli.AnyText>,  // getting a row with this label wrong costs N, from 1 to 1000
} where validation is none or hold_out is none, "give --validation or --hold-out, but not both"

data ShowOptions {
  brief: Bool,  // leave out what happens to missing values
}

data ExplainOptions {
  row: RowNumber?,  // explain only this row, where 1 is the first below the header
}

type RowNumber = Int where it >= 1

Command is cli.Cli
ExplainOptions is cli.Cli
ShowOptions is cli.Cli

TrainOptions is cli.Cli {
  label as "-l --label COLUMN"
  out as "-o --out MODEL"
  validation as "--validation FILE"
  hold_out as "--hold-out PERCENT"
  max_questions as "--max-questions N"
  category as "--category COLUMN"
  ignore as "--ignore COLUMN"
  missing as "--missing WORD"
  cost as "--cost LABEL=N"
}

// A mistake in the contents of the named file.
data BadFile { name: Text, message: Text }

// Here and below, a file that's none is standard input.
fn bad_file(file: cli.File?, message: Str) -> BadFile {
  BadFile { name: file?.text() else "standard input", message }
}

// Runs `work`, and blames this file for any bad input that it finds.
fn blaming<T, E>(file: cli.File?, work: fn() -> T fails BadInput | E) -> T {
  work() catch BadInput(bad) { fail bad_file(file, bad.message) }
}

// Refuses rows that saving to `out` would destroy.
fn read_sheet(file: cli.File?, out: cli.File?) -> Sheet {
  contents = io.reader_or_stdin(file?.path()).read_all()
  if out is some(target) and holds_input(target, file, contents) {
    fail bad_file(target, "--out would overwrite this input")
  }

  blaming(file, () => sheet.parse(contents.utf8() else fail BadInput { message: "it isn't UTF-8" }))
}

fn read_model(file: cli.File) -> Model {
  blaming(file, () => model_file.decode(io.read(file.path())))
}

fn read_cells(model: Model, file: cli.File?) -> Rows {
  blaming(file, () => model.read_cells(read_sheet(file, out: none)))
}

fn holds_input(out: cli.File, input: cli.File?, contents: [u8]) -> Bool {
  if input is some(file) and io.is_same_file(out.path(), file.path()) { return true }

  // Rows that came through a pipe or standard input have no name, so only their bytes can tell.
  found = io.stat(out.path()) else return false
  found.kind is :file and found.size == contents.size and io.read(out.path()) == contents
}

// These lead to an ordinary file after `>> log`, but saving adds to the stream and replaces
// nothing.
const output_streams: List<Text> = ["/dev/stdout", "/dev/stderr", "/dev/fd/1", "/dev/fd/2"]

// Refuses an ordinary file that holds anything but a model.
fn check_replaceable(out: cli.File) {
  found = io.stat(out.path()) else return
  if found.kind is not :file or found.size == 0 or output_streams.has(out.text()) { return }
  if not holds_model(out) {
    fail bad_file(out, "--out won't replace a file that isn't a model")
  }
}

fn holds_model(file: cli.File) -> Bool {
  // A file of rows may be larger than memory, so its start is looked at first.
  var reader = io.reader(file.path())
  _ = reader.fill(1)
  if not model_file.may_start_with(reader.buffered()) { return false }
  _ = read_model(file) catch BadFile(_) { return false }
  true
}

fn save_model(model: Model, out: cli.File) {
  contents = model_file.encode(model)
  check_replaceable(out)  // Training can take minutes, in which the file may have been written.
  io.save(out.path(), contents)
}

fn TrainOptions.costs(self) -> Costs {
  given = @cost.map(each => {
    LabelCost.parse(each.text()) else fail cli.invalid(
      "dtree",
      "--cost takes LABEL=N, where N is a whole number from 1 to 1000",
    )
  })

  Costs.from_list(given) else fail cli.invalid("dtree", "--cost gives the same label twice")
}

fn TrainOptions.settings(self) -> Settings {
  Settings {
    label: @label,
    categories: Set.of(@category),
    ignored: Set.of(@ignore),
    missing_words: if @missing.is_empty() { default_missing_words } else { @missing },
    limits: Limits { min_leaf: @min_leaf, max_depth: @max_depth, max_backups: @backups },
    costs: @costs(),
    max_questions: @max_questions,
  }
}

fn TrainOptions.read_validation(self) -> Validation {
  if @validation is some(file) { return :file(read_sheet(file, @out)) }
  if @hold_out is some(percent) { :held_out(percent) } else { :nothing }
}

fn run_train(rows: cli.File?, options: TrainOptions) {
  settings = options.settings()

  // This is read first, so that a wrong name is reported before the slow part.
  validation = options.read_validation()
  trained = blaming(rows, () => {
    training = read_sheet(rows, options.out)
    if options.out is some(out) { check_replaceable(out) }
    warn(column_warnings(training, settings))
    train.train(training, settings, validation) catch BadValidation(bad) {
      fail bad_file(options.validation, bad.message)
    }
  })

  warn(label_warnings(trained.model, trained.validated_labels))
  if options.out is some(out) { save_model(trained.model, out) }
  print(show.model_text(trained.model))
}

fn run_predict(model: Model, file: cli.File?) {
  print(predict.predictions_csv(model, read_cells(model, file)))
}

fn run_explain(model: Model, file: cli.File?, only_row: RowNumber?) {
  var rows = read_cells(model, file)
  if only_row is some(number) {
    if number > rows.count() { fail bad_file(file, "there's no row {number}") }
    rows.select(number - 1)
    return print(explanation(model, number, rows.cells))
  }

  io.with_stdout(add => {
    for at in 0..rows.count() {
      if at > 0 { add("\n") }
      rows.select(at)
      add(explanation(model, at + 1, rows.cells))
    }
  })
}

fn run_score(model: Model, file: cli.File?) {
  print(blaming(file, () => score(model, read_sheet(file, out: none))).report())
}

fn warn(warnings: [Text]) {
  for warning in warnings { Log.line("dtree: warning: {system.unquoted_line(warning)}") }
}

fn print(text: Str) { io.with_stdout(add => add(text)) }

fn run(command: Command) {
  match command {
    :train(rows, options) => run_train(rows.file(), options)
    :show(file, options) => print(show.model_text(read_model(file), is_brief: options.brief))
    :predict(file, rows) => run_predict(read_model(file), rows.file())
    :explain(file, rows, options) => run_explain(read_model(file), rows.file(), options.row)
    :score(file, rows) => run_score(read_model(file), rows.file())
  }
}

fn main() -> u8 {
  command = cli.read<Command>("dtree") catch e { return cli.report(e) }
  run(command) catch e {
    return match e {
      BadFile(bad) => io.report(1, "dtree: {system.unquoted_line("{bad.name}: {bad.message}")}")
      cli.Error(wrong) => cli.report(wrong)
      io.Error(problem) => io.report(2, "dtree: {problem}")
    }
  }

  0
}
