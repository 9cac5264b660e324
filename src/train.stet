// Turns a sheet of labeled rows into a model.
part proofs/train

import ./cap { cut_down }
import ./columns { Column, Example, borrowed, have_width }
import ./costs { Costs }
import ./dataset { check_costs, check_labels, has_costed_labels, has_labels, read_dataset }
import ./grow { has_rules_from }
import ./hold_out
import ./model { Cap, Model, Pruning }
import ./prune {
  LeafCosts, Pruned, cost_ignores_order, cost_of, cuts_add_up, cutting_keeps_the_leaf_costs,
  cutting_keeps_the_rules, earns_its_keep, has_none_idle, prune, pruned, pruned_again,
  pruning_again_ignores_order, pruning_ignores_order,
}
import ./settings { Settings }
import ./sheet { BadInput, Sheet, position, texts_under }
import ./tree { Node, counts_rows, has_no_node_below, is_cut_from, predicts_by }
import ./validation { can_validate, read_validation, validation_rows }

spec fn rows_used(model: Model) -> Int { model.root.tally.size + (model.pruning?.rows else 0) }

pub data Trained {
  model: Model,
  held_labels: Set<Text>,  // The labels of the rows that were held out.
}

pub fn train(take training: Sheet, settings: Settings) -> Trained {
  claim succeeds
    == (settings.fits((old training).names)
      and has_labels(old training, settings.label, settings.missing_words)
      and has_costed_labels(old training, settings)
      and settings.is_enough((old training).rows.size))
  claim if succeeds {
    has_no_node_below(result.model.root, settings.limits.min_leaf)
  }

  claim if succeeds { is_within(result.model.root, settings.max_questions) }

  // No row of the file is lost: each is counted by the root, or else was held out.
  claim if succeeds { rows_used(result.model) == (old training).rows.size }

  // The tree keeps every rule on the file's rows, and those that are held out only prune it.
  claim if succeeds {
    dataset = read_dataset((old training).names, (old training).rows, settings)
    result.model.columns == dataset.columns
      and result.model.limits == settings.limits
      and (every label: Str { result.model.costs.of(label) == settings.costs.of(label) })
      and if settings.hold_out is some(percent) {
        (growing, held) = hold_out.divide(dataset.examples, percent)
        is_grown_on(result.model, growing)
          and is_pruned_on(
            result.model,
            grow_model(dataset.columns, growing, settings),
            held,
            settings.max_questions,
          )
      } else {
        growing = borrowed(dataset.examples)
        is_grown_on(result.model, growing)
          and is_capped(
            result.model,
            grow_model(dataset.columns, growing, settings),
            settings.max_questions,
          )
      }
  }

  check_labels(training, settings.label, settings.missing_words)
  check_costs(training, settings)
  dataset = read_dataset(training.names, take training.rows, settings)
  percent = settings.hold_out else {
    grown = grow_model(dataset.columns, borrowed(dataset.examples), settings)
    return Trained { model: capped(grown, settings.max_questions), held_labels: Set() }
  }

  (growing, held) = hold_out.divide(dataset.examples, percent)
  if held.is_empty() {
    fail BadInput { message: "there are too few rows to hold out {percent}% of them" }
  }

  var model = grow_model(dataset.columns, growing, settings)
  leaf_costs = LeafCosts.on(model.root, held, model.costs)
  prune_model(edit model, leaf_costs, held.size, settings.max_questions, proof_only(held))
  Trained { model, held_labels: Set.of(held.map(row => row.label)) }
}

pub fn labels_in(labeled: Sheet, label: Str) -> Set<Text> {
  label_at = position(labeled.names, label)
  Set.of(labeled.rows.map(row => row[label_at]))
}

// All that's promised about a tree and the rows that it was grown on. It's still true after
// pruning.
spec fn is_grown_on(model: Model, rows: [read Example]) -> Bool {
  counts_rows(model.root, rows)
    and predicts_by(model.root, model.costs)
    and has_no_node_below(model.root, model.limits.min_leaf)
    and has_rules_from(model.root, rows, model.limits.min_leaf, model.costs)
    and model.root.depth() <= model.limits.max_depth
}

spec fn is_within(root: Node, max_questions: Size?) -> Bool {
  cap = max_questions else return true
  root.questions() <= cap
}

// A model that fits is left as it is. Any other only loses questions, until it fits and none is
// idle.
spec fn is_capped(after: Model, before: Model, max_questions: Size?) -> Bool {
  if max_questions is some(cap) and before.root.questions() > cap {
    identical(after, Model {
      ..before,
      root: cut_down(before.root, cap, before.costs),
      cap: after.cap,
    })
      and records_cap(after, cap, before.root, cost: none)
      and is_cut_to(after.root, before.root, cap, before.costs)
  } else {
    identical(after, before)
  }
}

spec fn records_cap(model: Model, max_questions: Int, uncapped: Node, cost: Int?) -> Bool {
  model.cap is some(cap)
    and cap.max_questions == max_questions
    and cap.questions_before == uncapped.questions()
    and cap.cost_after == cost
}

spec fn is_cut_to(after: Node, before: Node, cap: Int, costs: Costs) -> Bool {
  after.questions() <= cap and is_cut_from(after, before) and has_none_idle(after, costs)
}

// Pruning added no cost, and its tree was cut only if that didn't fit the cap. Either way, no
// question is left that saves none, and what each of the two did is reported truly.
pub spec fn is_pruned_on(
  after: Model,
  before: Model,
  validation: [read Example],
  max_questions: Size?,
) -> Bool {
  uncapped = pruned(before.root, validation, before.costs)
  has_its_tree = if max_questions is some(cap) and uncapped.questions() > cap {
    cut = cut_down(uncapped, cap, before.costs)
    identical(after.root, pruned_again(cut, validation, before.costs))
      and is_cut_to(after.root, uncapped, cap, before.costs)
      and records_cap(after, cap, uncapped, cost_of(after.root, validation, before.costs))
  } else {
    identical(after.root, uncapped) and after.cap is none
  }

  has_its_tree
    and identical(after, Model {
      ..before,
      root: after.root,
      pruning: after.pruning,
      cap: after.cap,
    })
    and earns_its_keep(after.root, validation, before.costs)
    and after.pruning is some(report)
    and report.excludes_cap
    and report.cost_after <= report.cost_before
    and report.rows == validation.size
    and report.questions_before == before.root.questions()
    and report.cost_before == cost_of(before.root, validation, before.costs)
    and report.cost_after == cost_of(uncapped, validation, before.costs)
}

pub fn prune_on_sheet(edit model: Model, validation: Sheet, max_questions: Size? = none) {
  claim succeeds == can_validate(old model, validation)
  claim if succeeds {
    is_pruned_on(model, old model, validation_rows(old model, validation), max_questions)
  }

  claim if succeeds { is_within(model.root, max_questions) }

  claim every training: [read Example] {
    if counts_rows(old model.root, training) { counts_rows(model.root, training) }
  }

  claim every min_rows: Int {
    if has_no_node_below(old model.root, min_rows) { has_no_node_below(model.root, min_rows) }
  }

  claim every training: [read Example] {
    if is_grown_on(old model, training) { is_grown_on(model, training) }
  }

  spec examples = validation_rows(model, validation)
  var rows = read_validation(model, validation), leaf_costs = LeafCosts.new(model.root)
  label_at = position(validation.names, model.label)
  spec in_full = rows.in_full
  for at, row in validation.rows {
    invariant identical(rows.in_full, in_full)
      and leaf_costs.are_for(model.root, examples[..at], model.costs)

    rows.select(at)
    leaf_costs.add_row(model.root, rows.cells, row[label_at], model.costs.of(row[label_at]))
  }

  prune_model(edit model, leaf_costs, validation.rows.size, max_questions, proof_only(examples))
}

// This is for a model that has no validation rows.
fn capped(take model: Model, max_questions: Size?) -> Model {
  claim is_capped(result, old model, max_questions)
  claim every training: [read Example] {
    if is_grown_on(old model, training) { is_grown_on(result, training) }
  }

  cap = max_questions else return model
  questions_before = model.root.question_count()
  if questions_before <= cap { return model }
  root = cut_down(model.root, cap, model.costs)
  proof cutting_keeps_the_rules(root, model.root, model.costs)
  Model { ..model, root, cap: Cap { max_questions: cap, questions_before, cost_after: none } }
}

fn prune_model(
  edit model: Model,
  leaf_costs: LeafCosts,
  row_count: Size,
  max_questions: Size?,
  validation: ProofOnly<List<read Example>>,
) {
  proved require leaf_costs.are_for(model.root, validation, model.costs),
    row_count == validation.size
  claim is_pruned_on(model, old model, validation, max_questions)
  claim every training: [read Example] {
    if is_grown_on(old model, training) { is_grown_on(model, training) }
  }

  var cut = prune(model.root, :unhelpful, leaf_costs, model.costs, validation)
  proof cutting_keeps_the_rules(cut.root, model.root, model.costs)
  questions_before = cut.root.question_count()
  model.cap = none
  if max_questions is some(cap) and questions_before > cap {
    fewer = cut_down(cut.root, cap, model.costs)
    proof cuts_add_up(fewer, cut.root, model.root)
    proof cutting_keeps_the_leaf_costs(fewer, model.root, leaf_costs, validation, model.costs)
    Pruned { root, cost_after, .. } =
      prune(fewer, :unhelpful_or_idle, leaf_costs, model.costs, validation)
    proof cutting_keeps_the_rules(root, fewer, model.costs)
    proof cuts_add_up(root, fewer, cut.root)
    proof cutting_keeps_the_rules(root, cut.root, model.costs)
    cut.root = root
    model.cap = Cap { max_questions: cap, questions_before, cost_after }
  }

  model.pruning = Pruning {
    rows: row_count,
    questions_before: model.root.question_count(),
    cost_before: cut.cost_before,
    cost_after: cut.cost_after,
    excludes_cap: true,
  }

  model.root = cut.root
}

fn grow_model(
  take columns: List<Column>,
  growing: List<read Example>,
  settings: Settings,
) -> Model {
  proved require have_width(growing, columns.size)
  claim fails == (growing.size < settings.limits.min_leaf)
  claim if succeeds { is_grown_on(result, growing) }
  claim if succeeds {
    identical(
      result.root,
      pruned(grow.grow(growing, settings.limits, result.costs), growing, result.costs),
    )
      and result.columns == old columns
      and result.limits == settings.limits
      and (every label: Str { result.costs.of(label) == settings.costs.of(label) })
      and result.label == settings.label
      and result.missing_words == settings.missing_words
      and result.pruning is none
  }

  if growing.size < settings.limits.min_leaf {
    have = growing.size.with_noun("training row", "training rows")
    fail BadInput { message: "{have} can't fill a leaf of {settings.limits.min_leaf} (--min-leaf)" }
  }

  costs = settings.costs.above_one()

  // A question can make its branches purer and yet save no cost. Those are just clutter.
  grown = grow.grow(growing, settings.limits, costs)
  leaf_costs = LeafCosts.on(grown, growing, costs)
  root = prune(grown, :unhelpful, leaf_costs, costs, proof_only(growing)).root
  proof cutting_keeps_the_rules(root, grown, costs)
  Model {
    label: settings.label,
    columns,
    missing_words: settings.missing_words,
    limits: settings.limits,
    costs,
    root,
  }
}
