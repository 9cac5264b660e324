// Turns a sheet of labeled rows into a model: grows a tree, prunes it, and then caps it.
part proofs/train

import ./cap { cut_down }
import ./columns { Column, Example, borrowed, have_width }
import ./costs { Costs }
import ./dataset { check_costs, check_labels, has_costed_labels, has_labels, read_dataset }
import ./grow { has_rules_from }
import ./hold_out
import ./model { Cap, Model, Pruning }
import ./prune {
  LeafCosts, cost_ignores_order, cost_of, cuts_add_up, cutting_keeps_the_leaf_costs,
  cutting_keeps_the_rules, earns_its_keep, has_none_idle, is_cut_from_itself, prune, pruned,
  pruned_again, pruning_again_ignores_order, pruning_ignores_order,
}
import ./settings { Settings }
import ./sheet { BadInput, Sheet, texts_under }
import ./tree { Node, counts_rows, has_no_node_below, is_cut_from, predicts_by }
import ./validation { BadValidation, Validated, Validation, can_validate, validation_rows }

pub data Trained {
  model: Model,
  validated_labels: Set<Text>,  // The labels of the validation rows, if there were any.
}

pub fn train(
  take training: Sheet,
  settings: Settings,
  validation: Validation = :nothing,
) -> Trained {
  claim if not can_grow(old training, settings, validation) {
    fails BadInput
  } else if validation is :file(labeled) {
    dataset = read_dataset((old training).names, (old training).rows, settings)
    grown = grow_model(dataset.columns, borrowed(dataset.examples), settings)
    if can_validate(grown, labeled) { succeeds } else { fails BadValidation }
  } else {
    succeeds
  }

  claim if succeeds {
    has_no_node_below(result.model.root, settings.limits.min_leaf)
  }

  claim if succeeds { is_within(result.model.root, settings.max_questions) }

  // No row of the file is lost: each is counted by the root, or else was held out.
  claim if succeeds {
    rows_used(result.model, validation) == (old training).rows.size
  }

  // The tree keeps every rule on the rows that it's grown on, and validation rows only prune it.
  claim if succeeds {
    dataset = read_dataset((old training).names, (old training).rows, settings)
    result.model.columns == dataset.columns
      and result.model.limits == settings.limits
      and (every label: Str { result.model.costs.of(label) == settings.costs.of(label) })
      and if validation is :held_out(percent) {
        (growing, held) = hold_out.divide(dataset.examples, percent)
        grown = grow_model(dataset.columns, growing, settings)
        is_grown_on(result.model, growing)
          and is_pruned_on(result.model, grown, held, settings.max_questions)
      } else {
        growing = borrowed(dataset.examples)
        grown = grow_model(dataset.columns, growing, settings)
        is_grown_on(result.model, growing)
          and if validation is :file(labeled) {
            is_pruned_on(
              result.model,
              grown,
              validation_rows(grown, labeled),
              settings.max_questions,
            )
          } else {
            is_capped(result.model, grown, settings.max_questions)
          }
      }
  }

  check_labels(training, settings.label, settings.missing_words)
  check_costs(training, settings)
  dataset = read_dataset(training.names, take training.rows, settings)
  (growing, held) = validation.divide(dataset.examples)
  var model = grow_model(dataset.columns, growing, settings)
  validated = validation.apply_to(model, held)
  prune_and_cap(edit model, validated, settings.max_questions)
  Trained { model, validated_labels: validated?.labels else Set() }
}

fn grow_model(
  take columns: List<Column>,
  growing: List<read Example>,
  settings: Settings,
) -> Model {
  proved require have_width(growing, columns.size)
  claim fails == (growing.size < settings.limits.min_leaf)
  claim if succeeds { is_grown_on(result, growing) }
  claim if succeeds {
    identical(
      result.root,
      pruned(grow.grow(growing, settings.limits, result.costs), growing, result.costs),
    )
      and result.columns == old columns
      and result.limits == settings.limits
      and (every label: Str { result.costs.of(label) == settings.costs.of(label) })
      and result.label == settings.label
      and result.missing_words == settings.missing_words
      and result.pruning is none
      and result.cap is none
  }

  if growing.size < settings.limits.min_leaf {
    have = growing.size.with_noun("training row", "training rows")
    fail BadInput { message: "{have} can't fill a leaf of {settings.limits.min_leaf} (--min-leaf)" }
  }

  costs = settings.costs.above_one()

  // A question can make its branches purer and yet save no cost. Those are just clutter.
  grown = grow.grow(growing, settings.limits, costs)
  leaf_costs = LeafCosts.on(grown, growing, costs)
  root = prune(grown, :unhelpful, leaf_costs, costs, proof_only(growing)).root
  proof cutting_keeps_the_rules(root, grown, costs)
  Model {
    label: settings.label,
    columns,
    missing_words: settings.missing_words,
    limits: settings.limits,
    costs,
    root,
  }
}

// Prunes a grown tree on its validation rows, if it has any, and then cuts it to fit the cap.
pub fn prune_and_cap(edit model: Model, validated: Validated?, max_questions: Size?) {
  proved require model.cap is none, if validated is some(found) { found.is_for(model) }
  claim if validated is some(found) {
    is_pruned_on(model, old model, found.rows, max_questions)
  } else {
    is_capped(model, old model, max_questions)
  }

  claim is_within(model.root, max_questions)

  claim every training: [read Example] {
    if counts_rows(old model.root, training) { counts_rows(model.root, training) }
  }

  claim every min_rows: Int {
    if has_no_node_below(old model.root, min_rows) { has_no_node_below(model.root, min_rows) }
  }

  claim every training: [read Example] {
    if is_grown_on(old model, training) { is_grown_on(model, training) }
  }

  if validated is some(found) { prune_model(edit model, found) }
  spec uncapped = model.root
  if max_questions is some(most) { cap_model(edit model, most, validated) }
  proof is_cut_from_itself(uncapped)
  proof cuts_add_up(model.root, uncapped, (old model).root)
  proof cutting_keeps_the_rules(model.root, (old model).root, model.costs)
}

fn prune_model(edit model: Model, validated: Validated) {
  proved require validated.is_for(model)

  var cut = prune(model.root, :unhelpful, validated.leaf_costs, model.costs, validated.rows)
  proof cutting_keeps_the_leaf_costs(
    cut.root, model.root, validated.leaf_costs, validated.rows, model.costs,
  )
  model.pruning = Pruning {
    rows: validated.row_count,
    questions_before: model.root.question_count(),
    cost_before: cut.cost_before,
    cost_after: cut.cost_after,
    form: :current,
  }

  model.root = take cut.root
}

// A tree that fits is left as it is, and its model doesn't record the cap.
fn cap_model(edit model: Model, max_questions: Size, validated: Validated?) {
  proved require if validated is some(found) { found.is_for(model) }

  questions_before = model.root.question_count()
  if questions_before <= max_questions { return }
  var root = cut_down(model.root, max_questions, model.costs), cost_after: Size? = none

  // A question may have saved cost on the validation rows only through some that were just cut.
  if validated is some(found) {
    proof cutting_keeps_the_leaf_costs(root, model.root, found.leaf_costs, found.rows, model.costs)
    var cut = prune(root, :unhelpful_or_idle, found.leaf_costs, model.costs, found.rows)
    proof cutting_keeps_the_rules(cut.root, root, model.costs)

    // The two cuts make one, so the tree has still only lost questions.
    proof cuts_add_up(cut.root, root, model.root)
    root = take cut.root
    cost_after = cut.cost_after
  }

  model.root = root
  model.cap = Cap { max_questions, questions_before, cost_after }
}

spec fn can_grow(training: Sheet, settings: Settings, validation: Validation) -> Bool {
  settings.fits(training.names)
    and has_labels(training, settings.label, settings.missing_words)
    and has_costed_labels(training, settings)
    and is_enough(training.rows.size, settings.limits.min_leaf, validation)
}

spec fn is_enough(row_count: Int, min_leaf: Int, validation: Validation) -> Bool {
  :held_out(percent) = validation else return row_count >= min_leaf
  held = row_count * percent / 100
  held > 0 and row_count - held >= min_leaf
}

spec fn rows_used(model: Model, validation: Validation) -> Int {
  model.root.tally.size + (if validation is :file(_) { 0 } else { model.pruning?.rows else 0 })
}

// All that's promised about a tree and the rows that it was grown on. It's still true after
// pruning.
spec fn is_grown_on(model: Model, rows: [read Example]) -> Bool {
  counts_rows(model.root, rows)
    and predicts_by(model.root, model.costs)
    and has_no_node_below(model.root, model.limits.min_leaf)
    and has_rules_from(model.root, rows, model.limits.min_leaf, model.costs)
    and model.root.depth() <= model.limits.max_depth
}

spec fn is_within(root: Node, max_questions: Size?) -> Bool {
  cap = max_questions else return true
  root.questions() <= cap
}

// A model that fits is left as it is. Any other only loses questions, until it fits and none is
// idle.
spec fn is_capped(after: Model, before: Model, max_questions: Size?) -> Bool {
  if max_questions is some(cap) and before.root.questions() > cap {
    identical(after, Model {
      ..before,
      root: cut_down(before.root, cap, before.costs),
      cap: after.cap,
    })
      and records_cap(after, cap, before.root, cost: none)
      and is_cut_to(after.root, before.root, cap, before.costs)
  } else {
    identical(after, before)
  }
}

spec fn records_cap(model: Model, max_questions: Int, uncapped: Node, cost: Int?) -> Bool {
  model.cap is some(cap)
    and cap.max_questions == max_questions
    and cap.questions_before == uncapped.questions()
    and cap.cost_after == cost
}

spec fn is_cut_to(after: Node, before: Node, cap: Int, costs: Costs) -> Bool {
  after.questions() <= cap and is_cut_from(after, before) and has_none_idle(after, costs)
}

// Pruning added no cost, and its tree was cut only if that didn't fit the cap. Either way, no
// question is left that saves none, and what each of the two did is reported truly.
pub spec fn is_pruned_on(
  after: Model,
  before: Model,
  validation: [read Example],
  max_questions: Size?,
) -> Bool {
  uncapped = pruned(before.root, validation, before.costs)
  has_its_tree = if max_questions is some(cap) and uncapped.questions() > cap {
    cut = cut_down(uncapped, cap, before.costs)
    identical(after.root, pruned_again(cut, validation, before.costs))
      and is_cut_to(after.root, uncapped, cap, before.costs)
      and records_cap(after, cap, uncapped, cost_of(after.root, validation, before.costs))
  } else {
    identical(after.root, uncapped) and after.cap is none
  }

  has_its_tree
    and identical(after, Model {
      ..before,
      root: after.root,
      pruning: after.pruning,
      cap: after.cap,
    })
    and earns_its_keep(after.root, validation, before.costs)
    and after.pruning is some(report)
    and report.form is :current
    and report.cost_after <= report.cost_before
    and report.rows == validation.size
    and report.questions_before == before.root.questions()
    and report.cost_before == cost_of(before.root, validation, before.costs)
    and report.cost_after == cost_of(uncapped, validation, before.costs)
}
