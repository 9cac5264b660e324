// Why neither the order of the rows nor an ignored column can change a model.
part of train

pub proof fn row_order_is_ignored(a: Sheet, b: Sheet, settings: Settings, validation: Validation) {
  require identical(a.names, b.names), is_permutation(a.rows, b.rows)

  // Both orders give the same model, or both are refused.
  claim if train(a, settings, validation) fails _ { not (train(b, settings, validation) returns _) }
  claim if train(a, settings, validation) returns first {
    if train(b, settings, validation) returns second { identical(first, second) }
  }

  if settings.kept_rows(a.names, a.rows) returns rows_a {
    if settings.kept_rows(b.names, b.rows) returns rows_b {
      has_one_sorted_order(rows_a.sorted(), rows_b.sorted())
    }
  }
}

proof fn has_one_sorted_order(a: List<List<Text>>, b: List<List<Text>>) {
  require is_permutation(a, b), a.is_sorted(), b.is_sorted()
  claim identical(a, b)

  prove every i in 1..b.size { b[i - 1] < b[i] or identical(b[i - 1], b[i]) }

  permutation_sorted(a, b, (x, y) => x < y)
}

// The model is that of the same file with the ignored columns taken out.
pub proof fn ignored_columns_have_no_effect(
  full: Sheet,
  bare: Sheet,
  settings: Settings,
  validation: Validation,
) {
  require not settings.ignored.is_empty(), not settings.ignored.has(settings.label)
  require identical(bare.names, full.names.filter(name => not settings.ignored.has(name)))
  require identical(bare.rows, full.rows.map(row => texts_under(bare.names, full.names, row)))
  claim if train(full, settings, validation) returns first {
    if train(bare, Settings { ..settings, ignored: Set() }, validation) returns second {
      identical(first, second)
    }
  }

  prove identical(settings.kept_names(full.names), bare.names)
  prove identical(Settings { ..settings, ignored: Set() }.kept_names(bare.names), bare.names)
  prove if settings.kept_rows(full.names, full.rows) returns kept { identical(kept, bare.rows) }
}

// By train's claims, both orders give the same model, or both are refused.
pub proof fn validation_order_is_ignored(
  model: Model,
  a: Sheet,
  b: Sheet,
  first: Model,
  second: Model,
  max_questions: Size?,
) {
  require identical(a.names, b.names), is_permutation(a.rows, b.rows)

  spec uncapped = pruned(model.root, validation_rows(model, a), model.costs)

  require if max_questions is some(cap) and uncapped.questions() > cap {
    cut_down(uncapped, cap, model.costs) returns _
  }

  claim can_validate(model, a) == can_validate(model, b)
  claim if is_pruned_on(first, model, validation_rows(model, a), max_questions)
      and is_pruned_on(second, model, validation_rows(model, b), max_questions) {
    identical(first, second)
  }

  (rows_a, rows_b) = (validation_rows(model, a), validation_rows(model, b))
  pruning_ignores_order(model.root, rows_a, rows_b, model.costs)
  cost_ignores_order(model.root, rows_a, rows_b, model.costs)
  prove every cut: Node {
    identical(pruned_again(cut, rows_a, model.costs), pruned_again(cut, rows_b, model.costs))
  } by {
    pruning_again_ignores_order(cut, rows_a, rows_b, model.costs)
  }
}
