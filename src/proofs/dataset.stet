// Why a dataset's columns are in the file's order, once the ignored ones are taken out.
part of dataset

// Taking out the ignored columns, and then the label, leaves those that questions may ask about.
proof fn keeps_askable_names(names: [Text], settings: Settings) {
  claim names
      .filter(name => name == settings.label or not settings.ignored.has(name))
      .filter(name => name != settings.label)
    == names.filter(name => name != settings.label and not settings.ignored.has(name))

  if names.size > 0 { keeps_askable_names(names[..names.size - 1], settings) }
}
