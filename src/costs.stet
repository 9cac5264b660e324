// What it costs to get a row wrong, by the row's true label.

pub type Cost = Int where 1 <= it <= 1000
pub data LabelCost { label: Text, cost: Cost }
pub type Costs { by_label: Map<Text, Cost> }

// Reads LABEL=N. A label may have an = of its own, as <=50K does.
pub fn LabelCost.parse(text: Str) -> LabelCost? {
  (label, number) = text.cut_last('=')
  if label.is_empty() { return none }
  LabelCost { label, cost: try Cost.of(try (try number).to_int()) }
}

// Every label costs 1.
pub fn Costs.new() -> Costs { Costs { by_label: Map() } }

// Returns none if a label is given twice.
pub fn Costs.from_list(given: [LabelCost]) -> Costs? {
  claim (result is not none) == given.all_distinct(each => each.label)
  claim if result is some(costs) {
    every each in given { costs.of(each.label) == each.cost }
  }

  claim if result is some(costs) {
    every label: Str {
      costs.of(label) == 1 or any each in given { each.label == label }
    }
  }

  by_label = Map.of(given, each => (each.label, each.cost))
  if by_label.size < given.size { none } else { Costs { by_label } }
}

pub fn Costs.of(self, label: Str) -> Cost { @by_label.get(label) else 1 }

pub fn Costs.labels(self) -> List<Text> { @by_label.keys() }

pub fn Costs.is_empty(self) -> Bool { @by_label.is_empty() }

pub fn Costs.highest(self) -> Cost { @by_label.values().max() else 1 }

// In the order of their labels.
pub fn Costs.list(self) -> List<LabelCost> {
  @by_label.map((label, cost) => LabelCost { label, cost }).sorted_by(each => each.label[..])
}

// A model keeps only these, so that a cost of 1 leaves no trace in what's printed or saved.
pub fn Costs.above_one(self) -> Costs {
  claim every label: Str { result.of(label) == @of(label) }

  Costs { by_label: @by_label.filter((_, cost) => cost > 1) }
}
