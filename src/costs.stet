// What it costs to get a row wrong, by the row's true label.

pub type Cost = Int where 1 <= it <= 1000
pub data LabelCost { label: Text, cost: Cost }
pub type Costs { by_label: Map<Text, Cost> }

// Every label costs 1.
pub fn Costs.new() -> Costs { Costs { by_label: Map() } }

// Returns none if a label is given twice.
pub fn Costs.from_list(given: [LabelCost]) -> Costs? {
  claim (result is not none) == given.all_distinct(each => each.label)
  claim if result is some(costs) {
    every each in given { costs.of(each.label) == each.cost }
  }

  claim if result is some(costs) {
    every label: Str {
      costs.of(label) == 1 or any each in given { each.label == label }
    }
  }

  by_label = Map.of(given, each => (each.label, each.cost))
  if by_label.size < given.size { none } else { Costs { by_label } }
}

pub fn Costs.of(self, label: Str) -> Cost { @by_label.get(label) else 1 }
