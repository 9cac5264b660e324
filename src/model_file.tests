import ./samples { grown }
import ./show

fn model_of(lines: [Text], max_depth: Size = 9) -> Model {
  Model {
    label: "y",
    columns: [Column { name: "size", kind: :number }, Column { name: "color", kind: :category }],
    missing_words: ["?"],
    limits: Limits { min_leaf: 1, max_depth, max_backups: 3 },
    root: grown(lines, max_depth: max_depth),
    pruning: Pruning { rows: 4, questions_before: 3, mistakes_before: 2, mistakes_after: 1 },
  }
}

const small: List<Text> = ["0.1 red A", "0.2 red A", "0.4 tan B", "0.7 tan C"]

test "a saved model reads back the same" {
  expect decode(encode(model_of(small))) == model_of(small)
}

test "a tree that's deeper than JSON can nest reads back the same" {
  model = model_of(List.filled_by(600, at => "{at} red {at % 2}"), max_depth: 600)
  expect model.root.question_count() == 599
  expect decode(encode(model)) == model
}

fn problem_after(change: fn(edit ModelFile)) -> Text {
  var file = json.decode<ModelFile>(encode(model_of(small)))
  change(edit file)
  _ = decode(json.encode(file)) catch e {
    return e.message.trim_prefix("this isn't a valid model: ")
  }

  "none"
}

test "a model that contradicts itself is refused" {
  expect problem_after(file => file.nodes.clear()) == "its nodes don't make one tree"
  expect problem_after(file => file.nodes[0].rule = none) == "its nodes don't make one tree"
  expect problem_after(file => file.nodes.truncate(4)) == "a question lacks a branch"
  expect problem_after(file => file.nodes[1].counts[0].count = 3) == "its counts don't add up"
  expect problem_after(file => file.nodes[1].counts.clear()) == "a node's counts are impossible"
  expect problem_after(file => file.nodes[0].counts[0].count = 1 << 56)
    == "a node's counts are impossible"
  expect problem_after(file => file.limits.min_leaf = 2) == "a node has fewer rows than the minimum"
  expect problem_after(file => file.columns.truncate(1)) == "a question doesn't fit its column"
  expect problem_after(file => file.columns.reverse()) == "a question doesn't fit its column"
}

test "a damaged model is refused, or can be printed" (position: u16, byte: u8) {
  var contents = json.encode(json.decode<ModelFile>(encode(model_of(small)))).into_bytes()
  at = Int(position) % contents.size
  contents[at] = byte
  model = decode(contents) catch BadInput(_) { return }
  expect show.model_text(model).starts_with("Predicts:")
}
