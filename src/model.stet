// A trained tree, with all that's needed to describe it and to read new rows for it.
import ./columns { Column }
import ./grow { Limits }
import ./tree { Node }

pub data Model {
  label: Text,            // The name of the column that's predicted.
  columns: List<Column>,  // A question's `column` is a position in this list.
  missing_words: List<Text>,
  limits: Limits,
  root: Node,
}
