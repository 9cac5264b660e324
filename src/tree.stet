// A classification tree, with the counts of the training rows that reached each node.
import ./columns { Example }
import ./costs { Costs }
import ./question { count_answering }
import ./rule { Rule, goes_yes }
import ./tally { Tally, count_labeled }

pub data Fork { rule: Rule, yes: Node, no: Node }

pub type Node { pub readonly tally: Tally, pub readonly fork: Fork? }
  // A parent's count is the sum of its children's, in all and for each label.
  claim if @fork is some(fork) { @tally.adds_up(fork.yes.tally, fork.no.tally) }

pub spec fn yes_rows_of(rule: Rule, rows: [read Example]) -> [read Example] {
  rows.filter(row => goes_yes(rule, row.cells))
}

pub spec fn no_rows_of(rule: Rule, rows: [read Example]) -> [read Example] {
  rows.filter(row => not goes_yes(rule, row.cells))
}

// Each row goes down one branch of each question, and every node counts just those that reach it.
pub spec fn counts_rows(node: Node, rows: [read Example]) -> Bool {
  if not node.tally.describes(rows) { return false }
  fork = node.fork else return true
  counts_rows(fork.yes, yes_rows_of(fork.rule, rows))
    and counts_rows(fork.no, no_rows_of(fork.rule, rows))
}

// Every node would predict its cheapest label, if it were a leaf.
pub spec fn predicts_by(node: Node, costs: Costs) -> Bool {
  if not node.tally.predicts_by(costs) { return false }
  fork = node.fork else return true
  predicts_by(fork.yes, costs) and predicts_by(fork.no, costs)
}

pub spec fn has_no_node_below(node: Node, min_rows: Int) -> Bool {
  if node.tally.size < min_rows { return false }
  fork = node.fork else return true
  has_no_node_below(fork.yes, min_rows) and has_no_node_below(fork.no, min_rows)
}

// It's the same tree, except that some of its questions have become leaves.
pub spec fn is_cut_from(after: Node, before: Node) -> Bool {
  if not identical(after.tally, before.tally) { return false }
  fork = after.fork else return true
  before.fork is some(was)
    and identical(fork.rule, was.rule)
    and is_cut_from(fork.yes, was.yes)
    and is_cut_from(fork.no, was.no)
}

pub spec fn Node.depth(self) -> Int {
  claim result >= 0

  fork = @fork else return 0
  1 + max(fork.yes.depth(), fork.no.depth())
}

pub spec fn Node.as_leaf(self) -> Node { Node { tally: @tally, fork: none } }

pub spec fn Node.with_branches(self, yes: Node, no: Node) -> Node {
  require @fork is some(fork)
    and identical(yes.tally, fork.yes.tally)
    and identical(no.tally, fork.no.tally)

  fork = @fork else return self
  Node { tally: @tally, fork: Fork { rule: fork.rule, yes, no } }
}

pub fn Node.leaf(take tally: Tally) -> Node { Node { tally, fork: none } }

pub fn Node.branch(take tally: Tally, take fork: Fork) -> Node {
  proved require tally.adds_up(fork.yes.tally, fork.no.tally)

  Node { tally, fork }
}

pub spec fn Node.questions(self) -> Int {
  claim result >= 0

  fork = @fork else return 0
  1 + fork.yes.questions() + fork.no.questions()
}

pub fn Node.question_count(self) -> Size {
  claim result == @questions()

  fork = @fork else return 0
  1 + fork.yes.question_count() + fork.no.question_count()
}

pub spec fn Node.asks_about(self, column: Int) -> Bool {
  fork = @fork else return false
  fork.rule.question.column == column
    or fork.rule.backups.any(backup => backup.question.column == column)
    or fork.yes.asks_about(column)
    or fork.no.asks_about(column)
}

// Sets `is_asked` for each column that a question or a backup asks about.
pub fn Node.mark_columns(self, edit is_asked: [Bool]) {
  claim is_asked.size == (old is_asked).size
  claim every column, is_set in is_asked {
    is_set == ((old is_asked)[column] or @asks_about(column))
  }

  fork = @fork else return
  is_asked[fork.rule.question.column] = true
  for at, backup in fork.rule.backups {
    invariant every column, is_set in is_asked {
      is_set
        == ((old is_asked)[column]
          or fork.rule.question.column == column
          or fork.rule.backups[..at].any(each => each.question.column == column))
    }

    is_asked[backup.question.column] = true
  }

  fork.yes.mark_columns(edit is_asked)
  fork.no.mark_columns(edit is_asked)
}

// Returns the rows that take the yes branch, and those that take the no branch.
pub fn partition(rule: Rule, rows: [read Example]) -> (List<read Example>, List<read Example>) {
  from rows
  claim identical(result.0, yes_rows_of(rule, rows)) and identical(result.1, no_rows_of(rule, rows))
  claim result.0.size + result.1.size == rows.size
  claim result.0.size >= count_answering(rule.question, rows, true)
  claim result.1.size >= count_answering(rule.question, rows, false)
  claim every label: Str {
    count_labeled(result.0, label) + count_labeled(result.1, label) == count_labeled(rows, label)
  }

  var yes = List<read Example>(), no = List<read Example>()
  for row in rows {
    if rule.decide(row.cells).is_yes { yes.push(row) } else { no.push(row) }
  }

  (yes, no)
}
