// Cuts a tree down to a number of questions, going by what each saves on the training rows.
import ./costs { Costs }
import ./prune { has_none_idle, is_idle, saving }
import ./tree { Fork, Node, is_cut_from }

// Gives what cutting one question at a time would, always the one that saves the least of those
// with a leaf on each side. A question can only go after all those below it, so it lasts as long as
// the best of them. That's its worth, and one sort by worth finds the questions that would be left.
pub fn cut_down(root: Node, max_questions: Size, costs: Costs) -> Node {
  claim result.questions() <= max_questions
  claim is_cut_from(result, root) and has_none_idle(result, costs)

  var worths = List<i128>()
  _ = add_worths(root, costs, edit worths)
  ranked = List.filled_by(worths.size, at => at).sorted_by(at => (-worths[at], at))
  var staying = Set.of(ranked.first_items(max_questions)), next = 0
  keep(root, costs, edit staying, edit next)
}

// Adds the worth of each question, in printed order, and returns the first.
fn add_worths(node: Node, costs: Costs, edit worths: List<i128>) -> i128 {
  fork = node.fork else return 0
  at = worths.size
  worths.push(saving(node.tally, fork.yes.tally, fork.no.tally, costs))
  yes = add_worths(fork.yes, costs, edit worths)
  no = add_worths(fork.no, costs, edit worths)
  worths[at] = max(worths[at], max(yes, no))
  worths[at]
}

// Questions are numbered in printed order, from `next`. Each that's met is taken out of `staying`.
fn keep(node: Node, costs: Costs, edit staying: Set<Int>, edit next: Int) -> Node {
  claim 0 <= result.questions() <= (old staying).size - staying.size
  claim is_cut_from(result, node) and has_none_idle(result, costs)

  fork = node.fork else return node
  stays = staying.swap_remove(next)
  next += 1
  yes = keep(fork.yes, costs, edit staying, edit next)
  no = keep(fork.no, costs, edit staying, edit next)
  if not stays or is_idle(node.tally, yes, no, costs) { return Node.leaf(copy node.tally) }
  Node.branch(copy node.tally, Fork { rule: copy fork.rule, yes, no })
}
