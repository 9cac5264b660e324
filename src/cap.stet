// Cuts a tree down to a number of questions, going by what each saves on the training rows.
import ./costs { Costs }
import ./prune { Mistakes }
import ./tally { Tally }
import ./tree { Fork, Node }

// Gives what cutting one question at a time would, always the one that saves the least of those
// with a leaf on each side. A question can only go after all those below it, so it lasts as long as
// the best of them. That's its worth, and one sort by worth finds the questions that would be left.
pub fn cut_down(root: Node, max_questions: Size, costs: Costs) -> Node {
  var worths = List<i128>()
  _ = add_worths(root, costs, edit worths)
  ranked = List.filled_by(worths.size, at => at).sorted_by(at => (-worths[at], at))
  var staying = Set.of(ranked.first_items(max_questions)), next = 0
  keep(root, costs, edit staying, edit next)
}

// Adds the worth of each question, in printed order, and returns the first.
fn add_worths(node: Node, costs: Costs, edit worths: List<i128>) -> i128 {
  fork = node.fork else return 0
  at = worths.size
  worths.push(saving(node.tally, fork.yes.tally, fork.no.tally, costs))
  yes = add_worths(fork.yes, costs, edit worths)
  no = add_worths(fork.no, costs, edit worths)
  worths[at] = max(worths[at], max(yes, no))
  worths[at]
}

// Questions are numbered in printed order, from `next`. Each that's met is taken out of `staying`.
fn keep(node: Node, costs: Costs, edit staying: Set<Int>, edit next: Int) -> Node {
  fork = node.fork else return node
  stays = staying.swap_remove(next)
  next += 1
  yes = keep(fork.yes, costs, edit staying, edit next)
  no = keep(fork.no, costs, edit staying, edit next)
  if not stays or is_idle(node.tally, yes, no, costs) { return Node.leaf(copy node.tally) }
  Node.branch(copy node.tally, Fork { rule: copy fork.rule, yes, no })
}

// A question may have saved cost on the validation rows only through some that `cut_down` took.
// This cuts those, and any that are then idle. It returns the tree, and its cost on the validation
// rows.
pub fn prune_again(node: Node, counted: Mistakes, costs: Costs) -> (Node, Size) {
  fork = node.fork else return (node, counted.as_leaf)
  below = counted.below else panic("the counts have the tree's shape")
  (yes, yes_cost) = prune_again(fork.yes, below.yes, costs)
  (no, no_cost) = prune_again(fork.no, below.no, costs)
  if counted.as_leaf <= yes_cost + no_cost or is_idle(node.tally, yes, no, costs) {
    return (Node.leaf(node.tally), counted.as_leaf)
  }

  (Node.branch(node.tally, Fork { rule: fork.rule, yes, no }), yes_cost + no_cost)
}

// Returns true if a question with these branches could be cut, and saves nothing.
fn is_idle(whole: Tally, yes: Node, no: Node, costs: Costs) -> Bool {
  yes.fork is none and no.fork is none and saving(whole, yes.tally, no.tally, costs) <= 0
}

// How much less two leaves cost on their training rows than one.
fn saving(whole: Tally, yes: Tally, no: Tally, costs: Costs) -> i128 {
  whole.cost_if(whole.label(), costs)
    - yes.cost_if(yes.label(), costs)
    - no.cost_if(no.label(), costs)
}
