// Cuts a tree down to a number of questions, going by what each saves on the training rows.
part proofs/cap

import ./columns { Example }
import ./costs { Costs }
import ./grow { has_rules_from }
import ./prune { LeafCosts, cost_as_leaf, cost_ignores_order, cost_of, earns_its_keep }
import ./tally { Tally }
import ./tree {
  Fork, Node, counts_rows, has_no_node_below, is_cut_from, no_rows_of, predicts_by, yes_rows_of,
}

// It's a question with a leaf on each side, and they cost no less on their training rows than one.
spec fn saves_nothing(node: Node, costs: Costs) -> Bool {
  node.fork is some(fork)
    and fork.yes.fork is none
    and fork.no.fork is none
    and node.tally.cost(costs) <= fork.yes.tally.cost(costs) + fork.no.tally.cost(costs)
}

// Each question that could be cut saves something on the training rows.
pub spec fn has_none_idle(node: Node, costs: Costs) -> Bool {
  fork = node.fork else return true
  not saves_nothing(node, costs)
    and has_none_idle(fork.yes, costs)
    and has_none_idle(fork.no, costs)
}

// Works up from the leaves, and cuts just the questions that save nothing on these rows or are
// idle.
pub spec fn pruned_again(node: Node, rows: [read Example], costs: Costs) -> Node {
  claim identical(result.tally, node.tally)

  fork = node.fork else return node
  yes = pruned_again(fork.yes, yes_rows_of(fork.rule, rows), costs)
  no = pruned_again(fork.no, no_rows_of(fork.rule, rows), costs)
  kept = node.with_branches(yes, no)
  helps = cost_of(kept, rows, costs) < cost_as_leaf(node, rows, costs)
  if helps and not saves_nothing(kept, costs) { kept } else { node.as_leaf() }
}

// Gives what cutting one question at a time would, always the one that saves the least of those
// with a leaf on each side. A question can only go after all those below it, so it lasts as long as
// the best of them. That's its worth, and one sort by worth finds the questions that would be left.
pub fn cut_down(root: Node, max_questions: Size, costs: Costs) -> Node {
  claim result.questions() <= max_questions
  claim is_cut_from(result, root) and has_none_idle(result, costs)

  var worths = List<i128>()
  _ = add_worths(root, costs, edit worths)
  ranked = List.filled_by(worths.size, at => at).sorted_by(at => (-worths[at], at))
  var staying = Set.of(ranked.first_items(max_questions)), next = 0
  keep(root, costs, edit staying, edit next)
}

// Adds the worth of each question, in printed order, and returns the first.
fn add_worths(node: Node, costs: Costs, edit worths: List<i128>) -> i128 {
  fork = node.fork else return 0
  at = worths.size
  worths.push(saving(node.tally, fork.yes.tally, fork.no.tally, costs))
  yes = add_worths(fork.yes, costs, edit worths)
  no = add_worths(fork.no, costs, edit worths)
  worths[at] = max(worths[at], max(yes, no))
  worths[at]
}

// Questions are numbered in printed order, from `next`. Each that's met is taken out of `staying`.
fn keep(node: Node, costs: Costs, edit staying: Set<Int>, edit next: Int) -> Node {
  claim 0 <= result.questions() <= (old staying).size - staying.size
  claim is_cut_from(result, node) and has_none_idle(result, costs)

  fork = node.fork else return node
  stays = staying.swap_remove(next)
  next += 1
  yes = keep(fork.yes, costs, edit staying, edit next)
  no = keep(fork.no, costs, edit staying, edit next)
  if not stays or is_idle(node.tally, yes, no, costs) { return Node.leaf(copy node.tally) }
  Node.branch(copy node.tally, Fork { rule: copy fork.rule, yes, no })
}

// A question may have saved cost on the validation rows only through some that `cut_down` took.
// This cuts those, and any that are then idle. It returns the tree, and its cost on the validation
// rows.
pub fn prune_again(
  node: Node,
  leaf_costs: LeafCosts,
  costs: Costs,
  rows: ProofOnly<List<read Example>>,
) -> (Node, Size) {
  proved require leaf_costs.are_for(node, rows, costs)
  claim identical(result.0, pruned_again(node, rows, costs))
  claim result.1 == cost_of(result.0, rows, costs)
  claim earns_its_keep(result.0, rows, costs)
  claim is_cut_from(result.0, node) and has_none_idle(result.0, costs)

  fork = node.fork else return (node, leaf_costs.as_leaf)
  below = leaf_costs.below else panic("the costs have the tree's shape")
  (yes, yes_cost) =
    prune_again(fork.yes, below.yes, costs, proof_only(yes_rows_of(fork.rule, rows)))
  (no, no_cost) = prune_again(fork.no, below.no, costs, proof_only(no_rows_of(fork.rule, rows)))
  if leaf_costs.as_leaf <= yes_cost + no_cost or is_idle(node.tally, yes, no, costs) {
    return (Node.leaf(node.tally), leaf_costs.as_leaf)
  }

  (Node.branch(node.tally, Fork { rule: fork.rule, yes, no }), yes_cost + no_cost)
}

// Returns true if a question with these branches could be cut, and saves nothing.
fn is_idle(whole: Tally, yes: Node, no: Node, costs: Costs) -> Bool {
  yes.fork is none and no.fork is none and saving(whole, yes.tally, no.tally, costs) <= 0
}

// How much less two leaves cost on their training rows than one.
fn saving(whole: Tally, yes: Tally, no: Tally, costs: Costs) -> i128 {
  claim result == whole.cost(costs) - yes.cost(costs) - no.cost(costs)

  whole.cost_if(whole.label(), costs)
    - yes.cost_if(yes.label(), costs)
    - no.cost_if(no.label(), costs)
}
