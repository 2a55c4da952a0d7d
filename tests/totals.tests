// A running total that depends on its own end, as when each node prints the document's length.
import attributes { Circular, Context, Evaluator, Node, Tree }
import random

type Length = before | after | printed

const root = Node(0)

// A node's item is how many times it prints the length.
fn length(edit at: Context<Int, Length, Int>, attribute: Length) -> Int {
  match attribute {
    :before => at.previous(:after) else at.parent(:before) else 0
    :after => (at.last_child(:after) else at.own(:before)) + at.own(:printed)
    :printed => "{at.get(root, :after)}".size * at.item()
  }
}

// The length has at most four digits here, so working it out by hand takes at most five rounds.
fn circular(_attribute: Length) -> Circular<Int>? { Circular { start: 0, limit: 20 } }

fn length_by_hand(tree: Tree<Int>) -> Int {
  prints = tree.nodes().sum(node => tree.item(node))
  var total = 0
  while total != prints * "{total}".size { total = prints * "{total}".size }
  total
}

test "a running total doesn't use up its limit by having many terms" {
  var tree = Tree<Int>.new()
  _ = tree.add(1)
  for _ in 1..100 { _ = tree.add_child(root, 1) }

  var lengths = Evaluator.new(tree, length, circular)
  expect lengths.get(root, :after) == length_by_hand(tree)
}

test "one small limit suits a running total over any shape of tree" (seed: u32) {
  set_time_limit(120s)
  var rng = random.new(seed), tree = Tree<Int>.new()
  _ = tree.add(1)

  // Each parent is among the first few nodes or the latest few, so trees run from wide to deep.
  reach = 1 + rng.below(2.pow(rng.below(9)))
  is_deep = rng.below(2) == 0
  for number in 1..1 + rng.below(400) {
    pick = rng.below(min(reach, number))
    _ = tree.add_child(Node(if is_deep { number - 1 - pick } else { pick }), rng.below(4))
  }

  var lengths = Evaluator.new(tree, length, circular)
  _ = lengths.get(Node(rng.below(tree.size())), Length.all[rng.below(Length.all.size)])
  expect lengths.get(root, :after) == length_by_hand(tree)
}
