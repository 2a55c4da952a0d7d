// Attributes that flow up, down and sideways.
import attributes { Context, Evaluator, Node, Tree }

type Fact = size | depth | number | last_number | later_siblings | leftmost | above(Int)

fn fact(edit at: Context<Int, Fact, Int>, attribute: Fact) -> Int {
  match attribute {
    :size => 1 + at.children(:size).sum()
    :depth => 1 + (at.parent(:depth) else -1)

    // These two thread a counter through the whole tree, in document order.
    :number => 1 + (at.previous(:last_number) else at.parent(:number) else 0)
    :last_number => at.last_child(:last_number) else at.own(:number)
    :later_siblings => 1 + (at.next(:later_siblings) else -1)
    :leftmost => if at.tree.children(at.node).is_empty() {
      at.item()
    } else {
      at.child(0, :leftmost)
    }
    :above(0) => at.item()
    :above(levels) => at.parent(:above(levels - 1)) else -1
  }
}

// The tree is 10(20(30, 40), 50).
fn sample() -> Tree<Int> {
  var tree = Tree<Int>.new()
  root = tree.add(10)
  inner = tree.add_child(root, 20)
  _ = tree.add_child(inner, 30)
  _ = tree.add_child(inner, 40)
  _ = tree.add_child(root, 50)
  tree
}

fn everywhere(attribute: Fact) -> List<Int> {
  var facts = Evaluator.new(sample(), fact)
  facts.tree.nodes().map(node => facts.get(node, attribute))
}

test everywhere {
  :size           => [5, 3, 1, 1, 1]
  :leftmost       => [30, 30, 30, 40, 50]
  :depth          => [0, 1, 2, 2, 1]
  :later_siblings => [0, 1, 1, 0, 0]
  :number         => [1, 2, 3, 4, 5]
  :last_number    => [5, 4, 3, 4, 5]
  :above(1)       => [-1, 10, 20, 20, 10]
  :above(2)       => [-1, -1, 10, 10, -1]
}

const many = 100_000

test "a very deep tree" {
  var tree = Tree<Int>.new()
  var leaf = tree.add(0)
  for item in 1..many { leaf = tree.add_child(leaf, item) }

  var facts = Evaluator.new(tree, fact)
  expect facts.get(Node(0), :last_number) == many and facts.get(leaf, :depth) == many - 1
}

test "a very wide tree" {
  var tree = Tree<Int>.new()
  root = tree.add(0)
  for item in 1..many { _ = tree.add_child(root, item) }

  var facts = Evaluator.new(tree, fact)
  expect facts.get(root, :size) == many and facts.get(root, :last_number) == many
}
