// Runs each shape of tree and of cycle with a million nodes. Anything that recursed would overflow
// the stack, and anything quadratic wouldn't finish.
import attributes { Circular, Context, Evaluator, Node, Tree }
import ./helpers/checks { check_equal, time_of }

const node_count = 1_000_000

type Fact =
  | size
  | number
  | last_number
  | highest
  | relay
  | detour
  | total
  | term
  | lap
  | endless
  | undeclared

fn rule(edit at: Context<Int, Fact, Int>, attribute: Fact) -> Int {
  match attribute {
    :size => 1 + at.children(:size).sum()
    :number => 1 + (at.previous(:last_number) else at.parent(:number) else 0)
    :last_number => at.last_child(:last_number) else at.own(:number)

    // Every edge is a cycle, and they merge one by one.
    :highest => max(max(at.item(), at.parent(:highest) else 0), at.children(:highest).max() else 0)

    // In a wide tree, the root reads every child, and they change one after another.
    :relay =>
      at.previous(:relay) else at.parent(:relay) else min(1 + (at.children(:relay).min() else 0), 3)

    // The same, but a change reaches each child by two routes.
    :detour => if at.node == Node(0) {
      min(1 + (at.children(:detour).min() else 0), 3)
    } else {
      min(at.get(Node(at.item() - 1), :detour), at.get(Node(max(at.item() - 3, 0)), :detour))
    }

    // In a wide tree, each child adds the number of digits in the root's total.
    :total => at.last_child(:total) else ((at.previous(:total) else 0) + at.own(:term))
    :term => "{at.get(Node(0), :total)}".size

    // In a deep tree, each of these is one cycle through every node.
    :lap => at.last_child(:lap) else min(at.get(Node(0), :lap) + 1, 3)
    :endless => at.last_child(:endless) else at.get(Node(0), :endless) + 1
    :undeclared => at.last_child(:undeclared) else at.get(Node(0), :undeclared)
  }
}

fn circular(attribute: Fact) -> Circular<Int>? {
  if attribute is :total | :term { return Circular { start: 0, limit: 10 } }
  if attribute is :highest | :relay | :detour | :lap | :endless {
    Circular { start: 0, limit: 3 }
  } else {
    none
  }
}

type Shape = deep | wide | binary

// Each node's item is its number.
fn build(shape: Shape) -> Tree<Int> {
  var tree = Tree<Int>.new()
  _ = tree.add(0)
  for number in 1..node_count {
    parent = match shape {
      :deep => number - 1
      :wide => 0
      :binary => (number - 1) / 2
    }

    _ = tree.add_child(Node(parent), number)
  }

  tree
}

fn describe(edit facts: Evaluator<Int, Fact, Int>, node: Node, attribute: Fact) -> Text {
  "{facts.get(node, attribute)}" catch problem {
    match problem {
      :cycle(chain) => "a cycle of {chain.value.size}"
      :unsettled(chain, _) => "an unsettled cycle of {chain.value.size}"
    }
  }
}

// Requests the attribute at the root, and then at every other node.
fn check(shape: Shape, attribute: Fact, expected: Text) {
  var facts = Evaluator.new(build(shape), rule, circular)
  took = time_of(() => {
    check_equal(describe(edit facts, Node(0), attribute), expected)
    for node in facts.tree.nodes() {
      _ = facts.get(node, attribute) catch _ { continue }
    }
  })

  Console.print("{shape} {attribute}: {expected} in {took}")
}

fn main() {
  for shape in Shape.all {
    check(shape, :size, "{node_count}")
    check(shape, :last_number, "{node_count}")
    check(shape, :highest, "{node_count - 1}")
  }

  check(:wide, :relay, "3")
  check(:wide, :detour, "3")
  check(:wide, :total, "{7 * (node_count - 1)}")
  check(:deep, :lap, "3")
  check(:deep, :endless, "an unsettled cycle of {node_count}")
  check(:deep, :undeclared, "a cycle of {node_count}")
}
