// Times cycles through 200,000 siblings. Each takes about a second, or minutes if it's quadratic.
import attributes { Circular, Context, Evaluator, Node, Slot, Tree }
import ./helpers/checks { check_equal, check_time, time_of }

const child_count = 200_000
const last_count = 50_000
const time_allowed = 10s
const root = Node(0)
const last = Node(child_count)

type Fact = level | round | errors | total | term | share | count | is_over | spread | gathered

fn rule(edit at: Context<Int, Fact, Int>, attribute: Fact) -> Int {
  match attribute {
    // The levels change one after another. `errors` reads them all, and stays the same.
    :level => at.previous(:level) else at.get(root, :round)
    :round => min(at.get(last, :level) + 1 + at.own(:errors), 3)
    :errors => at.children(:level).count(level => level > 3)

    // Each total adds the number of digits in the last one to the higher of the two before it.
    :total => {
      earlier = at.tree.children(root)[..at.tree.position(at.node)].last_items(2).reversed()
      (at.get_all(earlier.map(node => Slot { node, attribute })).max() else 0) + at.own(:term)
    }
    :term => "{at.get(last, :total)}".size

    // This is ordinary, and only reads the line: it's the percentage that a child has reached.
    :share => 100 * at.own(:total) / at.get(last, :total)

    // The first 20 children take a pass for each step of their `count`. They're on a cycle with
    // `gathered` and every child's `spread`, which soon settle, and mustn't slow those passes.
    :count => if at.node == root {
      min(at.get(Node(20), :count) + min(at.own(:gathered), 1), last_count)
    } else {
      max(at.previous(:count) else 0, at.get(root, :count))
    }
    :is_over => if at.own(:count) > last_count { 1 } else { 0 }
    :spread => at.get(root, :gathered)
    :gathered => min((at.children(:spread).max() else 0) + 1 + at.own(:is_over), 5)
  }
}

fn circular(attribute: Fact) -> Circular<Int>? {
  if attribute == :share { return none }
  Circular { start: 0, limit: if attribute == :count { last_count } else { 20 } }
}

// Makes each request in turn, of one evaluator.
fn check(requests: [(Node, Fact, Int)]) {
  var tree = Tree<Int>.new()
  _ = tree.add(0)
  for _ in 0..child_count { _ = tree.add_child(root, 0) }

  var facts = Evaluator.new(tree, rule, circular)
  for (node, attribute, expected) in requests {
    took = time_of(() => check_equal(facts.get(node, attribute), expected))
    check_time("{attribute}", took, time_allowed)
  }
}

fn main() {
  check([(root, :round, 3), (root, :errors, 0)])
  check([(last, :total, 1_400_000)])
  check([(Node(child_count / 2), :share, 50), (last, :total, 1_400_000)])
  check([(root, :count, last_count), (root, :gathered, 5)])
}
