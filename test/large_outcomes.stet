// Carries on past many failures, past a long cycle and at the bottom of a deep tree, in an
// Evaluator and through an Editor's edits. Each takes a second or so, or minutes if it's quadratic.
import attributes { Context, Evaluator, Node, Outcome, Slot, Tree }
import attributes/editor { Editor }
import ./helpers/checks { check_equal, check_time, time_of }
import ./helpers/every_edit { check_every_edit }

const child_count = 200_000
const chain_size = 1_000_000
const edit_count = 10_000
const time_allowed = 10s
const root = Node(0)

type Fact = value | errors | total | depth

// A child's item is the node whose `value` it asks for, if any.
fn rule(edit at: Context<Node?, Fact, Int>, attribute: Fact) -> Int {
  match attribute {
    :value => at.get(at.item() else return 1, :value)
    :errors => values_below(edit at).count(outcome => outcome is :problem(_))
    :total => values_below(edit at).sum(outcome => value_or_zero(outcome))
    :depth => {
      child = at.tree.children(at.node).first() else return at.own(:depth)
      value_or_zero(at.outcome(child, :depth)) + 1
    }
  }
}

fn values_below(edit at: Context<Node?, Fact, Int>) -> List<Outcome<Fact, Int>> {
  at.outcomes(at.tree.children(at.node).map(node => Slot { node, attribute: :value }))
}

fn value_or_zero(outcome: Outcome<Fact, Int>) -> Int {
  if outcome is :value(value) { value } else { 0 }
}

fn children_using(used: fn(Int) -> Node?) -> Tree<Node?> {
  var tree = Tree<Node?>.new()
  _ = tree.add(none)
  for number in 1..=child_count { _ = tree.add_child(root, used(number)) }
  tree
}

fn check<E>(name: Str, expected: Int, request: fn() -> Int fails E) {
  check_time(name, time_of(() => check_equal(request(), expected)), time_allowed)
}

// Requests `errors` and `total`, and returns an Editor that has too.
fn gather(name: Str, take tree: Tree<Node?>, errors: Int, total: Int) -> Editor<Node?, Fact, Int> {
  var facts = Evaluator.new(tree, rule), editable = Editor.new(tree, rule)
  check("{name}, errors", errors, () => facts.get(root, :errors))
  check("{name}, total", total, () => facts.get(root, :total))
  check("{name}, an Editor's errors", errors, () => editable.get(root, :errors))
  check("{name}, an Editor's total", total, () => editable.get(root, :total))
  editable
}

// Each odd child is a cycle by itself.
fn many_cycles() {
  tree = children_using(number => if number % 2 == 1 { Node(number) } else { none })
  var facts = gather("many cycles", tree, child_count / 2, child_count / 2)

  // Each of these leaves its problem the same, so the root mustn't go through its children again.
  check("many cycles, {edit_count} edits", edit_count, () => {
    var unchanged = 0
    for done in 0..edit_count {
      facts.replace(Node(1 + 2 * done), Node(1 + 2 * done))
      if facts.get(root, :errors) == child_count / 2 { unchanged += 1 }
    }

    unchanged
  })

  facts.detach(Node(1))
  facts.attach(root, 0, facts.add(none))
  check("many cycles, one fewer", child_count / 2 - 1, () => facts.get(root, :errors))
}

// All of the children fail with one chain, which mustn't be copied or compared for each.
fn one_cycle() {
  tree = children_using(number => Node(number % child_count + 1))
  var facts = gather("one cycle", tree, child_count, 0)
  facts.replace(Node(1), Node(2))
  check("one cycle, found again", child_count, () => facts.get(root, :errors))
  facts.replace(Node(child_count), none)
  check("one cycle, mended", child_count, () => facts.get(root, :total))
}

fn deep_chain() {
  var tree = Tree<Node?>.new()
  var leaf = tree.add(none)
  for _ in 1..chain_size { leaf = tree.add_child(leaf, none) }

  var facts = Evaluator.new(tree, rule), editable = Editor.new(tree, rule)
  check("depth", chain_size - 1, () => facts.get(root, :depth))
  check("an Editor's depth", chain_size - 1, () => editable.get(root, :depth))
  editable.detach(leaf)
  check("depth without the leaf", chain_size - 2, () => editable.get(root, :depth))
}

fn main() {
  check_every_edit<Node?, Fact, Int>(rule, none, :total)
  many_cycles()
  one_cycle()
  deep_chain()
}
