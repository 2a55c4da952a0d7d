// Edits a long ring whose problem is listed once for each child. Each request takes a second or so,
// or most of a minute if the chain is gone through for each.
import attributes { Context, Evaluator, Node, Problem, Slot, Tree }
import random
import attributes/editor { Editor }
import ./helpers/checks { check_against_first, check_equal, check_that, check_time, time_of }
import ./helpers/every_edit { check_every_edit }

const child_count = 200_000
const time_allowed = 10s
const root = Node(0)

type Attribute = value | errors | errors_again | report | reports | summary | relayed | all_relayed
type Value = number(Int) | problems(List<Problem<Attribute>>)

// `value` and `errors` are README.md's. `reports` lists the same problems by way of the children.
// So does `all_relayed`, but there each report has a reader of its own, as in a deeper tree.
fn rule(edit at: Context<Node?, Attribute, Value>, attribute: Attribute) -> Value {
  match attribute {
    :value => at.get(at.item() else return :number(1), :value)
    :errors => {
      slots = at.tree.children(at.node).map(node => Slot { node, attribute: Attribute.value })
      var problems = List<Problem<Attribute>>()
      for outcome in at.outcomes(slots) {
        if outcome is :problem(problem) { problems.push(problem) }
      }

      :problems(problems)
    }
    :errors_again => at.own(:errors)
    :report => :problems(if at.outcome(at.node, :value) is :problem(found) { [found] } else { [] })
    :reports => :problems(at.children(:report).flat_map(report => problems_in(report)))
    :relayed => at.own(:report)
    :all_relayed => :problems(at.children(:relayed).flat_map(report => problems_in(report)))
    :summary => :problems(problems_in(at.own(:errors)) + problems_in(at.own(:reports)))
  }
}

fn problems_in(value: Value) -> List<Problem<Attribute>> {
  :problems(problems) = value else panic("it's a list of problems")
  problems
}

type Facts = Editor<Node?, Attribute, Value>

fn next_of(number: Int) -> Node { Node(number % child_count + 1) }

fn ring() -> Facts {
  var tree = Tree<Node?>.new()
  _ = tree.add(none)
  for number in 1..=child_count { _ = tree.add_child(root, next_of(number)) }
  Editor.new(tree, rule)
}

// Has the ring go through the two nodes after `number` in the other order.
fn swap_after(edit facts: Facts, number: Int) {
  facts.replace(Node(number), Node(number + 2))
  facts.replace(Node(number + 2), Node(number + 1))
  facts.replace(Node(number + 1), next_of(number + 2))
}

fn restore(edit facts: Facts, number: Int) {
  for edited in number..=number + 2 { facts.replace(Node(edited), next_of(edited)) }
}

// Returns the nodes that lead from node 1 back to it.
fn walk_around(tree: Tree<Node?>) -> List<Node> {
  var nodes: List<Node> = [Node(1)]
  while tree.item(nodes[nodes.size - 1]) is some(next) and next != Node(1) { nodes.push(next) }
  nodes
}

// Requests the ring's problem for every child, `lists` times over, and returns how long that took.
fn check(edit facts: Facts, attribute: Attribute, lists: Int = 1) -> Duration {
  var problems = List<Problem<Attribute>>()
  took = time_of(() => { problems = problems_in(facts.get(root, attribute)) })
  check_equal(problems.size, lists * child_count)

  is_of_ring = problems.last() is some(:cycle(chain))
    and chain.value.map(slot => slot.node) == walk_around(facts.tree)

  check_that(is_of_ring, "the chain goes around the ring")
  took
}

// `errors` is run again and gives an equal list, whose chains mustn't be compared one by one.
fn find_again() {
  var facts = ring()
  check_time("listed", check(edit facts, :errors_again), time_allowed)
  facts.replace(Node(1), Node(2))
  facts.attach(root, 0, facts.add(none))
  check_time("listed, found again", check(edit facts, :errors_again), time_allowed)
}

fn mend_and_undo() {
  var facts = ring()
  at_first = check(edit facts, :errors)
  facts.replace(Node(1), none)
  check_that(facts.get(Node(1), :value) == :number(1), "the ring is mended")
  facts.replace(Node(1), Node(2))
  check_against_first("mended and undone", check(edit facts, :errors), at_first)
}

fn reorder_end(attribute: Attribute) {
  var facts = ring()
  at_first = check(edit facts, attribute)
  swap_after(edit facts, child_count - 2)
  check_against_first("reordered, {attribute}", check(edit facts, attribute), at_first)
}

// Whatever was edited and requested in between, no request takes much longer than the first.
fn edit_at_random() {
  var facts = ring(), rng = random.new(1)
  at_first = check(edit facts, :summary, lists: 2)
  healthy = facts.add(none)
  for round in 0..12 {
    // It may be left in another order, or come back to one that it had before.
    for _ in 0..1 + rng.below(2) {
      number = [1, child_count / 2, child_count - 2][rng.below(3)]
      match rng.below(3) {
        0 => facts.replace(Node(number), none)
        1 => swap_after(edit facts, number)
        else => restore(edit facts, number)
      }

      _ = match rng.below(3) {
        0 => facts.get(Node(1 + rng.below(2) * number), :report)
        1 => facts.get(root, :errors)
        else => facts.get(root, :reports)
      }

      if facts.tree.item(Node(number)) is none or rng.below(2) == 0 { restore(edit facts, number) }
    }

    // This has the lists computed again, and adds nothing to them.
    if round % 4 == 1 { facts.attach(root, 0, healthy) } else { facts.detach(healthy) }
    took = check(edit facts, :summary, lists: 2)
    check_against_first("random edits, round {round}", took, at_first)

    var fresh = Evaluator.new(facts.tree, rule)
    expected = fresh.get(Node(2), :report)
    check_that(facts.get(Node(2), :report) == expected, "it's an Evaluator's report")
  }
}

fn main() {
  check_every_edit<Node?, Attribute, Value>(rule, none, :summary)
  find_again()
  mend_and_undo()
  reorder_end(:reports)
  reorder_end(:all_relayed)
  edit_at_random()
}
