// Rules that ask for outcomes, and so carry on past a slot that has failed.
import attributes { Circular, Context, Evaluator, Node, Slot, Tree }
import attributes/editor { Editor }
import ./helpers/constants { Check, check, five_constants, value_or }
import ./helpers/trees { with_children }

const root = Node(0)

const circle_of_a = "undeclared cycle: value at node 1 -> value at node 2 -> value at node 1"

test "a rule carries on past a cycle, and past a slot that depends on one" {
  var facts = Evaluator.new(five_constants(), check)
  expect facts.get(root, :errors) == 3 and facts.peek(root, :errors) == 3
  expect facts.peek(Node(4), :value) == 7 and facts.peek(Node(5), :value) is none
  expect facts.get(root, :total) == 12
  expect facts.get(Node(5), :value) fails problem and "{problem}" == circle_of_a
}

test "what a rule makes of a problem is a value, so its readers don't fail" {
  var facts = Evaluator.new(five_constants(), check)
  expect facts.get(root, :total_shown) == 9
}

fn expect_handed(tree: Tree<Text>, expected: [Text]) {
  var facts = Evaluator.new(tree, check)
  for index, text in expected { expect facts.get(root, :describes(index, text)) == 1 }
}

test "several outcomes come in the order asked, each with its own problem" {
  expect_handed(five_constants(), [circle_of_a, circle_of_a, "5", "7", circle_of_a])

  first = "undeclared cycle: value at node 1 -> value at node 1"
  second = "undeclared cycle: value at node 2 -> value at node 3 -> value at node 2"
  tree = with_children<Text>("", ["a = a + 1", "b = c + 1", "c = b + 1", "d = 4"])
  expect_handed(tree, [first, second, second, "4"])
}

fn errors_and_total(edit facts: Editor<Text, Check, Int>) -> (Int, Int) {
  (facts.get(root, :errors), facts.get(root, :total))
}

test "outcomes follow edits that keep a cycle, mend it and make another" {
  var facts = Editor.new(five_constants(), check)
  expect errors_and_total(edit facts) == (3, 12)
  facts.replace(Node(2), "b = a + 7")
  expect errors_and_total(edit facts) == (3, 12)
  facts.replace(Node(2), "b = 2")
  expect errors_and_total(edit facts) == (0, 21)
  facts.replace(Node(3), "c = d + 1")
  expect errors_and_total(edit facts) == (2, 9)
  facts.detach(Node(3))
  expect errors_and_total(edit facts) == (0, 11)
}

test "a problem has changed if its chain has, even though that starts at the same slot" {
  var facts = Editor.new(five_constants(), check)
  expect facts.get(root, :describes(4, circle_of_a)) == 1
  facts.replace(Node(1), "a = a + 1")
  expect facts.get(root, :describes(4, circle_of_a)) == 0
}

type Step =
  | count
  | safe
  | bad
  | climb
  | relapse
  | hen
  | egg
  | watcher
  | spare
  | eager
  | leader
  | follower

// `count` stops growing at the node's item.
fn step(edit at: Context<Int, Step, Int>, attribute: Step) -> Int {
  match attribute {
    :count => min(at.own(:count) + 1, at.item())
    :safe => match at.outcome(root, :count) {
      :value(value) => value
      :problem(:unsettled(_, limit)) => -limit
      :problem(:cycle(_)) => panic("count is declared circular")
    }
    :bad => at.own(:bad)
    :climb => min(at.own(:climb) + 1, value_or(at.outcome(root, :bad), 4))
    :relapse => value_or(at.outcome(root, :bad), 0) + at.own(:bad)
    :hen => value_or(at.outcome(root, :egg), 0)
    :egg => at.outcomes([
      Slot { node: root, attribute: :hen },
      Slot { node: root, attribute: :spare },
    ]).size
    :watcher => value_or(at.outcome(root, :hen), -1)
    :spare => 1
    :eager => at.own(:bad) catch _ { value_or(at.outcome(root, :spare), 0) }
    :leader => min(value_or(at.outcome(root, :follower), 0) + 1, at.item())
    :follower => if at.own(:leader) == 5 { at.own(:bad) } else { at.own(:leader) }
  }
}

fn circular(attribute: Step, limit: Size) -> Circular<Int>? {
  if attribute is :count | :climb | :leader | :follower {
    Circular { start: 0, limit }
  } else {
    none
  }
}

fn steps_to(end: Int, limit: Size = 10) -> Evaluator<Int, Step, Int> {
  Evaluator.new(with_children(end, []), step, circular(_, limit))
}

const bad_cycle = "undeclared cycle: bad at node 0 -> bad at node 0"

test "a rule can read the limit of a cycle that didn't settle" {
  var endless = steps_to(Int.max_value()), ending = steps_to(3)
  expect endless.get(root, :safe) == -10
  expect endless.get(root, :count) fails problem
    and "{problem}" == "not settled after 10 changes: count at node 0 -> count at node 0"

  expect ending.get(root, :safe) == 3
}

test "a circular attribute carries on past a failure outside its cycle" {
  var facts = steps_to(0)
  expect facts.get(root, :climb) == 4
}

test "a rule that was handed a problem still fails if it then asks for that slot's value" {
  var facts = steps_to(0)
  expect facts.get(root, :relapse) fails problem and "{problem}" == bad_cycle
}

test "asking for an outcome after catching Waiting doesn't save a rule, or compute anything" {
  var facts = steps_to(0)
  expect facts.get(root, :eager) fails problem and "{problem}" == bad_cycle
  expect facts.peek(root, :spare) is none
}

test "a rule can't carry on past an undeclared cycle that it's on, wherever that's entered" {
  var facts = steps_to(0)
  _ = facts.get(root, each<Step>(:hen, :egg, :watcher)) catch _ { 0 }
  expect facts.get(root, each<Step>(:hen, :egg)) fails problem
    and "{problem}" == "undeclared cycle: hen at node 0 -> egg at node 0 -> hen at node 0"

  expect facts.get(root, :watcher) == -1 and facts.peek(root, :spare) is none
}

test "on its own cycle, a circular attribute is handed values, and settles or fails with the rest" {
  var settling = steps_to(4), limited = steps_to(4, limit: 3), failing = steps_to(5)
  for attribute in each<List<Step>>([:leader, :follower], [:follower, :leader]) {
    expect settling.get(root, attribute) == 4
    expect limited.get(root, attribute) fails :unsettled(_, 3)
    expect failing.get(root, attribute) fails problem and "{problem}" == bad_cycle
  }
}

type Link = value | errors

// A child's `value` is 1 more than that of the node which its item names.
fn link(edit at: Context<Node?, Link, Int>, attribute: Link) -> Int {
  match attribute {
    :value => 1 + at.get(at.item() else return 1, :value)
    :errors => {
      slots = at.tree.children(at.node).map(node => Slot { node, attribute: Link.value })
      at.outcomes(slots).count(outcome => outcome is :problem(_))
    }
  }
}

fn is_value(attribute: Link) -> Bool { attribute == :value }

test "an attribute that's marked as large can fail after one edit, and recover after the next" {
  tree = with_children<Node?>(none, [Node(2), none, Node(1)])
  var facts = Editor.new(tree, link, is_large: is_value)
  expect facts.get(Node(3), :value) == 3 and facts.get(root, :errors) == 0

  facts.replace(Node(2), Node(1))
  expect facts.get(root, :errors) == 3
  expect facts.get(Node(3), :value) fails problem and "{problem}" == circle_of_a

  facts.replace(Node(2), none)
  expect facts.get(root, :errors) == 0 and facts.get(Node(3), :value) == 3
}
