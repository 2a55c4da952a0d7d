// Computes the attributes of a tree's nodes on demand.
//
// You write one rule, which gives an attribute's value at a node and may ask for other attributes
// as it goes. An Evaluator works out the order, and remembers each answer.

pub module

import ./answers { Answers }
import ./context
import ./slot
import ./solver { solve }
import ./tree

pub type Node = tree.Node
pub type Tree<Item> = tree.Tree<Item>
pub type Slot<Attribute: Key + Owned> = slot.Slot<Attribute>
pub type Problem<Attribute: Key + Owned> = slot.Problem<Attribute>
pub type Waiting = context.Waiting

pub type Context<Item, Attribute: Key + Copy + Owned, Value: Copy + Owned> =
  context.Context<Item, Attribute, Value>

// It owns its tree, so that no answer can go stale.
pub type Evaluator<Item, Attribute: Key + Copy + Owned, Value: Copy + Owned> {
  pub readonly tree: Tree<Item>,
  rule: fn(edit Context<Item, Attribute, Value>, Attribute) -> Value fails Waiting,
  answers: Answers<Attribute, Value>,
}

// Computes nothing yet. `rule` gives the value of an attribute at its context's node.
pub fn Evaluator.new(
  take tree: Tree<Item>,
  take rule: fn(edit Context<Item, Attribute, Value>, Attribute) -> Value fails Waiting,
) -> Evaluator<Item, Attribute, Value> {
  Evaluator { tree, rule, answers: Answers.new() }
}

// Returns an attribute of a node, after computing whatever it needs that isn't known yet.
pub fn Evaluator.get(edit self, node: Node, attribute: Attribute) -> Value
    fails Problem<Attribute> {
  require @tree.has(node)

  goal = Slot<Attribute> { node, attribute }
  solve(edit @answers, @tree, goal, @rule)
  @answers.value(goal) else panic("solve answers its goal")
}

// Returns an attribute's value if it has been computed. It computes and copies nothing.
pub fn Evaluator.peek(self, node: Node, attribute: Attribute) -> read Value? {
  from self

  @answers.value(Slot { node, attribute })
}
