// An evaluator whose tree can be edited between requests.
//
// It has to remember all that each rule has read, and a rule may read any amount. So it's a type of
// its own, and a program that never edits doesn't pay for that.
//
// It's a module of its own too. A program that imported it unused couldn't prove its claims, since
// those depend on the functions that it's given.

pub module

import ./agenda { all_ordinary }
import ./answers { Answers }
import ./attributes { Circular, Context, Node, Problem, Ranked, Slot, Tree, Waiting }
import ./journal { Journal }
import ./solver { solve }
import ./tree_view { Fact, facts_of_link }

// `answers` has only those that hold on the tree as it is now.
pub type Editor<Item, Attribute: Ranked, Value: Copy + Owned + Equal> {
  pub readonly tree: Tree<Item>,
  rule: fn(edit Context<Item, Attribute, Value>, Attribute) -> Value fails Waiting,
  circular: fn(Attribute) -> Circular<Value>?,
  answers: Answers<Attribute, Value>,
  journal: Journal<Attribute, Value>,
}

// Takes the same arguments as `Evaluator.new`, and computes nothing yet.
pub fn Editor.new(
  take tree: Tree<Item>,
  take rule: fn(edit Context<Item, Attribute, Value>, Attribute) -> Value fails Waiting,
  take circular: fn(Attribute) -> Circular<Value>? = all_ordinary,
) -> Editor<Item, Attribute, Value> {
  Editor { tree, rule, circular, answers: Answers.new(), journal: Journal.new(is_kept: true) }
}

// Returns what a new Evaluator would on the tree as it is now, or fails as that would.
pub fn Editor.get(edit self, node: Node, attribute: Attribute) -> Value fails Problem<Attribute> {
  require @tree.has(node)

  goal = Slot<Attribute> { node, attribute }
  solve(edit @answers, edit @journal, @tree, goal, @rule, @circular)
  @answers.solved(goal)
}

// Returns an attribute's value if it has been computed, and no edit has put it in doubt since. It
// computes and copies nothing.
pub fn Editor.peek(self, node: Node, attribute: Attribute) -> read Value? {
  from self
  require @tree.has(node)

  @answers.value(Slot { node, attribute })
}

// Gives a node another item. That counts as a change even if it's equal to the old one.
pub fn Editor.replace(edit self, node: Node, take item: Item) {
  @tree.replace(node, item)
  @doubt([:item(node)])
}

// Adds a root, which has the next number.
pub fn Editor.add(edit self, take item: Item) -> Node {
  node = @tree.add(item)
  @doubt([:size, :has(node)])
  node
}

// Puts a root, with all that's below it, among the children of `parent`. `position` is how many of
// them come before it.
pub fn Editor.attach(edit self, parent: Node, position: Int, child: Node) {
  @tree.attach(parent, position, child)
  @doubt(facts_of_link(@tree, child))
}

// Makes a node a root, with all that's below it. It does nothing to one that's a root already.
pub fn Editor.detach(edit self, child: Node) {
  changed = facts_of_link(@tree, child)
  @tree.detach(child)
  @doubt(changed)
}

fn Editor.doubt(edit self, changed: [Fact]) { @journal.doubt(changed, edit @answers) }
