// An evaluator whose tree can be edited between requests.
//
// It has to remember all that each rule has read, and a rule may read any amount. So it's a type of
// its own, and a program that never edits doesn't pay for that.
//
// It's a module of its own too. A program that imported it unused couldn't prove its claims, since
// those depend on the functions that it's given.

pub module

import ./agenda { all_ordinary }
import ./answers { Answers, follow_after_edit }
import ./attributes { Circular, Context, Node, Problem, Ranked, Slot, Tree, Waiting }
import ./journal { Journal, none_marked }
import ./solver { solve }
import ./tree_view { Fact, facts_of_link }

// `answers` has only those that hold on the tree as it is now. `journal` is internal so that
// journal.tests can look inside it.
pub type Editor<Item, Attribute: Ranked, Value: Copy + Owned + Equal> {
  pub readonly tree: Tree<Item>,
  rule: fn(edit Context<Item, Attribute, Value>, Attribute) -> Value fails Waiting,
  circular: fn(Attribute) -> Circular<Value>?,
  answers: Answers<Attribute, Value>,
  internal journal: Journal<Attribute, Value>,
}
  // Between two edits, an ordinary attribute is completed at most once at each node, and has the
  // value from that run.
  claim @answers.follow_from(@answers.runs, @circular)

// Takes the same arguments as `Evaluator.new`, and computes nothing yet. `is_large` marks the
// attributes that pass a large value along. Those aren't compared with what they were before an
// edit, and count as changed whenever they're computed again.
pub fn Editor.new(
  take tree: Tree<Item>,
  take rule: fn(edit Context<Item, Attribute, Value>, Attribute) -> Value fails Waiting,
  take circular: fn(Attribute) -> Circular<Value>? = all_ordinary,
  take is_large: fn(Attribute) -> Bool = none_marked,
) -> Editor<Item, Attribute, Value> {
  Editor { tree, rule, circular, answers: Answers.new(), journal: Journal.new(is_large) }
}

// Returns what a new Evaluator would on the tree as it is now, or fails as that would. Values
// that are `==` count as the same for this, even a Map or a Set in another order.
pub fn Editor.get(edit self, node: Node, attribute: Attribute) -> Value fails Problem<Attribute> {
  require @tree.has(node)
  claim identical(@peek(node, attribute), if succeeds { some(result) } else { none })

  // No earlier value or problem is lost or replaced.
  claim @answers.keeps(old @answers)

  // It fails with the slot's recorded problem, which is the one that a rule is handed.
  claim if @answers.problem(Slot { node, attribute }) is some(recorded) {
    fails problem and identical(problem, recorded)
  }

  // The rule is run only for this slot, and for those that this request's runs have asked for.
  claim @answers.has_run_only_for(Slot { node, attribute }, old @answers)

  goal = Slot<Attribute> { node, attribute }
  solve(edit @answers, edit @journal, @tree, goal, @rule, @circular)
  @answers.solved(goal)
}

// Returns an attribute's value if it has been computed, and no edit has put it in doubt since. It
// computes and copies nothing.
pub fn Editor.peek(self, node: Node, attribute: Attribute) -> read Value? {
  from self
  require @tree.has(node)

  @answers.value(Slot { node, attribute })
}

// Gives a node another item. That counts as a change even if it's equal to the old one.
pub fn Editor.replace(edit self, node: Node, take item: Item) {
  @tree.replace(node, item)
  @doubt([:item(node)])
}

// Adds a root, which has the next number.
pub fn Editor.add(edit self, take item: Item) -> Node {
  node = @tree.add(item)
  @doubt([:size, :has(node)])
  node
}

// Puts a root, with all that's below it, among the children of `parent`. `position` is how many of
// them come before it.
pub fn Editor.attach(edit self, parent: Node, position: Int, child: Node) {
  @tree.attach(parent, position, child)
  @doubt(facts_of_link(@tree, child))
}

// Makes a node a root, with all that's below it. It does nothing to one that's a root already.
pub fn Editor.detach(edit self, child: Node) {
  changed = facts_of_link(@tree, child)
  @tree.detach(child)
  @doubt(changed)
}

// Every edit ends here.
fn Editor.doubt(edit self, changed: [Fact]) {
  // It may take an outcome away, but never adds one or changes one.
  claim (old @answers).keeps(@answers)

  @journal.doubt(changed, edit @answers)
  @answers.start_over()
  proof follow_after_edit(@answers, @circular)
}
