// Computes the attributes of a tree's nodes on demand.
//
// You write one rule, which gives an attribute's value at a node and may ask for other attributes
// as it goes. An Evaluator works out the order, and remembers each answer.

pub module

import ./agenda { all_ordinary }
import ./answers { Answers }
import ./context
import ./history { is_exact }
import ./ranked
import ./slot
import ./solver { solve_plainly }
import ./tree
import ./tree_view

pub trait Ranked = ranked.Ranked
pub type Node = tree.Node
pub type Tree<Item> = tree.Tree<Item>
pub type TreeView<Item> = tree_view.TreeView<Item>
pub type Slot<Attribute: Ranked> = slot.Slot<Attribute>
pub type Chain<Attribute: Ranked> = slot.Chain<Attribute>
pub type Problem<Attribute: Ranked> = slot.Problem<Attribute>
pub type Outcome<Attribute: Ranked, Value: Owned> = answers.Outcome<Attribute, Value>
pub type Circular<Value: Owned> = agenda.Circular<Value>
pub type Waiting = context.Waiting

pub type Context<Item, Attribute: Ranked, Value: Copy + Owned + Equal> =
  context.Context<Item, Attribute, Value>

// It owns its tree, so that no answer can go stale. To edit a tree, use an Editor (editor.stet).
pub type Evaluator<Item, Attribute: Ranked, Value: Copy + Owned + Equal> {
  pub readonly tree: Tree<Item>,
  rule: fn(edit Context<Item, Attribute, Value>, Attribute) -> Value fails Waiting,
  circular: fn(Attribute) -> Circular<Value>?,
  answers: Answers<Attribute, Value>,
}
  // An ordinary attribute is completed at most once at each node, and has the value from that run.
  // It only has a problem if it asked for a slot that has one. Each problem has an exact chain.
  claim @answers.are_all_new() and @answers.follow_from(@answers.runs, @circular)

// Computes nothing yet. `rule` gives the value of an attribute at its context's node. `circular`
// declares the attributes that may depend on themselves, and returns none for the ordinary ones.
pub fn Evaluator.new(
  take tree: Tree<Item>,
  take rule: fn(edit Context<Item, Attribute, Value>, Attribute) -> Value fails Waiting,
  take circular: fn(Attribute) -> Circular<Value>? = all_ordinary,
) -> Evaluator<Item, Attribute, Value> {
  Evaluator { tree, rule, circular, answers: Answers.new() }
}

// Returns an attribute of a node, after computing whatever it needs that isn't known yet. It fails
// if that leads to a cycle that's undeclared or doesn't settle, unless a rule on the way carries on
// past it (`Context.outcome`). Attributes that don't depend on the cycle can still be requested.
pub fn Evaluator.get(edit self, node: Node, attribute: Attribute) -> Value
    fails Problem<Attribute> {
  require @tree.has(node)
  claim identical(@peek(node, attribute), if succeeds { some(result) } else { none })

  // No earlier value or problem is lost or replaced.
  claim @answers.keeps(old @answers)

  // It fails with the slot's recorded problem, which is the one that a rule is handed.
  claim if @answers.problem(Slot { node, attribute }) is some(recorded) {
    fails problem and identical(problem, recorded)
  }

  // A failure's chain is a cycle of requests that the rule really made.
  claim if fails problem { is_exact(problem, @answers.runs, @circular) }

  // The rule is run only for this slot, and for those that this request's runs have asked for.
  claim @answers.has_run_only_for(Slot { node, attribute }, old @answers)

  // A value never changes once it's known, and requesting it again computes nothing.
  claim every other: Slot<Attribute> {
    if @tree.has(other.node) and (old self).peek(other.node, other.attribute) is some(known) {
      identical(@peek(other.node, other.attribute), some(known))
    }
  }

  claim if (old self).peek(node, attribute) is not none { succeeds and identical(self, old self) }

  goal = Slot<Attribute> { node, attribute }
  solve_plainly(edit @answers, @tree, goal, @rule, @circular)
  @answers.solved(goal)
}

// Returns an attribute's value if it has been computed. It computes and copies nothing.
pub fn Evaluator.peek(self, node: Node, attribute: Attribute) -> read Value? {
  from self
  require @tree.has(node)

  @answers.value(Slot { node, attribute })
}
