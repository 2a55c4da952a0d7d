// Every script that edits has to call `check_every_edit`, or `stet prove` fails.
//
// Each script is proved as a program of its own, with the claims of all that it imports, even on
// code that it never calls. The claims of Evaluator and Editor can only be proved for a rule that
// they're really given. So a script that imports Editor has to use an Evaluator and all four edits.
// For the same reason, a script that doesn't edit mustn't import this file.
//
// A program outside the package needs none of this, as release.sh shows.
import attributes { Context, Evaluator, Ranked, Tree, Waiting }
import attributes/editor { Editor }
import ./checks { check_that }

// Makes each kind of edit to a tiny tree, and checks the root's `attribute` against an Evaluator.
// It takes the script's own rule, since other types would have all the claims proved again.
pub fn check_every_edit<Item: Copy + Owned, Attribute: Ranked, Value: Copy + Owned + Equal>(
  take rule: fn(edit Context<Item, Attribute, Value>, Attribute) -> Value fails Waiting,
  item: Item,
  attribute: Attribute,
) {
  var tree = Tree<Item>.new()
  root = tree.add(item)
  child = tree.add_child(root, item)

  var facts = Editor.new(tree, rule)
  _ = facts.get(root, attribute)
  facts.replace(child, item)
  facts.attach(root, 0, facts.add(item))
  facts.detach(child)

  var fresh = Evaluator.new(facts.tree, rule)
  check_that(facts.get(root, attribute) == fresh.get(root, attribute), "it's an Evaluator's answer")
}
