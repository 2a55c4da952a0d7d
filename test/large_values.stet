// Edits trees whose nodes pass a large value along, in the way that README.md advises. Each request
// takes a second or so, or minutes if the value is gone through at each node.
import attributes { Context, Evaluator, Node, Slot, Tree }
import random
import attributes/editor { Editor }
import ./helpers/checks { check_against_first, check_equal, time_of }
import ./helpers/every_edit { check_every_edit }

const root = Node(0)

data Definition { name: Text, number: Int }
type Scope = empty | binding(Int, Frozen<Scope>)
type Attribute = names | value | total | scope
type Value = table(Frozen<Map<Text, Int>>) | number(Int) | scope(Scope)

// A scope counts as the sum of its numbers.
fn number_in(value: Value) -> Int {
  if value is :number(number) { return number }
  :scope(innermost) = value else panic("a table isn't a number")
  var sum = 0, scope = Frozen.of(innermost)
  while scope is :binding(number, outer) {
    sum += number
    scope = outer
  }

  sum
}

fn rule(edit at: Context<Definition, Attribute, Value>, attribute: Attribute) -> Value {
  match attribute {
    :names => at.parent(:names) else :table(Frozen.of(all_names(edit at)))
    :value => {
      name = copy at.item().name
      :table(names) = at.own(:names) else panic("names is a table")
      :number(names.value[name])
    }
    :total => {
      slots = at.tree.nodes()[1..].map(node => Slot { node, attribute: Attribute.value })
      :number(at.get_all(slots).sum(value => number_in(value)))
    }
    :scope => {
      outer: Scope = if at.parent(:scope) is some(:scope(scope)) { scope } else { :empty }
      :scope(:binding(at.item().number, Frozen.of(outer)))
    }
  }
}

fn all_names(edit at: Context<Definition, Attribute, Value>) -> Map<Text, Int> {
  var names = Map<Text, Int>()
  for node in at.tree.nodes()[1..] {
    definition = at.tree.item(node)
    names[definition.name] = definition.number
  }

  names
}

fn is_large(attribute: Attribute) -> Bool { attribute is :names | :scope }

type Facts = Editor<Definition, Attribute, Value>

fn definition_of(node: Node, number: Int) -> Definition { Definition { name: "c{node}", number } }

// Each node has `width` children, until there are `count` nodes below the root.
fn build(count: Int, width: Int, number_at: fn(Int) -> Int) -> Facts {
  var tree = Tree<Definition>.new()
  _ = tree.add(definition_of(root, number_at(0)))
  for node in 1..=count {
    _ = tree.add_child(Node((node - 1) / width), definition_of(Node(node), number_at(node)))
  }

  Editor.new(tree, rule, is_large: is_large)
}

fn define(edit facts: Facts, node: Node, number: Int) {
  facts.replace(node, definition_of(node, number))
}

// Returns how long the request took.
fn check(edit facts: Facts, node: Node, attribute: Attribute, expected: Int) -> Duration {
  time_of(() => check_equal(number_in(facts.get(node, attribute)), expected))
}

fn edit_table(count: Int) {
  var facts = build(count, count, _ => 1)
  at_first = check(edit facts, root, :total, count)
  define(edit facts, Node(count), 2)
  check_against_first("table of {count}", check(edit facts, root, :total, count + 1), at_first)

  define(edit facts, Node(count), 3)
  _ = check(edit facts, Node(1), :value, 1)
  define(edit facts, Node(count), 2)
  took = check(edit facts, root, :total, count + 1)
  check_against_first("table of {count}, undone", took, at_first)
}

// journal.tests checks that this leaves no old tables behind.
fn edit_back_and_forth() {
  count = 10_000
  var facts = build(count, count, _ => 1)
  for child in 1..=count { _ = check(edit facts, Node(child), :value, 1) }
  for child in 1..=1_000 {
    for number in [2, 1] {
      define(edit facts, Node(child), number)
      _ = check(edit facts, Node(child), :value, number)
    }
  }

  _ = check(edit facts, root, :total, count)
}

fn edit_scopes(size: Int) {
  leaf = Node(size - 1)
  sum = size * (size - 1) / 2
  var facts = build(size - 1, 1, node => node)
  at_first = check(edit facts, leaf, :scope, sum)
  define(edit facts, root, 7)
  check_against_first("{size} scopes", check(edit facts, leaf, :scope, sum + 7), at_first)
}

// The leaves that it adds are the root's last children, and are numbered after `count`.
fn add_or_remove_leaf(edit facts: Facts, count: Int) {
  if facts.tree.children(root).last() is some(leaf) and Int(leaf) > count {
    return facts.detach(leaf)
  }

  leaf = facts.add(definition_of(Node(facts.tree.size()), 1))
  facts.attach(root, facts.tree.children(root).size, leaf)
}

// Whatever the tree's shape, the edits and the requests between them, no request takes much longer
// than computing everything did.
fn edit_at_random(width: Int, attribute: Attribute) {
  count = 50_000
  last = Node(count)
  var rng = random.new(u32(width)), slowest = 0s
  var facts = build(count, width, _ => 1)
  at_first = time_of(() => { _ = facts.get(last, attribute) })
  for _ in 0..10 {
    for _ in 0..1 + rng.below(3) {
      edited = [root, Node(1), Node(rng.below(count)), last][rng.below(4)]
      define(edit facts, edited, rng.below(2))
      _ = facts.get(Node(1 + rng.below(count)), [Attribute.value, :scope][rng.below(2)])
    }

    if rng.below(2) == 0 { add_or_remove_leaf(edit facts, count) }
    var fresh = Evaluator.new(facts.tree, rule)
    expected = number_in(fresh.get(last, attribute))
    slowest = max(slowest, check(edit facts, last, attribute, expected))
  }

  check_against_first("random edits, {attribute}, width {width}", slowest, at_first)
}

fn main() {
  check_every_edit(rule, definition_of(root, 1), Attribute.total)

  // The small ones are first so that a failure doesn't take an hour.
  edit_table(20_000)
  edit_scopes(20_000)
  for width in [1, 2, 300, 50_000] {
    edit_at_random(width, :total)
    edit_at_random(width, :scope)
  }

  edit_back_and_forth()
  edit_table(200_000)
  edit_scopes(1_000_000)
}
