// Edits trees of a million nodes. Anything that recursed would overflow the stack, and edits whose
// time went by the tree's size would take minutes.
import attributes { Circular, Context, Evaluator, Node, Tree }
import attributes/editor { Editor }
import ./helpers/checks { check_equal, check_time, time_of }
import ./helpers/every_edit { check_every_edit }

const million = 1_000_000
const edit_count = 10_000
const time_allowed = 5s
const root = Node(0)

type Count = words | lap

fn rule(edit at: Context<Text, Count, Int>, attribute: Count) -> Int {
  match attribute {
    :words => at.item().words().count() + at.children(:words).sum()

    // In a chain, this is one cycle through every node, and its only input is the leaf's `words`.
    :lap => at.last_child(:lap) else min(at.get(root, :lap) + 1, at.own(:words))
  }
}

fn circular(attribute: Count) -> Circular<Int>? {
  if attribute == :words { none } else { Circular { start: 0, limit: 3 } }
}

type Facts = Editor<Text, Count, Int>

// Each node has `width` children, until there are `size` nodes. From `first_word` on, each is "a".
fn build(size: Int, width: Int, first_word: Int) -> Facts {
  var tree = Tree<Text>.new()
  for number in 0..size {
    text: Text = if number < first_word { "" } else { "a" }
    _ = if number == 0 { tree.add(text) } else { tree.add_child(Node((number - 1) / width), text) }
  }

  Editor.new(tree, rule, circular)
}

fn check(edit facts: Facts, node: Node, attribute: Count, expected: Int) {
  check_equal(facts.get(node, attribute), expected)
}

// Makes many edits and requests, each of which affects only a few nodes.
fn repeat_quickly<E>(name: Str, step: fn(Int) fails E) {
  took = time_of(() => {
    for done in 0..edit_count { step(done) }
  })

  check_time("{name}, {edit_count} edits", took, time_allowed)
}

fn edit_leaves() {
  first_leaf = 111_111
  var facts = build(first_leaf + million, 10, first_leaf)
  check(edit facts, root, :words, million)
  repeat_quickly("leaves", done => {
    facts.replace(Node(first_leaf + 97 * done), "a b")
    check(edit facts, root, :words, million + done + 1)
  })
}

fn edit_chain() {
  var facts = build(million, 1, 0)
  check(edit facts, root, :words, million)
  facts.replace(Node(million - 1), "a b")
  check(edit facts, root, :words, million + 1)
  facts.detach(Node(500_000))
  check(edit facts, root, :words, 500_000)
  check(edit facts, Node(500_000), :words, 500_001)
  facts.attach(Node(million - 1), 0, root)

  // The first of these puts the whole chain in doubt, and it stays so.
  repeat_quickly("chain", _ => {
    facts.replace(Node(499_999), "a b c")
    check(edit facts, Node(499_999), :words, 3)
  })
}

// The root reads every child, and none of their counts changes.
fn edit_siblings() {
  var facts = build(1 + million, million, 1)
  check(edit facts, root, :words, million)
  repeat_quickly("siblings", done => {
    facts.replace(Node(1 + 97 * done), "b")
    check(edit facts, root, :words, million)
  })

  facts.attach(root, 0, facts.add("first"))
  var fresh = Evaluator.new(facts.tree, rule, circular)
  check(edit facts, root, :words, fresh.get(root, :words))
  check(edit facts, root, :words, million + 1)
}

// A cycle is left alone, then recalled, and then run again.
fn edit_cycle() {
  var facts = build(million, 1, 0)
  check(edit facts, root, :lap, 1)
  repeat_quickly("cycle", _ => {
    facts.replace(facts.add(""), "a")
    check(edit facts, root, :lap, 1)
  })

  facts.replace(Node(million - 1), "b")
  check(edit facts, root, :lap, 1)
  facts.replace(Node(million - 1), "b c")
  check(edit facts, root, :lap, 2)
}

fn main() {
  check_every_edit<Text, Count, Int>(rule, "a", :words)
  edit_leaves()
  edit_chain()
  edit_siblings()
  edit_cycle()
}
