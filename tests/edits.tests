// What an Editor answers after edits.
import attributes { Context, Evaluator, Node, Slot }
import random
import sim
import tasks
import attributes/editor { Editor }
import ./helpers/constants { check }
import ./helpers/grammars { Asking, all_cells, colors_circular }
import ./helpers/pages { Marking, is_among, pages_per_seed, random_style, rule }
import ./helpers/requests { outcome_of }
import ./helpers/rings { from_zero, reach }
import ./helpers/trees { with_children }
import ./helpers/words { Count, count, story }

const root = Node(0)

test "replacing an item hides the values that depend on it, and no others" {
  var facts = Editor.new(story(), count)
  expect facts.get(Node(2), :word_offset) == 5 and facts.get(root, :words) == 7

  facts.replace(Node(1), "It rained")
  expect facts.peek(Node(2), :word_offset) is none and facts.peek(root, :words) is none
  expect facts.peek(Node(2), :words) == 2 and facts.peek(Node(1), :word_offset) == 0
  expect facts.get(Node(2), :word_offset) == 2 and facts.get(root, :words) == 4
}

test "a copy of an Editor is edited apart from the original, even with answers in doubt" {
  var original = Editor.new(story(), count)
  expect original.get(root, :words) == 7
  original.replace(Node(1), "It rained")

  var copied = copy original
  copied.replace(Node(2), "a b c")
  expect copied.get(root, :words) == 5
  expect original.peek(root, :words) is none and original.peek(Node(2), :words) == 2
  expect original.get(root, :words) == 4
}

test "detaching a root hides nothing" {
  var facts = Editor.new(story(), count)
  expect facts.get(root, :words) == 7 and facts.get(Node(2), :word_offset) == 5
  facts.detach(root)
  expect facts.peek(root, :words) == 7 and facts.peek(Node(2), :word_offset) == 5
}

type Probe = words | nothing | repeated | later

fn probe(edit at: Context<Text, Probe, Int>, attribute: Probe) -> Int {
  match attribute {
    :words => at.item().words().count() + at.children(:words).sum()
    :nothing => at.get_all([]).size + at.outcomes([]).size
    :repeated => {
      slots = [2, 1, 2].map(number => Slot { node: Node(number), attribute: Probe.words })
      digits = at.get_all(slots)
      100 * digits[0] + 10 * digits[1] + digits[2]
    }
    :later => if at.tree.has(Node(4)) { at.get(Node(4), :words) } else { -1 }
  }
}

test "one call may ask for no slots, or for the same one twice" {
  var fixed = Evaluator.new(story(), probe), facts = Editor.new(story(), probe)
  expect fixed.get(root, :nothing) == 0 and fixed.get(root, :repeated) == 252
  expect facts.get(root, :nothing) == 0 and facts.get(root, :repeated) == 252
  facts.replace(Node(2), "a b c")
  expect facts.peek(root, :nothing) == 0 and facts.get(root, :repeated) == 353
}

test "a rule that found a node missing depends on that node, and not on the others that are added" {
  var facts = Editor.new(story(), probe)
  expect facts.get(root, :later) == -1
  expect facts.add("x") == Node(3)
  expect facts.peek(root, :later) == -1
  expect facts.add("x y z") == Node(4)
  expect facts.peek(root, :later) is none and facts.get(root, :later) == 3
}

fn counts(edit facts: Editor<Text, Count, Int>) -> List<Int> {
  [facts.get(Node(3), :word_offset), facts.get(Node(1), :word_offset), facts.get(root, :words)]
}

test "nodes can be added, attached and detached" {
  var facts = Editor.new(with_children<Text>("", ["a", "b b", "c c c"]), count)
  expect counts(edit facts) == [3, 0, 6]
  expect facts.add("x x x x") == Node(4)
  facts.attach(root, 1, Node(4))
  expect counts(edit facts) == [7, 0, 10]
  facts.detach(Node(1))
  expect counts(edit facts) == [6, 0, 9]
  facts.attach(Node(2), 0, Node(1))
  expect counts(edit facts) == [7, 4, 10]

  sim.allow_panics(1)
  expect tasks.isolated(() => {
    var mistaken = copy facts
    mistaken.attach(Node(1), 0, root)
  }) fails tasks.StopReport { reason: :panic, .. }
}

type End = first | last

fn end(edit at: Context<Text, End, Int>, attribute: End) -> Int {
  if at.node != root { return Int(at.node) }
  if attribute == :first { at.child(0, :first) } else { at.last_child(:last) else 0 }
}

test "a rule that asks one child doesn't depend on the others, or on an item that it didn't read" {
  var facts = Editor.new(with_children<Text>("", ["a", "b", "c"]), end)
  expect facts.get(root, :first) == 1 and facts.get(root, :last) == 3
  facts.detach(Node(2))
  facts.replace(root, "root")
  expect facts.peek(root, :first) == 1 and facts.peek(root, :last) == 3

  facts.attach(root, 0, Node(2))
  expect facts.peek(root, :last) == 3 and facts.get(root, :first) == 2
  facts.detach(Node(2))
  expect facts.get(root, :first) == 1
  facts.attach(root, 2, Node(2))
  expect facts.peek(root, :first) == 1 and facts.get(root, :last) == 2
}

test "a rule depends on the items that it searched, and an edit can make a cycle or mend one" {
  var facts = Editor.new(with_children<Text>("", ["a = b + 1", "b = 2"]), check)
  expect facts.get(Node(1), :value) == 3
  facts.replace(Node(2), "b = a + 1")
  expect facts.get(Node(1), :value) fails problem
    and "{problem}" == "undeclared cycle: value at node 1 -> value at node 2 -> value at node 1"

  facts.replace(Node(2), "b = 5")
  expect facts.get(Node(1), :value) == 6
  facts.replace(Node(2), "c = 5")
  expect facts.get(Node(1), :value) == 1
  facts.attach(root, 2, facts.add("b = 9"))
  expect facts.get(Node(1), :value) == 10
}

type Choice = flag | share | pick

fn choice(edit at: Context<Int, Choice, Int>, attribute: Choice) -> Int {
  match attribute {
    :flag => at.item()
    :share => 100 / at.item()
    :pick => if at.own(:flag) == 0 { 0 } else { at.own(:share) }
  }
}

test "a slot that's no longer asked for isn't computed" {
  var facts = Editor.new(with_children(5, []), choice)
  expect facts.get(root, :pick) == 20
  facts.replace(root, 0)
  expect facts.get(root, :pick) == 0
  facts.replace(root, 4)
  expect facts.get(root, :pick) == 25
}

data Field { name: Text, size: Int }
type Layout = fields | offset
type Laid = fields(List<Field>) | offset(Int)

fn lay_out(edit at: Context<Field, Layout, Laid>, attribute: Layout) -> Laid {
  match attribute {
    :fields => {
      children = copy at.tree.children(at.node)
      :fields(children.map(child => copy at.tree.item(child)))
    }
    :offset => {
      name = copy at.item().name
      :fields(fields) = at.get(root, :fields) else panic("the root has fields")
      position = fields.find_where(field => field.name == name) else panic("it's a field")
      :offset(fields[..position].sum(field => field.size))
    }
  }
}

test "a list in another order is a change" {
  fields = [Field { name: "a", size: 4 }, Field { name: "b", size: 8 }]
  var facts = Editor.new(with_children(Field { name: "", size: 0 }, fields), lay_out)
  expect facts.get(Node(1), :offset) == :offset(0) and facts.get(Node(2), :offset) == :offset(4)
  facts.detach(Node(2))
  facts.attach(root, 0, Node(2))
  expect facts.get(Node(1), :offset) == :offset(8) and facts.get(Node(2), :offset) == :offset(0)
}

test "a cycle begins again from its start values, with its whole limit" {
  var facts = Editor.new(with_children(0, [1, 9, 2]), reach, from_zero)
  for _ in 0..100 {
    for highest in [9, 3] {
      facts.replace(Node(2), highest)
      expect [1, 2, 3].all(number => facts.get(Node(number), :reach) == highest)
    }
  }
}

test "after any edits and requests, an Editor gives and shows what a new Evaluator would" (
  seed: u32,
) {
  set_time_limit(120s)
  asking = each(Asking.all)
  marking = each(Marking.all)
  var rng = random.new(seed)
  for _ in 0..pages_per_seed {
    style = random_style(edit rng, asking)
    limit = rng.below(8)
    large = marking.large_names(edit rng)
    tree = style.tree(edit rng)
    var facts = Editor.new(tree, rule, colors_circular(_, 1, limit), is_among(_, large))
    for _ in 0..20 {
      var fresh = Evaluator.new(facts.tree, rule, colors_circular(_, 1, limit))
      var cells = all_cells(facts.tree.size())
      rng.shuffle(edit cells)

      // The rest are only looked at, so that some go unrequested through several edits.
      request_count = rng.below(cells.size + 1)
      for turn, cell in cells {
        expected = outcome_of(() => fresh.get(cell.node, cell.attribute))
        if facts.peek(cell.node, cell.attribute) is some(shown) { expect expected == :value(shown) }
        if turn < request_count {
          expect outcome_of(() => facts.get(cell.node, cell.attribute)) == expected
        }
      }

      for _ in 0..1 + rng.below(2) { style.change(edit rng, facts.tree).apply(edit facts) }
    }
  }
}
