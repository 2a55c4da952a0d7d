// Attributes that are declared circular.
import attributes { Circular, Context, Evaluator, Node, Problem, Slot, Tree }
import attributes/editor { Editor }

type Fact = highest | double | count_to(Int) | blink | blink_seen | flip | relayed | relay

fn fact(edit at: Context<Int, Fact, Int>, attribute: Fact) -> Int {
  match attribute {
    // The highest item anywhere in the tree, which each node learns from its neighbors.
    :highest => {
      below = at.children(:highest).max() else 0
      max(at.item(), max(below, at.parent(:highest) else 0))
    }
    :double => 2 * at.own(:highest)
    :count_to(end) => min(at.own(attribute) + 1, end)
    :blink => 1 - at.own(:blink_seen)
    :blink_seen => at.own(:blink)
    :flip => 1 - at.own(:flip)

    // The root only asks its way into the ordinary attribute once the circular ones have merged.
    :relayed => if at.parent(:relayed) is some(above) {
      above + 1
    } else if at.child(0, :relayed) == 0 {
      0
    } else {
      at.own(:relay)
    }
    :relay => at.child(0, :relayed)
  }
}

fn circular(attribute: Fact) -> Circular<Int>? {
  if attribute is :double | :relay { none } else { Circular { start: 0, limit: 5 } }
}

// Each item is the child of the one before.
fn facts_of(items: [Int]) -> Evaluator<Int, Fact, Int> {
  var tree = Tree<Int>.new()
  var node = tree.add(items[0])
  for item in items[1..] { node = tree.add_child(node, item) }
  Evaluator.new(tree, fact, circular)
}

const root = Node(0)

fn problem_with(attribute: Fact) -> Text {
  var facts = facts_of([0, 0])
  _ = facts.get(root, attribute) catch problem { return "{problem}" }
  "no problem"
}

test "circular attributes settle, and an ordinary one sees only the settled value" {
  var facts = facts_of([3, 9, 1, 4])
  expect facts.get(Node(each(0..4)), :double) == 18
  expect facts.tree.nodes().all(node => facts.peek(node, :highest) == 9)
}

test "a value may change exactly as often as its limit says" {
  var facts = facts_of([0])
  expect facts.get(root, :count_to(5)) == 5
  expect facts.get(root, :count_to(6)) fails :unsettled(_, 5)
  expect facts.peek(root, :count_to(6)) is none
}

test "a cycle that never settles is traced" {
  expect problem_with(each(:blink, :blink_seen))
    == "not settled after 5 changes: blink at node 0 -> blink_seen at node 0 -> blink at node 0"
}

test "an ordinary attribute on a cycle of circular ones is an undeclared cycle" {
  expect problem_with(each(:relayed, :relay))
    == "undeclared cycle: relayed at node 0 -> relay at node 0 -> relayed at node 1 -> relayed at node 0"
}

test "the limit isn't used up by values that flow against the order they were found in" {
  var facts = facts_of(List.filled_by(100, depth => depth))
  expect facts.get(Node(each(0, 50, 99)), :highest) == 99
}

test "the limit isn't used up by the distance that a change travels" {
  var items = List.filled(20_000, 1)
  items[each(0, 19_999)] = 7

  var facts = facts_of(items)
  expect facts.get(Node(10_000), :highest) == 7
}

fn limited_to(_attribute: Fact, limit: Size) -> Circular<Int>? { Circular { start: 0, limit } }

test "every limit allows exactly that many changes, so 0 allows none" {
  limit = each(0..4)
  var facts = Evaluator.new(facts_of([0]).tree, fact, limited_to(_, limit))
  expect facts.get(root, :count_to(limit)) == limit
  expect facts.get(root, :count_to(limit + 1)) fails :unsettled(_, reported) and reported == limit
}

test "a limit of 1 prints as one change" {
  var facts = Evaluator.new(facts_of([0]).tree, fact, limited_to(_, 1))
  expect facts.get(root, :flip) fails problem
    and "{problem}" == "not settled after 1 change: flip at node 0 -> flip at node 0"
}

test "a circular attribute that isn't on a cycle doesn't use its limit" {
  var facts = Evaluator.new(facts_of([7]).tree, fact, limited_to(_, 0))
  expect facts.get(root, :double) == 14
}

type Reading = echo | becomes_nan | plain_nan

const nan = 0.0 / 0.0

fn reading(edit at: Context<Int, Reading, F64>, attribute: Reading) -> F64 {
  match attribute {
    :echo => at.own(:echo)
    :becomes_nan => at.own(:becomes_nan) + nan
    :plain_nan => nan
  }
}

fn readings_from(start: F64) -> Evaluator<Int, Reading, F64> {
  Evaluator.new(facts_of([0]).tree, reading, starting_at(_, start))
}

fn starting_at(_attribute: Reading, start: F64) -> Circular<F64>? { Circular { start, limit: 5 } }

test "a NaN on a cycle never settles, whether it's the start or comes later" {
  var from_nan = readings_from(nan), from_number = readings_from(1.5)
  expect from_nan.get(root, :echo) fails :unsettled(_, 5)
  expect from_number.get(root, :becomes_nan) fails :unsettled(_, 5)
  expect from_number.get(root, :echo) == 1.5
}

test "a NaN that isn't on a cycle is a value like any other" {
  var readings = readings_from(0.0)
  expect readings.get(root, :plain_nan).is_nan()
}

// The nodes that one node asks, a batch at a time.
type Batches = List<List<Int>>

// Its value never stops growing.
fn total_of_listed(edit at: Context<Batches, Fact, Int>, attribute: Fact) -> Int {
  var total = 1
  for batch in copy at.item() {
    total += at.get_all(batch.map(number => Slot { node: Node(number), attribute })).sum()
  }

  total
}

fn unsettled_nodes(links: [Batches], limit: Size, goal: Int) -> List<Int> {
  var tree = Tree<Batches>.new()
  for batches in links { _ = tree.add(batches) }

  var facts = Evaluator.new(tree, total_of_listed, limited_to(_, limit))
  _ = facts.get(Node(goal), :highest) catch :unsettled(chain, _) {
    return chain.value.map(slot => Int(slot.node))
  }

  []
}

test "an unsettled chain takes the shorter way around, whichever is asked for first" {
  first = each<List<Int>>([1, 3], [3, 1])
  expect unsettled_nodes([[first], [[2]], [[4]], [[4]], [[0]]], 1, each(0..5)).size == 3
}

test "an unsettled chain takes a short cut that was asked for by a rule that's still waiting" {
  expect unsettled_nodes([[[1]], [[2, 0]], [[0]]], 0, each(0..3)) == [0, 1]
}

// Node 1 asks for 3 either before or after they're found to share a cycle, and then waits for 4.
test "an unsettled chain takes a short cut that a waiting rule has already got past" {
  second = each<Batches>([[2, 3, 4]], [[2], [3, 4]])
  links: List<Batches> = [[[1]], second, [[3]], [[1, 0]], [[5]], [[6]], [[0]]]
  expect unsettled_nodes(links, 0, each(0..7)) == [0, 1, 3]
}

// Nodes 1 and 2 are both still waiting to ask for 0, which asked for them both.
test "of two unsettled chains that are as short, the same is reported whatever is requested" {
  expect unsettled_nodes([[[1, 2]], [[2, 0]], [[3, 0]], [[0]]], 0, each(0..4)) == [0, 1]
}

// Node 1 isn't edited, so its run is recalled, and has to wait for its whole batch.
test "an unsettled chain takes a short cut that was asked for by a recalled run" {
  var tree = Tree<Batches>.new()
  links: List<Batches> = [[], [[2, 0]], []]
  for batches in links { _ = tree.add(batches) }

  var facts = Editor.new(tree, total_of_listed, limited_to(_, 0))
  expect facts.get(Node(1), :highest) == 3
  facts.replace(Node(0), [[1]])
  facts.replace(Node(2), [[0]])
  expect facts.get(Node(each(0..3)), :highest) fails :unsettled(chain, _)
    and chain.value.map(slot => Int(slot.node)) == [0, 1]
}

type Choice = bad | pick

fn choice(edit at: Context<Int, Choice, Int>, attribute: Choice) -> Int {
  match attribute {
    :bad => at.own(:bad)
    :pick => if at.own(:pick) == 0 { at.own(:bad) } else { 1 }
  }
}

fn picking_from(attribute: Choice, start: Int) -> Circular<Int>? {
  if attribute == :pick { Circular { start, limit: 20 } } else { none }
}

fn pick_from(start: Int) -> Text {
  var choices = Evaluator.new(facts_of([0]).tree, choice, picking_from(_, start))
  "{choices.get(root, :pick)}" catch problem { "{problem}" }
}

test "a slot that only a start value asked for passes on its failure" {
  expect pick_from(0) == "undeclared cycle: bad at node 0 -> bad at node 0"
  expect pick_from(1) == "1"
}

type Race = signal | left | right

// Once `signal` reaches 2, whichever side is run first becomes 1, and keeps the other at 0.
fn race(edit at: Context<Int, Race, Int>, attribute: Race) -> Int {
  match attribute {
    :signal => min(at.own(:left) + at.own(:right) + at.own(:signal) + 1, 2)
    :left => at.own(:signal) / 2 * (1 - at.own(:right))
    :right => at.own(:signal) / 2 * (1 - at.own(:left))
  }
}

fn racing(_attribute: Race) -> Circular<Int>? { Circular { start: 0, limit: 5 } }

// Either solution is right, but a user's answer mustn't change. See `Agenda.revise`.
test "a cycle with two solutions settles on the one that it always has" {
  var facts = Evaluator.new(facts_of([0]).tree, race, racing)
  _ = facts.get(root, each(Race.all))
  expect (facts.get(root, :left), facts.get(root, :right)) == (0, 1)
}
