// Totals along a line, each of which adds a term to the highest of a few before it. The term
// depends on the total at the line's end.
import attributes { Circular, Context, Evaluator, Node, Slot, Tree }

const length = 2_000

type Fact = total | term
type Term = digits_times(Int) | seesaw

// `nodes` are in the line's order, and each one's item is its place there.
data Line { nodes: List<Node>, distances: List<Int> = [1, 2], term: Term = :digits_times(1) }

fn rule(edit at: Context<Int, Fact, Int>, attribute: Fact, line: Line) -> Int {
  match attribute {
    :total => {
      place = copy at.item()
      earlier = line.distances.filter_map(back => line.nodes.get(place - back))
      (at.get_all(earlier.map(node => Slot { node, attribute })).max() else 0) + at.own(:term)
    }
    :term => {
      end = at.get(line.nodes[length - 1], :total)
      match line.term {
        :digits_times(factor) => factor * "{end}".size
        :seesaw => if end < 3_000 { 2 } else { 1 }
      }
    }
  }
}

fn circular(_attribute: Fact) -> Circular<Int>? { Circular { start: 0, limit: 20 } }

type Shape = siblings | siblings_backward | chain_from_root | chain_from_leaf

fn build(shape: Shape) -> (Tree<Int>, List<Node>) {
  var tree = Tree<Int>.new(), nodes = List<Node>()
  if shape is :siblings | :siblings_backward { _ = tree.add(-1) }
  is_backward = shape is :siblings_backward | :chain_from_leaf
  for count in 0..length {
    place = if is_backward { length - 1 - count } else { count }
    node = match shape {
      :siblings | :siblings_backward => tree.add_child(Node(0), place)
      :chain_from_root if count > 0 => tree.add_child(nodes[count - 1], place)
      :chain_from_root | :chain_from_leaf => tree.add(place, nodes.last_items(1))
    }

    nodes.push(node)
  }

  if is_backward { nodes.reverse() }
  (tree, nodes)
}

test "totals that combine the two before them settle, whichever way the line runs" {
  (tree, nodes) = build(each(Shape.all))
  var facts = Evaluator.new(tree, rule(_, _, Line { nodes }), circular)
  _ = facts.get(nodes[each(1_999, 999)], :total)
  expect facts.get(nodes[1_999], :total) == 8_000
  expect facts.get(nodes[999], :total) == 4_000
}

test "totals that ask for the furthest one first settle" {
  (tree, nodes) = build(each(Shape.all))
  line = Line { nodes, distances: [4, 1, 2], term: :digits_times(3) }
  var facts = Evaluator.new(tree, rule(_, _, line), circular)
  expect facts.get(nodes[1_999], :total) == 30_000
}

fn seesaw_chain(first_request: Int) -> List<Slot<Fact>> {
  (tree, nodes) = build(:siblings)
  var facts = Evaluator.new(tree, rule(_, _, Line { nodes, term: :seesaw }), circular)
  _ = facts.get(nodes[first_request], :total) catch :unsettled(chain, 20) { return chain.value }
  []
}

test "totals that have no solution fail with the same chain, whichever is requested" {
  chain = seesaw_chain(1_999)
  expect not chain.is_empty()
  expect seesaw_chain(999) == chain
}
