// Cycles that weren't declared.
import attributes { Context, Evaluator, Node, Slot, Tree }

type Extent = width | room | itself

// A box is as wide as its children, and a leaf fills the room that its parent has.
fn layout(edit at: Context<Bool, Extent, Int>, attribute: Extent) -> Int {
  is_leaf = at.tree.children(at.node).is_empty()
  stretches = at.item()
  match attribute {
    :width if not is_leaf => at.children(:width).sum()
    :width => if stretches { at.own(:room) } else { 10 }
    :room => at.parent(:room) else at.own(:width)
    :itself => at.own(:itself)
  }
}

fn chain_from(
  edit sizes: Evaluator<Bool, Extent, Int>,
  node: Node,
  attribute: Extent,
) -> List<(Int, Extent)> {
  _ = sizes.get(node, attribute) catch :cycle(chain) {
    return chain.value.map(slot => (Int(slot.node), slot.attribute))
  }

  []
}

test "the chain goes through the one child that closes the cycle" {
  var tree = Tree<Bool>.new()
  root = tree.add(false)
  fixed = tree.add_child(root, false)
  stretching = tree.add_child(root, true)

  var sizes = Evaluator.new(tree, layout)
  chain = chain_from(edit sizes, each(root, fixed, stretching), :room)
  expect chain == [(0, :width), (2, :width), (2, :room), (0, :room)]
  expect sizes.get(fixed, :width) == 10
  expect chain_from(edit sizes, fixed, :itself) == [(1, :itself)]
}

test "a very long cycle is found once, however many of its slots are requested" {
  depth = 50_000
  var tree = Tree<Bool>.new()
  var leaf = tree.add(true)
  for _ in 1..depth { leaf = tree.add_child(leaf, true) }

  var sizes = Evaluator.new(tree, layout)
  for node in sizes.tree.nodes() {
    // The runner keeps a record of each failure that an expect sees, and these are large.
    is_whole_chain = {
      _ = sizes.get(node, :room)
      false
    } catch :cycle(chain) {
      chain.value.size == 2 * depth
        and chain.value[depth] == Slot { node: leaf, attribute: Extent.room }
    }

    expect is_whole_chain
  }
}
