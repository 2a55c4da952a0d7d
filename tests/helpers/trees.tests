// Trees for examples.
import attributes { Tree }

pub fn with_children<Item: Copy + Owned>(top: Item, children: [Item]) -> Tree<Item> {
  var tree = Tree<Item>.new()
  root = tree.add(top)
  for item in children { _ = tree.add_child(root, item) }
  tree
}
