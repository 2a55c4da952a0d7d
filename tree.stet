// An ordered tree whose nodes know their parent, their children and their siblings.
//
// The nodes are kept in one list, so building, copying or dropping a deep tree never recurses.

// A node's number in its tree. Nodes are numbered from 0, in the order that they were added.
pub type Node = index of Tree.entries

// `position` is where the node stands among its parent's children.
type Entry<Item> { item: Item, parent: Node?, position: Size, children: List<Node> }

// A node without a parent is a root. There may be several, and they aren't siblings.
pub type Tree<Item> { entries: List<Entry<Item>> }
  // Each child knows its parent and its position.
  claim every number, entry in @entries {
    every position, child in entry.children {
      Int(child) < @entries.size
        and @entries[child].position == position
        and @entries[child].parent is some(parent)
        and Int(parent) == number
    }
  }

  // A node is among the children of its parent.
  claim every number, entry in @entries {
    if entry.parent is some(parent) {
      Int(parent) < @entries.size
        and entry.position < @entries[parent].children.size
        and Int(@entries[parent].children[entry.position]) == number
    }
  }

  // A root has no siblings before it.
  claim every entry in @entries { entry.parent is not none or entry.position == 0 }

pub fn Tree.new() -> Tree<Item> { Tree { entries: [] } }

// Builds a tree from a structure of your own. `split` returns the item for one part of it, and the
// parts below that one. Nodes are numbered in document order, so the root is `Node(0)`.
pub fn Tree.unfold<Item, Part, E>(
  take root: Part,
  split: fn(take Part) -> (Item, List<Part>) fails E,
) -> Tree<Item> fails E {
  var tree = Tree<Item>.new(), unvisited = List<(Node?, Part)>()
  unvisited.push((none, root))
  while unvisited.pop() is some((parent, part)) {
    (item, parts) = split(part)
    node = if parent is some(above) { tree.add_child(above, item) } else { tree.add(item) }
    var remaining = take parts
    while remaining.pop() is some(below) { unvisited.push((node, below)) }
  }

  tree
}

// Adds a root above `children`, as a parser does when it builds from the leaves up. Each of them
// has to be a root until now, and to be listed once.
pub fn Tree.add(edit self, take item: Item, children: [Node] = []) -> Node {
  require children.all(child => @has(child))

  node = Node(@entries.size)
  @entries.push(Entry { item, parent: none, position: 0, children: [] })
  for position, child in children { @attach(node, position, child) }
  node
}

// Adds a leaf after the other children of `parent`.
pub fn Tree.add_child(edit self, parent: Node, take item: Item) -> Node {
  require @has(parent)

  node = @add(item)
  @attach(parent, @children(parent).size, node)
  node
}

// Gives a node another item.
pub fn Tree.replace(edit self, node: Node, take item: Item) { @entries[node].item = item }

// Puts a root, with all that's below it, among the children of `parent`. `position` is how many of
// them come before it.
pub fn Tree.attach(edit self, parent: Node, position: Int, child: Node) {
  require 0 <= position <= @children(parent).size
  claim (old self).is_without_link(self, parent, position, child)

  if @parent(child) is not none { panic("a node can have only one parent") }
  if @is_at_or_below(parent, child) { panic("a node can't be attached to itself, or below itself") }
  shift(edit @entries, parent, position, 1)
  @entries[child].parent = parent
  @entries[child].position = position
  @entries[parent].children.insert(position, child)
}

// Makes a node a root, with all that's below it. It does nothing to one that's a root already.
pub fn Tree.detach(edit self, child: Node) {
  claim if (old self).parent(child) is some(parent) {
    @is_without_link(old self, parent, (old self).position(child), child)
  } else {
    identical(self, old self)
  }

  parent = @parent(child) else return
  position = @position(child)
  shift(edit @entries, parent, position + 1, -1)
  @entries[child].parent = none
  @entries[child].position = 0
  @entries[parent].children.remove(position)
}

// Whether this is `linked`, except that `child` is a root here, and there it's at `position` among
// the children of `parent`.
pub spec fn Tree.is_without_link(
  self,
  linked: Tree<Item>,
  parent: Node,
  position: Int,
  child: Node,
) -> Bool {
  @size() == linked.size()
    and @has(parent)
    and @has(child)
    and 0 <= position <= @children(parent).size
    and @parent(child) is none
    and linked.parent(child) == parent
    and linked.children(parent)
      == @children(parent)[..position] + [child] + @children(parent)[position..]
    and every number, entry in @entries {
      has_moved = entry.parent == parent and entry.position >= position
      identical(linked.entries[number].item, entry.item)
        and linked.entries[number].position
          == if number == Int(child) {
            position
          } else if has_moved {
            entry.position + 1
          } else {
            entry.position
          }
        and (number == Int(child) or linked.entries[number].parent == entry.parent)
        and (number == Int(parent) or linked.entries[number].children == entry.children)
    }
}

// Adds `step` to the position of each child of `parent`, from `first` on.
fn shift<Item>(edit entries: List<Entry<Item>>, parent: Node, first: Size, step: Int) {
  proved require Int(parent) < entries.size
    and every position, child in entries[Int(parent)].children {
      Int(child) < entries.size
        and entries[Int(child)].position == position
        and entries[Int(child)].parent == parent
    }

  proved require every number, entry in entries {
    if entry.parent == parent {
      entry.position < entries[Int(parent)].children.size
        and Int(entries[Int(parent)].children[entry.position]) == number
    }
  }

  claim are_shifted(entries, old entries, parent, first, entries[Int(parent)].children.size, step)

  for position in first..entries[Int(parent)].children.size {
    invariant are_shifted(entries, old entries, parent, first, position, step)

    child = Int(entries[Int(parent)].children[position])
    entries[child].position += step
  }
}

// Whether all that differs from `earlier` is that the children from `first` up to `end` have moved.
spec fn are_shifted<Item>(
  entries: [Entry<Item>],
  earlier: [Entry<Item>],
  parent: Node,
  first: Int,
  end: Int,
  step: Int,
) -> Bool {
  entries.size == earlier.size and every number, entry in earlier {
    has_moved = entry.parent == parent and first <= entry.position < end
    identical(entries[number].item, entry.item)
      and entries[number].parent == entry.parent
      and entries[number].children == entry.children
      and entries[number].position == entry.position + if has_moved { step } else { 0 }
  }
}

fn Tree.is_at_or_below(self, node: Node, top: Node) -> Bool {
  // Without this, building a deep tree from the root down would take time in n².
  if @children(top).is_empty() { return node == top }

  var above = node
  while above != top { above = @parent(above) else return false }
  true
}

pub fn Tree.size(self) -> Size { @entries.size }

pub fn Tree.has(self, node: Node) -> Bool { Int(node) < @entries.size }

// Returns every node, in the order that they were added.
pub fn Tree.nodes(self) -> List<Node> { List.filled_by(@entries.size, number => Node(number)) }

pub fn Tree.item(self, node: Node) -> read Item { @entries[node].item }

pub fn Tree.parent(self, node: Node) -> Node? { @entries[node].parent }

pub fn Tree.children(self, node: Node) -> [Node] { @entries[node].children }

// Returns how many siblings come before the node.
pub fn Tree.position(self, node: Node) -> Size { @entries[node].position }

pub fn Tree.previous(self, node: Node) -> Node? {
  claim (result is none) == (@parent(node) is none or @position(node) == 0)
  claim if result is some(sibling) {
    @parent(sibling) == @parent(node) and @position(sibling) == @position(node) - 1
  }

  @children(try @parent(node)).get(@position(node) - 1)
}

pub fn Tree.next(self, node: Node) -> Node? {
  claim (result is not none) == (@parent(node) is some(parent) and @children(parent).last() != node)
  claim if result is some(sibling) {
    @parent(sibling) == @parent(node) and @position(sibling) == @position(node) + 1
  }

  @children(try @parent(node)).get(@position(node) + 1)
}
