// How a rule reads the tree. It's the only way, so an edit can tell which runs it affects.
import ./tree { Node, Tree }

// One thing that a rule can learn from the tree. Each is named for the call that gives it.
pub type Fact =
  | item(Node)
  | parent(Node)
  | children(Node)
  | position(Node)
  | previous(Node)
  | next(Node)
  | has(Node)
  | size

// It has a Tree's calls for reading. While it `is_noting`, each adds what it gave to `facts`. It's
// unique so that a rule can't read through a copy, whose notes would be lost.
pub unique type TreeView<Item> {
  whole: read Tree<Item>,
  internal readonly is_noting: Bool,
  facts: List<Fact> = [],
}

internal fn TreeView.new(whole: read Tree<Item>, is_noting: Bool) -> TreeView<Item> {
  TreeView { whole, is_noting }
}

// Returns the facts that have been read since the last call, in order.
internal fn TreeView.take_facts(edit self) -> List<Fact> { @facts.take() }

pub fn TreeView.size(edit self) -> Size {
  @note(:size)
  @whole.size()
}

pub fn TreeView.has(edit self, node: Node) -> Bool {
  // A node is never removed, so only its absence can change.
  if not @whole.has(node) { @note(:has(node)) }
  @whole.has(node)
}

pub fn TreeView.nodes(edit self) -> List<Node> {
  @note(:size)
  @whole.nodes()
}

pub fn TreeView.item(edit self, node: Node) -> read Item {
  @note(:item(node))
  @whole.item(node)
}

pub fn TreeView.parent(edit self, node: Node) -> Node? {
  @note(:parent(node))
  @whole.parent(node)
}

pub fn TreeView.children(edit self, node: Node) -> [Node] {
  @note(:children(node))
  @whole.children(node)
}

pub fn TreeView.position(edit self, node: Node) -> Size {
  @note(:position(node))
  @whole.position(node)
}

pub fn TreeView.previous(edit self, node: Node) -> Node? {
  @note(:previous(node))
  @whole.previous(node)
}

pub fn TreeView.next(edit self, node: Node) -> Node? {
  @note(:next(node))
  @whole.next(node)
}

// Returns one child. It only notes where that one stands, so the children after it may change.
internal fn TreeView.child(edit self, node: Node, position: Int) -> Node {
  require 0 <= position < @whole.children(node).size

  child = copy @whole.children(node)[position]
  @note(:parent(child))
  @note(:position(child))
  child
}

// Returns the last child. It only notes that none follows it, so the children before it may change.
internal fn TreeView.last_child(edit self, node: Node) -> Node? {
  child = @whole.children(node).last() else return @children(node).last()
  @note(:parent(child))
  @note(:next(child))
  child
}

fn TreeView.note(edit self, fact: Fact) {
  if @is_noting { @facts.push(fact) }
}

// Returns the facts that attaching `child` has changed, or that detaching it will.
pub fn facts_of_link<Item>(tree: Tree<Item>, child: Node) -> List<Fact> {
  claim every fact: Fact {
    if is_of_link(fact, tree, child) { result.has(fact) }
  }

  parent = tree.parent(child) else return []
  var facts: List<Fact> = [:parent(child), :children(parent)]
  if tree.previous(child) is some(before) {
    facts.append([:position(child), :previous(child), :next(before)])
  }

  if tree.next(child) is some(after) { facts.append([:next(child), :previous(after)]) }
  for sibling in tree.children(parent)[tree.position(child) + 1..] {
    facts.push(:position(sibling))
  }

  facts
}

// Whatever a rule could read of the two trees is the same, unless `facts_of_link` lists it. So an
// answer that read none of those still holds after attaching or detaching.
pub proof fn link_changes_only_its_facts<Item>(
  apart: Tree<Item>,
  linked: Tree<Item>,
  parent: Node,
  position: Int,
  child: Node,
  fact: Fact,
) {
  require apart.is_without_link(linked, parent, position, child)
  claim if facts_of_link(linked, child) returns facts {
    facts.has(fact) or is_alike(fact, apart, linked)
  }
}

spec fn is_of_link<Item>(fact: Fact, tree: Tree<Item>, child: Node) -> Bool {
  tree.has(child) and tree.parent(child) is some(parent) and match fact {
    :parent(node) => node == child
    :children(node) => node == parent
    :position(node) => tree.has(node)
      and tree.parent(node) == parent
      and tree.position(node) >= max(tree.position(child), 1)
    :previous(node) =>
      tree.next(child) == node or (node == child and tree.previous(child) is not none)
    :next(node) => tree.previous(child) == node or (node == child and tree.next(child) is not none)
    :item(_) | :has(_) | :size => false
  }
}

spec fn is_alike<Item>(fact: Fact, a: Tree<Item>, b: Tree<Item>) -> Bool {
  match fact {
    :item(node) => if a.has(node) { identical(a.item(node), b.item(node)) }
    :parent(node) => if a.has(node) { a.parent(node) == b.parent(node) }
    :children(node) => if a.has(node) { a.children(node) == b.children(node) }
    :position(node) => if a.has(node) { a.position(node) == b.position(node) }
    :previous(node) => if a.has(node) { a.previous(node) == b.previous(node) }
    :next(node) => if a.has(node) { a.next(node) == b.next(node) }
    :has(node) => a.has(node) == b.has(node)
    :size => a.size() == b.size()
  }
}
