import sim
import tasks

test "a tree can be built from the root down" {
  var tree = Tree<Text>.new()
  book = tree.add("book")
  one = tree.add_child(book, "one")
  two = tree.add_child(book, "two")
  expect tree.nodes() == [book, one, two] and tree.item(two) == "two"
  expect tree.children(book) == [one, two] and tree.parent(two) == book
  expect tree.previous(one) is none and tree.previous(two) == one
  expect tree.next(one) == two and tree.next(two) is none
}

test "a tree can be built from the leaves up, and its roots aren't siblings" {
  var tree = Tree<Text>.new()
  right = tree.add("2")
  left = tree.add("1")
  expect tree.next(right) is none and tree.previous(left) is none

  sum = tree.add("+", [left, right])
  expect tree.children(sum) == [left, right] and tree.parent(sum) is none
  expect tree.position(right) == 1 and tree.previous(right) == left
}

test "a node can't be given a second parent" {
  sim.allow_panics(1)
  expect tasks.isolated(() => {
    var tree = Tree<Text>.new()
    leaf = tree.add("leaf")
    tree.add("twice", [leaf, leaf])
  }) fails tasks.StopReport { .. }
}

// The tree is 0(1, 2(3)), and 4(5) is another root.
fn two_roots() -> Tree<Text> {
  var tree = Tree<Text>.new()
  _ = tree.add("0")
  for parent in [0, 0, 2] { _ = tree.add_child(Node(parent), "{tree.size()}") }
  _ = tree.add_child(tree.add("4"), "5")
  tree
}

test "a root can be attached at any position, with all that's below it" {
  var tree = two_roots(), expected: List<Node> = [Node(1), Node(2)]
  position = each(0..=2)
  tree.attach(Node(0), position, Node(4))
  expected.insert(position, Node(4))
  expect tree.children(Node(0)) == expected and tree.children(Node(4)) == [Node(5)]
  for place, node in expected {
    expect tree.parent(node) == Node(0) and tree.position(node) == place
  }
}

test "a detached node is a root, and its siblings close the gap" {
  var tree = two_roots()
  tree.attach(Node(0), 2, Node(4))
  for _ in 0..each(1, 2) { tree.detach(Node(2)) }
  expect tree.parent(Node(2)) is none and tree.position(Node(2)) == 0
  expect tree.children(Node(2)) == [Node(3)] and tree.children(Node(0)) == [Node(1), Node(4)]
  expect tree.previous(Node(4)) == Node(1) and tree.position(Node(4)) == 1
}

test "replacing an item leaves the others alone" {
  var tree = two_roots()
  tree.replace(Node(2), "two")
  expect tree.nodes().map(node => tree.item(node)) == ["0", "1", "two", "3", "4", "5"]
}

data Outline { title: Text, parts: List<Outline> = [] }

test "a nested structure is unfolded in document order" {
  one = Outline { title: "one", parts: [Outline { title: "one.a" }] }
  book = Outline { title: "book", parts: [one, Outline { title: "two" }] }
  tree = Tree.unfold(book, (take outline) => (outline.title, outline.parts))
  expect tree.nodes().map(node => tree.item(node)) == ["book", "one", "one.a", "two"]
  expect tree.children(Node(0)) == [Node(1), Node(3)]
}

test "unfolding a deep structure doesn't overflow the stack" {
  tree =
    Tree<Int>.unfold(0, (take depth) => (depth, if depth < 100_000 { [depth + 1] } else { [] }))
  expect tree.size() == 100_001 and tree.parent(Node(100_000)) == Node(99_999)
}

data Unsplittable { number: Int }

test "unfolding fails with the caller's own error" {
  expect Tree<Int>.unfold(0, (take number) => {
    if number == 3 { fail Unsplittable { number } }
    (number, [number + 1].list())
  }) fails Unsplittable { number: 3 }
}
