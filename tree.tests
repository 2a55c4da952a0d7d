import sim
import tasks

test "a tree can be built from the root down" {
  var tree = Tree<Text>.new()
  book = tree.add("book")
  one = tree.add_child(book, "one")
  two = tree.add_child(book, "two")
  expect tree.nodes() == [book, one, two] and tree.item(two) == "two"
  expect tree.children(book) == [one, two] and tree.parent(two) == book
  expect tree.previous(one) is none and tree.previous(two) == one
  expect tree.next(one) == two and tree.next(two) is none
}

test "a tree can be built from the leaves up, and its roots aren't siblings" {
  var tree = Tree<Text>.new()
  right = tree.add("2")
  left = tree.add("1")
  expect tree.next(right) is none and tree.previous(left) is none

  sum = tree.add("+", [left, right])
  expect tree.children(sum) == [left, right] and tree.parent(sum) is none
  expect tree.position(right) == 1 and tree.previous(right) == left
}

test "a node can't be given a second parent" {
  sim.allow_panics(1)
  expect tasks.isolated(() => {
    var tree = Tree<Text>.new()
    leaf = tree.add("leaf")
    tree.add("twice", [leaf, leaf])
  }) fails tasks.StopReport { .. }
}

data Outline { title: Text, parts: List<Outline> = [] }

test "a nested structure is unfolded in document order" {
  one = Outline { title: "one", parts: [Outline { title: "one.a" }] }
  book = Outline { title: "book", parts: [one, Outline { title: "two" }] }
  tree = Tree.unfold(book, (take outline) => (outline.title, outline.parts))
  expect tree.nodes().map(node => tree.item(node)) == ["book", "one", "one.a", "two"]
  expect tree.children(Node(0)) == [Node(1), Node(3)]
}

test "unfolding a deep structure doesn't overflow the stack" {
  tree =
    Tree<Int>.unfold(0, (take depth) => (depth, if depth < 100_000 { [depth + 1] } else { [] }))
  expect tree.size() == 100_001 and tree.parent(Node(100_000)) == Node(99_999)
}
