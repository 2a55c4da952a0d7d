import random

// Returns what each of a tree's links and positions is now.
fn links_of(tree: Tree<Int>) -> Map<Fact, List<Int>> {
  var links = Map<Fact, List<Int>>()
  for node in tree.nodes() {
    links[:parent(node)] = numbers(tree.parent(node))
    links[:children(node)] = tree.children(node).map(child => Int(child))
    links[:position(node)] = [tree.position(node)]
    links[:previous(node)] = numbers(tree.previous(node))
    links[:next(node)] = numbers(tree.next(node))
  }

  links
}

fn numbers(node: Node?) -> List<Int> {
  if node is some(found) { [Int(found)] } else { [] }
}

test "a link's facts are exactly those that differ without it" (seed: u32) {
  var rng = random.new(seed), tree = Tree<Int>.new()
  _ = tree.add(0)
  for number in 1..10 { _ = tree.add_child(Node(rng.below(min(number, 3))), number) }

  child = Node(rng.below(tree.size()))
  facts = facts_of_link(tree, child)
  before = links_of(tree)
  tree.detach(child)
  expect Set.of(facts) == Set.of(links_of(tree).filter((fact, now) => now != before[fact]).keys())
}

test "a view notes what it gives, but not that a node is there" {
  var tree = Tree<Text>.new()
  root = tree.add("root")
  leaf = tree.add_child(root, "leaf")

  var view = TreeView.new(tree, true)
  expect view.children(root).map(child => view.item(child)) == ["leaf"] and view.next(leaf) is none
  expect view.has(leaf) and not view.has(Node(2))
  expect view.take_facts() == [:children(root), :item(leaf), :next(leaf), :has(Node(2))]
}
