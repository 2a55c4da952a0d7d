// A table of names that the root builds, and that every other node gets from its parent.
import attributes { Circular, Context, Node, Tree }

pub type Lookup = names | echo | value
pub type Known = table(Frozen<Map<Node, Int>>) | number(Int)

// A node's item is the number that it defines its name as. The node stands for that name. Its
// `echo` has the table too, and is on a cycle.
pub fn look_up(edit at: Context<Int, Lookup, Known>, attribute: Lookup) -> Known {
  match attribute {
    :names => at.parent(:names)
      else return :table(Frozen.of(Map.of(at.tree.nodes(), node => (node, at.tree.item(node)))))
    :echo => {
      _ = at.own(:echo)
      at.own(:names)
    }
    :value => {
      :table(names) = at.own(:names) else panic("names is a table")
      :number(names.value[at.node])
    }
  }
}

pub fn is_table(attribute: Lookup) -> Bool { attribute != :value }

pub fn echo_circular(attribute: Lookup) -> Circular<Known>? {
  if attribute == :echo { Circular { start: :number(0), limit: 1 } } else { none }
}

// Every node defines its name as 1.
pub fn ones(size: Int, parent_of: fn(Int) -> Node) -> Tree<Int> {
  var tree = Tree<Int>.new()
  _ = tree.add(1)
  for number in 1..size { _ = tree.add_child(parent_of(number), 1) }
  tree
}
