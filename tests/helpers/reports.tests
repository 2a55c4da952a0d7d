// Problems that are gathered up a tree, so that values hold chains at first and at second hand.
import attributes { Circular, Context, Node, Problem, Tree }
import random { Rng }

// A node takes its `value` from `source`, and only `gathers` its children's errors if it says so.
pub data Use { source: Node?, gathers: Bool }

pub type Reported = value | report | errors | echo
pub type Problems = List<Problem<Reported>>

// A `value` is an empty list. An `echo` is the node's errors again, and is on a cycle.
pub fn report(edit at: Context<Use, Reported, Problems>, attribute: Reported) -> Problems {
  match attribute {
    :value => at.get(at.item().source else return [], :value)
    :report => if at.outcome(at.node, :value) is :problem(problem) { [problem] } else { [] }
    :errors => {
      // Such a node's errors fail if its value does, and so may those of the nodes above it.
      if not at.item().gathers { return at.own(:value) }
      below = at.children(:errors).flat_map(errors => errors)
      below + at.own(:report)
    }
    :echo => {
      _ = at.own(:echo)
      at.own(:errors)
    }
  }
}

pub fn echo_settles(attribute: Reported) -> Circular<Problems>? {
  if attribute == :echo { Circular { start: [], limit: 1 } } else { none }
}

pub fn random_use(edit rng: Rng, size: Int) -> Use {
  Use {
    source: if rng.below(4) == 0 { none } else { Node(rng.below(size)) },
    gathers: rng.below(5) > 0,
  }
}

pub fn random_uses(edit rng: Rng, size: Int) -> Tree<Use> {
  var tree = Tree<Use>.new()
  _ = tree.add(random_use(edit rng, size))
  for number in 1..size {
    _ = tree.add_child(Node(rng.below(number)), random_use(edit rng, size))
  }

  tree
}
