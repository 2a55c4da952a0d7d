// A caller's mistakes, which have to panic and not give an answer.
import attributes { Context, Evaluator, Node, Slot, Tree, Waiting }
import sim
import tasks
import attributes/editor { Editor }

// This is the number that the next node would get.
const stranger = Node(1)
const root = Node(0)

type Question =
  | constant
  | get_stranger
  | get_all_stranger
  | outcome_stranger
  | outcomes_stranger
  | child(Int)
  | waits_for_nothing

// `constant` never reads the tree, so nothing but the package's own check can refuse its node.
fn answer(edit at: Context<Text, Question, Int>, attribute: Question) -> Int {
  match attribute {
    :constant => 1
    :get_stranger => at.get(stranger, :constant)
    :get_all_stranger =>
      at.get_all([root, stranger].map(node => Slot { node, attribute: :constant })).sum()
    :outcome_stranger => if at.outcome(stranger, :constant) is :value(_) { 1 } else { 0 }
    :outcomes_stranger =>
      at.outcomes([root, stranger].map(node => Slot { node, attribute: :constant })).size
    :child(position) => at.child(position, :constant)
    :waits_for_nothing => fail Waiting {}
  }
}

fn lone_root() -> Tree<Text> {
  var tree = Tree<Text>.new()
  _ = tree.add("root")
  tree
}

fn panics(call: pure fn()) -> Bool {
  sim.allow_panics(1)
  tasks.isolated(() => call()) catch report { return report.reason is :panic }
  false
}

fn request(node: Node, attribute: Question) {
  var facts = Evaluator.new(lone_root(), answer)
  _ = facts.get(node, attribute) catch _ { return }
}

test "a request is only for a node in the tree" {
  expect not panics(() => request(root, :constant))
  expect panics(() => request(stranger, :constant))
}

fn peek_at(node: Node) { _ = Evaluator.new(lone_root(), answer).peek(node, :constant) }

test "a peek is only at a node in the tree" {
  expect not panics(() => peek_at(root))
  expect panics(() => peek_at(stranger))
}

test "a rule only asks about nodes in the tree" {
  attribute = each<Question>(
    :get_stranger,
    :get_all_stranger,
    :outcome_stranger,
    :outcomes_stranger,
    :child(0),
    :child(-1),
  )
  expect panics(() => request(root, attribute))
}

test "a rule can't wait without asking, since it would be run forever" {
  expect panics(() => request(root, :waits_for_nothing))
}

type Call =
  | add
  | add_child
  | replace
  | detach
  | item
  | parent
  | children
  | position
  | previous
  | next

fn call_tree(call: Call, node: Node) {
  var tree = lone_root()
  match call {
    :add => _ = tree.add("new", [node])
    :add_child => _ = tree.add_child(node, "new")
    :replace => tree.replace(node, "new")
    :detach => tree.detach(node)
    :item => _ = tree.item(node)
    :parent => _ = tree.parent(node)
    :children => _ = tree.children(node)
    :position => _ = tree.position(node)
    :previous => _ = tree.previous(node)
    :next => _ = tree.next(node)
  }
}

test "a tree only takes its own nodes, so a new one can't be its own parent" {
  call = each(Call.all)
  expect not panics(() => call_tree(call, root))
  expect panics(() => call_tree(call, stranger))
}

// The tree is 0(1(2)), and 3 is another root.
fn attach(parent: Int, position: Int, child: Int) {
  var tree = lone_root()
  _ = tree.add_child(tree.add_child(root, "1"), "2")
  _ = tree.add("3")
  tree.attach(Node(parent), position, Node(child))
}

test "only a root is attached, within the children of a node that isn't at or below it" {
  expect not panics(() => attach(0, 1, 3)) and not panics(() => attach(3, 0, 0))
  (parent, position, child) = each(
    // A foreign node.
    (4, 0, 3),
    (0, 0, 4),
    // A position that's out of range.
    (0, -1, 3),
    (0, 2, 3),
    // A second parent.
    (3, 0, 1),
    (0, 0, 1),
    // A node at or below itself.
    (3, 0, 3),
    (0, 0, 0),
    (1, 0, 0),
    (2, 0, 0),
  )

  expect panics(() => attach(parent, position, child))
}

type EditorCall = get | peek | replace | detach | attach_to | attach

fn call_editor(call: EditorCall, node: Node) {
  var facts = Editor.new(lone_root(), answer)
  other = facts.add("other")
  match call {
    :get => _ = facts.get(node, :constant) catch _ { return }
    :peek => _ = facts.peek(node, :constant)
    :replace => facts.replace(node, "new")
    :detach => facts.detach(node)
    :attach_to => facts.attach(node, 0, other)
    :attach => facts.attach(other, 0, node)
  }
}

test "an Editor only takes its own nodes" {
  call = each(EditorCall.all)
  expect not panics(() => call_editor(call, root))
  expect panics(() => call_editor(call, Node(2)))
}
