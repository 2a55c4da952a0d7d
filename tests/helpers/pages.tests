// Random definitions that read the tree in every way, and random edits to them.
//
// As in grammars.tests, what a formula reads depends on what it has seen, and needn't be monotone.
import attributes { Context, Node, Slot, Tree }
import random { Rng }
import attributes/editor { Editor }
import ./grammars { Asking, Cell, Name, Operation, ask_for, value_count }

pub const pages_per_seed = 10

// Where a formula asks for an attribute, by one of the Context's own calls.
pub type Way = own | parent | previous | next | first_child | last_child | children

// What a formula reads of some node, or of the whole tree.
pub type Reading = item | parent | children | position | previous | next | size | nodes

// All but the first pass over any node that isn't in the tree yet.
pub type Action =
  | follow(Way, Name)
  | ask(List<Cell>)
  | ask_outcomes(List<Cell>)
  | look(Reading, Node)

// It's skipped if the value so far is below `needs`.
pub data Term { needs: Int, action: Action, operation: Operation }

// A node's item. Each Name starts from `number`, and has its own terms.
pub data Page { number: Int, terms: List<List<Term>> }

pub type At = Context<Page, Name, Int>

pub fn rule(edit at: At, attribute: Name) -> Int {
  evaluate(edit at, attribute, _ => {})
}

// Calls `notice` before each action.
pub fn evaluate(edit at: At, attribute: Name, notice: fn(Action)) -> Int {
  page = at.item()
  var value = page.number
  for term in page.terms[Int(attribute)] {
    if value < term.needs { continue }
    notice(term.action)
    for other in act(edit at, term.action) { value = term.operation.apply(value, other) }
  }

  value
}

fn act(edit at: At, action: Action) -> List<Int> {
  match action {
    :follow(:own, name) => [at.own(name)]
    :follow(:parent, name) => [at.parent(name) else 1]
    :follow(:previous, name) => [at.previous(name) else 1]
    :follow(:next, name) => [at.next(name) else 1]
    :follow(:first_child, name) => if at.tree.children(at.node).is_empty() {
      []
    } else {
      [at.child(0, name)]
    }
    :follow(:last_child, name) => [at.last_child(name) else 1]
    :follow(:children, name) => at.children(name)
    :ask(cells) => at.get_all(cells.filter(cell => at.tree.has(cell.node)))
    :ask_outcomes(cells) =>
      ask_for(edit at, cells.filter(cell => at.tree.has(cell.node)), carries_on: true)
    :look(reading, node) => if at.tree.has(node) {
      look(edit at, reading, node).map(number => number % value_count)
    } else {
      []
    }
  }
}

fn look(edit at: At, reading: Reading, node: Node) -> List<Int> {
  match reading {
    :item => [at.tree.item(node).number]
    :parent => numbers(listed(at.tree.parent(node)))
    :children => numbers(at.tree.children(node))
    :position => [at.tree.position(node)]
    :previous => numbers(listed(at.tree.previous(node)))
    :next => numbers(listed(at.tree.next(node)))
    :size => [at.tree.size()]
    :nodes => [at.tree.nodes().size]
  }
}

pub fn listed(node: Node?) -> List<Node> {
  if node is some(found) { [found] } else { [] }
}

pub fn numbers(nodes: [Node]) -> List<Int> { nodes.map(node => Int(node)) }

// How the pages of one tree are drawn. Large cycles get to settle where no term asks for plain, or
// where values only grow.
pub data Style {
  most_nodes: Int,
  most_terms: Int,
  most_cells: Int,
  names: List<Name>,
  operations: List<Operation>,
  asking: Asking,
}

pub fn random_style(edit rng: Rng, asking: Asking) -> Style {
  Style {
    most_nodes: 2 + rng.below(6),
    most_terms: 1 + rng.below(4),
    most_cells: if rng.below(8) == 0 { 20 } else { 3 },
    names: if rng.below(2) == 0 { Name.all } else { [:red, :green] },
    operations: if rng.below(3) == 0 { [:highest] } else { Operation.all },
    asking,
  }
}

// Whether no attribute is marked as large, or about half are.
pub type Marking = unmarked | marked

pub fn Marking.large_names(self, edit rng: Rng) -> List<Name> {
  Name.all.filter(_ => self == :marked and rng.below(2) == 0)
}

pub fn is_among(name: Name, names: List<Name>) -> Bool { names.has(name) }

fn pick<T: Copy + Owned>(edit rng: Rng, choices: [T]) -> T { choices[rng.below(choices.size)] }

fn Style.node(self, edit rng: Rng) -> Node { Node(rng.below(@most_nodes)) }

fn Style.terms(self, edit rng: Rng) -> List<Term> {
  List.filled_by(rng.below(@most_terms + 1), _ => Term {
    needs: if rng.below(2) == 0 { 0 } else { rng.below(value_count) },
    action: match rng.below(3) {
      0 => :follow(pick(edit rng, Way.all), pick(edit rng, @names))
      1 => :look(pick(edit rng, Reading.all), @node(edit rng))
      else => {
        cells = List.filled_by(1 + rng.below(@most_cells), _ => {
          Slot { node: @node(edit rng), attribute: pick(edit rng, @names) }
        })

        if @asking.carries_on(edit rng) { :ask_outcomes(cells) } else { :ask(cells) }
      }
    },
    operation: pick(edit rng, @operations),
  })
}

pub fn Style.page(self, edit rng: Rng) -> Page {
  Page { number: rng.below(value_count), terms: Name.all.map(_ => @terms(edit rng)) }
}

pub fn Style.tree(self, edit rng: Rng) -> Tree<Page> {
  var tree = Tree<Page>.new()
  _ = tree.add(@page(edit rng))
  for number in 1..1 + rng.below(@most_nodes) {
    _ = tree.add_child(Node(rng.below(number)), @page(edit rng))
  }

  tree
}

pub type Change = replace(Node, Page) | add(Page) | attach(Node, Int, Node) | detach(Node)

// A page is replaced by one that differs in one part at most, so that many values come out equal.
pub fn Style.change(self, edit rng: Rng, tree: Tree<Page>) -> Change {
  node = pick(edit rng, tree.nodes())
  var page = copy tree.item(node)
  match rng.below(8) {
    0 if tree.size() < @most_nodes => return :add(@page(edit rng))
    1 => return :detach(node)
    2..=4 if tree.parent(node) is none => {
      others = tree.nodes().filter(other => root_of(tree, other) != node)
      if not others.is_empty() {
        parent = pick(edit rng, others)
        return :attach(parent, rng.below(tree.children(parent).size + 1), node)
      }
    }
    5 => page.terms[rng.below(Name.all.size)] = @terms(edit rng)
    else => page.number = rng.below(value_count)
  }

  :replace(node, page)
}

fn root_of(tree: Tree<Page>, node: Node) -> Node {
  root_of(tree, tree.parent(node) else return node)
}

pub fn Change.apply(self, edit facts: Editor<Page, Name, Int>) {
  match self {
    :replace(node, page) => facts.replace(node, page)
    :add(page) => _ = facts.add(page)
    :attach(parent, position, child) => facts.attach(parent, position, child)
    :detach(node) => facts.detach(node)
  }
}
