// What a page's rule has read and asked for, worked out from the plain tree and not by the package.
import attributes { Node, Outcome, Slot, Tree }
import ./grammars { Cell, Name }
import ./links { reached_from }
import ./pages { Action, Change, Page, Way, listed, numbers }

// `seen` has what each of a cell's actions learned from the tree, over all of its runs. `outcomes`
// has those of the cells that were requested.
pub data PageTrace {
  asked: Map<Cell, Set<Cell>> = Map(),
  seen: List<(Cell, Action, List<Int>)> = [],
  completions: Map<Cell, Int> = Map(),
  outcomes: Map<Cell, Outcome<Name, Int>> = Map(),
}

pub fn PageTrace.start(edit self, cell: Cell) { _ = @asked.get_or_insert(cell, Set()) }

pub fn PageTrace.note(edit self, cell: Cell, action: Action, tree: Tree<Page>) {
  @asked[cell].extend(cells_of(action, tree, cell.node))
  @seen.push((cell, action, sight_of(action, tree, cell.node)))
}

pub fn PageTrace.value(self, cell: Cell) -> Int? {
  if @outcomes.get(cell) is some(:value(value)) { value } else { none }
}

pub fn PageTrace.ran(self) -> Set<Cell> { Set.of(@asked.keys()) }

// Returns the cells that read something that `change` has changed. Every page reads its own item.
pub fn PageTrace.edited_by(self, change: Change, tree: Tree<Page>) -> Set<Cell> {
  replaced: Node? = if change is :replace(node, _) { node } else { none }
  var edited = Set.of(@asked.keys().filter(cell => cell.node == replaced))
  for (cell, action, sight) in @seen {
    is_of_item = action is :look(:item, node) and node == replaced
    if is_of_item or sight != sight_of(action, tree, cell.node) { edited.add(cell) }
  }

  edited
}

// Returns `cell` and all that it leads to.
pub fn PageTrace.with_inputs(self, cell: Cell) -> Set<Cell> {
  var cells = reached_from(cell, next => @asked[next].keys())
  cells.add(cell)
  cells
}

// Returns `cell` and those that share a cycle with it.
pub fn PageTrace.knot_of(self, cell: Cell) -> Set<Cell> {
  @with_inputs(cell).filter(other => @with_inputs(other).has(cell))
}

fn cells_of(action: Action, tree: Tree<Page>, node: Node) -> List<Cell> {
  match action {
    :follow(way, attribute) =>
      nodes_of(way, tree, node).map(other => Slot { node: other, attribute })
    :ask(cells) | :ask_outcomes(cells) => cells.filter(cell => tree.has(cell.node))
    :look(_, _) => []
  }
}

fn nodes_of(way: Way, tree: Tree<Page>, node: Node) -> List<Node> {
  match way {
    :own => [node]
    :parent => listed(tree.parent(node))
    :previous => listed(tree.previous(node))
    :next => listed(tree.next(node))
    :first_child => tree.children(node).first_items(1)
    :last_child => tree.children(node).last_items(1)
    :children => tree.children(node)
  }
}

// Returns all that an action learns from the tree, apart from items.
fn sight_of(action: Action, tree: Tree<Page>, node: Node) -> List<Int> {
  match action {
    :follow(:first_child, _) => numbers(tree.children(node))
    :follow(_, _) | :ask(_) | :ask_outcomes(_) =>
      numbers(cells_of(action, tree, node).map(cell => cell.node))
    :look(_, other) if not tree.has(other) => [-1]
    :look(:item, _) => []
    :look(:parent, other) => numbers(listed(tree.parent(other)))
    :look(:children, other) => numbers(tree.children(other))
    :look(:position, other) => [tree.position(other)]
    :look(:previous, other) => numbers(listed(tree.previous(other)))
    :look(:next, other) => numbers(listed(tree.next(other)))
    :look(:size | :nodes, _) => [tree.size()]
  }
}
