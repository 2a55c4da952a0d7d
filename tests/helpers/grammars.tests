// Random definitions of attributes, for the tests against models and for solver.tests.
//
// What a formula asks for can depend on the values that it has seen, and it needn't be monotone. So
// a cycle may appear or vanish as it's iterated, and may have one solution, several or none.
import attributes { Circular, Context, Node, Outcome, Slot, Tree }
import random { Rng }

pub const grammars_per_seed = 20

pub type Name = red | green | plain

pub type Cell = Slot<Name>

// Values stay below this, so that different guesses often collide.
pub const value_count = 4

pub type Operation = highest | lowest | sum | flip

pub fn Operation.apply(self, value: Int, other: Int) -> Int {
  match self {
    :highest => max(value, other)
    :lowest => min(value, other)
    :sum => (value + other) % value_count
    :flip => value_count - 1 - other
  }
}

// Asks for `cells` at once, and combines them with the value so far. It's skipped if that's below
// `needs`. One that `carries_on` asks for their outcomes.
pub data Step { needs: Int, cells: List<Cell>, operation: Operation, carries_on: Bool = false }

pub data Formula { initial: Int, steps: List<Step> }

// A node's item has a formula for each Name.
pub type Grammar = Tree<List<Formula>>

pub fn Formula.evaluate<E>(self, ask: fn(Step) -> List<Int> fails E) -> Int fails E {
  var value = @initial
  for step in @steps {
    if value < step.needs { continue }
    for other in ask(step) { value = step.operation.apply(value, other) }
  }

  value
}

pub fn formula(grammar: Grammar, cell: Cell) -> read Formula {
  from grammar

  grammar.item(cell.node)[Int(cell.attribute)]
}

pub fn rule(edit at: Context<List<Formula>, Name, Int>, attribute: Name) -> Int {
  at.item()[Int(attribute)].evaluate(step => ask_for(edit at, step.cells, step.carries_on))
}

pub fn ask_for<Item>(
  edit at: Context<Item, Name, Int>,
  cells: [Cell],
  carries_on: Bool,
) -> List<Int> {
  if cells is [cell] {
    if carries_on { return [number_of(at.outcome(cell.node, cell.attribute))] }
    return [at.get(cell.node, cell.attribute)]
  }

  if carries_on { at.outcomes(cells).map(outcome => number_of(outcome)) } else { at.get_all(cells) }
}

// What a formula makes of an outcome. It goes by all of a problem, so that a wrong one shows.
pub fn number_of(outcome: Outcome<Name, Int>) -> Int {
  match outcome {
    :value(value) => value
    :problem(problem) => "{problem}".bytes.sum(byte => Int(byte)) % value_count
  }
}

// Declares red and green circular.
pub fn colors_circular(attribute: Name, red_start: Int, limit: Size) -> Circular<Int>? {
  match attribute {
    :red => Circular { start: red_start, limit }
    :green => Circular { start: 0, limit }
    :plain => none
  }
}

pub fn all_cells(node_count: Int) -> List<Cell> {
  var cells = List<Cell>()
  for number in 0..node_count {
    for attribute in Name.all { cells.push(Slot { node: Node(number), attribute }) }
  }

  cells
}

pub fn shuffled_cells(grammar: Grammar, edit rng: Rng) -> List<Cell> {
  var cells = all_cells(grammar.size())
  rng.shuffle(edit cells)
  cells
}

// In a sparse grammar, many formulas ask for nothing. In a tangled one they all ask, so that cycles
// are long and have short cuts. In a crowded one, some read too many guesses to run twice in a
// pass.
pub table Density | fewest_steps: Int | most_cells: Int {
  sparse          | 0                 | 2
  tangled         | 1                 | 3
  crowded         | 1                 | 20
}

// Whether formulas only ask for values, or about half of their steps ask for outcomes.
pub type Asking = values | mixed

pub fn Asking.carries_on(self, edit rng: Rng) -> Bool { self == :mixed and rng.below(2) == 0 }

// The nodes are all roots, since a formula names its cells outright.
pub fn random_grammar(
  edit rng: Rng,
  operations: [Operation],
  density: Density = :sparse,
  asking: Asking = :values,
) -> Grammar {
  node_count = 1 + rng.below(6)
  most_steps = 1 + rng.below(3)

  // In half of the grammars nothing asks for plain, so that large cycles get to settle.
  asks_for_plain = rng.below(2) == 0
  targets = all_cells(node_count).filter(cell => asks_for_plain or cell.attribute != :plain)

  var grammar = Tree<List<Formula>>.new()
  for _ in 0..node_count {
    _ = grammar.add(List.filled_by(Name.all.size, _ => Formula {
      initial: rng.below(value_count),
      steps: List.filled_by(max(density.fewest_steps, rng.below(most_steps + 1)), _ => Step {
        ..random_step(edit rng, targets, operations, density),
        carries_on: asking.carries_on(edit rng),
      }),
    }))
  }

  grammar
}

fn random_step(edit rng: Rng, targets: [Cell], operations: [Operation], density: Density) -> Step {
  Step {
    needs: if rng.below(2) == 0 { 0 } else { rng.below(value_count) },
    cells: List.filled_by(1 + rng.below(density.most_cells), _ => targets[rng.below(targets.size)]),
    operation: operations[rng.below(operations.size)],
  }
}
