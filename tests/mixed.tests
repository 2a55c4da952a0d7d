// A model for grammars that mix ordinary attributes with circular ones, which have different
// starts.
//
// It finds the cycles ahead of time, from the formulas. A cell that's on none is computed by plain
// recursion, and the cells that lead to each other, a knot, are iterated together from their
// starts.
import attributes { Circular, Evaluator, Tree }
import random { Rng }
import ./helpers/grammars {
  Cell, Density, Formula, Grammar, Name, Operation, Step, all_cells, formula, grammars_per_seed,
  random_grammar, rule, shuffled_cells, value_count,
}
import ./helpers/links { reached_from }

type Formulas = Map<Cell, Formula>

// Returns the cells that `cell` could need, going by every step of each formula.
fn inputs_of(formulas: Formulas, cell: Cell) -> Set<Cell> {
  reached_from(cell, next => formulas[next].steps.flat_map(step => step.cells))
}

// Returns a random grammar whose answers don't depend on the order in which a knot is iterated.
// There, values only rise or only fall, and more of an input never gives less. Elsewhere a formula
// may do anything.
fn well_defined_formulas(edit rng: Rng) -> Formulas {
  grammar = random_grammar(edit rng, Operation.all, Density.all[rng.below(2)])
  cells = all_cells(grammar.size())
  var formulas = Map.of(cells, cell => (cell, copy formula(grammar, cell)))

  // Most cycles through an ordinary attribute are cut, so that it often lies between two knots.
  for cell in cells {
    if cell.attribute != :plain or rng.below(8) == 0 { continue }
    safe = cells.filter(other => other != cell and not inputs_of(formulas, other).has(cell))
    for edit step in formulas[cell].steps { step.cells.retain(other => safe.has(other)) }
  }

  direction: Operation = if rng.below(2) == 0 { :highest } else { :lowest }
  for cell in cells {
    if not inputs_of(formulas, cell).has(cell) { continue }
    for edit step in formulas[cell].steps {
      step.needs = 0
      step.operation = if rng.below(2) == 0 { :highest } else { :lowest }
    }

    formulas[cell].steps.push(Step { needs: 0, cells: [cell], operation: direction })
  }

  formulas
}

fn grammar_of(formulas: Formulas) -> Grammar {
  var grammar = Tree<List<Formula>>.new()
  for cells in formulas.keys().chunks(Name.all.size) {
    _ = grammar.add(cells.map(cell => copy formulas[cell]))
  }

  grammar
}

data Starts { red: Int, green: Int }

// A value that only rises or only falls can't change more often than this limit.
fn declared(attribute: Name, starts: Starts) -> Circular<Int>? {
  match attribute {
    :red => Circular { start: starts.red, limit: value_count - 1 }
    :green => Circular { start: starts.green, limit: value_count - 1 }
    :plain => none
  }
}

data Undeclared {}

// `knots` has the cells that share a cycle with each cell, which are none if it's on no cycle.
data Model { formulas: Formulas, starts: Starts, knots: Map<Cell, List<Cell>> }

fn Model.new(formulas: Formulas, starts: Starts) -> Model {
  cells = formulas.keys()
  reached = Map.of(cells, cell => (cell, inputs_of(formulas, cell)))
  knots = Map.of(cells, cell => {
    (cell, cells.filter(other => reached[cell].has(other) and reached[other].has(cell)))
  })

  Model { formulas, starts, knots }
}

// `known` gets each value that's needed.
fn Model.value(self, cell: Cell, edit known: Map<Cell, Int>) -> Int fails Undeclared {
  if known.has(cell) { return known[cell] }
  if @knots[cell].is_empty() {
    value = @formulas[cell].evaluate(step => step.cells.map(other => @value(other, edit known)))
    known[cell] = value
  } else {
    @iterate(@knots[cell], edit known)
  }

  known[cell]
}

fn Model.iterate(self, knot: [Cell], edit known: Map<Cell, Int>) fails Undeclared {
  if knot.any(cell => cell.attribute == :plain) { fail Undeclared {} }
  var values = Map.of(knot, cell => {
    (cell, if cell.attribute == :red { @starts.red } else { @starts.green })
  })

  loop {
    next = Map.of(knot, cell => {
      value = @formulas[cell].evaluate(step => {
        step.cells.map(other => values.get(other) else @value(other, edit known))
      })

      (cell, value)
    })

    if next == values { break }
    values = next
  }

  for cell, value in values { known[cell] = value }
}

test "mixed attributes get the model's values, and a request computes just what it needs" (
  seed: u32,
) {
  var rng = random.new(seed)
  for _ in 0..grammars_per_seed {
    starts = Starts { red: rng.below(value_count), green: rng.below(value_count) }
    model = Model.new(well_defined_formulas(edit rng), starts)
    var facts = Evaluator.new(grammar_of(model.formulas), rule, declared(_, starts))
    var known = Map<Cell, Int>()
    cells = shuffled_cells(facts.tree, edit rng)
    for cell in cells {
      // A failure may stop partway through a knot's inputs, so it's tried on copies.
      var next_known = copy known
      expected = model.value(cell, edit next_known) catch _ {
        var failing = copy facts
        expect failing.get(cell.node, cell.attribute) fails :cycle(chain)
          and chain.value.all(link => model.knots[chain.value[0]].has(link))
          and chain.value.any(link => link.attribute == :plain)

        continue
      }

      known = next_known
      expect facts.get(cell.node, cell.attribute) == expected
      expect cells.all(other => facts.peek(other.node, other.attribute) == known.get(other))
    }
  }
}
