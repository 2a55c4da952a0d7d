// Checks the rules in NOTES.md on random grammars.
import attributes { Circular, Evaluator, Problem }
import random
import ./grammars {
  Cell, Density, Formula, Grammar, Name, Operation, all_cells, colors_circular, formula,
  grammars_per_seed, random_grammar, rule, shuffled_cells, value_count,
}

type Facts = Evaluator<List<Formula>, Name, Int>
type Outcome = value(Int) | problem(Problem<Name>)

fn request(edit facts: Facts, cell: Cell) -> Outcome {
  :value(facts.get(cell.node, cell.attribute) catch problem { return :problem(problem) })
}

test "no answer or failure depends on the order of requests" (seed: u32, density: Density) {
  var rng = random.new(seed)
  for _ in 0..grammars_per_seed {
    grammar = random_grammar(edit rng, Operation.all, density)
    fresh = Evaluator.new(grammar, rule, colors_circular(_, 1, rng.below(8)))
    alone = Map.of(all_cells(grammar.size()), cell => {
      var facts = copy fresh
      (cell, request(edit facts, cell))
    })

    for _ in 0..3 {
      var facts = copy fresh
      for cell in shuffled_cells(grammar, edit rng) {
        expect request(edit facts, cell) == alone[cell]
      }
    }
  }
}

data Unknown {}

test "every value is what its rule gives from the other final values" (
  seed: u32,
  density: Density,
) {
  var rng = random.new(seed)
  for _ in 0..grammars_per_seed {
    grammar = random_grammar(edit rng, Operation.all, density)
    var facts = Evaluator.new(grammar, rule, colors_circular(_, 1, 8))
    for cell in shuffled_cells(grammar, edit rng) {
      :value(value) = request(edit facts, cell) else continue
      expect value == formula(grammar, cell).evaluate(cells => {
        cells.map(other => facts.peek(other.node, other.attribute) else fail Unknown {})
      })
    }
  }
}

data Loop { chain: List<Cell> }

// The model for ordinary attributes is plain recursion. `completed` gets each cell that it
// finishes.
fn recurse(grammar: Grammar, path: [Cell], cell: Cell, edit completed: Set<Cell>) -> Int
    fails Loop {
  if path.find(cell) is some(start) { fail Loop { chain: path[start..] } }
  value = formula(grammar, cell).evaluate(cells => {
    cells.map(other => recurse(grammar, path + [cell], other, edit completed))
  })

  completed.add(cell)
  value
}

test "ordinary attributes compute what plain recursion does, and no more" (seed: u32) {
  var rng = random.new(seed)
  for _ in 0..grammars_per_seed {
    grammar = random_grammar(edit rng, Operation.all)
    var facts = Evaluator.new(grammar, rule), completed = Set<Cell>()
    cells = shuffled_cells(grammar, edit rng)
    for cell in cells {
      expected = Outcome.value(recurse(grammar, [], cell, edit completed)) catch Loop { chain } {
        first = try chain.find_min_by(link => (Int(link.node), Int(link.attribute)))
        Outcome.problem(:cycle(Frozen.of(chain[first..] + chain[..first])))
      }

      expect request(edit facts, cell) == expected
      expect Set.of(cells.filter(other => facts.peek(other.node, other.attribute) is not none))
        == completed
    }
  }
}

// The model for circular attributes recomputes every cell, from 0, until nothing changes.
fn least_solution(grammar: Grammar) -> Map<Cell, Int> {
  cells = all_cells(grammar.size())
  var values = Map.of(cells, cell => (cell, 0))
  loop {
    next = Map.of(cells, cell => {
      (cell, formula(grammar, cell).evaluate(asked => asked.map(other => values[other])))
    })

    if next == values { return values }
    values = next
  }
}

fn all_circular(_attribute: Name) -> Circular<Int>? {
  Circular { start: 0, limit: value_count - 1 }
}

test "values that only grow settle on the least solution, within a limit of their height" (
  seed: u32,
) {
  var rng = random.new(seed)
  for _ in 0..grammars_per_seed {
    grammar = random_grammar(edit rng, [:highest])
    expected = least_solution(grammar)
    var facts = Evaluator.new(grammar, rule, all_circular)
    for cell in shuffled_cells(grammar, edit rng) {
      expect facts.get(cell.node, cell.attribute) == expected[cell]
    }
  }
}
