// Checks the rules in NOTES.md on random grammars.
import attributes { Circular, Evaluator }
import random
import ./helpers/grammars {
  Asking, Cell, Density, Formula, Grammar, Name, Operation, Step, all_cells, colors_circular,
  formula, grammars_per_seed, number_of, random_grammar, rule, shuffled_cells, value_count,
}
import ./helpers/requests { outcome_of }

type Facts = Evaluator<List<Formula>, Name, Int>
type Outcome = attributes.Outcome<Name, Int>

fn request(edit facts: Facts, cell: Cell) -> Outcome {
  outcome_of(() => facts.get(cell.node, cell.attribute))
}

test "no answer or failure depends on the order of requests" (seed: u32, density: Density) {
  asking = each(Asking.all)
  var rng = random.new(seed)
  for _ in 0..grammars_per_seed {
    grammar = random_grammar(edit rng, Operation.all, density, asking)
    fresh = Evaluator.new(grammar, rule, colors_circular(_, 1, rng.below(8)))
    alone = Map.of(all_cells(grammar.size()), cell => {
      var facts = copy fresh
      (cell, request(edit facts, cell))
    })

    for _ in 0..3 {
      var facts = copy fresh
      for cell in shuffled_cells(grammar, edit rng) {
        expect request(edit facts, cell) == alone[cell]
      }
    }
  }
}

data Unknown {}

test "every value is what its rule gives from the other final values" (
  seed: u32,
  density: Density,
) {
  asking = each(Asking.all)
  var rng = random.new(seed)
  for _ in 0..grammars_per_seed {
    grammar = random_grammar(edit rng, Operation.all, density, asking)
    var facts = Evaluator.new(grammar, rule, colors_circular(_, 1, 8))
    for cell in shuffled_cells(grammar, edit rng) {
      :value(value) = request(edit facts, cell) else continue
      expect value == formula(grammar, cell).evaluate(step => step.cells.map(other => {
        if facts.peek(other.node, other.attribute) is some(known) { return known }
        if not step.carries_on { fail Unknown {} }
        outcome = request(edit facts, other)
        expect outcome is :problem(_)
        number_of(outcome)
      }))
    }
  }
}

test "asking for outcomes changes no value that asking for values gives" (
  seed: u32,
  density: Density,
) {
  var rng = random.new(seed)
  for _ in 0..grammars_per_seed {
    mixed = random_grammar(edit rng, Operation.all, density, :mixed)
    var strict = copy mixed
    for node in mixed.nodes() {
      strict.replace(node, mixed.item(node).map(original => Formula {
        ..original,
        steps: original.steps.map(step => Step { ..step, carries_on: false }),
      }))
    }

    var facts = Evaluator.new(mixed, rule, colors_circular(_, 1, 8))
    var strict_facts = Evaluator.new(strict, rule, colors_circular(_, 1, 8))
    for cell in shuffled_cells(mixed, edit rng) {
      :value(value) = request(edit strict_facts, cell) else continue
      expect facts.get(cell.node, cell.attribute) == value
    }
  }
}

data Loop { chain: List<Cell> }

fn Loop.outcome(self) -> Outcome {
  first = @chain.find_min_by(link => (Int(link.node), Int(link.attribute))) else {
    panic("a loop has a cell")
  }

  :problem(:cycle(Frozen.of(@chain[first..] + @chain[..first])))
}

// The model for ordinary attributes is plain recursion. `completed` gets each cell that it
// finishes. A step that carries on catches any loop that its own cell isn't on.
fn recurse(grammar: Grammar, path: [Cell], cell: Cell, edit completed: Set<Cell>) -> Int
    fails Loop {
  if path.find(cell) is some(start) { fail Loop { chain: path[start..] } }
  value = formula(grammar, cell).evaluate(step => step.cells.map(other => {
    recurse(grammar, path + [cell], other, edit completed) catch found {
      if not step.carries_on or found.chain.has(cell) { fail found }
      number_of(found.outcome())
    }
  }))

  completed.add(cell)
  value
}

test "ordinary attributes compute what plain recursion does, and no more" (seed: u32) {
  asking = each(Asking.all)
  var rng = random.new(seed)
  for _ in 0..grammars_per_seed {
    grammar = random_grammar(edit rng, Operation.all, asking: asking)
    var facts = Evaluator.new(grammar, rule), completed = Set<Cell>()
    cells = shuffled_cells(grammar, edit rng)
    for cell in cells {
      expected = Outcome.value(recurse(grammar, [], cell, edit completed)) catch found {
        found.outcome()
      }

      expect request(edit facts, cell) == expected
      expect Set.of(cells.filter(other => facts.peek(other.node, other.attribute) is not none))
        == completed
    }
  }
}

// The model for circular attributes recomputes every cell, from 0, until nothing changes.
fn least_solution(grammar: Grammar) -> Map<Cell, Int> {
  cells = all_cells(grammar.size())
  var values = Map.of(cells, cell => (cell, 0))
  loop {
    next = Map.of(cells, cell => {
      (cell, formula(grammar, cell).evaluate(step => step.cells.map(other => values[other])))
    })

    if next == values { return values }
    values = next
  }
}

fn all_circular(_attribute: Name) -> Circular<Int>? {
  Circular { start: 0, limit: value_count - 1 }
}

test "values that only grow settle on the least solution, within a limit of their height" (
  seed: u32,
) {
  var rng = random.new(seed)
  for _ in 0..grammars_per_seed {
    grammar = random_grammar(edit rng, [:highest])
    expected = least_solution(grammar)
    var facts = Evaluator.new(grammar, rule, all_circular)
    for cell in shuffled_cells(grammar, edit rng) {
      expect facts.get(cell.node, cell.attribute) == expected[cell]
    }
  }
}
