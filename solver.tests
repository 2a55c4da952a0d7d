import random
import ./slot { Problem }
import ./tests/helpers/grammars {
  Asking, Cell, Density, Grammar, Name, Operation, ask_for, colors_circular, formula,
  grammars_per_seed, number_of, random_grammar, shuffled_cells,
}
import ./tests/helpers/levels { Level, Levels, levels_from_zero, levels_rule }
import ./tests/helpers/lines { Line, Stage, feedback, highest_value, random_line }
import ./tests/helpers/links { reached_from }
import ./tests/helpers/schedules { Part, Schedule, random_schedule }
import ./tree { Node }

// What the rule did for each cell, over all of its runs. `needed` has the links of `asked` that
// were for a value, and `handed` has each problem that it was given for a cell.
data GrammarTrace {
  limit: Size,
  asked: Set<(Cell, Cell)> = Set(),
  needed: Set<(Cell, Cell)> = Set(),
  handed: List<(Cell, Problem<Name>)> = [],
  completions: Map<Cell, Int> = Map(),
}

// An Evaluator's rule can't keep a count, so this drives the solver with a closure that does.
fn solve_traced(
  edit answers: Answers<Name, Int>,
  grammar: Grammar,
  goal: Cell,
  edit trace: GrammarTrace,
) {
  limit = trace.limit
  solve_plainly(
    edit answers,
    grammar,
    goal,
    (edit at, attribute) => {
      cell = Cell { node: at.node, attribute }
      expect cell == goal or trace.asked.any(((_, wanted)) => wanted == cell)
      value = formula(grammar, cell).evaluate(step => {
        links = step.cells.map(other => (cell, other))
        trace.asked.extend(links)
        if not step.carries_on {
          trace.needed.extend(links)
          return at.get_all(step.cells)
        }

        outcomes = at.outcomes(step.cells)
        for index, outcome in outcomes {
          if outcome is :problem(problem) { trace.handed.push((step.cells[index], problem)) }
        }

        outcomes.map(outcome => number_of(outcome))
      })

      trace.completions.increment(cell)
      value
    },
    attribute => colors_circular(attribute, 1, limit),
  )
}

fn is_real_cycle(chain: [Cell], trace: GrammarTrace) -> Bool {
  links = List.filled_by(chain.size, i => (chain[i], chain[(i + 1) % chain.size]))
  chain.size > 0 and Set.of(chain).size == chain.size and links.all(link => trace.asked.has(link))
}

test "an ordinary attribute is completed at most once, and every chain was really asked for" (
  seed: u32,
) {
  asking = each(Asking.all)
  var rng = random.new(seed)
  for _ in 0..grammars_per_seed {
    grammar = random_grammar(edit rng, Operation.all, asking: asking)
    var answers = Answers<Name, Int>.new(), trace = GrammarTrace { limit: rng.below(5) }
    for cell in shuffled_cells(grammar, edit rng) {
      solve_traced(edit answers, grammar, cell, edit trace)
      match try answers.outcome(cell) {
        :value(_) => expect trace.completions.has(cell)
        :problem(:cycle(chain)) => {
          expect is_real_cycle(chain.value, trace)
          expect chain.value.any(link => link.attribute == :plain)
        }
        :problem(:unsettled(chain, limit)) => {
          expect is_real_cycle(chain.value, trace)
          expect chain.value.all(link => link.attribute != :plain)
          expect limit == trace.limit and trace.completions[chain.value[0]] > limit
        }
      }
    }

    expect trace.completions.all((cell, count) => cell.attribute != :plain or count == 1)
  }
}

fn GrammarTrace.asked_by(self, cell: Cell) -> List<Cell> {
  @asked.filter_map(((asker, wanted)) => if asker == cell { wanted } else { none })
}

test "a handed problem is that slot's own, and only fails a rule that shares its cycle" (
  seed: u32,
  density: Density,
) {
  set_time_limit(120s)
  var rng = random.new(seed)
  for _ in 0..grammars_per_seed {
    grammar = random_grammar(edit rng, Operation.all, density, :mixed)
    var answers = Answers<Name, Int>.new(), trace = GrammarTrace { limit: rng.below(5) }
    for cell in shuffled_cells(grammar, edit rng) {
      solve_traced(edit answers, grammar, cell, edit trace)
      outcome = try answers.outcome(cell)
      if outcome is :value(_) { continue }
      expect trace.asked.any(((asker, wanted)) => {
        asker == cell
          and answers.outcome(wanted) == outcome
          and (trace.needed.has((cell, wanted))
            or reached_from(wanted, next => trace.asked_by(next)).has(cell))
      })
    }

    for (cell, problem) in trace.handed { expect answers.outcome(cell) == some(:problem(problem)) }
  }
}

test "a run that waited is repeated by the next, which is given the same values" (
  seed: u32,
  density: Density,
) {
  asking = each(Asking.all)
  var rng = random.new(seed)
  for _ in 0..grammars_per_seed {
    grammar = random_grammar(edit rng, Operation.all, density, asking)
    var answers = Answers<Name, Int>.new(), given_before_wait = Map<Cell, List<Int>>()
    for goal in shuffled_cells(grammar, edit rng) {
      solve_plainly(
        edit answers,
        grammar,
        goal,
        (edit at, attribute) => {
          cell = Cell { node: at.node, attribute }
          earlier = given_before_wait.swap_remove(cell) else []
          var given = List<Int>()
          value = formula(grammar, cell).evaluate(step => {
            given_before_wait[cell] = given
            values = ask_for(edit at, step.cells, step.carries_on)
            given.extend(values)
            expect given.first_items(earlier.size) == earlier.first_items(given.size)
            values
          })

          given_before_wait.swap_remove(cell)
          value
        },
        attribute => colors_circular(attribute, 1, 8),
      )
    }
  }
}

// Returns the fewest links that lead from `cell` back to it, by following every link at once.
fn shortest_cycle_size(cell: Cell, trace: GrammarTrace) -> Int? {
  var reached = Set.of([cell])
  for size in 1..=trace.asked.size {
    reached = Set.of(trace.asked.filter_map(((asker, wanted)) => {
      if reached.has(asker) { wanted } else { none }
    }))

    if reached.has(cell) { return size }
  }

  none
}

fn expect_shortest_chains(seed: u32, asking: Asking) {
  var rng = random.new(seed)
  for _ in 0..grammars_per_seed {
    grammar = random_grammar(edit rng, Operation.all, :tangled, asking)
    limit = rng.below(4)
    for cell in shuffled_cells(grammar, edit rng) {
      var answers = Answers<Name, Int>.new(), trace = GrammarTrace { limit }
      solve_traced(edit answers, grammar, cell, edit trace)
      if answers.outcome(cell) is some(:problem(:unsettled(chain, _))) and chain.value[0] == cell {
        expect is_real_cycle(chain.value, trace)

        // A slot that a member carried on past had finished, and so was never on this cycle.
        trace.asked.retain(((asker, _)) => answers.outcome(asker) == answers.outcome(cell))
        expect shortest_cycle_size(cell, trace) == chain.value.size
      }
    }
  }
}

test "an unsettled chain is a shortest cycle among all that its first slot led to" (seed: u32) {
  expect_shortest_chains(seed, each(Asking.all))
}

test "an unsettled chain takes no short cut through a slot that failed for another reason" {
  expect_shortest_chains(296_662_566, :mixed)
}

// `places` has each node's place in the line.
fn expect_cost_of_sweeps(line: Line, places: [Int]) {
  var tree = Tree<Int>.new(), slots = Map<Int, Slot<Int>>()
  for place in places { slots[place] = Slot { node: tree.add(place), attribute: 0 } }

  var answers = Answers<Int, Int>.new(), reads = 0
  for _, goal in slots {
    solve_plainly(
      edit answers,
      tree,
      goal,
      (edit at, _) => line.evaluate(copy at.item(), others => {
        reads += others.size
        at.get_all(others.map(other => slots[other]))
      }),
      _ => Circular { start: 0, limit: highest_value },
    )
  }

  swept = line.settle_by_sweeps()
  expect places.all(place => answers.value(slots[place]) == swept.values[place])
  expect reads <= 5 * swept.reads
}

fn places_in_order() -> List<Int> { List.filled_by(feedback + 1, place => place) }

// Each place has to hear of a change both directly and through the places in between.
test "a slot that reads a whole line isn't run again for each detour along it" {
  stage = Stage { distances: each<List<Int>>([1, 3], [3, 1]), blend: :lowest }
  expect_cost_of_sweeps(Line { stages: [stage] }, places_in_order())
}

type Numbering = forward | backward | shuffled

test "a long cycle costs about what sweeping along it does" (seed: u32, numbering: Numbering) {
  set_time_limit(120s)
  var rng = random.new(seed), places = places_in_order()
  match numbering {
    :forward => {}
    :backward => places.reverse()
    :shuffled => rng.shuffle(edit places)
  }

  expect_cost_of_sweeps(random_line(edit rng), places)
}

test "a slot that reads a whole cycle, and stays the same, isn't run again for each change in it" {
  var tree = Tree<Int>.new()
  root = tree.add(0)
  for _ in 0..each(100, 1_000) { _ = tree.add_child(root, 0) }

  var answers = Answers<Level, Int>.new(), runs = 0
  solve_plainly(
    edit answers,
    tree,
    Slot { node: root, attribute: each<Level>(:round, :errors) },
    (edit at, attribute) => {
      if attribute == :errors { runs += 1 }
      levels_rule(edit at, attribute, Levels {})
    },
    levels_from_zero,
  )

  expect answers.value(Slot { node: root, attribute: :round }) == 3
  expect answers.value(Slot { node: root, attribute: :errors }) == 0

  // By hand it takes four sweeps, and this allows two runs for each.
  expect runs <= 8
}

// Requests `first` and then every total. It also returns how often the rule was completed.
fn solve_schedule(schedule: Schedule, first: Slot<Part>, limit: Size) -> (Answers<Part, Int>, Int) {
  tree = schedule.tree()
  var answers = Answers<Part, Int>.new(), completions = 0
  for goal in [first] + totals_of(schedule) {
    solve_plainly(
      edit answers,
      tree,
      goal,
      (edit at, attribute) => {
        value = schedule.rule(edit at, attribute)
        completions += 1
        value
      },
      _ => Circular { start: 0, limit },
    )
  }

  (answers, completions)
}

fn totals_of(schedule: Schedule) -> List<Slot<Part>> {
  schedule.nodes.map(node => Slot { node, attribute: Part.total })
}

fn random_slot(edit rng: random.Rng, schedule: Schedule) -> Slot<Part> {
  attribute: Part = if rng.below(2) == 0 { :total } else { :term }
  Slot { node: Node(rng.below(schedule.nodes.size)), attribute }
}

fn expect_line_settles(seed: u32) {
  var rng = random.new(seed)
  length = 1 + rng.below(400)
  schedule = random_schedule(edit rng, length)
  (answers, completions) = solve_schedule(schedule, random_slot(edit rng, schedule), 20)
  swept = schedule.settle_by_sweeps()
  for place, slot in totals_of(schedule) { expect answers.value(slot) == swept.totals[place] }

  // A place has at most three slots that a sweep would run.
  expect completions <= 3 * swept.sweeps * (3 * length)
}

test "any line of totals settles within a limit of 20, for about the cost of sweeps" (seed: u32) {
  set_time_limit(120s)
  expect_line_settles(seed)
}

// These three kinds are seldom drawn. In this one, only the first totals read the last two.
test "a line settles though it could be cut anywhere, and nowhere at just one slot" {
  expect_line_settles(
    each<u32>(196_707, 216_973, 321_729, 329_940, 1_008_377, 1_101_346, 2_010_604)
  )
}

test "a line settles though much of it is only asked for once the terms have grown" {
  expect_line_settles(each<u32>(100_180, 215_422))
}

test "a short line whose terms all read its last two totals is swept too" {
  expect_line_settles(3_109_620)
}

// The limit is about what the line needs, so that any change in the order of its runs shows.
test "whether a line of totals settles, and its chain if not, don't depend on the request" (
  seed: u32,
) {
  set_time_limit(120s)
  var rng = random.new(seed)
  schedule = random_schedule(edit rng, 60)
  limit = 3 + rng.below(4)
  (one, _) = solve_schedule(schedule, random_slot(edit rng, schedule), limit)
  (other, _) = solve_schedule(schedule, random_slot(edit rng, schedule), limit)
  for slot in totals_of(schedule) { expect one.outcome(slot) == other.outcome(slot) }
}
