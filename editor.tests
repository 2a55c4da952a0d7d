// Which runs an Editor makes.
import random
import ./tests/helpers/constants { check, five_constants }
import ./tests/helpers/grammars { Asking, Cell, Name, all_cells, colors_circular }
import ./tests/helpers/levels { Level, Levels, levels_from_zero, levels_rule }
import ./tests/helpers/pages {
  Action, Marking, Page, evaluate, is_among, pages_per_seed, random_style, rule,
}
import ./tests/helpers/rings { from_zero, reach }
import ./tests/helpers/schedules { Part, Schedule, random_schedule }
import ./tests/helpers/traces { PageTrace }
import ./tests/helpers/trees { with_children }
import ./tests/helpers/words { Count, count }

const root = Node(0)

// A stored rule can't keep a count, so this drives the solver with a closure that does. It returns
// the slots whose rule was run.
fn Editor.runs_for(edit self, node: Node, attribute: Attribute) -> Set<Slot<Attribute>> {
  var ran = Set<Slot<Attribute>>()
  solve(edit @answers, edit @journal, @tree, Slot { node, attribute }, (edit at, wanted) => {
    ran.add(Slot { node: at.node, attribute: wanted })
    @rule(edit at, wanted)
  }, @circular)

  ran
}

fn request_all(edit facts: Editor<Text, Count, Int>) -> List<Slot<Count>> {
  facts.tree.nodes().flat_map(node => {
    Count.all.flat_map(attribute => facts.runs_for(node, attribute).keys())
  })
}

test "a value that comes out equal is no change for its readers" {
  var facts = Editor.new(with_children<Text>("", List.filled<Text>(1_000, "a b")), count)
  expect request_all(edit facts).size == 2 * 1_001
  facts.replace(Node(500), "c d")
  expect request_all(edit facts) == [Slot { node: Node(500), attribute: Count.words }]

  facts.replace(Node(500), "c")
  recounted = request_all(edit facts).filter(slot => slot.attribute == :words)
  expect Set.of(recounted.map(slot => slot.node)) == Set.of([root, Node(500)])
  expect facts.peek(Node(1_000), :word_offset) == 1_997 and facts.peek(root, :words) == 1_999
}

test "answers in doubt are kept through requests that find no change in what they read" {
  var facts = Editor.new(with_children<Text>("", List.filled<Text>(1_000, "a b")), count)
  _ = request_all(edit facts)
  facts.replace(Node(500), "c d")
  expect facts.get(Node(500), :words) == 2
  facts.replace(Node(1), "e f")
  expect facts.get(Node(1), :words) == 2

  expect facts.runs_for(Node(1_000), :word_offset).is_empty()
  expect facts.runs_for(root, :words).is_empty()
  expect facts.peek(Node(1_000), :word_offset) == 1_998 and facts.peek(root, :words) == 2_000
}

fn is_words(attribute: Count) -> Bool { attribute == :words }

test "a large value counts as changed whenever it's computed again, and its readers needn't" {
  var facts = Editor.new(with_children<Text>("", ["a b", "c", "d"]), count, is_large: is_words)
  _ = request_all(edit facts)
  facts.replace(Node(1), "e f")
  expect facts.runs_for(Node(3), :word_offset) == Set.of([
    Slot { node: Node(1), attribute: Count.words },
    Slot { node: Node(2), attribute: Count.word_offset },
  ])
}

test "replacing one leaf among a million runs the rule at seven nodes" {
  set_time_limit(120s)
  first_leaf = 111_111
  var tree = with_children<Text>("", [])
  for number in 1..first_leaf + 1_000_000 {
    _ = tree.add_child(Node((number - 1) / 10), if number < first_leaf { "" } else { "a" })
  }

  var facts = Editor.new(tree, count)
  expect facts.get(root, :words) == 1_000_000
  for done in 0..10_000 {
    facts.replace(Node(first_leaf + 97 * done), "a b")
    expect facts.runs_for(root, :words).size == 7
  }

  expect facts.peek(root, :words) == 1_010_000
}

test "a problem that comes out the same is no change for the rule that was handed it" {
  var facts = Editor.new(five_constants(), check)
  expect facts.get(root, :errors) == 3 and facts.get(root, :total) == 12
  facts.replace(Node(2), "b = a + 7")
  ran = facts.runs_for(root, :errors).union(facts.runs_for(root, :total))
  expect ran.any(slot => slot.node == Node(2)) and ran.all(slot => slot.node != root)
  expect facts.get(root, :errors) == 3 and facts.get(root, :total) == 12
}

type Tally = value | report | tally | doubled | total

// A child takes its `value` from the node that's its item. Its `report` lists that problem's chain.
fn tally(edit at: Context<Int, Tally, List<Int>>, attribute: Tally) -> List<Int> {
  match attribute {
    :value => at.get(Node(at.item()), :value)
    :report => {
      :problem(:cycle(chain)) = at.outcome(at.node, :value) else return []
      chain.value.map(slot => Int(slot.node))
    }
    :tally => [at.own(:report).size]
    :doubled => [2 * at.own(:tally)[0]]
    :total => [at.children(:doubled).sum(doubled => doubled[0])]
  }
}

// Each child's item is the number of the next, and the last one's is that of the first.
fn ring_of(size: Int) -> Tree<Int> {
  with_children(0, List.filled_by(size, index => (index + 1) % size + 1))
}

fn swap_last_two<Attribute: Ranked>(edit facts: Editor<Int, Attribute, List<Int>>, size: Int) {
  facts.replace(Node(size - 2), size)
  facts.replace(Node(size), size - 1)
  facts.replace(Node(size - 1), 1)
}

// Returns a ring that was requested, and then had its last two nodes put in the other order.
fn reordered_ring(size: Int) -> Editor<Int, Tally, List<Int>> {
  var facts = Editor.new(ring_of(size), tally)
  expect facts.get(root, :total) == [2 * size * size]
  swap_last_two(edit facts, size)
  facts
}

test "when a cycle is reordered, an attribute that comes out equal is still no change" {
  size = each(3, 300)
  var facts = reordered_ring(size)
  ran = facts.runs_for(root, :total).map(slot => slot.attribute)
  expect Set.of(ran) == Set.of([:value, :report, :tally])
  expect facts.get(Node(size), :report).last_items(2) == [size, size - 1]
}

test "only a long cycle's answers are forgotten by a request that doesn't need them" {
  size = each(100, 101)
  var facts = reordered_ring(size)
  _ = facts.get(Node(1), :report)
  expect facts.runs_for(root, :total).any(slot => slot.attribute == :doubled) == (size == 101)
  expect facts.get(root, :total) == [2 * size * size]
}

type Ending = value | report | last | total

// As in `tally`, but a `report` reads its own item too, and its reader goes by the chain's order.
fn ending(edit at: Context<Int, Ending, List<Int>>, attribute: Ending) -> List<Int> {
  match attribute {
    :value => at.get(Node(at.item()), :value)
    :report => {
      _ = at.item()
      :problem(:cycle(chain)) = at.outcome(at.node, :value) else return []
      chain.value.map(slot => Int(slot.node))
    }
    :last => at.own(:report).last_items(1)
    :total => [at.children(:last).sum(last => last[0])]
  }
}

test "values are compared again in the request after the one that met a reordered cycle" {
  var facts = Editor.new(ring_of(300), ending)
  expect facts.get(root, :total) == [90_000]
  swap_last_two(edit facts, 300)
  expect facts.get(root, :total) == [89_700]

  facts.replace(Node(5), 6)
  ran = facts.runs_for(root, :total).filter(slot => slot.attribute != :value)
  expect ran.keys() == [Slot { node: Node(5), attribute: Ending.report }]
  expect facts.peek(root, :total) == [89_700]
}

type Gauge = measured | undefined | doubled

fn gauge(edit at: Context<Int, Gauge, F64>, attribute: Gauge) -> F64 {
  match attribute {
    :measured => F64(at.item())
    :undefined => at.own(:measured) + 0.0 / 0.0
    :doubled => 2.0 * at.own(:undefined)
  }
}

test "a NaN that isn't run again hasn't changed, though it isn't equal to itself" {
  var facts = Editor.new(with_children(1, []), gauge)
  expect facts.runs_for(root, :doubled).size == 3
  facts.replace(root, 1)
  expect facts.runs_for(root, :doubled).map(slot => slot.attribute) == [:measured]
  expect facts.get(root, :doubled).is_nan()
}

test "a cycle isn't run again for an edit that it doesn't depend on" {
  var facts = Editor.new(with_children(0, [1, 9, 2]), reach, from_zero)
  expect facts.runs_for(Node(1), :reach).size == 3
  other = facts.add(5)
  facts.replace(other, 6)
  for node in [Node(1), Node(2), Node(3)] {
    expect facts.runs_for(node, :reach).is_empty() and facts.get(node, :reach) == 9
  }
}

type Climb = first_step | height

// `height` only asks for `first_step` while it has its start value.
fn climb(edit at: Context<Int, Climb, Int>, attribute: Climb) -> Int {
  match attribute {
    :first_step => at.item() % 10
    :height => if at.own(:height) == 0 { at.own(:first_step) } else { at.own(:height) }
  }
}

fn from_the_ground(_attribute: Climb) -> Circular<Int>? { Circular { start: 0, limit: 1 } }

test "a cycle is run again only if an input comes out different, even one that a start read" {
  var facts = Editor.new(with_children(1, []), climb, from_the_ground)
  expect facts.get(root, :height) == 1
  facts.replace(root, 11)
  expect facts.runs_for(root, :height).map(slot => slot.attribute) == [:first_step]
  expect facts.get(root, :height) == 1
  facts.replace(root, 2)
  expect facts.peek(root, :height) is none and facts.get(root, :height) == 2
}

// Each of the line's slots ends by asking for one at a node of its own, which is always 0.
fn line_with_input(edit at: Context<Int, Part, Int>, attribute: Part, schedule: Schedule) -> Int {
  input = Node(schedule.nodes.size)
  if at.node == input { return 0 * at.item() }
  schedule.rule(edit at, attribute) + at.get(input, :term)
}

fn within_twenty(_attribute: Part) -> Circular<Int>? { Circular { start: 0, limit: 20 } }

test "a line that took sweeps to settle is recalled whole, wherever a request enters it" (
  seed: u32,
) {
  set_time_limit(120s)
  var rng = random.new(seed)
  schedule = random_schedule(edit rng, 60)
  var facts = Editor.new(schedule.tree(), line_with_input(_, _, schedule), within_twenty)
  input = facts.add(0)
  totals = schedule.nodes.map(node => facts.get(node, :total))
  for item in 1..4 {
    facts.replace(input, item)
    entry = schedule.nodes[rng.below(totals.size)]
    ran = ([entry] + schedule.nodes).flat_map(node => facts.runs_for(node, :total).keys())
    expect ran == [Slot { node: input, attribute: Part.term }]
    expect schedule.nodes.map(node => facts.get(node, :total)) == totals
  }
}

test "a member that reads a whole cycle, and then an input in doubt, is recalled in its old turns" {
  tree = with_children(1, List.filled(30, 0))
  levels = Levels { asks_errors_first: true, has_input: true }
  var facts = Editor.new(tree, levels_rule(_, _, levels), levels_from_zero)
  expect facts.get(root, :round) == 3
  facts.replace(root, 2)
  ran = facts.runs_for(root, each<Level>(:round, :errors))
  expect ran.map(slot => slot.attribute) == [:allowed] and facts.get(root, :round) == 3
}

type Facts = Editor<Page, Name, Int>

// Requests a cell, and adds what its runs did to `trace`.
fn request(edit facts: Facts, goal: Cell, edit trace: PageTrace) {
  solve(edit facts.answers, edit facts.journal, facts.tree, goal, (edit at, attribute) => {
    cell = Cell { node: at.node, attribute }
    trace.start(cell)
    value = evaluate(edit at, attribute, action => trace.note(cell, action, facts.tree))
    trace.completions.increment(cell)
    value
  }, facts.circular)

  trace.outcomes[goal] = facts.answers.outcome(goal) else panic("solve answers its goal")
}

// Returns what's run for `goals` with nothing to recall.
fn trace_afresh(facts: Facts, goals: [Cell]) -> PageTrace {
  var fresh = Editor.new(facts.tree, facts.rule, facts.circular), trace = PageTrace {}
  for goal in goals { request(edit fresh, goal, edit trace) }
  trace
}

fn some_cells(facts: Facts, edit rng: random.Rng) -> List<Cell> {
  var cells = all_cells(facts.tree.size())
  rng.shuffle(edit cells)
  cells.truncate(rng.below(cells.size + 1))
  cells
}

test "a request only runs what a new evaluator would, and completes an ordinary slot once" (
  seed: u32,
) {
  set_time_limit(120s)
  asking = each(Asking.all)
  var rng = random.new(seed)
  for _ in 0..pages_per_seed {
    style = random_style(edit rng, asking)
    var facts = Editor.new(style.tree(edit rng), rule, colors_circular(_, 1, rng.below(8)))
    for _ in 0..10 {
      var completed = List<Cell>()
      for goal in some_cells(facts, edit rng).first_items(4) {
        var trace = PageTrace {}
        request(edit facts, goal, edit trace)
        expect trace_afresh(facts, [goal]).ran().has_all(trace.ran())
        for cell, times in trace.completions { completed.grow_by(times, cell) }
      }

      completed.retain(cell => cell.attribute == :plain)
      expect Set.of(completed).size == completed.size
      style.change(edit rng, facts.tree).apply(edit facts)
    }
  }
}

test "an edit hides only what depends on it, and a slot or a cycle is run again only for a change" (
  seed: u32,
) {
  set_time_limit(120s)
  asking = each(Asking.all)
  marking = each(Marking.all)
  var rng = random.new(seed)
  for _ in 0..pages_per_seed {
    style = random_style(edit rng, asking)
    large = marking.large_names(edit rng)
    tree = style.tree(edit rng)
    var facts = Editor.new(tree, rule, colors_circular(_, 1, 2 + rng.below(8)), is_among(_, large))
    for _ in 0..10 {
      cells = all_cells(facts.tree.size())
      var ignored = PageTrace {}
      for goal in cells { request(edit facts, goal, edit ignored) }

      before = trace_afresh(facts, cells)
      change = style.change(edit rng, facts.tree)
      change.apply(edit facts)
      edited = before.edited_by(change, facts.tree)
      for cell in cells {
        is_in_doubt = before.with_inputs(cell).has_any(edited)
        expect is_in_doubt or facts.peek(cell.node, cell.attribute) == before.value(cell)
      }

      after = trace_afresh(facts, all_cells(facts.tree.size()))
      var trace = PageTrace {}
      for goal in some_cells(facts, edit rng) { request(edit facts, goal, edit trace) }
      for cell in trace.ran() {
        if before.value(cell) is none { continue }
        knot = before.knot_of(cell)
        inputs = knot.keys().flat_map(member => before.asked[member].difference(knot).keys())
        expect knot.has_any(edited)
          or inputs.any(input => before.outcomes[input] != after.outcomes[input])
          or inputs.any(input => after.knot_of(cell).has(input))
          or inputs.any(input => {
            large.has(input.attribute) and before.knot_of(input).has_any(trace.ran())
          })
      }
    }
  }
}
