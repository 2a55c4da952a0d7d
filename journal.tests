import random
import ./solver { solve, solve_plainly }
import ./tests/helpers/grammars { Asking, Name, all_cells, colors_circular }
import ./tests/helpers/pages { pages_per_seed, random_style, rule }
import ./tests/helpers/reports { Problems, Reported, echo_settles, random_use, random_uses, report }
import ./tests/helpers/tables { Known, Lookup, echo_circular, is_table, look_up, ones }
import ./tree { Node, Tree }

// Returns how many things it holds. A read counts for its place among the readers too, since a
// stale one may be unlisted at any time.
fn Journal.size(self) -> Int {
  var size = @request.progress.size + @request.to_forget.size + @chains.handed.size + @facts.size
  var listed = 0
  for id in 0..@entries.size {
    entry = @entry(id)
    size += 1 + entry.runs.size + entry.reads.size + entry.doubts.size
    for index, noted in entry.reads {
      place = noted.place else continue
      expect @readers_of(noted.source).all[place] == Reader { slot: id, index }
      listed += 1
    }
  }

  expect listed
    == @facts.values().sum(readers => readers.all.size)
      + @entries.values().sum(entry => entry.readers.all.size)
      + @chains.handed.values().sum(handed => handed.readers.all.size)
  size
}

test "changing an item back and forth doesn't make the journal grow" (seed: u32) {
  set_time_limit(120s)
  asking = each(Asking.all)
  longest_short = each(0, 100)
  var rng = random.new(seed)
  for _ in 0..pages_per_seed {
    style = random_style(edit rng, asking)
    var tree = style.tree(edit rng), sizes = List<Int>()
    var answers = Answers<Name, Int>.new(), journal = Journal<Name, Int>.new(none_marked)
    journal.chains.longest_short_in_tests = longest_short
    node = Node(rng.below(tree.size()))
    items = [copy tree.item(node), style.page(edit rng)]

    // Some slots are only requested at first, and then stay in doubt.
    cells = all_cells(tree.size())
    followed = cells.filter(_ => rng.below(2) == 0)
    for turn in 0..10 {
      tree.replace(node, items[turn % 2])
      journal.doubt([:item(node)], edit answers)
      for goal in if turn == 0 { cells } else { followed } {
        solve(edit answers, edit journal, tree, goal, rule, name => colors_circular(name, 1, 5))
      }

      sizes.push(journal.size())
    }

    expect sizes[8..] == sizes[6..8]
  }
}

// Returns the values that it holds on to, beside those in the Answers.
fn Journal.values(self) -> List<Value> {
  var values = List<Value>()
  for _, entry in @entries {
    if entry.earlier is some(earlier) { values.push(earlier) }
    for run in entry.runs {
      if run.guess is some((guess, _)) { values.push(guess) }
    }
  }

  values
}

// An Editor's parts, so that a test can look inside its journal.
type Tables {
  tree: Tree<Int>,
  answers: Answers<Lookup, Known> = Answers.new(),
  journal: Journal<Lookup, Known> = Journal.new(is_table),
}

fn Tables.define(edit self, node: Node, number: Int) {
  @tree.replace(node, number)
  @journal.doubt([:item(node)], edit @answers)
}

fn Tables.request(edit self, node: Node, attribute: Lookup) -> Known {
  goal = Slot { node, attribute }
  solve(edit @answers, edit @journal, @tree, goal, look_up, echo_circular)
  @answers.solved(goal)
}

test "changing each child back and forth leaves no old tables behind" {
  var tables = Tables { tree: ones(50, _ => Node(0)) }
  children = copy tables.tree.children(Node(0))
  for child in children { expect tables.request(child, :value) == :number(1) }
  for child in children {
    for number in [2, 1] {
      tables.define(child, number)
      expect tables.request(child, :value) == :number(number)
    }
  }

  expect tables.journal.values().count(value => value is :table(_)) == 0
}

test "after any edits and requests, the only table that's kept is the one in use" (seed: u32) {
  var rng = random.new(seed)
  size = 1 + rng.below(12)
  var tables = Tables { tree: ones(size, number => Node(rng.below(number))) }
  for turn in 2..30 {
    // Each number is new, since tables that are equal would still take up memory separately.
    for _ in 0..rng.below(3) { tables.define(Node(rng.below(size)), turn) }
    _ = tables.request(Node(rng.below(size)), Lookup.all[rng.below(Lookup.all.size)])
    in_use = tables.request(Node(0), :names)
    expect tables.journal.values().all(value => value is :number(_) or value == in_use)
  }
}

test "no value outlasts a long chain that it holds, and forgetting changes no answer" (seed: u32) {
  set_time_limit(120s)
  var rng = random.new(seed)
  size = 1 + rng.below(6)
  var tree = random_uses(edit rng, size), answers = Answers<Reported, Problems>.new()
  var journal = Journal<Reported, Problems>.new(none_marked)
  journal.chains.longest_short_in_tests = rng.below(2)
  for _ in 0..100 {
    if rng.below(3) == 0 {
      node = Node(rng.below(size))
      tree.replace(node, random_use(edit rng, size))
      journal.doubt([:item(node)], edit answers)
    }

    attribute = Reported.all[rng.below(Reported.all.size)]
    goal = Slot { node: Node(rng.below(size)), attribute }
    solve(edit answers, edit journal, tree, goal, report, echo_settles)

    var fresh = Answers<Reported, Problems>.new()
    solve_plainly(edit fresh, tree, goal, report, echo_settles)
    expect answers.outcome(goal) == fresh.outcome(goal)
    for problem in journal.values().flat_map(problems => problems) {
      if not journal.chains.is_long(problem) { continue }
      expect journal.chains.handed.get(problem.first_slot())?.problem == problem
    }
  }
}
