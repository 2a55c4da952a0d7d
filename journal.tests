import random
import ./attributes { Evaluator }
import ./editor { Editor }
import ./tests/helpers/grammars { Asking, all_cells, colors_circular }
import ./tests/helpers/pages { pages_per_seed, random_style, rule }
import ./tests/helpers/reports { Reported, echo_settles, random_use, random_uses, report }
import ./tests/helpers/requests { outcome_of }
import ./tests/helpers/tables { Lookup, echo_circular, is_table, look_up, ones }
import ./tree { Node }

// Returns how many things it holds. A read counts for its place among the readers too, since a
// stale one may be unlisted at any time.
fn Journal.size(self) -> Int {
  var size = @request.progress.size + @request.to_forget.size + @chains.handed.size + @facts.size
  var listed = 0
  for id in 0..@entries.size {
    entry = @entry(id)
    size += 1 + entry.runs.size + entry.reads.size + entry.doubts.size
    for index, noted in entry.reads {
      place = noted.place else continue
      expect @readers_of(noted.source).all[place] == Reader { slot: id, index }
      listed += 1
    }
  }

  expect listed
    == @facts.values().sum(readers => readers.all.size)
      + @entries.values().sum(entry => entry.readers.all.size)
      + @chains.handed.values().sum(handed => handed.readers.all.size)
  size
}

test "changing an item back and forth doesn't make the journal grow" (seed: u32) {
  set_time_limit(120s)
  asking = each(Asking.all)
  longest_short = each(0, 100)
  var rng = random.new(seed)
  for _ in 0..pages_per_seed {
    style = random_style(edit rng, asking)
    var facts = Editor.new(style.tree(edit rng), rule, colors_circular(_, 1, 5))
    var sizes = List<Int>()
    facts.journal.chains.longest_short_in_tests = longest_short
    node = Node(rng.below(facts.tree.size()))
    items = [copy facts.tree.item(node), style.page(edit rng)]

    // Some slots are only requested at first, and then stay in doubt.
    cells = all_cells(facts.tree.size())
    followed = cells.filter(_ => rng.below(2) == 0)
    for turn in 0..10 {
      facts.replace(node, items[turn % 2])
      for goal in if turn == 0 { cells } else { followed } {
        _ = outcome_of(() => facts.get(goal.node, goal.attribute))
      }

      sizes.push(facts.journal.size())
    }

    expect sizes[8..] == sizes[6..8]
  }
}

// Returns the values that it holds on to, beside those in the Answers.
fn Journal.values(self) -> List<Value> {
  var values = List<Value>()
  for _, entry in @entries {
    if entry.earlier is some(earlier) { values.push(earlier) }
    for run in entry.runs {
      if run.guess is some((guess, _)) { values.push(guess) }
    }
  }

  values
}

test "changing each child back and forth leaves no old tables behind" {
  var tables = Editor.new(ones(50, _ => Node(0)), look_up, echo_circular, is_table)
  children = copy tables.tree.children(Node(0))
  for child in children { expect tables.get(child, :value) == :number(1) }
  for child in children {
    for number in [2, 1] {
      tables.replace(child, number)
      expect tables.get(child, :value) == :number(number)
    }
  }

  expect tables.journal.values().count(value => value is :table(_)) == 0
}

test "after any edits and requests, the only table that's kept is the one in use" (seed: u32) {
  var rng = random.new(seed)
  size = 1 + rng.below(12)
  tree = ones(size, number => Node(rng.below(number)))
  var tables = Editor.new(tree, look_up, echo_circular, is_table)
  for turn in 2..30 {
    // Each number is new, since tables that are equal would still take up memory separately.
    for _ in 0..rng.below(3) { tables.replace(Node(rng.below(size)), turn) }
    _ = tables.get(Node(rng.below(size)), Lookup.all[rng.below(Lookup.all.size)])
    in_use = tables.get(Node(0), :names)
    expect tables.journal.values().all(value => value is :number(_) or value == in_use)
  }
}

test "no value outlasts a long chain that it holds, and forgetting changes no answer" (seed: u32) {
  set_time_limit(120s)
  var rng = random.new(seed)
  size = 1 + rng.below(6)
  var facts = Editor.new(random_uses(edit rng, size), report, echo_settles)
  facts.journal.chains.longest_short_in_tests = rng.below(2)
  for _ in 0..100 {
    if rng.below(3) == 0 {
      facts.replace(Node(rng.below(size)), random_use(edit rng, size))
    }

    attribute = Reported.all[rng.below(Reported.all.size)]
    node = Node(rng.below(size))
    var fresh = Evaluator.new(facts.tree, report, echo_settles)
    expected = outcome_of(() => fresh.get(node, attribute))
    expect outcome_of(() => facts.get(node, attribute)) == expected

    chains = facts.journal.chains
    for problem in facts.journal.values().flat_map(problems => problems) {
      if not chains.is_long(problem) { continue }
      expect chains.handed.get(problem.first_slot())?.problem == problem
    }
  }
}
