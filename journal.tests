import random
import ./solver { solve }
import ./tests/grammars { Asking, Name, all_cells, colors_circular }
import ./tests/pages { pages_per_seed, random_style, rule }
import ./tree { Node }

// Returns how many things it holds.
fn Journal.size(self) -> Int {
  var size = @progress.size + @problems.size
  for _, readers in @facts { size += 1 + readers.size }
  for _, entry in @entries {
    size += 1 + entry.runs.size + entry.reads.size + entry.doubts.size + entry.readers.size
  }

  size
}

test "changing an item back and forth doesn't make the journal grow" (seed: u32) {
  set_time_limit(120s)
  asking = each(Asking.all)
  var rng = random.new(seed)
  for _ in 0..pages_per_seed {
    style = random_style(edit rng, asking)
    var tree = style.tree(edit rng), sizes = List<Int>()
    var answers = Answers<Name, Int>.new(), journal = Journal<Name, Int>.new(is_kept: true)
    node = Node(rng.below(tree.size()))
    items = [copy tree.item(node), style.page(edit rng)]

    // Some slots are only requested at first, and then stay in doubt.
    cells = all_cells(tree.size())
    followed = cells.filter(_ => rng.below(2) == 0)
    for turn in 0..10 {
      tree.replace(node, items[turn % 2])
      journal.doubt([:item(node)], edit answers)
      for goal in if turn == 0 { cells } else { followed } {
        solve(edit answers, edit journal, tree, goal, rule, name => colors_circular(name, 1, 5))
      }

      sizes.push(journal.size())
    }

    expect sizes[8..] == sizes[6..8]
  }
}
