// Random lines of totals, and a model that settles one by sweeping along it.
//
// Each total combines a few of those before it, and adds a term that depends on the line's end.
// More of an input never gives less, so the answer is the least solution.
import attributes { Context, Node, Slot, Tree }
import random { Rng }
import ./lines { Blend }

// `relayed` is a copy of its node's total. `end` is only asked for at the last place.
pub type Part = total | relayed | term | end

// How a total comes by its term.
type Route =
  | worked_out   // It reads the line's end itself.
  | own          // It asks for its own term, which reads the end.
  | via_end      // Its term asks for the attribute `end`, which reads the end.
  | passed_on    // Its term is that of the place before, and the first reads the end.
  | passed_back  // Its term is that of the place after, and the last reads the end.

// A total asks for `part` at the places that are `distances` before it, in that order. It's never
// less than `earliest`, and doesn't ask for its term if `weight` is 0. Once its term is over
// `joins_above`, it's no less than the total just before it either, and only then asks for that.
data Stage {
  distances: List<Int>,
  part: Part,
  blend: Blend,
  weight: Int,
  asks_term_first: Bool,
  asks_one_by_one: Bool,
  joins_above: Int?,
  earliest: Int = 0,
}

// `stages` and `nodes` have an entry for each place. The line's end is the highest of its last
// `end_size` totals, and a term is the number of digits that that has in `radix`.
pub type Schedule {
  stages: List<Stage>,
  pub readonly nodes: List<Node>,
  route: Route,
  end_size: Int,
  radix: Int,
}

pub fn random_schedule(edit rng: Rng, length: Int) -> Schedule {
  period = if rng.below(3) == 0 { length } else { 1 + rng.below(4) }
  pattern = List.filled_by(period, _ => random_stage(edit rng))
  var stages = List.filled_by(length, place => copy pattern[place % period])
  match rng.below(4) {
    0 => for place, edit stage in stages {
      stage.weight *= if place < 4 { 100 } else { 0 }
    }
    1 => for place in 0..length by 10 { stages[place].earliest = rng.below(1 + 10 * place) }
    else => {}
  }

  var nodes = List.filled_by(length, number => Node(number))
  match rng.below(3) {
    0 => nodes.reverse()
    1 => rng.shuffle(edit nodes)
    else => {}
  }

  route = Route.all[rng.below(Route.all.size)]
  end_size = if rng.below(2) == 0 { 1 } else if route == :via_end { length } else { min(2, length) }
  Schedule { stages, nodes, route, end_size, radix: 2 + rng.below(9) }
}

fn random_stage(edit rng: Rng) -> Stage {
  var distances: List<Int> = [1, 2, 3, 4, 5]
  rng.shuffle(edit distances)
  Stage {
    distances: distances[..1 + rng.below(4)],
    part: if rng.below(4) == 0 { :relayed } else { :total },
    blend: Blend.all[rng.below(Blend.all.size)],
    weight: rng.below(4),
    asks_term_first: rng.below(2) == 0,
    asks_one_by_one: rng.below(3) == 0,
    joins_above: if rng.below(4) == 0 { rng.below(16) } else { none },
  }
}

// The nodes are all roots, and each one's item is its place.
pub fn Schedule.tree(self) -> Tree<Int> {
  var tree = Tree<Int>.new()
  places = List.filled_by(@nodes.size, place => place)
  for place in places.sorted_by(other => Int(@nodes[other])) { _ = tree.add(place) }
  tree
}

pub fn Schedule.rule(self, edit at: Context<Int, Part, Int>, attribute: Part) -> Int {
  place = copy at.item()
  match attribute {
    :total => {
      stage = @stages[place]
      if stage.asks_term_first { _ = @ask_term(edit at, stage) }
      earlier =
        stage.inputs(place).map(other => Slot { node: @nodes[other], attribute: stage.part })
      if stage.asks_one_by_one {
        for slot in earlier { _ = at.get(slot.node, slot.attribute) }
      }

      combined = stage.combine(at.get_all(earlier))
      term = @ask_term(edit at, stage)
      if not stage.joins(place, term) { return combined + term }
      max(combined, at.get(@nodes[place - 1], :relayed)) + term
    }
    :relayed => at.own(:total)
    :term => match @route {
      :via_end => @digits(at.get(@nodes[@nodes.size - 1], :end))
      :passed_on if place > 0 => at.get(@nodes[place - 1], :term)
      :passed_back if place + 1 < @nodes.size => at.get(@nodes[place + 1], :term)
      else => @digits(@ask_end(edit at))
    }
    :end => @ask_end(edit at)
  }
}

fn Schedule.ask_term(self, edit at: Context<Int, Part, Int>, stage: Stage) -> Int {
  if stage.weight == 0 { return 0 }
  stage.weight * if @route == :worked_out { @digits(@ask_end(edit at)) } else { at.own(:term) }
}

fn Schedule.ask_end(self, edit at: Context<Int, Part, Int>) -> Int {
  slots = @nodes.last_items(@end_size).map(node => Slot { node, attribute: Part.total })
  Blend.highest.apply(at.get_all(slots))
}

fn Schedule.digits(self, end: Int) -> Int { end.to_radix(@radix, 1).size }

fn Stage.inputs(self, place: Int) -> List<Int> {
  @distances.filter(back => back <= place).map(back => place - back)
}

fn Stage.joins(self, place: Int, term: Int) -> Bool {
  place > 0 and @joins_above is some(level) and term > level
}

fn Stage.combine(self, totals: [Int]) -> Int {
  if totals.is_empty() { @earliest } else { max(@earliest, @blend.apply(totals)) }
}

// `sweeps` counts the last one too, which changed nothing.
pub data Swept { totals: List<Int>, sweeps: Int }

pub fn Schedule.settle_by_sweeps(self) -> Swept {
  var totals = List.filled(@stages.size, 0), sweeps = 0
  loop {
    before = copy totals
    digits = @digits(Blend.highest.apply(totals.last_items(@end_size)))
    for place, stage in @stages {
      term = stage.weight * digits
      var combined = stage.combine(stage.inputs(place).map(other => totals[other]))
      if stage.joins(place, term) { combined = max(combined, totals[place - 1]) }
      totals[place] = combined + term
    }

    sweeps += 1
    if totals == before { return Swept { totals, sweeps } }
  }
}
