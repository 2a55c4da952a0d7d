// Finds the order in which you'd sweep along a cycle by hand, from who reads whom.
//
// A cycle has no first member, so it's cut open: a cut is a member that goes before something that
// it reads. Every other member goes after all that it reads, so one run of it is enough. That only
// works with few cuts, since a change waits for the next sweep at each cut that it comes to.
//
// The members are numbered from 0, and `readers` has an edge from each to the others that read it.
import graph { Graph }

// Any more cuts than this and a cycle isn't a line, and nor is a small one that's mostly cuts.
const most_cuts = 8
const members_per_cut = 8

// A member with more readers than this is likely to be a line's end, which every term reads.
const few_readers = 8

pub data Sweep { order: List<Int>, cuts: List<Int> }

// Puts what the members' numbers stand for in the sweep's order.
pub fn Sweep.arrange(self, members: [Int]) -> List<Int> {
  // This is proved here once, where no user's types can slow the search down.
  claim every member in result { members.has(member) }
  claim if every number in 0..members.size { @order.has(number) } {
    every member in members { result.has(member) }
  }

  @order.map(number => members[number])
}

// Returns a sweep with few cuts, if it finds one.
//
// The first `old_cuts` members were the last sweep's cuts. They're kept if they'll still do, since
// cuts that moved along a line would stop one change again and again. Failing that, if some member
// is on every cycle, there's only one cut.
pub fn find_sweep(readers: Graph, old_cuts: Size = 0) -> Sweep? {
  // No member is left out, or listed twice.
  claim if result is some(sweep) { lists_each_once(sweep.order, readers.node_count) }

  rough = sweep_cutting(readers, [])
  if rough.cuts.size <= 1 or rough.cuts.all(cut => cut < old_cuts) { return rough }

  // In cutting all the way around, the last cuts that are needed lie across the line. Trying those
  // first leaves out the rest.
  lap = sweep_cutting(readers, likely_cuts(readers, rough.cuts[rough.cuts.size - 1]))
  across = sweep_cutting(readers, lap.cuts.reversed())
  if across.cuts.size == 1 { return across }

  // A change gets past several cuts in one sweep if there's no gap between them. That's worth a few
  // more, so it tries a stretch from the middle of that order.
  gapless = sweep_cutting(readers, across.order[across.order.size / 2..])
  cuts_allowed = min(most_cuts, 1 + readers.node_count / members_per_cut)
  if gapless.cuts.size <= cuts_allowed { return gapless }

  // The line's narrowest place may be hidden among the cuts of one of those, but not of both.
  here = narrowest_place(readers, across)
  there = narrowest_place(readers, gapless)
  narrow = sweep_cutting(readers, if there.size < here.size { there } else { here })
  if narrow.cuts.size <= cuts_allowed { narrow } else { none }
}

// Puts each member after all that it reads. Whenever none can go next, it cuts the first of
// `preferred` that's left, or else the lowest member.
fn sweep_cutting(readers: Graph, preferred: [Int]) -> Sweep {
  claim lists_each_once(result.order, readers.node_count)

  var awaited = List.filled(readers.node_count, 0)
  for reader in readers.targets { awaited[reader] += 1 }

  members = members_of(readers)
  var order = members.filter(member => awaited[member] <= 0), cuts = List<Int>()
  add_ready(readers, 0, edit order, edit awaited)
  for done, member in preferred + members {
    invariant lists_the_ready(order, awaited)
    invariant every earlier in 0..done - preferred.size { awaited[earlier] <= 0 }

    if awaited[member] <= 0 { continue }
    awaited[member] = 0
    cuts.push(member)
    order.push(member)
    add_ready(readers, order.size - 1, edit order, edit awaited)
  }

  Sweep { order, cuts }
}

// Adds the members that only waited for `order[first..]`, and those that only waited for them.
// `awaited` counts what each member is still waiting for.
fn add_ready(readers: Graph, first: Int, edit order: List<Int>, edit awaited: [Int]) {
  proved require lists_the_ready(order, awaited)
  claim lists_the_ready(order, awaited)
  claim every member, count in awaited { count <= (old awaited)[member] }

  var next = first
  while next < order.size {
    invariant lists_the_ready(order, awaited)

    for reader in readers.successors(order[next]) {
      awaited[reader] -= 1
      if awaited[reader] == 0 { order.push(reader) }
    }

    next += 1
  }
}

// Returns the members to cut in going around from `start`, which has to be on a cycle.
fn likely_cuts(readers: Graph, start: Int) -> List<Int> {
  much_read = members_of(readers).filter(member => readers.successors(member).size > few_readers)

  // allow(slow-guard): it checks a list of one.
  nearest_first = readers.reachable([start]).map(member => Int(member))
  bottlenecks(readers, start) + much_read + nearest_first
}

// Returns the members that are on every cycle through `start`, in order from it.
//
// If any member is on all of the graph's cycles, it's among these. Then so is the last of these
// that has to be cut, since each cycle goes from that one or an earlier one to that member.
fn bottlenecks(readers: Graph, start: Int) -> List<Int> {
  cycle = readers.shortest_path(start, member => member == start) else {
    panic("a sweep's last cut is on a cycle")
  }

  // `start` is at both ends of the cycle, so a place of 0 means that a member is off it.
  var places = List.filled(readers.node_count, 0)
  for place, member in cycle { places[member] = place }

  var is_seen = List.filled(readers.node_count, false), found = List<Int>(), furthest = 0
  for place, member in cycle[..cycle.size - 1] {
    // It's a bottleneck if no detour from an earlier place rejoins the cycle after it.
    if furthest == place { found.push(member) }

    // allow(slow-guard): it checks a list of one.
    for passed in readers.mark_reached(edit is_seen, [member], (_, other) => places[other] == 0) {
      for reader in readers.successors(passed) { furthest = max(furthest, places[reader]) }
    }
  }

  found
}

// Returns the fewest members that carry a sweep on at any turn after its cuts: those that have had
// their turn, and have a reader whose turn is yet to come, or won't until the next sweep.
fn narrowest_place(readers: Graph, sweep: Sweep) -> List<Int> {
  size = sweep.order.size
  var turns = List.filled(size, 0)
  for turn, member in sweep.order { turns[member] = turn }

  // `ending` counts the members that are read for the last time at each turn.
  var last_read = copy turns, ending = List.filled(size + 1, 0)
  for turn, member in sweep.order {
    for reader in readers.successors(member) {
      read_at = if turns[reader] > turn { turns[reader] } else { size }
      last_read[member] = max(last_read[member], read_at)
    }

    ending[last_read[member]] += 1
  }

  last_cut = turns[sweep.cuts[sweep.cuts.size - 1]]
  var width = 0, best_width = size, best_turn = last_cut
  for turn in 0..size {
    width += 1 - ending[turn]
    if turn >= last_cut and width < best_width {
      best_width = width
      best_turn = turn
    }
  }

  sweep.order[..best_turn + 1].filter(member => last_read[member] > best_turn)
}

fn members_of(readers: Graph) -> List<Int> { List.filled_by(readers.node_count, member => member) }

spec fn lists_each_once(order: [Int], count: Int) -> Bool {
  has_no_repeats(order) and every member: Int { order.has(member) == (0 <= member < count) }
}

spec fn lists_the_ready(order: [Int], awaited: [Int]) -> Bool {
  has_no_repeats(order) and every member: Int {
    order.has(member) == (0 <= member < awaited.size and awaited[member] <= 0)
  }
}

spec fn has_no_repeats(order: [Int]) -> Bool {
  every j in 0..order.size {
    every i in 0..j { order[i] != order[j] }
  }
}
