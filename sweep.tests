import random

fn graph_of(size: Size, links: [(Int, Int)]) -> Graph {
  Graph.from_edges(size, links) else panic("the links are between members")
}

fn expect_only_cuts_read_ahead(sweep: Sweep, links: [(Int, Int)]) {
  var turns = List.filled(sweep.order.size, 0)
  for turn, member in sweep.order { turns[member] = turn }
  expect links.all(((member, reader)) => turns[member] < turns[reader] or sweep.cuts.has(reader))
}

test "if one member is on every cycle, one cut is enough" (seed: u32) {
  var rng = random.new(seed)
  size = 2 + rng.below(60)
  var line = List.filled_by(size, member => member), links = List<(Int, Int)>()
  rng.shuffle(edit line)

  // Only the last member is read by earlier ones.
  reach = 1 + rng.below(6)
  for place in 1..size {
    for _ in 0..=rng.below(3) {
      links.push((line[place - 1 - rng.below(min(reach, place))], line[place]))
    }
  }

  for _ in 0..=rng.below(4) { links.push((line[size - 1], line[rng.below(size - 1)])) }

  sweep = try find_sweep(graph_of(size, links))
  expect sweep.cuts.size <= 1
  expect_only_cuts_read_ahead(sweep, links)
}

// Each member is read by the `width` after it, and the last ones by the first.
fn ring(size: Int, width: Int) -> List<(Int, Int)> {
  List.filled_by(size * width, link => (link / width, (link / width + 1 + link % width) % size))
}

test "a plain ring is swept from member 0" {
  expect find_sweep(graph_of(4, ring(4, 1))) == Sweep { order: [0, 1, 2, 3], cuts: [0] }
}

test "a wide ring has as many cuts as it's wide" {
  width = each(2..5)
  sweep = try find_sweep(graph_of(100, ring(100, width)))
  expect sweep.cuts.size == width
  expect_only_cuts_read_ahead(sweep, ring(100, width))
}

test "a line that's too wide to cut anywhere else is cut at its end" {
  var links = ring(200, 12).filter(((member, reader)) => member < reader)
  links.extend([(198, 0), (199, 0), (198, 1), (199, 1)])

  // This puts member 0 in the middle of the line.
  turned = links.map(((member, reader)) => ((member + 100) % 200, (reader + 100) % 200))
  sweep = try find_sweep(graph_of(200, turned))
  expect sweep.cuts.size == 2
  expect_only_cuts_read_ahead(sweep, turned)
}

test "the last sweep's cuts are kept if they'll still do" {
  expect find_sweep(graph_of(100, ring(100, 3)), old_cuts: 3)?.cuts == [0, 1, 2]
}

test "a line whose neighbors read each other has no sweep" {
  size = each(6, 200)
  onward = List.filled_by(size - 1, member => (member, member + 1))
  expect find_sweep(graph_of(size, onward + onward.map(((a, b)) => (b, a)))) is none
}
