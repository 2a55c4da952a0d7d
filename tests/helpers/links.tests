// Follows the links between cells, however a test has them written down.
import ./grammars { Cell }

// Returns the cells that `start` leads to by one link or more. So it only has `start` itself if
// that's on a cycle.
pub fn reached_from(start: Cell, links_from: fn(Cell) -> List<Cell>) -> Set<Cell> {
  var reached = Set<Cell>(), unvisited: List<Cell> = [start]
  while unvisited.pop() is some(next) {
    for other in links_from(next) {
      if reached.add(other) { unvisited.push(other) }
    }
  }

  reached
}
