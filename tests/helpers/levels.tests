// A cycle with one member that reads too many guesses to be run after each change in them.
import attributes { Circular, Context, Node }

pub type Level = level | round | errors | allowed

// If it `has_input`, `errors` goes on to wait for `allowed`, which is off the cycle.
pub data Levels { asks_errors_first: Bool = false, has_input: Bool = false }

// `round` climbs to 3, and each child passes it on. `errors` reads them all, and never changes.
pub fn levels_rule(edit at: Context<Int, Level, Int>, attribute: Level, levels: Levels) -> Int {
  match attribute {
    :level => at.previous(:level) else at.get(Node(0), :round)
    :round if levels.asks_errors_first => min(at.own(:errors) + last_level(edit at) + 1, 3)
    :round => min(last_level(edit at) + at.own(:errors) + 1, 3)
    :errors => {
      errors = at.children(:level).count(level => level > 3)
      if levels.has_input { errors * at.own(:allowed) } else { errors }
    }
    :allowed => min(at.item(), 1)
  }
}

fn last_level(edit at: Context<Int, Level, Int>) -> Int { at.last_child(:level) else 0 }

pub fn levels_from_zero(_attribute: Level) -> Circular<Int>? { Circular { start: 0, limit: 20 } }
