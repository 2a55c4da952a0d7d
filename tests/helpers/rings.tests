// A cycle through three siblings, each of which learns the highest of their items.
import attributes { Circular, Context, Node }

pub type Ring = reach

pub fn reach(edit at: Context<Int, Ring, Int>, _attribute: Ring) -> Int {
  max(at.item(), at.previous(:reach) else at.get(Node(3), :reach))
}

pub fn from_zero(_attribute: Ring) -> Circular<Int>? { Circular { start: 0, limit: 3 } }
