// Names what's computed, and says why it sometimes can't be.
import ./ranked { Ranked }
import ./tree { Node }

// One attribute of one node.
pub data Slot<Attribute: Ranked> { node: Node, attribute: Attribute }

// Each slot asked for the next, and the last one asked for the first. None is listed twice. It's
// Frozen because every slot that depends on a cycle shares its chain.
pub type Chain<Attribute: Ranked> = Frozen<List<Slot<Attribute>>>

// Why a slot has no value. It's the same whatever was requested before.
pub type Problem<Attribute: Ranked> =
  // A cycle with an attribute on it that isn't declared circular. The chain starts at its lowest
  // node, and there at the attribute that's declared first.
  | cycle(Chain<Attribute>)
  // The chain's first slot changed as often as its limit allows, and then changed again. The chain
  // is a shortest cycle through that slot, and the number is the limit.
  | unsettled(Chain<Attribute>, Size)

// Returns the first slot of its chain, which has failed with this very problem.
internal fn Problem.first_slot<Attribute: Ranked>(self) -> read Slot<Attribute> {
  match self {
    :cycle(chain) | :unsettled(chain, _) => chain.value[0]
  }
}

internal fn Problem.chain_size<Attribute: Ranked>(self) -> Size {
  match self {
    :cycle(chain) | :unsettled(chain, _) => chain.value.size
  }
}

// What a rule asks of a slot. If that slot fails, a rule that needs its value fails too, and one
// that needs its outcome is handed the problem.
pub type Need = value | outcome

Slot<Attribute: Ranked + Shown> is Shown {
  fn text(self) -> Text { "{@attribute} at node {@node}" }
}

Problem<Attribute: Ranked + Shown> is Shown {
  fn text(self) -> Text {
    match self {
      :cycle(chain) => "undeclared cycle: {chain_text(chain.value)}"
      :unsettled(chain, limit) =>
        "not settled after {limit.with_noun("change", "changes")}: {chain_text(chain.value)}"
    }
  }
}

fn chain_text<Attribute: Ranked + Shown>(chain: [Slot<Attribute>]) -> Text {
  (chain + chain.first_items(1)).map(slot => "{slot}").join(" -> ")
}

// Returns the position of the slot that comes first in a fixed order of all slots.
pub fn find_first<Attribute: Ranked>(slots: [Slot<Attribute>]) -> Int {
  require not slots.is_empty()
  claim 0 <= result < slots.size and comes_first(slots[result], slots)

  var first = 0
  for position in 1..slots.size {
    if Ranked.precedes(slots[position], slots[first]) { first = position }
  }

  first
}

// Reports a cycle, wherever it was entered.
pub fn undeclared_cycle<Attribute: Ranked>(slots: [Slot<Attribute>]) -> Problem<Attribute> {
  claim result is :cycle(chain)
    and any turn in 0..slots.size { chain.value == slots[turn..] + slots[..turn] }
    and comes_first(chain.value[0], chain.value)

  first = find_first(slots)
  :cycle(Frozen.of(slots[first..] + slots[..first]))
}

// Whether none of `slots` is at a lower node than `first`, or has an earlier attribute at its node.
pub spec fn comes_first<Attribute: Ranked>(
  first: Slot<Attribute>,
  slots: [Slot<Attribute>],
) -> Bool {
  every slot in slots { Int(first.node) <= Int(slot.node) }
    and if are_ranked_consistently(slots) {
      every slot in slots { not outranks(slot, first) }
    }
}

spec fn outranks<Attribute: Ranked>(a: Slot<Attribute>, b: Slot<Attribute>) -> Bool {
  a.node == b.node and a.attribute != b.attribute and Ranked.precedes(a.attribute, b.attribute)
}

// Whether `precedes` is an order on these slots' attributes. A user may write their own.
spec fn are_ranked_consistently<Attribute: Ranked>(slots: [Slot<Attribute>]) -> Bool {
  every a in slots {
    every b in slots {
      every c in slots {
        if outranks(a, b) and outranks(b, c) { outranks(a, c) }
      }
    }
  }
}
