// A record of each time that a rule was run. Only proofs can read it, so it costs nothing.
import ./agenda { Circular }
import ./ranked { Ranked }
import ./slot { Slot }

// One run of a slot's rule. It has a `value` if it was completed, and none if it had to wait.
pub spec data Run<Attribute: Ranked, Value: Owned> { slot: Slot<Attribute>, value: Value? }

pub spec fn is_circular<Attribute: Ranked, Value: Owned>(
  slot: Slot<Attribute>,
  circular: fn(Attribute) -> Circular<Value>?,
) -> Bool {
  circular(slot.attribute) is not none
}

// Whether no ordinary attribute was run again at a node after it was completed there.
pub spec fn completes_once<Attribute: Ranked, Value: Owned>(
  runs: [Run<Attribute, Value>],
  circular: fn(Attribute) -> Circular<Value>?,
) -> Bool {
  every later in 0..runs.size {
    every earlier in 0..later {
      if runs[earlier].slot == runs[later].slot and runs[earlier].value is not none {
        is_circular(runs[earlier].slot, circular)
      }
    }
  }
}
