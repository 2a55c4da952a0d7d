// A record of each time that a rule was run. Only proofs can read it, so it costs nothing.
import ./agenda { Circular }
import ./ranked { Ranked }
import ./slot { Slot }

// One run of a slot's rule. It has a `value` if it was completed, and none if it had to wait.
// `asked` has the slots that it asked for, apart from those whose values were already final.
pub spec data Run<Attribute: Ranked, Value: Owned> {
  slot: Slot<Attribute>,
  asked: List<Slot<Attribute>>,
  value: Value?,
}

pub spec fn has_asked<Attribute: Ranked, Value: Owned>(
  runs: [Run<Attribute, Value>],
  asker: Slot<Attribute>,
  wanted: Slot<Attribute>,
) -> Bool {
  any run in runs { run.slot == asker and run.asked.has(wanted) }
}

// Whether `slot` is the goal, or one of the runs asked for it.
pub spec fn is_needed<Attribute: Ranked, Value: Owned>(
  slot: Slot<Attribute>,
  runs: [Run<Attribute, Value>],
  goal: Slot<Attribute>,
) -> Bool {
  slot == goal or any run in runs { run.asked.has(slot) }
}

// Whether each run was for the goal, or for a slot that an earlier one of them had asked for.
pub spec fn are_needed<Attribute: Ranked, Value: Owned>(
  runs: [Run<Attribute, Value>],
  goal: Slot<Attribute>,
) -> Bool {
  every index, run in runs { is_needed(run.slot, runs[..index], goal) }
}

pub spec fn is_circular<Attribute: Ranked, Value: Owned>(
  slot: Slot<Attribute>,
  circular: fn(Attribute) -> Circular<Value>?,
) -> Bool {
  circular(slot.attribute) is not none
}

// Whether no ordinary attribute was run again at a node after it was completed there.
pub spec fn completes_once<Attribute: Ranked, Value: Owned>(
  runs: [Run<Attribute, Value>],
  circular: fn(Attribute) -> Circular<Value>?,
) -> Bool {
  every later in 0..runs.size {
    every earlier in 0..later {
      if runs[earlier].slot == runs[later].slot and runs[earlier].value is not none {
        is_circular(runs[earlier].slot, circular)
      }
    }
  }
}
