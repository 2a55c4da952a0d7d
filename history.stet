// A record of each time that a rule was run. Only proofs can read it, so it costs nothing. A run
// that an Editor recalls counts as one too.
import ./agenda { Circular }
import ./answers { Outcome }
import ./ranked { Ranked }
import ./slot { Problem, Slot, comes_first }

// One run of a slot's rule. It has a `value` if it was completed, and none if it had to wait.
// `asked` has the slots that it asked for, apart from those whose values were already final.
// `known` has the outcomes that there were when it ran.
pub spec data Run<Attribute: Ranked, Value: Owned> {
  slot: Slot<Attribute>,
  known: SpecMap<Slot<Attribute>, Outcome<Attribute, Value>>,
  asked: List<Slot<Attribute>>,
  value: Value?,
}

pub spec fn has_given<Attribute: Ranked, Value: Owned>(
  runs: [Run<Attribute, Value>],
  slot: Slot<Attribute>,
  value: Value,
) -> Bool {
  any run in runs { run.slot == slot and identical(run.value, some(value)) }
}

pub spec fn has_asked<Attribute: Ranked, Value: Owned>(
  runs: [Run<Attribute, Value>],
  asker: Slot<Attribute>,
  wanted: Slot<Attribute>,
) -> Bool {
  any run in runs { run.slot == asker and run.asked.has(wanted) }
}

// Whether `slot` is the goal, or one of the runs asked for it.
pub spec fn is_needed<Attribute: Ranked, Value: Owned>(
  slot: Slot<Attribute>,
  runs: [Run<Attribute, Value>],
  goal: Slot<Attribute>,
) -> Bool {
  slot == goal or any run in runs { run.asked.has(slot) }
}

// Whether each run was for the goal, or for a slot that an earlier one of them had asked for.
pub spec fn are_needed<Attribute: Ranked, Value: Owned>(
  runs: [Run<Attribute, Value>],
  goal: Slot<Attribute>,
) -> Bool {
  every index, run in runs { is_needed(run.slot, runs[..index], goal) }
}

pub spec fn is_circular<Attribute: Ranked, Value: Owned>(
  slot: Slot<Attribute>,
  circular: fn(Attribute) -> Circular<Value>?,
) -> Bool {
  circular(slot.attribute) is not none
}

// Whether no ordinary attribute was run again at a node after it was completed there.
pub spec fn completes_once<Attribute: Ranked, Value: Owned>(
  runs: [Run<Attribute, Value>],
  circular: fn(Attribute) -> Circular<Value>?,
) -> Bool {
  every later in 0..runs.size {
    every earlier in 0..later {
      if runs[earlier].slot == runs[later].slot and runs[earlier].value is not none {
        is_circular(runs[earlier].slot, circular)
      }
    }
  }
}

// Whether each slot asked for the next, the last one asked for the first, and none is listed twice.
pub spec fn is_cycle<Attribute: Ranked, Value: Owned>(
  chain: [Slot<Attribute>],
  runs: [Run<Attribute, Value>],
) -> Bool {
  chain.size > 0
    and every index in 1..chain.size { has_asked(runs, chain[index - 1], chain[index]) }
    and has_asked(runs, chain[chain.size - 1], chain[0])
    and every j in 0..chain.size {
      every i in 0..j { chain[i] != chain[j] }
    }
}

// Whether a problem's chain is a real cycle. An undeclared one also has to have an ordinary
// attribute on it, and to begin with its first slot.
pub spec fn is_exact<Attribute: Ranked, Value: Owned>(
  problem: Problem<Attribute>,
  runs: [Run<Attribute, Value>],
  circular: fn(Attribute) -> Circular<Value>?,
) -> Bool {
  opaque

  match problem {
    :cycle(chain) => is_cycle(chain.value, runs)
      and comes_first(chain.value[0], chain.value)
      and any slot in chain.value { not is_circular(slot, circular) }
    :unsettled(chain, _) => is_cycle(chain.value, runs)
  }
}

// A chain stays exact whatever is run afterward.
pub proof fn stays_exact<Attribute: Ranked, Value: Owned>(
  problem: Problem<Attribute>,
  runs: [Run<Attribute, Value>],
  after: [Run<Attribute, Value>],
  circular: fn(Attribute) -> Circular<Value>?,
) {
  require is_exact(problem, runs, circular)
  claim is_exact(problem, runs + after, circular)

  unfold is_exact(problem, runs, circular)
  unfold is_exact(problem, runs + after, circular)
}

// A cycle is still one if it's started at another of its slots.
pub proof fn turn_keeps_cycle<Attribute: Ranked, Value: Owned>(
  problem: Problem<Attribute>,
  slots: [Slot<Attribute>],
  ordinary: Slot<Attribute>,
  runs: [Run<Attribute, Value>],
  circular: fn(Attribute) -> Circular<Value>?,
) {
  require is_cycle(slots, runs) and slots.has(ordinary) and not is_circular(ordinary, circular)
  require problem is :cycle(chain)
    and any turn in 0..slots.size { chain.value == slots[turn..] + slots[..turn] }
    and comes_first(chain.value[0], chain.value)
  claim is_exact(problem, runs, circular)
}
