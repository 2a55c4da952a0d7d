// Why the order of requests can't change an ordinary attribute's value. None of this runs.
part of answers

// Whether two histories could be of one rule on one tree. A proof can't see into a user's rule, so
// this is taken as given: a rule has no effects, and learns of other slots only from its Context.
//
// Take a completed run of an ordinary slot, and another run of it that knew nothing different. The
// other one takes the same steps. So it gives the same value, or waits for what the first one knew.
// That leaves out the slots in `excused`, which has any whose rule was handed a problem.
spec fn are_of_one_rule<Attribute: Ranked, Value: Owned>(
  first: [Run<Attribute, Value>],
  second: [Run<Attribute, Value>],
  excused: [Slot<Attribute>],
  circular: fn(Attribute) -> Circular<Value>?,
) -> Bool {
  every completed in first {
    every other in second {
      if completed.slot == other.slot
          and completed.value is not none
          and not is_circular(completed.slot, circular)
          and not excused.has(completed.slot)
          and knew_alike(completed, other) {
        (other.value is none or identical(other.value, completed.value))
          and every wanted in other.asked { completed.known.get(wanted) is some(:value(_)) }
      }
    }
  }
}

// Whether no slot had one value for `first`, and another value or a problem for `second`.
spec fn knew_alike<Attribute: Ranked, Value: Owned>(
  first: Run<Attribute, Value>,
  second: Run<Attribute, Value>,
) -> Bool {
  every slot, outcome in first.known {
    if outcome is :value(_) and second.known.get(slot) is some(other) { identical(outcome, other) }
  }
}

// Whether `other` has the value that these answers have for `slot`, if it has any outcome for it.
spec fn Answers.agree_with(self, other: Answers<Attribute, Value>, slot: Slot<Attribute>) -> Bool {
  if @value(slot) is not none and other.outcome(slot) is not none {
    identical(other.value(slot), @value(slot))
  }
}

// Take the answers of two evaluators, whatever each was asked and in whatever order. If one has a
// value for a slot, the other can't have a different value or a problem, unless that's also so for
// some circular attribute, or for some slot whose rule was handed a problem.
pub proof fn ordinary_values_agree<Attribute: Ranked, Value: Owned>(
  first: Answers<Attribute, Value>,
  second: Answers<Attribute, Value>,
  excused: [Slot<Attribute>],
  circular: fn(Attribute) -> Circular<Value>?,
) {
  require are_comparable(first, second, excused, circular)
  claim every slot: Slot<Attribute> { first.agree_with(second, slot) }

  runs_agree(first, second, first.runs.size, excused, circular)
}

// Every Evaluator claims that its answers are all new, and follow from its runs.
spec fn are_comparable<Attribute: Ranked, Value: Owned>(
  first: Answers<Attribute, Value>,
  second: Answers<Attribute, Value>,
  excused: [Slot<Attribute>],
  circular: fn(Attribute) -> Circular<Value>?,
) -> Bool {
  first.are_all_new()
    and second.are_all_new()
    and first.follow_from(first.runs, circular)
    and second.follow_from(second.runs, circular)
    and are_of_one_rule(first.runs, second.runs, excused, circular)
    and every slot: Slot<Attribute> {
      if is_circular(slot, circular) or excused.has(slot) { first.agree_with(second, slot) }
    }
}

// This goes through the first history in order. A run only knew values from the runs before it,
// which agree, so the second history's runs of its slot knew nothing different.
proof fn runs_agree<Attribute: Ranked, Value: Owned>(
  first: Answers<Attribute, Value>,
  second: Answers<Attribute, Value>,
  count: Int,
  excused: [Slot<Attribute>],
  circular: fn(Attribute) -> Circular<Value>?,
) {
  require are_comparable(first, second, excused, circular) and 0 <= count <= first.runs.size
  decreases count
  claim every index in 0..count {
    if first.runs[index].value is not none { first.agree_with(second, first.runs[index].slot) }
  }

  if count == 0 { return }
  runs_agree(first, second, count - 1, excused, circular)
  run = first.runs[count - 1]
  if run.value is none or is_circular(run.slot, circular) or excused.has(run.slot) { return }
  prove every slot, outcome in run.known {
    if outcome is :value(_) { first.agree_with(second, slot) }
  }

  prove every other in second.runs { knew_alike(run, other) }
  prove every other in second.runs {
    if other.slot == run.slot {
      every wanted in other.asked { not second.has_problem(wanted) }
    }
  }
}
