// Remembers how each slot turned out. This is all that's kept from one request to the next.
part answers_order, answers_rules

import ./agenda { Circular }
import ./history {
  Run, are_needed, completes_once, has_asked, has_given, is_circular, is_exact, stays_exact,
}
import ./ranked { Ranked }
import ./slot { Problem, Slot }

// How a slot turned out: its value, or the problem that a request for it fails with.
pub type Outcome<Attribute: Ranked, Value: Owned> = value(Value) | problem(Problem<Attribute>)

// `runs` are those since the last edit, and `survivors` has the outcomes that it left alone.
pub type Answers<Attribute: Ranked, Value: Owned> {
  outcomes: Map<Slot<Attribute>, Outcome<Attribute, Value>>,
  pub readonly runs: ProofOnly<List<Run<Attribute, Value>>> = proof_only([]),
  survivors: ProofOnly<SpecMap<Slot<Attribute>, Outcome<Attribute, Value>>> = proof_only(SpecMap()),
}

pub fn Answers.new() -> Answers<Attribute, Value> { Answers { outcomes: Map() } }

pub fn Answers.outcome(self, slot: Slot<Attribute>) -> read Outcome<Attribute, Value>? {
  from self

  @outcomes.get(slot)
}

pub fn Answers.value(self, slot: Slot<Attribute>) -> read Value? {
  from self

  if @outcomes.get(slot) is some(:value(value)) { value } else { none }
}

pub fn Answers.problem(self, slot: Slot<Attribute>) -> read Problem<Attribute>? {
  from self

  if @outcomes.get(slot) is some(:problem(problem)) { problem } else { none }
}

// Returns the value of a slot that has an outcome, or fails with its problem.
pub fn Answers.solved<Attribute: Ranked, Value: Copy + Owned>(self, slot: Slot<Attribute>) -> Value
    fails Problem<Attribute> {
  outcome = @outcome(slot) else panic("solve answers its goal")
  match outcome {
    :value(value) => value
    :problem(problem) => fail problem
  }
}

internal fn Answers.record(
  edit self,
  take slot: Slot<Attribute>,
  take outcome: Outcome<Attribute, Value>,
) {
  proved require @outcome(slot) is none
  claim identical(@outcome(old slot), some(old outcome)) and @keeps(old self)
  claim every other, _ in @outcomes { other == old slot or (old @outcomes).has(other) }

  _ = @outcomes.put(slot, outcome)
}

// Removes and returns a slot's outcome, if it has one.
pub fn Answers.forget(edit self, slot: Slot<Attribute>) -> Outcome<Attribute, Value>? {
  @outcomes.swap_remove(slot)
}

// Begins the history again after an edit, from the outcomes that are left.
pub fn Answers.start_over(edit self) {
  @runs = proof_only([])
  @survivors = proof_only(@snapshot())
}

// Adds the runs of a request that has ended.
pub fn Answers.remember(edit self, runs: ProofOnly<List<Run<Attribute, Value>>>) {
  @runs = proof_only(@runs + runs)
}
