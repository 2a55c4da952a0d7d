// Remembers how each slot turned out. This is all that's kept from one request to the next.
import ./agenda { Circular }
import ./history { Run, are_needed, completes_once, is_circular }
import ./ranked { Ranked }
import ./slot { Problem, Slot }

pub type Outcome<Attribute: Ranked, Value: Owned> = value(Value) | problem(Problem<Attribute>)

pub type Answers<Attribute: Ranked, Value: Owned> {
  outcomes: Map<Slot<Attribute>, Outcome<Attribute, Value>>,
  pub readonly runs: ProofOnly<List<Run<Attribute, Value>>> = proof_only([]),
}

pub fn Answers.new() -> Answers<Attribute, Value> { Answers { outcomes: Map() } }

pub fn Answers.outcome(self, slot: Slot<Attribute>) -> read Outcome<Attribute, Value>? {
  from self

  @outcomes.get(slot)
}

pub fn Answers.value(self, slot: Slot<Attribute>) -> read Value? {
  from self

  if @outcomes.get(slot) is some(:value(value)) { value } else { none }
}

pub fn Answers.record(
  edit self,
  take slot: Slot<Attribute>,
  take outcome: Outcome<Attribute, Value>,
) {
  proved require @outcome(slot) is none
  claim identical(@outcome(old slot), some(old outcome)) and @keeps(old self)

  _ = @outcomes.put(slot, outcome)
}

// Adds the runs of a request that has ended.
pub fn Answers.remember(edit self, runs: ProofOnly<List<Run<Attribute, Value>>>) {
  @runs = proof_only(@runs + runs)
}

// Whether each ordinary slot was completed at most once, and has the value that it was given then.
pub spec fn Answers.is_built_by(
  self,
  runs: [Run<Attribute, Value>],
  circular: fn(Attribute) -> Circular<Value>?,
) -> Bool {
  completes_once(runs, circular) and every run in runs {
    if run.value is not none and not is_circular(run.slot, circular) {
      identical(@value(run.slot), run.value)
    }
  }
}

// Whether every outcome in `earlier` is still here, unchanged.
pub spec fn Answers.keeps(self, earlier: Answers<Attribute, Value>) -> Bool {
  every slot, outcome in earlier.outcomes { identical(@outcomes.get(slot), some(outcome)) }
}

// Whether each run since `earlier` was for `goal`, or for a slot that one of those had asked for.
pub spec fn Answers.has_run_only_for(
  self,
  goal: Slot<Attribute>,
  earlier: Answers<Attribute, Value>,
) -> Bool {
  earlier.runs.size <= @runs.size
    and identical(@runs[..earlier.runs.size], earlier.runs)
    and are_needed(@runs[earlier.runs.size..], goal)
}
