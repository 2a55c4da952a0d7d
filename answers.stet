// Remembers how each slot turned out. This is all that's kept from one request to the next.
import ./ranked { Ranked }
import ./slot { Problem, Slot }

pub type Outcome<Attribute: Ranked, Value: Owned> = value(Value) | problem(Problem<Attribute>)

pub type Answers<Attribute: Ranked, Value: Owned> {
  outcomes: Map<Slot<Attribute>, Outcome<Attribute, Value>>,
}

pub fn Answers.new() -> Answers<Attribute, Value> { Answers { outcomes: Map() } }

pub fn Answers.outcome(self, slot: Slot<Attribute>) -> read Outcome<Attribute, Value>? {
  from self

  @outcomes.get(slot)
}

pub fn Answers.value(self, slot: Slot<Attribute>) -> read Value? {
  from self

  if @outcomes.get(slot) is some(:value(value)) { value } else { none }
}

pub fn Answers.record(
  edit self,
  take slot: Slot<Attribute>,
  take outcome: Outcome<Attribute, Value>,
) {
  proved require @outcome(slot) is none
  claim identical(@outcome(old slot), some(old outcome)) and @keeps(old self)

  _ = @outcomes.put(slot, outcome)
}

// Whether every outcome in `earlier` is still here, unchanged.
pub spec fn Answers.keeps(self, earlier: Answers<Attribute, Value>) -> Bool {
  every slot, outcome in earlier.outcomes { identical(@outcomes.get(slot), some(outcome)) }
}
