// Remembers how each slot turned out. This is all that's kept from one request to the next.
import ./slot { Slot }

pub type Answers<Attribute: Key + Owned, Value: Owned> { values: Map<Slot<Attribute>, Value> }

pub fn Answers.new() -> Answers<Attribute, Value> { Answers { values: Map() } }

pub fn Answers.value(self, slot: Slot<Attribute>) -> read Value? {
  from self

  @values.get(slot)
}

pub fn Answers.record(edit self, take slot: Slot<Attribute>, take value: Value) {
  require not @values.has(slot)

  _ = @values.put(slot, value)
}
