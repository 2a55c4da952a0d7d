// What a rule sees of the tree and of the other attributes.
import ./agenda { Agenda, Position }
import ./answers { Answers, Outcome }
import ./history { Run }
import ./ranked { Ranked }
import ./slot { Need, Slot }
import ./tree { Node, Tree }
import ./tree_view { Fact, TreeView }

// Ends a rule that asked for something that isn't known yet. The rule is run again from its start
// once that's known. Catching this gains nothing, since the rule's result is then thrown away.
pub data Waiting {}

// It's unique so that a rule can't ask through a copy, and learn what has been computed so far.
// The `missing` slots are all from one call, and `need` is what that asked of them.
pub unique type Context<Item, Attribute: Ranked, Value: Copy + Owned + Equal> {
  pub tree: TreeView<Item>,
  pub readonly node: Node,
  answers: read Answers<Attribute, Value>,
  agenda: read Agenda<Attribute, Value>,
  missing: List<Slot<Attribute>> = [],
  need: Need = :value,
  guesses_read: List<Position> = [],
  steps: List<Step<Attribute>> = [],
}

// A rule's read of the tree, or its request for a batch of slots. A run that has to wait has no
// steps after the batch that it waits for.
pub type Step<Attribute: Ranked> = fact(Fact) | batch(List<Slot<Attribute>>, Need)

// What came of running a rule once. The positions are those of the guesses that it read.
pub type Attempt<Attribute: Ranked, Value: Owned> =
  | gave(Value, List<Position>)
  | asked(List<Slot<Attribute>>, Need, List<Position>)

// Describes an attempt at the agenda's current slot, for the history.
pub spec fn Attempt.as_run<Attribute: Ranked, Value: Copy + Owned + Equal>(
  self,
  slot: Slot<Attribute>,
  answers: Answers<Attribute, Value>,
  agenda: Agenda<Attribute, Value>,
) -> Run<Attribute, Value> {
  known = answers.snapshot()
  match self {
    :gave(value, members) => Run { slot, known, asked: slots_at(agenda, members), value }
    :asked(missing, _, members) => Run {
      slot,
      known,
      asked: missing + slots_at(agenda, members),
      value: none,
    }
  }
}

spec fn slots_at<Attribute: Ranked, Value: Copy + Owned + Equal>(
  agenda: Agenda<Attribute, Value>,
  members: [Position],
) -> [Slot<Attribute>] {
  members.filter_map(member => agenda.slot_at(member))
}

// Runs the rule once for the agenda's current slot. It also returns its steps, if it `is_noting`.
internal fn attempt<Item, Attribute: Ranked, Value: Copy + Owned + Equal>(
  tree: Tree<Item>,
  answers: Answers<Attribute, Value>,
  agenda: Agenda<Attribute, Value>,
  rule: fn(edit Context<Item, Attribute, Value>, Attribute) -> Value fails Waiting,
  is_noting: Bool,
) -> (Attempt<Attribute, Value>, List<Step<Attribute>>) {
  // A rule is never run for a slot that already has a value or a problem, since no slot on the
  // agenda does.
  proved require agenda.is_apart_from(answers)

  slot = agenda.current()
  view = TreeView.new(tree, is_noting)
  var context = Context<Item, Attribute, Value> { tree: view, node: slot.node, answers, agenda }
  value = some(rule(edit context, slot.attribute)) catch _ { none }
  if not context.missing.is_empty() {
    return (:asked(context.missing, context.need, context.guesses_read), context.steps)
  }

  given = value else panic("a rule may fail with Waiting only by asking")
  context.note_facts()
  (:gave(given, context.guesses_read), context.steps)
}

// Returns the item at this node.
pub fn Context.item(edit self) -> read Item { @tree.item(@node) }

// Asks for another attribute of this node.
pub fn Context.own(edit self, attribute: Attribute) -> read Value fails Waiting {
  @get(@node, attribute)
}

// Asks for an attribute of the parent. Returns none at a root.
pub fn Context.parent(edit self, attribute: Attribute) -> read Value? fails Waiting {
  @get(try @tree.parent(@node), attribute)
}

// Asks for an attribute of the sibling before this node. Returns none if there isn't one.
pub fn Context.previous(edit self, attribute: Attribute) -> read Value? fails Waiting {
  @get(try @tree.previous(@node), attribute)
}

// Asks for an attribute of the sibling after this node. Returns none if there isn't one.
pub fn Context.next(edit self, attribute: Attribute) -> read Value? fails Waiting {
  @get(try @tree.next(@node), attribute)
}

// Asks for an attribute of one child, counting from 0. To ask all of them, use `children`.
pub fn Context.child(edit self, position: Int, attribute: Attribute) -> read Value fails Waiting {
  @get(@tree.child(@node, position), attribute)
}

// Asks for an attribute of the last child. Returns none at a leaf.
pub fn Context.last_child(edit self, attribute: Attribute) -> read Value? fails Waiting {
  @get(try @tree.last_child(@node), attribute)
}

// Asks for an attribute of every child at once, and returns the values in the children's order.
pub fn Context.children(edit self, attribute: Attribute) -> List<Value> fails Waiting {
  @get_all(@tree.children(@node).map(node => Slot { node, attribute }))
}

// Asks for an attribute of any node in the tree.
pub fn Context.get(edit self, node: Node, attribute: Attribute) -> read Value fails Waiting {
  claim @has_added_only([Slot { node, attribute }], old self)
  claim if succeeds { @may_give(Slot { node, attribute }, result) } else { not @missing.is_empty() }
  claim if not (old @missing).is_empty() { fails and identical(self, old self) }

  @begin_asking([Slot { node, attribute }], :value)
  value = @look_up(Slot { node, attribute }) else fail Waiting {}
  value
}

// Asks for several attributes at once. The rule is run again once for all of them, where a loop
// over `get` would have it run again for each one.
pub fn Context.get_all(edit self, slots: [Slot<Attribute>]) -> List<Value> fails Waiting {
  claim @has_added_only(slots, old self)
  claim if succeeds {
    result.size == slots.size and every index, slot in slots { @may_give(slot, result[index]) }
  } else {
    not @missing.is_empty()
  }

  claim if not (old @missing).is_empty() { fails and identical(self, old self) }

  @ask_all<Value>(slots, :value, (edit context, slot) => context.look_up(slot))
}

// Asks how an attribute of any node turned out. If it has failed, this returns its problem, and the
// rule carries on. But a rule whose own slot is on the cycle that fails is never handed anything,
// and fails with it.
pub fn Context.outcome(edit self, node: Node, attribute: Attribute) -> Outcome<Attribute, Value>
    fails Waiting {
  claim @has_added_only([Slot { node, attribute }], old self)
  claim if succeeds { @may_hand(Slot { node, attribute }, result) } else { not @missing.is_empty() }
  claim if not (old @missing).is_empty() { fails and identical(self, old self) }

  // It never waits for a slot that has failed.
  claim if (old @missing).is_empty() and @answers.has_problem(Slot { node, attribute }) { succeeds }

  @begin_asking([Slot { node, attribute }], :outcome)
  @look_up_outcome(Slot { node, attribute }) else fail Waiting {}
}

// Asks for several outcomes at once, as `get_all` does for values. They come in the same order, and
// one failure doesn't keep the later slots from being computed.
pub fn Context.outcomes(edit self, slots: [Slot<Attribute>]) -> List<Outcome<Attribute, Value>>
    fails Waiting {
  claim @has_added_only(slots, old self)
  claim if succeeds {
    result.size == slots.size and every index, slot in slots { @may_hand(slot, result[index]) }
  } else {
    not @missing.is_empty()
  }

  claim if not (old @missing).is_empty() { fails and identical(self, old self) }
  claim if (old @missing).is_empty()
      and every slot in slots { @answers.outcome(slot) is not none } {
    succeeds
  }

  @ask_all(slots, :outcome, (edit context, slot) => context.look_up_outcome(slot))
}

// Returns what `look_up` finds for each slot, or else waits for all that it didn't find.
fn Context.ask_all<Item, Attribute: Ranked, Value: Copy + Owned + Equal, Found: Owned>(
  edit self,
  slots: [Slot<Attribute>],
  need: Need,
  look_up: fn(edit Context<Item, Attribute, Value>, Slot<Attribute>) -> Found?,
) -> List<Found> fails Waiting {
  @begin_asking(slots, need)
  var all = List<Found>()
  for slot in slots {
    if look_up(edit self, slot) is some(found) { all.push(found) }
  }

  @stop_if_waiting()
  all
}

// Every request for slots starts here. It's inline so that a lone slot isn't copied twice.
inline fn Context.begin_asking(edit self, slots: [Slot<Attribute>], need: Need) fails Waiting {
  @stop_if_waiting()
  @need = need
  if @tree.is_noting {
    @note_facts()
    @steps.push(:batch(slots, need))
  }
}

// If a rule catches Waiting and asks for more, it's asking on a guess, so that isn't computed.
fn Context.stop_if_waiting(self) fails Waiting {
  if not @missing.is_empty() { fail Waiting {} }
}

fn Context.note_facts(edit self) {
  for fact in @tree.take_facts() { @steps.push(:fact(fact)) }
}

fn Context.look_up(edit self, take slot: Slot<Attribute>) -> read Value? {
  if not @tree.has(slot.node) { panic("a rule may only ask about a node in the tree") }
  if @answers.value(slot) is some(value) { return value }
  if @agenda.guess(slot) is some((position, value)) {
    @guesses_read.push(position)
    return value
  }

  @missing.push(slot)
  none
}

fn Context.look_up_outcome(edit self, take slot: Slot<Attribute>) -> Outcome<Attribute, Value>? {
  if @answers.outcome(slot) is some(outcome) { return outcome }
  :value(try @look_up(slot))
}

// Whether the only requests that have been noted since `earlier` are for `slots`.
spec fn Context.has_added_only(
  self,
  slots: [Slot<Attribute>],
  earlier: Context<Item, Attribute, Value>,
) -> Bool {
  every slot in @missing { earlier.missing.has(slot) or slots.has(slot) }
    and every member in @guesses_read {
      earlier.guesses_read.has(member)
        or (@agenda.slot_at(member) is some(slot) and slots.has(slot))
    }
}

// Whether `value` is the slot's final value. Only a rule that's on a cycle may be given another.
spec fn Context.may_give(self, slot: Slot<Attribute>, value: Value) -> Bool {
  identical(@answers.value(slot), some(value))
    or (@answers.value(slot) is none and @agenda.is_iterating())
}

// Whether `outcome` is a value that it may give for the slot, or else that slot's own problem.
spec fn Context.may_hand(self, slot: Slot<Attribute>, outcome: Outcome<Attribute, Value>) -> Bool {
  match outcome {
    :value(value) => @may_give(slot, value) and not @answers.has_problem(slot)
    :problem(_) => identical(@answers.outcome(slot), some(outcome))
  }
}
