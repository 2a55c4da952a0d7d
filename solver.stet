// Works out one request. It keeps its own stack, so a chain of slots can be of any length.
import ./answers { Answers }
import ./context { Context, Waiting, attempt }
import ./slot { Problem, Slot }
import ./tree { Tree }

// Records an answer for `goal`, and for each slot that it needs.
pub fn solve<Item, Attribute: Key + Copy + Owned, Value: Copy + Owned>(
  edit answers: Answers<Attribute, Value>,
  tree: Tree<Item>,
  goal: Slot<Attribute>,
  rule: fn(edit Context<Item, Attribute, Value>, Attribute) -> Value fails Waiting,
) fails Problem<Attribute> {
  if answers.value(goal) is not none { return }

  // Each slot is waiting for the next, and holds what it still wants, with the first at the end.
  var stack = Map<Slot<Attribute>, List<Slot<Attribute>>>()
  stack[goal] = []
  while not stack.is_empty() {
    top = stack.size - 1
    if stack.value_at(top).pop() is some(wanted) {
      if stack.position(wanted) is some(start) {
        fail Problem<Attribute>.cycle(Frozen.of(copy stack.keys()[start..]))
      }

      if answers.value(wanted) is none { stack[wanted] = [] }
      continue
    }

    slot = copy stack.key_at(top)
    match take attempt(tree, answers, slot, rule) {
      :asked(missing) => stack.value_at(top) = missing.reversed()
      :gave(value) => {
        stack.swap_remove(slot)
        answers.record(slot, value)
      }
    }
  }
}
