// Constants that are defined by each other, and rules that carry on past those that fail.
import attributes { Context, Node, Outcome, Ranked, Slot, Tree }
import ./trees { with_children }

const root = Node(0)

pub type Check = value | errors | total | shown | total_shown | describes(Int, Text)

type At = Context<Text, Check, Int>

// Each child's item is "a = 1" or "a = b + 1".
pub fn check(edit at: At, attribute: Check) -> Int {
  match attribute {
    :value => constant(edit at)
    :errors => values_below(edit at).count(outcome => outcome is :problem(_))
    :total => values_below(edit at).sum(outcome => value_or(outcome, 0))
    :shown => value_or(at.outcome(at.node, :value), -1)
    :total_shown => at.children(:shown).sum()
    :describes(index, text) => if describe(values_below(edit at)[index]) == text { 1 } else { 0 }
  }
}

fn constant(edit at: At) -> Int {
  parts = at.item().words().list()
  number = parts[parts.size - 1].to_int() else panic("a definition ends with a number")
  [_, _, used, _, _] = parts else return number
  for child in at.tree.children(root) {
    if at.tree.item(child).words().first() == used { return number + at.get(child, :value) }
  }

  number
}

fn values_below(edit at: At) -> List<Outcome<Check, Int>> {
  at.outcomes(at.tree.children(at.node).map(node => Slot { node, attribute: :value }))
}

pub fn value_or<Attribute: Ranked>(outcome: Outcome<Attribute, Int>, fallback: Int) -> Int {
  if outcome is :value(value) { value } else { fallback }
}

fn describe(outcome: Outcome<Check, Int>) -> Text {
  match outcome {
    :value(value) => "{value}"
    :problem(problem) => "{problem}"
  }
}

pub fn five_constants() -> Tree<Text> {
  with_children<Text>("", ["a = b + 1", "b = a + 1", "c = 5", "d = c + 2", "e = a + 1"])
}
