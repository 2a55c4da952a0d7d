// How a request gets the runs of a rule. This is all that differs between an Evaluator's request
// and an Editor's.
import ./agenda { Agenda, Failure }
import ./answers { Answers }
import ./context { Attempt, Context, Waiting, attempt }
import ./journal { Journal }
import ./ranked { Ranked }
import ./tree { Tree }

internal trait Runner<Attribute: Ranked, Value: Copy + Owned + Equal> {
  // Returns what the rule does for the agenda's current slot.
  run<Item>(
    edit self,
    tree: Tree<Item>,
    answers: Answers<Attribute, Value>,
    agenda: Agenda<Attribute, Value>,
    rule: fn(edit Context<Item, Attribute, Value>, Attribute) -> Value fails Waiting,
  ) -> Attempt<Attribute, Value>
    proved require agenda.is_apart_from(answers)

  // This is called before each step of a request, and after the last.
  observe(edit self, answers: Answers<Attribute, Value>, agenda: Agenda<Attribute, Value>)

  // Returns the same failure, though perhaps with another copy of its chain.
  share_chain(self, failure: Failure<Attribute>) -> Failure<Attribute>
    claim identical(result, failure)
}

// An Evaluator runs the rule every time, and notes nothing.
internal data PlainRunner {}

pub PlainRunner is Runner {
  fn run<Item>(
    edit self,
    tree: Tree<Item>,
    answers: Answers<Attribute, Value>,
    agenda: Agenda<Attribute, Value>,
    rule: fn(edit Context<Item, Attribute, Value>, Attribute) -> Value fails Waiting,
  ) -> Attempt<Attribute, Value> {
    attempt(tree, answers, agenda, rule, is_noting: false).0
  }

  fn observe(edit self, _answers: Answers<Attribute, Value>, _agenda: Agenda<Attribute, Value>) {}

  fn share_chain(self, failure: Failure<Attribute>) -> Failure<Attribute> { failure }
}

// An Editor only runs the rule if its journal can't tell what that would do, and then records it.
pub Journal<Attribute: Ranked, Value: Copy + Owned + Equal> is Runner<Attribute, Value> {
  fn run<Item>(
    edit self,
    tree: Tree<Item>,
    answers: Answers<Attribute, Value>,
    agenda: Agenda<Attribute, Value>,
    rule: fn(edit Context<Item, Attribute, Value>, Attribute) -> Value fails Waiting,
  ) -> Attempt<Attribute, Value> {
    if @recall(answers, agenda) is some(recalled) { return recalled }
    (attempted, steps) = attempt(tree, answers, agenda, rule, is_noting: true)
    @record(steps, attempted, answers, agenda)
    attempted
  }

  fn observe(edit self, answers: Answers<Attribute, Value>, agenda: Agenda<Attribute, Value>) {
    @follow(answers, agenda)
  }

  fn share_chain(self, failure: Failure<Attribute>) -> Failure<Attribute> { @reuse_chain(failure) }
}
