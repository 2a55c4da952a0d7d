// Lets a test compare requests, whether they give values or fail.
import attributes { Outcome, Problem, Ranked }

pub fn outcome_of<Attribute: Ranked, Value: Owned>(
  request: fn() -> Value fails Problem<Attribute>,
) -> Outcome<Attribute, Value> {
  :value(request() catch problem { return :problem(problem) })
}
