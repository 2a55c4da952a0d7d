// Works out one request. It never recurses, so a chain of slots can be of any length.
import ./agenda { Agenda, Circular }
import ./answers { Answers }
import ./context { Context, Waiting, attempt }
import ./ranked { Ranked }
import ./slot { Problem, Slot }
import ./tree { Tree }

// Records an outcome for `goal`, and for each slot that it needs.
pub fn solve<Item, Attribute: Ranked, Value: Copy + Owned + Equal>(
  edit answers: Answers<Attribute, Value>,
  tree: Tree<Item>,
  goal: Slot<Attribute>,
  rule: fn(edit Context<Item, Attribute, Value>, Attribute) -> Value fails Waiting,
  circular: fn(Attribute) -> Circular<Value>?,
) {
  claim answers.outcome(goal) is not none and answers.keeps(old answers)
  claim if (old answers).outcome(goal) is not none { identical(answers, old answers) }
  claim answers.has_run_only_for(goal, old answers)
  claim if (old answers).is_built_by((old answers).runs, circular) {
    answers.is_built_by(answers.runs, circular)
  }

  if answers.outcome(goal) is not none { return }
  var agenda = Agenda<Attribute, Value>.new(goal)
  while not agenda.is_empty() {
    invariant agenda.is_well_formed()
      and agenda.guesses_only(circular)
      and agenda.works_toward(goal)
    invariant identical(answers.runs, (old answers).runs)
    invariant if (old answers).is_built_by(answers.runs, circular) {
      answers.is_built_by(answers.runs + agenda.runs, circular)
    }

    invariant agenda.has(goal) or answers.outcome(goal) is not none
    invariant agenda.is_apart_from(answers) and answers.keeps(old answers)

    advance(edit agenda, edit answers, tree, rule, circular) catch problem {
      agenda.abandon(problem, edit answers)
      break
    }
  }

  answers.remember(agenda.runs)
}

// Sees to one slot that the current slot wants, or else runs its rule.
fn advance<Item, Attribute: Ranked, Value: Copy + Owned + Equal>(
  edit agenda: Agenda<Attribute, Value>,
  edit answers: Answers<Attribute, Value>,
  tree: Tree<Item>,
  rule: fn(edit Context<Item, Attribute, Value>, Attribute) -> Value fails Waiting,
  circular: fn(Attribute) -> Circular<Value>?,
) fails Problem<Attribute> {
  proved require agenda.is_apart_from(answers) and agenda.is_well_formed()
  proved require agenda.guesses_only(circular)
  claim if succeeds { agenda.is_well_formed() and agenda.guesses_only(circular) }
  claim if (old answers).is_built_by(answers.runs + (old agenda).runs, circular) {
    answers.is_built_by(answers.runs + agenda.runs, circular)
  }

  claim agenda.is_apart_from(answers) and answers.keeps(old answers)
  claim every goal: Slot<Attribute> {
    if (old agenda).works_toward(goal) { agenda.works_toward(goal) }
  }

  claim agenda.accounts_for(old agenda, answers)

  if agenda.next_wanted() is some(wanted) {
    match answers.outcome(wanted) {
      none => agenda.pursue(wanted, circular)
      some(:value(_)) => {}
      some(:problem(problem)) => fail problem
    }

    return
  }

  attempted = attempt(tree, answers, agenda, rule)
  agenda.note(proof_only(attempted.as_run(agenda.current(), agenda)))
  match take attempted {
    :asked(missing, guesses_read) => agenda.want(missing, guesses_read)
    :gave(value, guesses_read) => agenda.complete(value, guesses_read, edit answers)
  }
}
