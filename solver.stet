// Works out one request. It never recurses, so a chain of slots can be of any length.
//
// `solve` takes one step after another until the agenda is empty. A step either puts a slot that's
// wanted on the agenda, or runs the current slot's rule, which gives a value or asks for more
// (`advance`). If a step meets a problem, the slots that can't carry on fail with it (`give_up`).
import ./agenda { Agenda, Circular, Failure, all_are_stuck }
import ./answers { Answers, follow_after_failure, follow_after_run }
import ./context { Context, Waiting }
import ./history { has_asked, is_circular }
import ./ranked { Ranked }
import ./runner { PlainRunner, Runner }
import ./slot { Slot }
import ./tree { Tree }

// Records an outcome for `goal`, and for each slot that it needs.
//
// No function with a `proved require` may be `pub`, or every user's release would have to prove the
// package's claims again for its own types (test/release.sh).
internal fn solve<Item, Attribute: Ranked, Value: Copy + Owned + Equal>(
  edit answers: Answers<Attribute, Value>,
  edit runner: any Runner<Attribute, Value>,
  tree: Tree<Item>,
  goal: Slot<Attribute>,
  rule: fn(edit Context<Item, Attribute, Value>, Attribute) -> Value fails Waiting,
  circular: fn(Attribute) -> Circular<Value>?,
) {
  proved require answers.follow_from(answers.runs, circular)
  claim answers.follow_from(answers.runs, circular) and answers.has_run_only_for(goal, old answers)
  claim answers.outcome(goal) is not none and answers.keeps(old answers)
  claim if (old answers).outcome(goal) is not none { identical(answers, old answers) }

  if answers.outcome(goal) is not none { return }
  var agenda = Agenda<Attribute, Value>.new(goal)
  while not agenda.is_empty() {
    invariant are_in_step(agenda, answers, circular) and agenda.works_toward(goal)

    // This is why the goal has an outcome once the agenda is empty.
    invariant agenda.has(goal) or answers.outcome(goal) is not none

    runner.observe(answers, agenda)
    advance(edit agenda, edit answers, edit runner, tree, rule, circular) catch failure {
      give_up(edit agenda, edit answers, runner.share_chain(failure), circular)
    }
  }

  runner.observe(answers, agenda)
  answers.remember(agenda.runs)
}

// Solves as an Evaluator does, with no journal.
internal fn solve_plainly<Item, Attribute: Ranked, Value: Copy + Owned + Equal>(
  edit answers: Answers<Attribute, Value>,
  tree: Tree<Item>,
  goal: Slot<Attribute>,
  rule: fn(edit Context<Item, Attribute, Value>, Attribute) -> Value fails Waiting,
  circular: fn(Attribute) -> Circular<Value>?,
) {
  proved require answers.follow_from(answers.runs, circular)

  var runner = PlainRunner {}
  solve(edit answers, edit runner, tree, goal, rule, circular)
}

// What's true between the steps of a request.
spec fn are_in_step<Attribute: Ranked, Value: Copy + Owned + Equal>(
  agenda: Agenda<Attribute, Value>,
  answers: Answers<Attribute, Value>,
  circular: fn(Attribute) -> Circular<Value>?,
) -> Bool {
  agenda.is_well_formed()
    and agenda.guesses_only(circular)
    and agenda.is_apart_from(answers)
    and answers.follow_from(answers.runs + agenda.runs, circular)
}

// Sees to one slot that the current slot wants, or else runs its rule.
fn advance<Item, Attribute: Ranked, Value: Copy + Owned + Equal>(
  edit agenda: Agenda<Attribute, Value>,
  edit answers: Answers<Attribute, Value>,
  edit runner: any Runner<Attribute, Value>,
  tree: Tree<Item>,
  rule: fn(edit Context<Item, Attribute, Value>, Attribute) -> Value fails Waiting,
  circular: fn(Attribute) -> Circular<Value>?,
) fails Failure<Attribute> {
  proved require are_in_step(agenda, answers, circular)
  claim are_in_step(agenda, answers, circular)
  claim answers.keeps(old answers) and agenda.accounts_for(old agenda, answers)
  claim every goal: Slot<Attribute> {
    if (old agenda).works_toward(goal) { agenda.works_toward(goal) }
  }

  claim if fails failure {
    answers.explain(failure.problem, answers.runs + agenda.runs, circular)
      and agenda.is_stuck(failure.position, answers)
  }

  if agenda.next_wanted() is some(wanted) {
    match answers.outcome(wanted) {
      none => agenda.pursue(wanted, circular)
      some(:value(_)) => {}
      some(:problem(problem)) => if agenda.need() == :value {
        fail Failure { problem, position: agenda.head() }
      }
    }

    return
  }

  attempted = runner.run(tree, answers, agenda, rule)
  spec run = attempted.as_run(agenda.current(), answers, agenda)
  spec runs = answers.runs + agenda.runs
  agenda.note(proof_only(run))
  prove identical(answers.runs + agenda.runs, runs + [run])
  prove every goal: Slot<Attribute> {
    if (old agenda).works_toward(goal) { agenda.works_toward(goal) }
  }

  match take attempted {
    :asked(missing, need, guesses_read) => agenda.want(missing, need, guesses_read)
    :gave(value, guesses_read) => agenda.complete(value, guesses_read, edit answers) catch failure {
      proof follow_after_run(old answers, answers, runs, run, circular)
      fail failure
    }
  }

  proof follow_after_run(old answers, answers, runs, run, circular)
}

// Gives a failure's problem to each slot that can't carry on past it.
fn give_up<Attribute: Ranked, Value: Copy + Owned + Equal>(
  edit agenda: Agenda<Attribute, Value>,
  edit answers: Answers<Attribute, Value>,
  failure: Failure<Attribute>,
  circular: fn(Attribute) -> Circular<Value>?,
) {
  proved require are_in_step(agenda, answers, circular)
  proved require answers.explain(failure.problem, answers.runs + agenda.runs, circular)
  proved require agenda.is_stuck(failure.position, answers)
  claim are_in_step(agenda, answers, circular)
  claim answers.keeps(old answers) and agenda.accounts_for(old agenda, answers)
  claim every goal: Slot<Attribute> {
    if (old agenda).works_toward(goal) { agenda.works_toward(goal) }
  }

  agenda.abandon(failure, edit answers)

  // The rest shows that each ordinary slot that has failed had asked for one that has.
  spec stuck = old agenda
  spec runs = answers.runs + agenda.runs
  prove stuck.is_stuck(agenda.size(), old answers)
  prove every slot: Slot<Attribute> {
    stuck.has_from(agenda.size(), slot) == (stuck.has(slot) and not agenda.has(slot))
  }

  prove every slot: Slot<Attribute> {
    if stuck.has_from(agenda.size(), slot) and not is_circular(slot, circular) {
      any wanted: Slot<Attribute> {
        has_asked(runs, slot, wanted) and answers.has_problem(wanted)
      }
    }
  } by {
    all_are_stuck(stuck, agenda.size(), old answers, slot, circular)
  }

  proof follow_after_failure(old answers, answers, runs, failure.problem, circular)
}
