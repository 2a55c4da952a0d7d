// What stays true of the Answers, given the history of runs. None of this runs.
part of answers

// Whether `runs` account for these outcomes.
pub spec fn Answers.follow_from(
  self,
  runs: [Run<Attribute, Value>],
  circular: fn(Attribute) -> Circular<Value>?,
) -> Bool {
  opaque

  @is_built_by(runs, circular) and @has_exact_problems(runs, circular)
}

// Whether each ordinary slot was completed at most once, and has the value that it was given then.
spec fn Answers.is_built_by(
  self,
  runs: [Run<Attribute, Value>],
  circular: fn(Attribute) -> Circular<Value>?,
) -> Bool {
  completes_once(runs, circular) and every run in runs {
    if run.value is not none and not is_circular(run.slot, circular) {
      identical(@value(run.slot), run.value)
    }
  }
}

// Whether every outcome in `earlier` is still here, unchanged.
pub spec fn Answers.keeps(self, earlier: Answers<Attribute, Value>) -> Bool {
  every slot, outcome in earlier.outcomes { identical(@outcomes.get(slot), some(outcome)) }
}

// Whether each run since `earlier` was for `goal`, or for a slot that one of those had asked for.
pub spec fn Answers.has_run_only_for(
  self,
  goal: Slot<Attribute>,
  earlier: Answers<Attribute, Value>,
) -> Bool {
  earlier.runs.size <= @runs.size
    and identical(@runs[..earlier.runs.size], earlier.runs)
    and are_needed(@runs[earlier.runs.size..], goal)
}

spec fn Answers.has_exact_problems(
  self,
  runs: [Run<Attribute, Value>],
  circular: fn(Attribute) -> Circular<Value>?,
) -> Bool {
  every _, outcome in @outcomes {
    if outcome is :problem(problem) { is_exact(problem, runs, circular) }
  }
}

// Whether the only problem that a slot has been given since `earlier` is `allowed`.
pub spec fn Answers.has_no_new_problem(
  self,
  earlier: Answers<Attribute, Value>,
  allowed: Problem<Attribute>?,
) -> Bool {
  every slot, outcome in @outcomes {
    if outcome is :problem(problem) {
      identical(earlier.outcome(slot), some(outcome)) or allowed == problem
    }
  }
}

pub proof fn follow_after_run<Attribute: Ranked, Value: Owned>(
  before: Answers<Attribute, Value>,
  after: Answers<Attribute, Value>,
  runs: [Run<Attribute, Value>],
  run: Run<Attribute, Value>,
  circular: fn(Attribute) -> Circular<Value>?,
) {
  require before.follow_from(runs, circular) and before.outcome(run.slot) is none
  require after.keeps(before) and after.has_no_new_problem(before, none)
  require is_circular(run.slot, circular) or identical(after.value(run.slot), run.value)
  claim after.follow_from(runs + [run], circular)

  unfold before.follow_from(runs, circular)
  unfold after.follow_from(runs + [run], circular)
  prove after.is_built_by(runs + [run], circular)
  prove every _, outcome in after.outcomes {
    if outcome is :problem(problem) { is_exact(problem, runs + [run], circular) }
  } by {
    if outcome is :problem(problem) { stays_exact(problem, [], runs, [run], circular) }
  }
}

pub proof fn follow_after_failure<Attribute: Ranked, Value: Owned>(
  before: Answers<Attribute, Value>,
  after: Answers<Attribute, Value>,
  runs: [Run<Attribute, Value>],
  problem: Problem<Attribute>,
  circular: fn(Attribute) -> Circular<Value>?,
) {
  require before.follow_from(runs, circular) and is_exact(problem, runs, circular)
  require after.keeps(before) and after.has_no_new_problem(before, problem)
  claim after.follow_from(runs, circular)

  unfold before.follow_from(runs, circular)
  unfold after.follow_from(runs, circular)
}

pub proof fn problem_is_exact<Attribute: Ranked, Value: Owned>(
  answers: Answers<Attribute, Value>,
  runs: [Run<Attribute, Value>],
  slot: Slot<Attribute>,
  circular: fn(Attribute) -> Circular<Value>?,
) {
  require answers.follow_from(runs, circular)
  claim if answers.outcome(slot) is some(:problem(problem)) { is_exact(problem, runs, circular) }

  unfold answers.follow_from(runs, circular)
}
