// What stays true of the Answers, given the history of runs. None of this runs.
part of answers

// Whether `runs` account for these outcomes, apart from those that survived an edit.
pub spec fn Answers.follow_from(
  self,
  runs: [Run<Attribute, Value>],
  circular: fn(Attribute) -> Circular<Value>?,
) -> Bool {
  opaque

  @is_built_by(runs, circular)
    and @has_exact_problems(runs, circular)
    and @has_given_values(runs, circular)
    and @has_passed_on_problems(runs, circular)
    and @keeps_what_was_known(runs)
    and @knew_given_values(runs, circular)
}

pub spec fn Answers.snapshot(self) -> SpecMap<Slot<Attribute>, Outcome<Attribute, Value>> {
  SpecMap.of(@outcomes)
}

pub spec fn Answers.has_problem(self, slot: Slot<Attribute>) -> Bool {
  @outcome(slot) is some(:problem(_))
}

// Whether nothing survived an edit, so that the runs account for every outcome.
pub spec fn Answers.are_all_new(self) -> Bool { @survivors.is_empty() }

spec fn Answers.is_ordinary_and_new(
  self,
  slot: Slot<Attribute>,
  circular: fn(Attribute) -> Circular<Value>?,
) -> Bool {
  not is_circular(slot, circular) and not @survivors.has(slot)
}

// Whether a problem's chain is exact, or else the problem is one that survived an edit.
pub spec fn Answers.explain(
  self,
  problem: Problem<Attribute>,
  runs: [Run<Attribute, Value>],
  circular: fn(Attribute) -> Circular<Value>?,
) -> Bool {
  is_exact(problem, runs, circular) or any slot: Slot<Attribute> {
    @survivors.get(slot) is some(:problem(earlier)) and earlier == problem
  }
}

// Whether each ordinary slot's value is one that its rule gave.
spec fn Answers.has_given_values(
  self,
  runs: [Run<Attribute, Value>],
  circular: fn(Attribute) -> Circular<Value>?,
) -> Bool {
  every slot, outcome in @outcomes {
    if outcome is :value(value) and @is_ordinary_and_new(slot, circular) {
      has_given(runs, slot, value)
    }
  }
}

// Whether an ordinary slot only has a problem if it asked for a slot that has one.
spec fn Answers.has_passed_on_problems(
  self,
  runs: [Run<Attribute, Value>],
  circular: fn(Attribute) -> Circular<Value>?,
) -> Bool {
  every slot, outcome in @outcomes {
    if outcome is :problem(_) and @is_ordinary_and_new(slot, circular) {
      any wanted: Slot<Attribute> { has_asked(runs, slot, wanted) and @has_problem(wanted) }
    }
  }
}

// Whether all that a run knew is still so.
spec fn Answers.keeps_what_was_known(self, runs: [Run<Attribute, Value>]) -> Bool {
  every run in runs {
    every slot, outcome in run.known { identical(@outcome(slot), some(outcome)) }
  }
}

// Whether each ordinary value that a run knew was given by an earlier run.
spec fn Answers.knew_given_values(
  self,
  runs: [Run<Attribute, Value>],
  circular: fn(Attribute) -> Circular<Value>?,
) -> Bool {
  every index, run in runs {
    every slot, outcome in run.known {
      if outcome is :value(value) and @is_ordinary_and_new(slot, circular) {
        has_given(runs[..index], slot, value)
      }
    }
  }
}

// Whether each ordinary slot was completed at most once, and has the value that it was given then.
spec fn Answers.is_built_by(
  self,
  runs: [Run<Attribute, Value>],
  circular: fn(Attribute) -> Circular<Value>?,
) -> Bool {
  completes_once(runs, circular) and every run in runs {
    if run.value is not none and not is_circular(run.slot, circular) {
      identical(@value(run.slot), run.value)
    }
  }
}

// Whether every outcome in `earlier` is still here, unchanged.
pub spec fn Answers.keeps(self, earlier: Answers<Attribute, Value>) -> Bool {
  every slot, outcome in earlier.outcomes { identical(@outcomes.get(slot), some(outcome)) }
}

// Whether each run since `earlier` was for `goal`, or for a slot that one of those had asked for.
pub spec fn Answers.has_run_only_for(
  self,
  goal: Slot<Attribute>,
  earlier: Answers<Attribute, Value>,
) -> Bool {
  earlier.runs.size <= @runs.size
    and identical(@runs[..earlier.runs.size], earlier.runs)
    and are_needed(@runs[earlier.runs.size..], goal)
}

spec fn Answers.has_exact_problems(
  self,
  runs: [Run<Attribute, Value>],
  circular: fn(Attribute) -> Circular<Value>?,
) -> Bool {
  every _, outcome in @outcomes {
    if outcome is :problem(problem) { @explain(problem, runs, circular) }
  }
}

// Whether the only problem that a slot has been given since `earlier` is `allowed`.
pub spec fn Answers.has_no_new_problem(
  self,
  earlier: Answers<Attribute, Value>,
  allowed: Problem<Attribute>?,
) -> Bool {
  every slot, outcome in @outcomes {
    if outcome is :problem(problem) {
      identical(earlier.outcome(slot), some(outcome)) or allowed == problem
    }
  }
}

// A run may give its own slot a value, and settle the circular slots that share its cycle.
pub proof fn follow_after_run<Attribute: Ranked, Value: Owned>(
  before: Answers<Attribute, Value>,
  after: Answers<Attribute, Value>,
  runs: [Run<Attribute, Value>],
  run: Run<Attribute, Value>,
  circular: fn(Attribute) -> Circular<Value>?,
) {
  require before.follow_from(runs, circular) and before.outcome(run.slot) is none
  require identical(after.survivors, before.survivors)
  require after.keeps(before) and after.has_no_new_problem(before, none)
  require is_circular(run.slot, circular) or identical(after.value(run.slot), run.value)
  require identical(run.known, before.snapshot())
  require every slot: Slot<Attribute> {
    if before.outcome(slot) is none and after.outcome(slot) is not none {
      slot == run.slot or is_circular(slot, circular)
    }
  }

  claim after.follow_from(runs + [run], circular)

  unfold before.follow_from(runs, circular)
  unfold after.follow_from(runs + [run], circular)
  prove after.is_built_by(runs + [run], circular)
  prove after.has_given_values(runs + [run], circular)
  prove after.has_passed_on_problems(runs + [run], circular)
  prove after.keeps_what_was_known(runs + [run])
  prove after.knew_given_values(runs + [run], circular)
  prove every _, outcome in after.outcomes {
    if outcome is :problem(problem) { after.explain(problem, runs + [run], circular) }
  } by {
    if outcome is :problem(problem) and is_exact(problem, runs, circular) {
      stays_exact(problem, runs, [run], circular)
    }
  }
}

// A failure gives one problem to slots that are circular, or that were waiting for one that has it.
pub proof fn follow_after_failure<Attribute: Ranked, Value: Owned>(
  before: Answers<Attribute, Value>,
  after: Answers<Attribute, Value>,
  runs: [Run<Attribute, Value>],
  problem: Problem<Attribute>,
  circular: fn(Attribute) -> Circular<Value>?,
) {
  require before.follow_from(runs, circular) and before.explain(problem, runs, circular)
  require identical(after.survivors, before.survivors)
  require after.keeps(before) and after.has_no_new_problem(before, problem)
  require every slot: Slot<Attribute> {
    if before.outcome(slot) is none and after.outcome(slot) is not none {
      after.has_problem(slot)
        and (is_circular(slot, circular) or any wanted: Slot<Attribute> {
          has_asked(runs, slot, wanted) and after.has_problem(wanted)
        })
    }
  }

  claim after.follow_from(runs, circular)

  unfold before.follow_from(runs, circular)
  unfold after.follow_from(runs, circular)
  prove every slot: Slot<Attribute> {
    if before.has_problem(slot) { after.has_problem(slot) }
  }

  prove every slot, outcome in after.outcomes {
    if outcome is :problem(_) and after.is_ordinary_and_new(slot, circular) {
      any wanted: Slot<Attribute> { has_asked(runs, slot, wanted) and after.has_problem(wanted) }
    }
  } by {
    cases before.outcome(slot) is none
  }
}

// An edit leaves only survivors, and no runs.
pub proof fn follow_after_edit<Attribute: Ranked, Value: Owned>(
  after: Answers<Attribute, Value>,
  circular: fn(Attribute) -> Circular<Value>?,
) {
  require after.runs.is_empty() and identical(after.survivors, after.snapshot())
  claim after.follow_from(after.runs, circular)
}
