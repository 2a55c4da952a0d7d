// Tells what a rule would do without running it, from what it did before.
//
// A rule does the same when it reads the same. So as long as the reads that are in doubt come out
// as they did, it would ask for the same batches in the same order, and give the same value. The
// agenda is told just that, and can't tell a recalled run from a real one. That's why it gives a
// new evaluator's answers, and needs no other slots.
//
// A cycle is no exception. It begins from its start values, and its members' runs are recalled one
// by one. Only checking its inputs wouldn't do: which of them a new evaluator needs, and which
// failure it meets first, depend on where the request enters the cycle and on its guesses so far.
part of journal

// How far a request has got with a slot. A new evaluator would have completed its first `run_count`
// runs, and made its first `reached` reads. Its first `checked` doubts needn't be looked at again.
// `stamp` is for its guess, if it's on a cycle. It `has_run` once a run has been real. It
// `held_large` if its old value was large.
type Progress {
  slot: Id,
  held_large: Bool,
  run_count: Size = 0,
  reached: Size = 0,
  checked: Size = 0,
  stamp: Stamp = start_stamp,
  has_run: Bool = false,
}

// Catches up with the tasks that the agenda's last step began or finished.
pub fn Journal.follow(
  edit self,
  answers: Answers<Attribute, Value>,
  agenda: Agenda<Attribute, Value>,
) {
  if not @is_kept { return }
  while @progress.size > agenda.size() and @progress.pop() is some(finished) {
    @finish(finished, answers)
  }

  if @progress.size < agenda.size() {
    id = @id_of(agenda.current())
    @entry(id).doubts.sort()
    @progress.push(Progress { slot: id, held_large: @holds_large(id) })
  }

  if agenda.is_empty() { @end_request() }
}

fn Journal.finish(edit self, progress: Progress, answers: Answers<Attribute, Value>) {
  id = progress.slot
  @keep_reads(id, progress.reached)

  slot = copy @entries.key_at(id)
  if @problems.get(slot) is some(handed) and answers.problem(slot) != handed.problem {
    @drop_problem(slot, answers.problem(slot))
  }

  @entry(id).is_stale = false

  // A failed slot has no run to recall. It keeps its reads, which say when to try it again.
  value = answers.value(slot) else {
    return if progress.held_large { @forget(id) } else { @entry(id).runs.clear() }
  }

  is_recalled = not progress.has_run and progress.run_count == @entry(id).runs.size
  @entry(id).runs.truncate(progress.run_count)
  earlier = @entry(id).earlier.take() else return
  if not is_recalled and not @counts_as_same(id, earlier, value) { @change(id) }
}

// Returns what the current slot's rule would do, or none if it has to be run to find out. It only
// looks at the reads that are in doubt, so a slot with a million children is quick to check.
pub fn Journal.recall(
  edit self,
  answers: Answers<Attribute, Value>,
  agenda: Agenda<Attribute, Value>,
) -> Attempt<Attribute, Value>? {
  var progress = copy @progress[agenda.head()]
  entry = @entry(progress.slot)
  run = try entry.runs.get(progress.run_count)

  var missing = List<Slot<Attribute>>(), guesses_read = List<Position>()
  var end = run.end, next = progress.checked, missing_need = Need.value
  while entry.doubts.get(next) is some(index) and index < end {
    // A fact is only in doubt if it has changed.
    :slot(source, need, stamp) = entry.reads[index].source else return none
    if @look_up(source, answers, agenda) is some((now, member)) {
      if now != stamp { return none }
      if member is some(position) { guesses_read.push(position) }
    } else if need == :outcome and answers.problem(@entries.key_at(source)) is some(problem) {
      if @problems.get(problem.first_slot())?.stamp != stamp { return none }
    } else {
      missing.push(@entries.key_at(source))
      missing_need = need
      end = entry.reads[index].batch_end
    }

    next += 1

    // The agenda has to hear of the guesses again after a wait, as it would from a real run.
    if missing.is_empty() and guesses_read.is_empty() { progress.checked = next }
  }

  progress.reached = end
  if not missing.is_empty() {
    @progress[agenda.head()] = progress
    return :asked(missing, missing_need, guesses_read)
  }

  value = if run.guess is some((guess, stamp)) {
    progress.stamp = stamp
    copy guess
  } else {
    @entry(progress.slot).earlier.take() else panic("a slot that gave a final value keeps it")
  }

  @progress[agenda.head()] = Progress {
    ..progress,
    run_count: progress.run_count + 1,
    checked: next,
  }

  :gave(value, guesses_read)
}

// Returns the stamp of the value that the current slot's rule would be given for a slot, and that
// slot's position if it's a guess. Returns none if there's no value to give.
fn Journal.look_up(
  self,
  id: Id,
  answers: Answers<Attribute, Value>,
  agenda: Agenda<Attribute, Value>,
) -> (Stamp, Position?)? {
  slot = @entries.key_at(id)
  if answers.value(slot) is not none { return (@entry(id).stamp, none) }
  position = try agenda.guess(slot)?.0
  (@progress[position].stamp, position)
}

// Adds a real run of the current slot's rule, in place of those that weren't recalled.
pub fn Journal.record(
  edit self,
  steps: [Step<Attribute>],
  attempted: Attempt<Attribute, Value>,
  answers: Answers<Attribute, Value>,
  agenda: Agenda<Attribute, Value>,
) {
  var progress = copy @progress[agenda.head()]
  id = progress.slot

  // This drops the reads of a run that waited too, since the next one repeats them (agenda.stet).
  @entry(id).runs.truncate(progress.run_count)
  @keep_reads(id, @entry(id).runs.last()?.end else 0)
  if progress.run_count == 0 { @entry(id).may_hold_chain = false }
  for step in steps {
    match step {
      :fact(fact) => @add_batch(id, [:fact(@facts.position_or_insert(fact, Readers {}))])
      :batch(slots, need) => {
        sources = slots.map(slot => @source_of(slot, need, answers, agenda))
        @add_batch(id, sources)
        for source in sources { @note_chain(id, source, answers) }
      }
    }
  }

  progress.reached = @entry(id).reads.size
  progress.checked = 0
  progress.has_run = true
  if attempted is :gave(value, _) {
    var run = Run<Value> { end: progress.reached }
    if agenda.guess(agenda.current()) is not none {
      progress.stamp = @new_stamp()
      run.guess = (value, progress.stamp)
    }

    push_sparingly(edit @entry(id).runs, run)
    progress.run_count += 1
  }

  @progress[agenda.head()] = progress
}

fn Journal.source_of(
  edit self,
  slot: Slot<Attribute>,
  need: Need,
  answers: Answers<Attribute, Value>,
  agenda: Agenda<Attribute, Value>,
) -> Source {
  id = @id_of(slot)
  if need == :outcome and answers.problem(slot) is some(problem) {
    return :slot(id, need, @stamp_of(problem))
  }

  // If it has no value yet, the run waits for it, and so its stamp is never compared.
  :slot(id, need, @look_up(id, answers, agenda)?.0 else start_stamp)
}

fn Journal.stamp_of(edit self, problem: Problem<Attribute>) -> Stamp {
  if @problems.get(problem.first_slot()) is some(handed) { return handed.stamp }
  stamp = @new_stamp()
  @problems[problem.first_slot()] = Handed { problem, stamp }
  stamp
}
