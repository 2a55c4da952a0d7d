// Tells what a rule would do without running it, from what it did before.
//
// A rule does the same when it reads the same. So as long as the reads that are in doubt come out
// as they did, it would ask for the same batches in the same order, and give the same value. The
// agenda is told just that, and can't tell a recalled run from a real one. That's why it gives a
// new evaluator's answers, and needs no other slots.
//
// A cycle is no exception. It begins from its start values, and its members' runs are recalled one
// by one. Only checking its inputs wouldn't do: which of them a new evaluator needs, and which
// failure it meets first, depend on where the request enters the cycle and on its guesses so far.
part of journal

// Returns what the current slot's rule would do, or none if it has to be run to find out. It only
// looks at the reads that are in doubt, so a slot with a million children is quick to check.
pub fn Journal.recall(
  edit self,
  answers: Answers<Attribute, Value>,
  agenda: Agenda<Attribute, Value>,
) -> Attempt<Attribute, Value>? {
  var progress = copy @request.progress[agenda.head()]
  entry = @entry(progress.slot)
  run = try entry.runs.get(progress.run_count)

  var missing = List<Slot<Attribute>>(), guesses_read = List<Position>()
  var end = run.end, next = progress.checked, missing_need = Need.value
  while entry.doubts.get(next) is some(index) and index < end {
    // A fact is only in doubt if it has changed.
    :slot(source, need, stamp) = entry.reads[index].source else return none
    if @look_up(source, answers, agenda) is some((now, member)) {
      if now != stamp { return none }
      if member is some(position) { guesses_read.push(position) }
    } else if need == :outcome and answers.problem(@entries.key_at(source)) is some(problem) {
      if @chains.stamp_of(problem) != stamp { return none }
    } else {
      missing.push(@entries.key_at(source))
      missing_need = need
      end = entry.reads[index].batch_end
    }

    next += 1

    // The agenda has to hear of the guesses again after a wait, as it would from a real run.
    if missing.is_empty() and guesses_read.is_empty() { progress.checked = next }
  }

  progress.reached = end
  if not missing.is_empty() {
    @request.progress[agenda.head()] = progress
    return :asked(missing, missing_need, guesses_read)
  }

  value = if run.guess is some((guess, stamp)) {
    progress.stamp = stamp
    copy guess
  } else {
    @entry(progress.slot).earlier.take() else panic("a slot that gave a final value keeps it")
  }

  @request.progress[agenda.head()] = Progress {
    ..progress,
    run_count: progress.run_count + 1,
    checked: next,
  }

  :gave(value, guesses_read)
}

// Returns the stamp of the value that the current slot's rule would be given for a slot, and that
// slot's position if it's a guess. Returns none if there's no value to give.
fn Journal.look_up(
  self,
  id: Id,
  answers: Answers<Attribute, Value>,
  agenda: Agenda<Attribute, Value>,
) -> (Stamp, Position?)? {
  slot = @entries.key_at(id)
  if answers.value(slot) is not none { return (@entry(id).stamp, none) }
  position = try agenda.guess(slot)?.0
  (@request.progress[position].stamp, position)
}

// Adds a real run of the current slot's rule, in place of those that weren't recalled.
pub fn Journal.record(
  edit self,
  steps: [Step<Attribute>],
  attempted: Attempt<Attribute, Value>,
  answers: Answers<Attribute, Value>,
  agenda: Agenda<Attribute, Value>,
) {
  var progress = copy @request.progress[agenda.head()]
  id = progress.slot

  // This drops the reads of a run that waited too, since the next one repeats them (agenda.stet).
  @entry(id).runs.truncate(progress.run_count)
  @keep_reads(id, @entry(id).runs.last()?.end else 0)
  if progress.run_count == 0 { @clear_chain_note(id) }
  for step in steps {
    match step {
      :fact(fact) => @add_batch(id, [:fact(@facts.position_or_insert(fact, Readers {}))])
      :batch(slots, need) => {
        sources = slots.map(slot => @source_of(slot, need, answers, agenda))
        @add_batch(id, sources)
        for source in sources { @note_chain(id, source, answers) }
      }
    }
  }

  progress.reached = @entry(id).reads.size
  progress.checked = 0
  progress.has_run = true
  if attempted is :gave(value, _) {
    var run = RecordedRun<Value> { end: progress.reached }
    if agenda.guess(agenda.current()) is not none {
      progress.stamp = @new_stamp()
      run.guess = (value, progress.stamp)
    }

    push_sparingly(edit @entry(id).runs, run)
    progress.run_count += 1
  }

  @request.progress[agenda.head()] = progress
}

fn Journal.source_of(
  edit self,
  slot: Slot<Attribute>,
  need: Need,
  answers: Answers<Attribute, Value>,
  agenda: Agenda<Attribute, Value>,
) -> Source {
  id = @id_of(slot)
  if need == :outcome and answers.problem(slot) is some(problem) {
    return :slot(id, need, @hand_over(problem))
  }

  // If it has no value yet, the run waits for it, and so its stamp is never compared.
  :slot(id, need, @look_up(id, answers, agenda)?.0 else start_stamp)
}
