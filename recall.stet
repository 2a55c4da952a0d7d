// Tells what a rule would do without running it, from what it did before.
//
// A rule does the same when it reads the same. So as long as the reads that are in doubt come out
// as they did, it would ask for the same batches in the same order, and give the same value. The
// agenda is told just that, and can't tell a recalled run from a real one. That's why it gives a
// new evaluator's answers, and needs no other slots.
//
// A cycle is no exception. It begins from its start values, and its members' runs are recalled one
// by one. Only checking its inputs wouldn't do: which of them a new evaluator needs, and which
// failure it meets first, depend on where the request enters the cycle and on its guesses so far.
part of journal

// How far a request has got with a slot. A new evaluator would have made its first `run_count` runs
// and its first `reached` reads. Its first `checked` doubts needn't be looked at again. `stamp` is
// for its guess, if it's on a cycle.
type Progress {
  slot: Id,
  run_count: Size = 0,
  reached: Size = 0,
  checked: Size = 0,
  stamp: Stamp = start_stamp,
}

// Catches up with the tasks that the agenda's last step began or finished.
pub fn Journal.follow(
  edit self,
  answers: Answers<Attribute, Value>,
  agenda: Agenda<Attribute, Value>,
) {
  if not @is_kept { return }
  while @progress.size > agenda.size() and @progress.pop() is some(finished) {
    @finish(finished, answers)
  }

  if @progress.size < agenda.size() {
    id = @id_of(agenda.current())
    @entry(id).doubts.sort()
    @progress.push(Progress { slot: id })
  }
}

fn Journal.finish(edit self, progress: Progress, answers: Answers<Attribute, Value>) {
  @keep_reached(progress)
  id = progress.slot

  // A failed slot may have asked for some that have no value and yet aren't in doubt, which
  // `recall` would skip. So only its reads are kept.
  value = answers.value(@entries.key_at(id)) else return @entry(id).runs.clear()
  if @entry(id).earlier.take() is some(earlier) and earlier != value {
    stamp = @new_stamp()
    @entry(id).stamp = stamp
  }
}

// Drops the runs and reads that this request hasn't come to. A run that was only recalled as far as
// a wait now ends there.
fn Journal.keep_reached(edit self, progress: Progress) {
  edit entry = @entry(progress.slot)
  entry.runs.truncate(progress.run_count)
  if progress.reached > (entry.runs.last()?.end else 0) {
    entry.runs.push(Run { end: progress.reached, ending: :waited })
  }

  @keep_reads(progress.slot, progress.reached)
}

// Returns what the current slot's rule would do, or none if it has to be run to find out. It only
// looks at the reads that are in doubt, so a slot with a million children is quick to check.
pub fn Journal.recall(
  edit self,
  answers: Answers<Attribute, Value>,
  agenda: Agenda<Attribute, Value>,
) -> Attempt<Attribute, Value>? {
  var progress = copy @progress[agenda.head()]
  entry = @entry(progress.slot)
  run = try entry.runs.get(progress.run_count)

  var missing = List<Slot<Attribute>>(), guesses_read = List<Position>()
  var end = run.end, next = progress.checked
  while entry.doubts.get(next) is some(index) and index < end {
    doubted = entry.reads[index]
    :slot(source, stamp) = doubted.source else return none
    if @look_up(source, answers, agenda) is some((now, member)) {
      if now != stamp and not run.waited_for(doubted) { return none }
      if member is some(position) { guesses_read.push(position) }
    } else {
      missing.push(@entries.key_at(source))
      end = doubted.batch_end
    }

    next += 1
    if missing.is_empty() and guesses_read.is_empty() { progress.checked = next }
  }

  // What a run would do after the place where it waited isn't known.
  has_waited = run.ending is :waited
  if has_waited and missing.is_empty() { return none }

  progress.reached = end
  if missing.is_empty() or (has_waited and end == run.end) {
    progress.run_count += 1
    progress.checked = next
  }

  attempted: Attempt<Attribute, Value> = if not missing.is_empty() {
    :asked(missing, guesses_read)
  } else if run.ending is :guessed(value, stamp) {
    progress.stamp = stamp
    :gave(value, guesses_read)
  } else {
    :gave(@entry(progress.slot).earlier.take() else panic("it had a value"), guesses_read)
  }

  @progress[agenda.head()] = progress
  attempted
}

// Returns the stamp of the value that the current slot's rule would be given for a slot, and that
// slot's position if it's a guess. Returns none if the rule would have to wait.
fn Journal.look_up(
  self,
  id: Id,
  answers: Answers<Attribute, Value>,
  agenda: Agenda<Attribute, Value>,
) -> (Stamp, Position?)? {
  slot = @entries.key_at(id)
  if answers.value(slot) is not none { return (@entry(id).stamp, none) }
  position = try agenda.guess(slot)?.0
  (@progress[position].stamp, position)
}

// Adds a real run of the current slot's rule, in place of those that weren't recalled.
pub fn Journal.record(
  edit self,
  steps: [Step<Attribute>],
  attempted: Attempt<Attribute, Value>,
  answers: Answers<Attribute, Value>,
  agenda: Agenda<Attribute, Value>,
) {
  var progress = copy @progress[agenda.head()]
  id = progress.slot
  @keep_reached(progress)
  @drop_repeated_wait(id, answers, agenda)
  for step in steps {
    match step {
      :fact(fact) => @add_batch(id, [:fact(@facts.position_or_insert(fact, []))])
      :batch(slots) => @add_batch(id, slots.map(slot => @source_of(slot, answers, agenda)))
    }
  }

  ending: Ending<Value> = match attempted {
    :asked(_, _) => :waited
    :gave(_, _) if agenda.guess(agenda.current()) is none => :answered
    :gave(value, _) => {
      progress.stamp = @new_stamp()
      :guessed(value, progress.stamp)
    }
  }

  edit entry = @entry(id)
  entry.runs.push(Run { end: entry.reads.size, ending })
  @progress[agenda.head()] = Progress {
    slot: id,
    run_count: entry.runs.size,
    reached: entry.reads.size,
    stamp: progress.stamp,
  }
}

// Drops a slot's last run if it waited, and the next one begins with the same steps. That's so
// unless it read a guess that has changed since, and then it may be all that links two members.
fn Journal.drop_repeated_wait(
  edit self,
  id: Id,
  answers: Answers<Attribute, Value>,
  agenda: Agenda<Attribute, Value>,
) {
  runs = @entry(id).runs
  if runs.last()?.ending is not some(:waited) { return }
  start = runs.get(runs.size - 2)?.end else 0
  for done in @entry(id).reads[start..] {
    if runs[runs.size - 1].waited_for(done) { break }
    if done.source is :slot(source, stamp) and @look_up(source, answers, agenda)?.0 != stamp {
      return
    }
  }

  _ = @entry(id).runs.pop()
  @keep_reads(id, start)
}

fn Journal.source_of(
  edit self,
  slot: Slot<Attribute>,
  answers: Answers<Attribute, Value>,
  agenda: Agenda<Attribute, Value>,
) -> Source {
  id = @id_of(slot)

  // If it has no value yet, the run waits for it, and so its stamp is never compared.
  :slot(id, @look_up(id, answers, agenda)?.0 else start_stamp)
}

// Whether a read is in the batch that ended this run, whose values the rule never saw.
fn Run.waited_for(self, asked: Read) -> Bool { @ending is :waited and asked.batch_end == @end }
