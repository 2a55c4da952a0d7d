// Tells what a rule would do without running it, from what it did before.
//
// A rule does the same when it reads the same. So as long as the reads that are in doubt come out
// as they did, it would ask for the same batches in the same order, and give the same value. The
// agenda is told just that, and can't tell a recalled run from a real one. That's why it gives a
// new evaluator's answers, and needs no other slots.
part of journal

// How far a request has got with a slot. Its first `reached` reads are ones that a new evaluator
// would have made, and its first `checked` doubts are of final values that came out the same.
type Progress { slot: Id, reached: Size = 0, checked: Size = 0 }

// Catches up with the tasks that the agenda's last step began or finished.
pub fn Journal.follow(
  edit self,
  answers: Answers<Attribute, Value>,
  agenda: Agenda<Attribute, Value>,
) {
  if not @is_kept { return }
  while @progress.size > agenda.size() and @progress.pop() is some(finished) {
    @finish(finished, answers)
  }

  if @progress.size < agenda.size() {
    id = @id_of(agenda.current())
    @entry(id).doubts.sort()
    @progress.push(Progress { slot: id })
  }
}

fn Journal.finish(edit self, progress: Progress, answers: Answers<Attribute, Value>) {
  id = progress.slot
  @keep_reads(id, progress.reached)
  value = answers.value(@entries.key_at(id)) else {
    // It may have asked for slots that have no value and yet aren't in doubt, which `recall` skips.
    @entry(id).can_recall = false
    return
  }

  if @entry(id).earlier.take() is some(earlier) and earlier != value {
    stamp = @new_stamp()
    @entry(id).stamp = stamp
  }
}

// Returns what the current slot's rule would do, or none if it has to be run to find out. It only
// looks at the reads that are in doubt, so a slot with a million children is quick to check.
pub fn Journal.recall(
  edit self,
  answers: Answers<Attribute, Value>,
  agenda: Agenda<Attribute, Value>,
) -> Attempt<Attribute, Value>? {
  edit progress = @progress[agenda.head()]
  entry = @entries.value_at(progress.slot)
  if not entry.can_recall or agenda.guess(agenda.current()) is not none { return none }

  var missing = List<Slot<Attribute>>(), end = entry.reads.size
  for index in entry.doubts[progress.checked..] {
    if index >= end { break }
    :slot(source, stamp) = entry.reads[index].source else return none
    if answers.value(@entries.key_at(source)) is none {
      missing.push(@entries.key_at(source))
      end = entry.reads[index].batch_end
    } else if @entries.value_at(source).stamp != stamp {
      return none
    }

    if missing.is_empty() { progress.checked += 1 }
  }

  progress.reached = end
  if not missing.is_empty() { return :asked(missing, []) }
  value: Value = @entries.value_at(progress.slot).earlier.take() else panic("it was put in doubt")
  :gave(value, [])
}

// Adds a real run of the current slot's rule, in place of those that weren't recalled.
pub fn Journal.record(
  edit self,
  steps: [Step<Attribute>],
  attempted: Attempt<Attribute, Value>,
  agenda: Agenda<Attribute, Value>,
) {
  Progress { slot: id, reached, .. } = copy @progress[agenda.head()]

  // Off a cycle, a run repeats all the steps of the one before it.
  is_on_cycle = agenda.guess(agenda.current()) is not none
  @keep_reads(id, if is_on_cycle { reached } else { 0 })
  for step in steps {
    match step {
      :fact(fact) => @add_batch(id, [:fact(@facts.position_or_insert(fact, []))])
      :batch(slots) => @add_batch(id, slots.map(slot => @source_of(slot)))
    }
  }

  @entry(id).can_recall = attempted is :gave(_, _) and not is_on_cycle
  @progress[agenda.head()] = Progress { slot: id, reached: @entry(id).reads.size }
}

fn Journal.source_of(edit self, slot: Slot<Attribute>) -> Source {
  id = @id_of(slot)
  :slot(id, @entry(id).stamp)
}
