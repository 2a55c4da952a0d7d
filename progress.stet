// Follows a request, and brings each slot's entry up to date as that slot is finished.
part of journal

// What the journal only needs until a request ends. `progress` has one for each of the agenda's
// tasks, at the same position, and `to_forget` has the forgettable slots that have gone stale.
type Request<Attribute: Ranked> {
  progress: List<Progress> = [],
  to_forget: List<Id> = [],
  lookalike: Lookalike<Attribute>? = none,
}

// How far a request has got with a slot. A new evaluator would have completed its first `run_count`
// runs, and made its first `reached` reads. Its first `checked` doubts needn't be looked at again.
// `stamp` is for its guess, if it's on a cycle. It `has_run` once a run has been real.
// `was_forgettable` is about the value that it had before this request.
type Progress {
  slot: Id,
  was_forgettable: Bool,
  run_count: Size = 0,
  reached: Size = 0,
  checked: Size = 0,
  stamp: Stamp = start_stamp,
  has_run: Bool = false,
}

// Catches up with the tasks that the agenda's last step began or finished.
pub fn Journal.follow(
  edit self,
  answers: Answers<Attribute, Value>,
  agenda: Agenda<Attribute, Value>,
) {
  while @request.progress.size > agenda.size() and @request.progress.pop() is some(finished) {
    @finish(finished, answers)
  }

  if @request.progress.size < agenda.size() { @begin(agenda.current()) }
  if agenda.is_empty() { @end_request() }
}

fn Journal.begin(edit self, slot: Slot<Attribute>) {
  id = @id_of(slot)
  @entry(id).doubts.sort()
  @request.progress.push(Progress { slot: id, was_forgettable: @is_forgettable(id) })
}

fn Journal.finish(edit self, progress: Progress, answers: Answers<Attribute, Value>) {
  id = progress.slot
  @keep_reads(id, progress.reached)
  @drop_outdated_problem(id, answers)
  @entry(id).is_stale = false
  match answers.value(@entries.key_at(id)) {
    some(value) => @finish_with_value(progress, value)
    none => @finish_with_problem(progress)
  }
}

fn Journal.finish_with_value(edit self, progress: Progress, value: Value) {
  id = progress.slot
  is_recalled = not progress.has_run and progress.run_count == @entry(id).runs.size
  @entry(id).runs.truncate(progress.run_count)
  earlier = @entry(id).earlier.take() else return
  if not is_recalled and not @counts_as_same(id, earlier, value) { @change(id) }
}

// A failed slot has no run to recall. It keeps its reads, which say when to try it again.
fn Journal.finish_with_problem(edit self, progress: Progress) {
  @entry(progress.slot).runs.clear()
  if progress.was_forgettable { @forget(progress.slot) }
}

// Decides whether a value that was computed again is no change. A marked one isn't compared, since
// that would go through one large value at every node.
fn Journal.counts_as_same(edit self, id: Id, earlier: Value, value: Value) -> Bool {
  not @is_marked(@entries.key_at(id).attribute)
    and @has_reader_to_recall(id)
    and @compare_sparingly(id, earlier, value)
}

// Whether any reader could be recalled if a slot came out the same. Those that are stale already
// are unlisted, so that they're only passed over once.
fn Journal.has_reader_to_recall(edit self, id: Id) -> Bool {
  while @entry(id).readers.last_in_doubt() is some(reader) {
    if not @entry(reader.slot).is_stale { return true }
    @unlist(reader)
  }

  false
}

// Counts a slot's value as changed, so that those which read it before are stale.
fn Journal.change(edit self, id: Id) {
  stamp = @new_stamp()
  @entry(id).stamp = stamp
  while @entry(id).readers.last_in_doubt() is some(reader) { @make_stale(reader) }
}

fn Journal.make_stale(edit self, reader: Reader) {
  @unlist(reader)
  was_stale = replace(edit @entry(reader.slot).is_stale, true)
  if not was_stale and @is_forgettable(reader.slot) { @request.to_forget.push(reader.slot) }
}

fn Readers.last_in_doubt(self) -> Reader? { @all[..@doubted].last() }

// The lists are empty by now, and keep their room for the next request.
fn Journal.end_request(edit self) {
  @forget_stale()
  @request.lookalike = none
}
