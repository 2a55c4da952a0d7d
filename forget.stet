// Lets go of large values that are out of date.
//
// A value in doubt is kept so that it can be recalled or compared. But slots that once shared a
// large value would each keep the version from when they were last requested. So once a request has
// left one stale, it's forgotten, and counts as changed.
//
// A value is large if its attribute is marked, and then nothing is lost, since it would count as
// changed anyway. It's also large if it may hold a long chain. That's only quick to compare with
// itself, so it mustn't outlast the journal's own copy, which is reused if it's found again.
part of journal

fn Journal.holds_large(self, id: Id) -> Bool {
  @entry(id).may_hold_chain or @is_large(@entries.key_at(id).attribute)
}

// Notes whether a slot's rule could have got a long chain from `source`.
fn Journal.note_chain(edit self, id: Id, source: Source, answers: Answers<Attribute, Value>) {
  :slot(other, need, _) = source else return
  if need == :outcome and answers.problem(@entries.key_at(other)) is some(problem) {
    if problem.chain_size() <= @short_chain { return }
    chain = Source.chain(@id_of(problem.first_slot()))
    if @entry(id).reads.last()?.source != chain { @add_batch(id, [chain]) }
    @entry(id).may_hold_chain = true
  } else if @entry(other).may_hold_chain {
    @entry(id).may_hold_chain = true
  }
}

// Drops the problem that starts at `first`, now that this slot has another one or `none`.
fn Journal.drop_problem(edit self, first: Slot<Attribute>, now: Problem<Attribute>?) {
  size = @problems[first].problem.chain_size()
  if size > @short_chain and now?.chain_size() == size { @has_lookalike = true }
  while @problems[first].readers.all.last() is some(reader) { @make_stale(reader) }
  @problems.swap_remove(first)
}

// Counts a slot's value as changed, so that those which read it before are stale.
fn Journal.change(edit self, id: Id) {
  stamp = @new_stamp()
  @entry(id).stamp = stamp
  while @entry(id).readers.last_in_doubt() is some(reader) { @make_stale(reader) }
}

fn Journal.make_stale(edit self, reader: Reader) {
  @unlist(reader)
  was_stale = replace(edit @entry(reader.slot).is_stale, true)
  if not was_stale and @holds_large(reader.slot) { @to_forget.push(reader.slot) }
}

fn Readers.last_in_doubt(self) -> Reader? { @all[..@doubted].last() }

// Forgets the large values that are still stale, which are those that the request didn't need.
fn Journal.end_request(edit self) {
  @has_lookalike = false
  @differences.clear()
  while @to_forget.pop() is some(id) {
    if @entry(id).is_stale { @forget(id) }
  }
}

fn Journal.forget(edit self, id: Id) {
  @entry(id).runs.clear()
  if @entry(id).earlier.take() is not none { @change(id) }
}
