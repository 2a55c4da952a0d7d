// Lets go of large values that are out of date.
//
// A value in doubt is kept so that it can be recalled or compared. But slots that once shared a
// large value would each keep the version from when they were last requested. So once a request has
// left one stale, it's forgotten. Nothing is lost, since it would be computed again, and would then
// count as changed.
part of journal

fn Journal.holds_large(self, id: Id) -> Bool { @is_large(@entries.key_at(id).attribute) }

// Counts a slot's value as changed, so that those which read it before are stale.
fn Journal.change(edit self, id: Id) {
  stamp = @new_stamp()
  @entry(id).stamp = stamp
  while @entry(id).readers.last_in_doubt() is some(reader) {
    @unlist(reader)
    was_stale = replace(edit @entry(reader.slot).is_stale, true)
    if not was_stale and @holds_large(reader.slot) { @to_forget.push(reader.slot) }
  }
}

// Whether any reader could be recalled if a slot came out the same. Those that are stale already
// are unlisted, so that they're only passed over once.
fn Journal.has_reader_to_recall(edit self, id: Id) -> Bool {
  while @entry(id).readers.last_in_doubt() is some(reader) {
    if not @entry(reader.slot).is_stale { return true }
    @unlist(reader)
  }

  false
}

fn Readers.last_in_doubt(self) -> Reader? { @all[..@doubted].last() }

// Ends a request. The slots that it needed are no longer stale.
fn Journal.forget_stale(edit self) {
  while @to_forget.pop() is some(id) {
    if @entry(id).is_stale { @forget(id) }
  }
}

fn Journal.forget(edit self, id: Id) {
  @entry(id).runs.clear()
  if @entry(id).earlier.take() is not none { @change(id) }
}
