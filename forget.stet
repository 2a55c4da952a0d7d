// Lets go of large values that are out of date.
//
// A value in doubt is kept so that it can be recalled or compared. But slots that once shared a
// large value would each keep the version from when they were last requested. So once a request has
// left one stale, it's forgotten, and counts as changed.
part of journal

// Nothing is lost by forgetting a marked value, since it would count as changed anyway. chains.stet
// gives the reason for the other kind.
fn Journal.is_forgettable(self, id: Id) -> Bool {
  @entry(id).may_hold_chain or @is_marked(@entries.key_at(id).attribute)
}

// Forgets the values that are still stale as a request ends, which are those that it didn't need.
// That leaves their readers stale, so it spreads to any of those that are forgettable.
fn Journal.forget_stale(edit self) {
  while @request.to_forget.pop() is some(id) {
    if @entry(id).is_stale { @forget(id) }
  }
}

fn Journal.forget(edit self, id: Id) {
  @entry(id).runs.clear()
  if @entry(id).earlier.take() is not none { @change(id) }
}
