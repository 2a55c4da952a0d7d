// Decides whether a value that was computed again counts as changed, without going through one
// large value at every node.
//
// Two chains are quick to tell apart unless they're lookalikes, with the same size and first slot.
// Then each value that holds one may take as long to compare as the chain is. Only a comparison
// that finds a difference can have met them both, so those are counted for each attribute.
part of journal

// This many comparisons of a chain take about as long as it took to find it.
const most_differences = 100

fn Journal.counts_as_same(edit self, id: Id, earlier: Value, value: Value) -> Bool {
  attribute = copy @entries.key_at(id).attribute
  if @is_large(attribute) or not @has_reader_to_recall(id) { return false }
  if not (@has_lookalike and @entry(id).may_hold_chain) { return earlier == value }

  if @differences.get(attribute) == most_differences { return false }
  if earlier == value { return true }
  @differences.increment(attribute)
  false
}

// Whether any reader could be recalled if a slot came out the same. Those that are stale already
// are unlisted, so that they're only passed over once.
fn Journal.has_reader_to_recall(edit self, id: Id) -> Bool {
  while @entry(id).readers.last_in_doubt() is some(reader) {
    if not @entry(reader.slot).is_stale { return true }
    @unlist(reader)
  }

  false
}
