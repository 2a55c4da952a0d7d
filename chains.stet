// Keeps the problems that rules were handed, so that a long chain isn't gone through at every node.
//
// Thousands of values may hold one chain, and a chain is only quick to compare with itself, or with
// one of another size or first slot. This file follows a chain from start to end:
//
// 1. A rule is handed its problem, and the journal keeps a copy (`hand_over`). If the chain is
//    long, it notes each value that may have come to hold it (`note_chain`).
// 2. If the same cycle is found after an edit, that copy is used again (`reuse_chain`).
// 3. If not, the copy is dropped (`drop_outdated_problem`). A value that outlasted it would be slow
//    to compare once the cycle came back, so those that may hold it are forgettable (forget.stet).
// 4. If a lookalike has taken its place, only so many values are compared (`compare_sparingly`).
part of journal

// A chain of up to this many slots is about as quick to compare as a rule is to run.
const longest_short_chain = 100

// This many comparisons of a chain take about as long as it took to find it.
const most_differences = 100

// `handed` goes by the first slot of each chain. So a chain is compared once after an edit, and not
// once for each slot that fails with it. Whatever has a problem depends on that slot, so it's in
// doubt whenever that one is.
//
// Only tests set `longest_short_in_tests`, so that the cycles of a tiny tree count as long.
type Chains<Attribute: Ranked> {
  handed: Map<Slot<Attribute>, Handed<Attribute>> = Map(),
  longest_short_in_tests: Size? = none,
}

// A problem that a rule has been handed. It only has `readers` if its chain is long. Those are
// never in doubt, and are there to be made stale when it's dropped.
type Handed<Attribute: Ranked> {
  problem: Problem<Attribute>,
  stamp: Stamp,
  readers: Readers = Readers {},
}

// A request has this once it has replaced a long chain by one of the same size and first slot. Each
// value that holds one of them may then take as long to compare as the chain is. Only a comparison
// that finds a difference can have met them both, so those are counted for each attribute.
type Lookalike<Attribute: Ranked> { differences: Map<Attribute, Int> = Map() }

fn Chains.is_long(self, problem: Problem<Attribute>) -> Bool {
  problem.chain_size() > (@longest_short_in_tests else longest_short_chain)
}

// Returns none if no rule has been handed the problem.
fn Chains.stamp_of(self, problem: Problem<Attribute>) -> Stamp? {
  @handed.get(problem.first_slot())?.stamp
}

fn Chains.readers_of(self, first: Slot<Attribute>) -> edit Readers { @handed[first].readers }

// Keeps a problem that a rule has been handed, and returns its stamp.
fn Journal.hand_over(edit self, problem: Problem<Attribute>) -> Stamp {
  if @chains.stamp_of(problem) is some(known) { return known }
  stamp = @new_stamp()
  @chains.handed[problem.first_slot()] = Handed { problem, stamp }
  stamp
}

// Notes whether a slot's rule could have got a long chain from `source`, either as its problem or
// inside its value.
fn Journal.note_chain(edit self, id: Id, source: Source, answers: Answers<Attribute, Value>) {
  :slot(other, need, _) = source else return
  if need == :outcome and answers.problem(@entries.key_at(other)) is some(problem) {
    if not @chains.is_long(problem) { return }
    chain = Source.chain(@id_of(problem.first_slot()))
    if @entry(id).reads.last()?.source != chain { @add_batch(id, [chain]) }
    @entry(id).may_hold_chain = true
  } else if @entry(other).may_hold_chain {
    @entry(id).may_hold_chain = true
  }
}

// This is for a slot that's about to be computed from the start.
fn Journal.clear_chain_note(edit self, id: Id) { @entry(id).may_hold_chain = false }

// Returns the same failure, but with the chain that rules were handed before if that's equal.
pub fn Journal.reuse_chain(self, failure: Failure<Attribute>) -> Failure<Attribute> {
  claim identical(result, failure)

  handed = @chains.handed.get(failure.problem.first_slot())?.problem else return failure
  if handed == failure.problem { Failure { ..failure, problem: handed } } else { failure }
}

// Drops the problem whose chain starts at a finished slot, if that slot has turned out otherwise.
fn Journal.drop_outdated_problem(edit self, id: Id, answers: Answers<Attribute, Value>) {
  first = copy @entries.key_at(id)
  earlier = @chains.handed.get(first)?.problem else return
  now = answers.problem(first)
  if now == earlier { return }

  is_lookalike = @chains.is_long(earlier) and now?.chain_size() == earlier.chain_size()
  if is_lookalike and @request.lookalike is none { @request.lookalike = Lookalike {} }
  while @chains.readers_of(first).all.last() is some(reader) { @make_stale(reader) }
  @chains.handed.swap_remove(first)
}

// Whether a slot's two values are equal. If they may hold lookalikes, and the attribute has come
// out different too often in this request, it says no without comparing them.
fn Journal.compare_sparingly(edit self, id: Id, earlier: Value, value: Value) -> Bool {
  if not @entry(id).may_hold_chain { return earlier == value }
  edit lookalike = @request.lookalike else return earlier == value
  attribute = @entries.key_at(id).attribute
  if lookalike.differences.get(attribute) == most_differences { return false }
  if earlier == value { return true }
  lookalike.differences.increment(attribute)
  false
}
