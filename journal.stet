// What each slot's rule has read, so that an edit can find the answers that depend on it.
//
// An edit puts those answers in doubt, and takes them out of the Answers. So a request works them
// out as a new evaluator would, except that it may recall a run and not make it.
//
// - recall.stet records a run, and tells what it would do if it were made again.
// - progress.stet follows a request, and decides whether each slot that it finishes has changed.
// - forget.stet lets go of large values that can no longer be recalled.
// - chains.stet keeps the problems that rules were handed, and has all that's done for long chains.
part chains, forget, progress, recall

import ./agenda { Agenda, Failure, Position }
import ./answers { Answers }
import ./context { Attempt, Step }
import ./ranked { Ranked }
import ./slot { Need, Problem, Slot }
import ./tree_view { Fact }

// A slot's position among the entries, which never changes.
type Id = Size

// Stands for one value of a slot, or for one problem, so that a reader needn't keep a copy. A guess
// never has the same one as a final value.
type Stamp = Size

// Stands for the value that a circular slot starts from.
const start_stamp = 0

// A fact's position among the facts, or a slot with what was needed of it and the outcome that it
// had, or a long chain that was handed over (chains.stet).
type Source = fact(Size) | slot(Id, Need, Stamp) | chain(Id)

// `batch_end` is the index after the last read that was asked for along with this one. `place` is
// where it's listed among its source's readers. It isn't listed once that has changed.
type Read { source: Source, batch_end: Size, place: Size? = none }

// One of a slot's reads, by its index.
type Reader { slot: Id, index: Size }

// The reads of one source. The first `doubted` are in doubt.
type Readers { all: List<Reader> = [], doubted: Size = 0 }

// A completed run of a slot's rule. Its reads follow those of the run before, up to `end`. It has a
// `guess` if it was on a cycle. Otherwise it gave the final value, which needn't be kept twice.
type RecordedRun<Value: Owned> { end: Size, guess: (Value, Stamp)? = none }

// `reads` has those of every run that led to the slot's outcome, even one on unsettled values, and
// `doubts` has the indexes of those in doubt. `stamp` is for its last final value. That's in the
// Answers, or in `earlier` while it's in doubt. It `is_stale` if a slot that it read has come out
// different since, so that it can't be recalled. `may_hold_chain` is set by chains.stet.
type Entry<Value: Owned> {
  stamp: Stamp,
  earlier: Value? = none,
  runs: List<RecordedRun<Value>> = [],
  reads: List<Read> = [],
  doubts: List<Size> = [],
  readers: Readers = Readers {},
  is_stale: Bool = false,
  may_hold_chain: Bool = false,
}

// `is_marked` is the user's `is_large`. All but `request` lasts from one request to the next.
pub type Journal<Attribute: Ranked, Value: Copy + Owned + Equal> {
  is_marked: fn(Attribute) -> Bool,
  entries: Map<Slot<Attribute>, Entry<Value>>,
  facts: Map<Fact, Readers>,
  chains: Chains<Attribute> = Chains {},
  last_stamp: Stamp = start_stamp,
  request: Request<Attribute> = Request {},
}

pub fn none_marked<Attribute>(_attribute: Attribute) -> Bool { false }

pub fn Journal.new(take is_marked: fn(Attribute) -> Bool) -> Journal<Attribute, Value> {
  Journal { is_marked, entries: Map(), facts: Map() }
}

// Takes each outcome that depends on the `changed` facts out of `answers`. It never goes through a
// read that's in doubt already, so answers that nobody requests again cost later edits nothing.
pub fn Journal.doubt(edit self, changed: [Fact], edit answers: Answers<Attribute, Value>) {
  claim (old answers).keeps(answers)

  var unvisited = List<Reader>()
  for fact in changed {
    if edit @facts.get(fact) is some(readers) { readers.doubt(edit unvisited) }
  }

  while unvisited.pop() is some(reader) {
    outcome = answers.forget(@entries.key_at(reader.slot))
    edit entry = @entry(reader.slot)
    entry.doubts.push(reader.index)
    if outcome is not none { entry.readers.doubt(edit unvisited) }
    if take outcome is some(:value(value)) { entry.earlier = value }
  }
}

// Puts them all in doubt, and adds those that weren't to `newly`.
fn Readers.doubt(edit self, edit newly: List<Reader>) {
  newly.extend(@all[@doubted..])
  @doubted = @all.size
}

fn Journal.id_of(edit self, slot: Slot<Attribute>) -> Id {
  @entries.position(slot) else @entries.position_or_insert(slot, Entry { stamp: @new_stamp() })
}

fn Journal.new_stamp(edit self) -> Stamp {
  @last_stamp += 1
  @last_stamp
}

fn Journal.entry(self, id: Id) -> edit Entry<Value> { @entries.value_at(id) }

fn Journal.readers_of(self, source: Source) -> edit Readers {
  match source {
    :fact(position) => @facts.value_at(position)
    :slot(id, _, _) => @entries.value_at(id).readers
    :chain(id) => @chains.readers_of(@entries.key_at(id))
  }
}

fn Journal.add_batch(edit self, id: Id, sources: [Source]) {
  batch_end = @entry(id).reads.size + sources.size
  for source in sources {
    @entry(id).reads.push(Read { source, batch_end })
    @list(Reader { slot: id, index: @entry(id).reads.size - 1 })
  }
}

fn Journal.read_of(self, reader: Reader) -> edit Read { @entry(reader.slot).reads[reader.index] }

// Lists a read among its source's readers, as one that isn't in doubt.
fn Journal.list(edit self, reader: Reader) {
  source = copy @read_of(reader).source
  @read_of(reader).place = @readers_of(source).all.size
  push_sparingly(edit @readers_of(source).all, reader)
}

// Takes a read out of its source's readers, if it's listed there.
fn Journal.unlist(edit self, reader: Reader) {
  var gap = @read_of(reader).place.take() else return
  source = copy @read_of(reader).source
  if gap < @readers_of(source).doubted {
    @readers_of(source).doubted -= 1
    gap = @fill_gap(source, gap, @readers_of(source).doubted)
  }

  last = @fill_gap(source, gap, @readers_of(source).all.size - 1)
  @readers_of(source).all.truncate(last)
}

// Moves the reader at `place` into a gap among a source's readers, and returns the new gap.
fn Journal.fill_gap(edit self, source: Source, gap: Size, place: Size) -> Size {
  if place != gap {
    moved = copy @readers_of(source).all[place]
    @readers_of(source).all[gap] = moved
    @read_of(moved).place = gap
  }

  place
}

// There are several lists for each slot, and most have one item, so they start with no spare room.
fn push_sparingly<T: Owned>(edit items: List<T>, take item: T) {
  if items.is_empty() { items.reserve_exact(1) }
  items.push(item)
}

// Removes all but the first `count` of a slot's reads, which have to hold on the tree as it is now.
// So those are no longer in doubt.
fn Journal.keep_reads(edit self, id: Id, count: Size) {
  for index in @entry(id).doubts.take() {
    @unlist(Reader { slot: id, index })
    if index < count { @list(Reader { slot: id, index }) }
  }

  for index in reverse count..@entry(id).reads.size { @unlist(Reader { slot: id, index }) }
  @entry(id).reads.truncate(count)
}
