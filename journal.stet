// What each slot's rule has read, so that an edit can find the answers that depend on it.
import ./answers { Answers }
import ./context { Step }
import ./ranked { Ranked }
import ./slot { Slot }
import ./tree_view { Fact }

// A slot's position among the entries, which never changes.
type Id = Int

// A fact's position among the facts, or a slot.
type Source = fact(Int) | slot(Id)

// `place` is where it's listed among its source's readers. It has none once that source is in
// doubt.
type Read { source: Source, place: Size? = none }

// One of a slot's reads, by its index.
type Reader { slot: Id, index: Size }

// `reads` has those of every run that led to the slot's outcome, even one on unsettled values.
type Entry { reads: List<Read> = [], readers: List<Reader> = [] }

// Only an Editor's `is_kept`. Any other stays empty.
pub type Journal<Attribute: Ranked> {
  pub readonly is_kept: Bool,
  entries: Map<Slot<Attribute>, Entry>,
  facts: Map<Fact, List<Reader>>,
}

pub fn Journal.new(is_kept: Bool) -> Journal<Attribute> {
  Journal { is_kept, entries: Map(), facts: Map() }
}

// Takes each outcome that depends on the `changed` facts out of `answers`.
pub fn Journal.doubt<Attribute: Ranked, Value: Owned>(
  edit self,
  changed: [Fact],
  edit answers: Answers<Attribute, Value>,
) {
  var unvisited = List<Reader>(), doubted = List<Id>()
  for fact in changed {
    if edit @facts.get(fact) is some(readers) { unvisited.append(readers.take()) }
  }

  while unvisited.pop() is some(reader) {
    @entry(reader.slot).reads[reader.index].place = none
    if answers.forget(@entries.key_at(reader.slot)) is none { continue }
    doubted.push(reader.slot)
    unvisited.append(@entry(reader.slot).readers.take())
  }

  for id in doubted { @keep_reads(id, 0) }
}

// Adds what a run of the slot's rule has read.
pub fn Journal.record(edit self, slot: Slot<Attribute>, steps: [Step<Attribute>]) {
  id = @id_of(slot)
  for step in steps {
    match step {
      :fact(fact) => @add_read(id, :fact(@facts.position_or_insert(fact, [])))
      :batch(batch) => for wanted in batch { @add_read(id, :slot(@id_of(wanted))) }
    }
  }
}

fn Journal.id_of(edit self, slot: Slot<Attribute>) -> Id {
  @entries.position_or_insert(slot, Entry {})
}

fn Journal.entry(self, id: Id) -> edit Entry { @entries.value_at(id) }

fn Journal.readers_of(self, source: Source) -> edit List<Reader> {
  match source {
    :fact(position) => @facts.value_at(position)
    :slot(id) => @entries.value_at(id).readers
  }
}

fn Journal.add_read(edit self, id: Id, source: Source) {
  @entry(id).reads.push(Read { source })
  @list(Reader { slot: id, index: @entry(id).reads.size - 1 })
}

// Lists a read among its source's readers.
fn Journal.list(edit self, reader: Reader) {
  source = copy @entry(reader.slot).reads[reader.index].source
  @entry(reader.slot).reads[reader.index].place = @readers_of(source).size
  @readers_of(source).push(reader)
}

// Removes all but the first `count` of a slot's reads.
fn Journal.keep_reads(edit self, id: Id, count: Size) {
  while @entry(id).reads.size > count and @entry(id).reads.pop() is some(removed) {
    place = removed.place else continue
    @readers_of(removed.source).swap_remove(place)
    moved = copy @readers_of(removed.source).get(place) else continue
    @entry(moved.slot).reads[moved.index].place = place
  }
}
