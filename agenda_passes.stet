// Runs the members of the top group in turn, until none of their guesses changes.
part of agenda

// A group works in passes. A member that has changed, or has read many guesses, isn't run again in
// that pass. Otherwise one that reads thousands of others could be run again after each of them.
// Any other member may be, so that a change with two routes to it doesn't take a second pass.
//
// Most cycles settle in a few passes that just follow the changes. But that can run a total between
// two changes of its inputs, all along a line, and in pass after pass. So once a member has changed
// a few times, a pass is a sweep where possible: its members are queued after all that they read.
type Status =
  | queued   // It's yet to run in this pass.
  | planned  // It's in the queue, but is skipped unless something that it read changes first.
  | ran      // It's done for this pass.
  | stale    // It's done for this pass, and something that it read has changed since.
  | idle     // Nothing that it read has changed, and it's queued as soon as something does.

// A member that reads no more guesses than this is cheap enough to run after each of their changes.
const few_guesses = 16

// A pass that follows no more links than this is too small to be worth putting in order.
const little_work = 16

// Planning a sweep may follow this many links for each that the last pass did. So it sees somewhat
// beyond the members that ran, but small passes in a large group stay cheap.
const planning_per_work = 4

// A circular slot's value so far. `readers` are the members of its group that have asked for it.
// `work` is how many links its last run followed, to what it read and to the readers of a change.
// It `is_cut` if this pass is a sweep that has it before something that it reads.
type Guess<Value: Owned> {
  value: Value,
  limit: Size,
  changes: Size = 0,
  work: Size = 0,
  is_cut: Bool = false,
  readers: Set<Position> = Set(),
  status: Status = :queued,
  next: Position? = none,
}

// Some of a group's members. They're linked by their guesses' `next`, so that joining two sequences
// takes constant time.
type Sequence { head: Position, tail: Position }

fn Sequence.of(position: Position) -> Sequence { Sequence { head: position, tail: position } }

fn Agenda.guess_at(self, position: Position) -> edit Guess<Value> {
  @tasks.value_at(position).guess else panic("a slot on a cycle has a guess")
}

fn Agenda.add_reader(edit self, reader: Position, members: [Position]) {
  // The positions have passed through a user's rule, which a proof can't see into.
  require members.all(member => @top().start <= member < @tasks.size)
  proved require @is_well_formed() and @is_in_top(reader)
  proved require every member in members {
    if @is_in_top(member) { @leads_to(reader, member) }
  }

  claim @is_well_formed() and @has_shape_of(old self)

  for member in members {
    invariant @is_well_formed() and @has_shape_of(old self)

    @guess_at(member).readers.add(reader)
  }
}

// Takes the value that the current member's rule gave, and moves on to the next that has to be run.
// The queue is only left empty if the group has settled.
fn Agenda.take_turn(edit self, take value: Value, guesses_read: [Position])
    fails Failure<Attribute> {
  proved require @is_well_formed() and @current_has_read(guesses_read)
  claim @is_well_formed() and @has_shape_of(old self)
  claim if fails failure {
    failure.problem is :unsettled(chain, _)
      and is_cycle(chain.value, @runs)
      and @is_in_top(failure.position)
  }

  head = @head()
  @add_reader(head, guesses_read)
  has_changed = value != @guess_at(head).value
  readers_told = if has_changed { @guess_at(head).readers.size } else { 0 }
  @guess_at(head).work = guesses_read.size + readers_told
  @end_turn(is_done: has_changed or guesses_read.size > few_guesses)
  if has_changed { @revise(head, value) }
  @skip_unaffected()
  if @top().queue is none { @start_pass() }
}

// Changes a guess, and sees that the members that have read it are run again. They go first, so
// that one change is followed to its end before the next. Sweeps would keep a line within its limit
// in either order. But the order decides which solution a cycle reaches if it has several, and how
// often each member changes on the way. So any other would change some users' values and failures.
fn Agenda.revise(edit self, position: Position, take value: Value) fails Failure<Attribute> {
  proved require @is_well_formed() and @is_in_top(position)
  claim @is_well_formed() and @has_shape_of(old self)
  claim if fails failure {
    failure.problem is :unsettled(chain, _)
      and is_cycle(chain.value, @runs)
      and failure.position == position
  }

  edit guess = @guess_at(position)
  if guess.changes == guess.limit {
    limit = guess.limit
    @add_waiting_readers()
    chain = Frozen.of(@cycle_of(@route(position, position)))
    fail Failure { problem: :unsettled(chain, limit), position }
  }

  guess.changes += 1
  guess.value = value
  for reader in guess.readers.keys() {
    invariant @is_well_formed() and @has_shape_of(old self)

    match @guess_at(reader).status {
      :idle => @enqueue(reader, :front)
      :planned => @guess_at(reader).status = :queued
      :ran => @guess_at(reader).status = :stale
      :queued | :stale => {}
    }
  }
}

type End = front | back

fn Agenda.enqueue(edit self, position: Position, end: End, status: Status = :queued) {
  proved require @is_well_formed() and @is_in_top(position)
  claim @is_well_formed() and @has_shape_of(old self)

  @guess_at(position).status = status
  queue = match end {
    :front => @join(Sequence.of(position), @top().queue)
    :back => @join(@top().queue, Sequence.of(position))
  }

  @top().queue = queue
}

// Takes the current slot out of its group's queue, and says whether it's done for this pass. A cut
// always is, so that a change that comes around to it waits for the next sweep.
fn Agenda.end_turn(edit self, is_done: Bool) {
  proved require @is_well_formed()
  claim @is_well_formed() and @has_shape_of(old self)

  queue = @top().unsettled_queue()
  status: Status = if is_done or @guess_at(queue.head).is_cut { :ran } else { :idle }
  @guess_at(queue.head).status = status
  next = @guess_at(queue.head).next.take()
  ran = @join(if status == :ran { Sequence.of(queue.head) } else { none }, @top().ran)
  @top().queue = next.map(head => Sequence { ..queue, head })
  @top().ran = ran
}

// Ends the turns at the front of the queue that have nothing to do.
fn Agenda.skip_unaffected(edit self) {
  proved require @is_well_formed()
  claim @is_well_formed() and @has_shape_of(old self)

  while @top().queue is some(queue) and @guess_at(queue.head).status == :planned {
    invariant @is_well_formed() and @has_shape_of(old self)

    @guess_at(queue.head).work = 0
    @end_turn(is_done: false)
  }
}

// Queues the members that went stale in the pass that has just ended. Unless there's a sweep, they
// go in the opposite order, since each is stale because of a member that ran no earlier than it
// did.
fn Agenda.start_pass(edit self) {
  proved require @is_well_formed()
  claim @is_well_formed() and @has_shape_of(old self)

  last = @end_pass()
  if last.stale.is_empty() { return }
  @top().is_repeating = true
  order = @plan_sweep(last) else last.stale
  for member in order {
    @enqueue(member, :back, if @guess_at(member).status == :stale { :queued } else { :planned })
  }

  @skip_unaffected()
}

// What a pass came to. `ran` has the members that were done for it, latest first, and the rest is
// about those.
type Pass {
  ran: List<Position> = [],
  stale: List<Position> = [],
  cuts: List<Position> = [],
  work: Size = 0,
  most_changes: Size = 0,
}

// Leaves each member stale or idle.
fn Agenda.end_pass(edit self) -> Pass {
  proved require @is_well_formed()
  claim @is_well_formed() and @has_shape_of(old self) and @is_of_top(result)

  var pass = Pass {}, next = @top().ran.take()?.head
  while next is some(position) {
    invariant @is_well_formed() and @has_shape_of(old self) and @is_of_top(pass)
    invariant if next is some(member) { @is_in_top(member) }

    edit guess = @guess_at(position)
    next = guess.next.take()
    pass.ran.push(position)
    if guess.status == :stale { pass.stale.push(position) } else { guess.status = :idle }
    if replace(edit guess.is_cut, false) { pass.cuts.push(position) }
    pass.work += guess.work
    pass.most_changes = max(pass.most_changes, guess.changes)
  }

  pass
}

// Returns the order of a sweep and marks its cuts, if the pass after `last` is to be one.
fn Agenda.plan_sweep(edit self, last: Pass) -> List<Position>? {
  proved require @is_well_formed() and @is_of_top(last)
  claim @is_well_formed() and @has_shape_of(old self)

  // A stale member that was left out would keep a value that's still changing.
  claim if result is some(order) {
    @are_in_top(order) and every member in last.stale { order.has(member) }
  }

  if last.work <= little_work or last.most_changes < @top().sweep_after { return none }

  // If each had one link in and one out, following the changes is already the best order.
  if last.work == 2 * last.ran.size { return none }

  // With these first, a sweep starts where the last pass stopped.
  starts = last.cuts.reversed() + last.stale + last.ran
  (members, readers) = @readers_from(starts, planning_per_work * last.work)
  sweep = find_sweep(readers, last.cuts.size) else {
    // It's likely to be no different next time, so it looks less and less often.
    @top().sweep_after = last.most_changes + 1 + last.most_changes / 8
    return none
  }

  for cut in sweep.cuts {
    // Marking a cut changes no link, and no group.
    invariant @is_well_formed() and @has_shape_of(old self)

    @guess_at(members[cut]).is_cut = true
  }

  sweep.arrange(members)
}

// Returns `starts` and the members that their changes can reach by `most_links` links in all, and a
// graph of those links. They're numbered as they're met, since positions depend on the request.
fn Agenda.readers_from(self, starts: [Position], most_links: Int) -> (List<Position>, Graph) {
  proved require @is_well_formed() and @are_in_top(starts)
  claim @are_in_top(result.0) and every member in starts { result.0.has(member) }
  claim result.0.size <= result.1.node_count

  var members = Set.of(starts), readers = Graph.new()
  while readers.node_count < members.size {
    invariant every met in members { @is_in_top(met) }
    invariant every start in starts { members.has(start) }

    member = copy members.key_at(readers.node_count)
    guess = @guess_at(member)
    if readers.targets.size + guess.readers.size <= most_links {
      for reader in guess.readers {
        if reader == member { continue }
        number = members.position(reader) else members.size
        if number == members.size { members.add(reader) }
        readers.add(number)
      }
    }

    readers.end_node()
  }

  (members.keys(), readers)
}

fn Agenda.join(edit self, front: Sequence?, back: Sequence?) -> Sequence? {
  proved require @is_well_formed() and @top_holds(front) and @top_holds(back)
  claim @is_well_formed() and @has_shape_of(old self) and @top_holds(result)

  first = front else return back
  second = back else return front
  @guess_at(first.tail).next = second.head
  Sequence { head: first.head, tail: second.tail }
}
