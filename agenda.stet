// The slots that a request has begun and not finished, and the order to work on them in.
//
// They form a stack of groups, each waiting for the next. A slot starts as a group of its own. When
// the top group asks for a slot lower down, the groups in between are a cycle. If all their slots
// are circular, they merge into one group, whose members read each other's guesses and are run
// again until none of those changes.
//
// This is why the order of requests can't matter, even for rules with several solutions or none.
// A group works on the head of its queue alone, so it waits for one slot at a time, and what it
// does next depends only on its own state and on answers that are final. So no group is on two
// cycles, and neither finishing one group nor merging one cycle changes what any other will do.
// All that a request chooses is where a cycle is entered, and `merge` takes no notice of that.
//
// A failure is no different. The groups on a cycle fail together, whatever they needed of each
// other, since letting one carry on would favor the place where the cycle was entered. A group that
// only waits for them then fails or carries on, just as if they had failed in an earlier request.
//
// A member that waits stays ahead of the rest of its group, even through a merge. So no guess that
// it has read changes meanwhile, and its next run begins with the same steps. recall.stet relies on
// that, and solver.tests checks it.
part agenda_rules

import graph { Graph }
import ./answers { Answers }
import ./history {
  Run, are_needed, has_asked, is_circular, is_cycle, is_exact, is_needed, turn_keeps_cycle,
}
import ./ranked { Ranked }
import ./slot { Need, Problem, Slot, find_first, undeclared_cycle }
import ./sweep { find_sweep }

// Declares an attribute circular. On a cycle, it's `start` until its rule gives something else. At
// each node, its value may change `limit` times, and one more change is a failure.
pub data Circular<Value: Owned> { start: Value, limit: Size }

pub fn all_ordinary<Attribute, Value: Owned>(_attribute: Attribute) -> Circular<Value>? { none }

// A slot's place among the tasks.
pub type Position = Int

// A problem that the current slot has met. The slots from `position` up are on a cycle with that
// one, so none of them can carry on past it.
pub data Failure<Attribute: Ranked> { problem: Problem<Attribute>, position: Position }

// A group works in passes. A member that has changed, or has read many guesses, isn't run again in
// that pass. Otherwise one that reads thousands of others could be run again after each of them.
// Any other member may be, so that a change with two routes to it doesn't take a second pass.
//
// Most cycles settle in a few passes that just follow the changes. But that can run a total between
// two changes of its inputs, all along a line, and in pass after pass. So once a member has changed
// a few times, a pass is a sweep where possible: its members are queued after all that they read.
type Status =
  | queued   // It's yet to run in this pass.
  | planned  // It's in the queue, but is skipped unless something that it read changes first.
  | ran      // It's done for this pass.
  | stale    // It's done for this pass, and something that it read has changed since.
  | idle     // Nothing that it read has changed, and it's queued as soon as something does.

// A member that reads no more guesses than this is cheap enough to run after each of their changes.
const few_guesses = 16

// A pass that follows no more links than this is too small to be worth putting in order.
const little_work = 16

// Planning a sweep may follow this many links for each that the last pass did. So it sees somewhat
// beyond the members that ran, but small passes in a large group stay cheap.
const planning_per_work = 4

// A circular slot's value so far. `readers` are the members of its group that have asked for it.
// `work` is how many links its last run followed, to what it read and to the readers of a change.
// It `is_cut` if this pass is a sweep that has it before something that it reads.
type Guess<Value: Owned> {
  value: Value,
  limit: Size,
  changes: Size = 0,
  work: Size = 0,
  is_cut: Bool = false,
  readers: Set<Position> = Set(),
  status: Status = :queued,
  next: Position? = none,
}

// `wanted` is what the slot has asked for and not yet pursued, with the first at the end, and
// `need` is what it asked of those. A slot has a guess once it's found to be on a cycle.
type Task<Attribute: Ranked, Value: Owned> {
  wanted: List<Slot<Attribute>> = [],
  need: Need = :value,
  guess: Box<Guess<Value>>? = none,
}

// Some of a group's members. They're linked by their guesses' `next`, so that joining two sequences
// takes constant time.
type Sequence { head: Position, tail: Position }

fn Sequence.of(position: Position) -> Sequence { Sequence { head: position, tail: position } }

// Its members are the tasks from `start` up to the next group's. The one at `start` is what the
// group below is waiting for. `queue` has the members that are yet to run in this pass, and `ran`
// has those that are done for it, latest first. It only looks for a sweep if one of those has
// changed `sweep_after` times. It `is_repeating` once it, or a group that merged into it, has begun
// a second pass.
type Group {
  start: Position,
  queue: Sequence?,
  ran: Sequence? = none,
  sweep_after: Size = 3,
  is_repeating: Bool = false,
}

pub type Agenda<Attribute: Ranked, Value: Copy + Owned + Equal> {
  tasks: Map<Slot<Attribute>, Task<Attribute, Value>>,
  groups: List<Group>,
  pub readonly runs: ProofOnly<List<Run<Attribute, Value>>> = proof_only([]),
}

pub fn Agenda.new(take goal: Slot<Attribute>) -> Agenda<Attribute, Value> {
  claim result.is_well_formed()

  var agenda = Agenda<Attribute, Value> { tasks: Map(), groups: [] }
  agenda.begin(goal)
  agenda
}

pub fn Agenda.is_empty(self) -> Bool { @tasks.is_empty() }

// Returns how many slots are unfinished.
pub fn Agenda.size(self) -> Size { @tasks.size }

// Returns the current slot's position.
pub fn Agenda.head(self) -> Position { @top().unsettled_queue().head }

// Returns the slot to work on.
pub fn Agenda.current(self) -> read Slot<Attribute> { @tasks.key_at(@head()) }

// Returns what the current slot needs of those that it wants.
pub fn Agenda.need(self) -> Need { @need_of(@top()) }

// Returns a slot's position and its value so far, if it's on a cycle with the current slot.
pub fn Agenda.guess(self, slot: Slot<Attribute>) -> (Position, read Value)? {
  from self

  if @tasks.value_at(@top().start).guess is none { return none }
  position = try @tasks.position(slot)
  if position >= @top().start { (position, @guess_at(position).value) } else { none }
}

// Adds to the runs that this request has made.
pub fn Agenda.note(edit self, run: ProofOnly<Run<Attribute, Value>>) {
  claim if (old self).is_well_formed() { @is_well_formed() }

  @runs = proof_only(@runs + [run])
}

// Notes what the current slot's rule is waiting for, and the guesses that it read on the way.
internal fn Agenda.want(
  edit self,
  take slots: List<Slot<Attribute>>,
  need: Need,
  guesses_read: [Position],
) {
  proved require @is_well_formed() and every slot in slots { @current_has_asked(slot) }
  proved require @current_has_read(guesses_read)
  claim @is_well_formed() and @has_shape_of(old self)

  @add_reader(@head(), guesses_read)
  slots.reverse()
  edit task = @tasks.value_at(@head())
  task.wanted = slots
  task.need = need
}

// Removes and returns the next slot that the current one wants. If there's none, its rule can run.
internal fn Agenda.next_wanted(edit self) -> Slot<Attribute>? {
  proved require @is_well_formed()
  claim @is_well_formed() and @has_shape_of(old self)
  claim identical(@groups, old @groups) and if result is some(wanted) { @current_has_asked(wanted) }

  @tasks.value_at(@head()).wanted.pop()
}

// Has the current slot wait for `wanted`, which has no answer yet.
internal fn Agenda.pursue(
  edit self,
  take wanted: Slot<Attribute>,
  circular: fn(Attribute) -> Circular<Value>?,
) fails Failure<Attribute> {
  proved require @is_well_formed() and @current_has_asked(wanted)
  claim @is_well_formed()
  claim if fails failure { is_exact(failure.problem, @runs, circular) }
  claim if fails failure {
    @has_from(failure.position, old wanted) and @current_has_asked(old wanted)
  }

  claim every slot: Slot<Attribute> {
    if (old self).has(slot) { @has(slot) }
  }

  claim every slot: Slot<Attribute> {
    if @has(slot) { (old self).has(slot) or slot == old wanted }
  }

  claim if (old self).guesses_only(circular) { @guesses_only(circular) }

  if @guess(wanted)?.0 is some(member) { return @add_reader(@head(), [member]) }
  position = @tasks.position(wanted) else return @begin(wanted)
  cycle = @cycle_from(position)
  for link in cycle {
    if @tasks.value_at(link.exit).guess is not none { continue }
    Circular { start, limit } = circular(@tasks.key_at(link.exit).attribute) else {
      chain = @cycle_of(@path_around(cycle))
      prove chain.has(@tasks.key_at(link.exit))
      problem = undeclared_cycle(chain)
      proof turn_keeps_cycle(problem, chain, @tasks.key_at(link.exit), @runs, circular)
      fail Failure { problem, position }
    }

    @tasks.value_at(link.exit).guess = Box.of(Guess { value: start, limit })
  }

  @merge(cycle)
}

// Takes the value that the current slot's rule gave from the guesses that it read, and moves each
// slot whose value is now final to `answers`.
internal fn Agenda.complete(
  edit self,
  take value: Value,
  guesses_read: [Position],
  edit answers: Answers<Attribute, Value>,
) fails Failure<Attribute> {
  proved require @is_apart_from(answers)
  proved require @is_well_formed() and @current_has_read(guesses_read)
  claim @is_apart_from(answers) and answers.keeps(old answers) and @accounts_for(old self, answers)
  claim answers.has_no_new_problem(old answers, none)
  claim if fails failure {
    failure.problem is :unsettled(chain, _)
      and is_cycle(chain.value, @runs)
      and @is_in_top(failure.position)
  }

  claim @is_well_formed() and @has_no_new_guesses(old self) and if fails { @is_iterating() }
  claim every slot: Slot<Attribute> {
    if (old answers).outcome(slot) is none and answers.outcome(slot) is not none {
      slot == (old self).current() or (old self).has_guess(slot)
    }
  }

  claim every slot, _ in @tasks { (old self).has(slot) }
  claim if not (old self).is_iterating() {
    succeeds and identical(answers.value((old self).current()), some(old value))
  }

  head = @head()
  if @tasks.value_at(head).guess is none {
    _ = @groups.pop()
    return answers.record(@pop_task().0, :value(value))
  }

  @add_reader(head, guesses_read)
  has_changed = value != @guess_at(head).value
  readers_told = if has_changed { @guess_at(head).readers.size } else { 0 }
  @guess_at(head).work = guesses_read.size + readers_told
  @end_turn(is_done: has_changed or guesses_read.size > few_guesses)
  if has_changed { @revise(head, value) }
  @skip_unaffected()
  if @top().queue is none { @start_pass() }
  if @top().queue is none { @finish_settled(edit answers) }
}

// Gives a failure's problem to the groups that it's in, and to those that wait for a value from
// them. It stops at the first that only needs an outcome.
internal fn Agenda.abandon(
  edit self,
  failure: Failure<Attribute>,
  edit answers: Answers<Attribute, Value>,
) {
  proved require @is_apart_from(answers)
  proved require @is_well_formed() and @slot_at(failure.position) is not none
  claim @is_well_formed() and @has_first_tasks_of(old self) and @size() <= failure.position
  claim @is_apart_from(answers) and answers.keeps(old answers) and @accounts_for(old self, answers)
  claim answers.has_no_new_problem(old answers, failure.problem)

  // A rule that needs a failed slot's value never carries on.
  claim @groups.is_empty() or @need() == :outcome
  claim every slot: Slot<Attribute> {
    if (old self).has(slot) and not @has(slot) {
      answers.has_problem(slot)
    } else {
      identical(answers.outcome(slot), (old answers).outcome(slot))
    }
  }

  var level = @level_of(failure.position)
  while level > 0 and @need_of(@groups[level - 1]) == :value { level -= 1 }
  start = @groups[level].start
  @groups.truncate(level)
  while @tasks.size > start {
    invariant @is_apart_from(answers) and answers.keeps(old answers)
    invariant answers.has_no_new_problem(old answers, failure.problem)
    invariant start <= @tasks.size and @has_first_tasks_of(old self)
    invariant every slot: Slot<Attribute> {
      if (old self).has(slot) and not @has(slot) {
        answers.has_problem(slot)
      } else {
        identical(answers.outcome(slot), (old answers).outcome(slot))
      }
    }

    answers.record(@pop_task().0, :problem(failure.problem))
  }
}

fn Agenda.finish_settled(edit self, edit answers: Answers<Attribute, Value>) {
  proved require @is_apart_from(answers)
  proved require @is_well_formed()
  claim @is_apart_from(answers) and answers.keeps(old answers) and @accounts_for(old self, answers)
  claim @is_well_formed() and @has_first_tasks_of(old self)
  claim answers.has_no_new_problem(old answers, none)
  claim every slot: Slot<Attribute> {
    if (old answers).outcome(slot) is none and answers.outcome(slot) is not none {
      (old self).has_guess(slot)
    }
  }

  start = @top().start
  _ = @groups.pop()
  while @tasks.size > start {
    invariant start <= @tasks.size and @has_first_tasks_of(old self)
    invariant answers.has_no_new_problem(old answers, none)
    invariant every slot: Slot<Attribute> {
      if (old answers).outcome(slot) is none and answers.outcome(slot) is not none {
        (old self).has_guess(slot)
      }
    }

    (slot, task) = @pop_task()
    guess: Guess<Value> = task.guess else panic("a slot on a cycle has a guess")
    answers.record(slot, :value(guess.value))
  }
}

fn Agenda.begin(edit self, take slot: Slot<Attribute>) {
  proved require @is_well_formed() and not @has(slot)
  proved require @groups.is_empty() or @current_has_asked(slot)
  claim @is_well_formed()

  position = @tasks.size
  _ = @tasks.put(slot, Task {})
  @groups.push(Group { start: position, queue: Sequence.of(position) })
}

fn Agenda.pop_task(edit self) -> (Slot<Attribute>, Task<Attribute, Value>) {
  claim @tasks.size == old @tasks.size - 1 and @has_first_tasks_of(old self)
  claim result.0 == (old self).tasks.key_at(@tasks.size)

  slot = copy @tasks.key_at(@tasks.size - 1)
  task = @tasks.swap_remove(slot) else panic("the slot came from the tasks")
  (slot, task)
}

fn Agenda.top(self) -> edit Group { @groups[@groups.size - 1] }

// Returns which of the groups a task is in.
fn Agenda.level_of(self, position: Position) -> Int {
  @groups.find_last_where(group => group.start <= position) else panic("every task is in a group")
}

fn Agenda.need_of(self, group: Group) -> Need { @tasks.value_at(group.unsettled_queue().head).need }

fn Group.unsettled_queue(self) -> Sequence {
  @queue else panic("a group is removed when it settles")
}

fn Agenda.guess_at(self, position: Position) -> edit Guess<Value> {
  @tasks.value_at(position).guess else panic("a slot on a cycle has a guess")
}

fn Agenda.add_reader(edit self, reader: Position, members: [Position]) {
  // The positions have passed through a user's rule, which a proof can't see into.
  require members.all(member => @top().start <= member < @tasks.size)
  proved require @is_well_formed() and @is_in_top(reader)
  proved require every member in members {
    if @is_in_top(member) { @leads_to(reader, member) }
  }

  claim @is_well_formed() and @has_shape_of(old self)

  for member in members {
    invariant @is_well_formed() and @has_shape_of(old self)

    @guess_at(member).readers.add(reader)
  }
}

// Notes the links that the top group's members have asked for and not yet pursued, since a shortest
// cycle may use them.
fn Agenda.add_waiting_readers(edit self) {
  proved require @is_well_formed()
  claim @is_well_formed() and @has_shape_of(old self)

  // The order of readers decides between cycles that are as short, so it can't be by position.
  start = @top().start
  var readers = List.filled_by(@tasks.size - start, offset => start + offset)
  readers.retain(reader => not @tasks.value_at(reader).wanted.is_empty())
  readers.sort_with((a, b) => Ranked.precedes(@tasks.key_at(a), @tasks.key_at(b)))
  for reader in readers {
    members = @tasks.value_at(reader).wanted.filter_map(wanted => @guess(wanted)?.0)
    @add_reader(reader, members)
  }
}

// Changes a guess, and sees that the members that have read it are run again. They go first, so
// that one change is followed to its end before the next. If many set out side by side along a
// running total, each would change every member after it, and use up their limits.
fn Agenda.revise(edit self, position: Position, take value: Value) fails Failure<Attribute> {
  proved require @is_well_formed() and @is_in_top(position)
  claim @is_well_formed() and @has_shape_of(old self)
  claim if fails failure {
    failure.problem is :unsettled(chain, _)
      and is_cycle(chain.value, @runs)
      and failure.position == position
  }

  edit guess = @guess_at(position)
  if guess.changes == guess.limit {
    limit = guess.limit
    @add_waiting_readers()
    chain = Frozen.of(@cycle_of(@route(position, position)))
    fail Failure { problem: :unsettled(chain, limit), position }
  }

  guess.changes += 1
  guess.value = value
  for reader in guess.readers.keys() {
    invariant @is_well_formed() and @has_shape_of(old self)

    match @guess_at(reader).status {
      :idle => @enqueue(reader, :front)
      :planned => @guess_at(reader).status = :queued
      :ran => @guess_at(reader).status = :stale
      :queued | :stale => {}
    }
  }
}

type End = front | back

fn Agenda.enqueue(edit self, position: Position, end: End, status: Status = :queued) {
  proved require @is_well_formed() and @is_in_top(position)
  claim @is_well_formed() and @has_shape_of(old self)

  @guess_at(position).status = status
  queue = match end {
    :front => @join(Sequence.of(position), @top().queue)
    :back => @join(@top().queue, Sequence.of(position))
  }

  @top().queue = queue
}

// Takes the current slot out of its group's queue, and says whether it's done for this pass. A cut
// always is, so that a change that comes around to it waits for the next sweep.
fn Agenda.end_turn(edit self, is_done: Bool) {
  proved require @is_well_formed()
  claim @is_well_formed() and @has_shape_of(old self)

  queue = @top().unsettled_queue()
  status: Status = if is_done or @guess_at(queue.head).is_cut { :ran } else { :idle }
  @guess_at(queue.head).status = status
  next = @guess_at(queue.head).next.take()
  ran = @join(if status == :ran { Sequence.of(queue.head) } else { none }, @top().ran)
  @top().queue = next.map(head => Sequence { ..queue, head })
  @top().ran = ran
}

// Ends the turns at the front of the queue that have nothing to do.
fn Agenda.skip_unaffected(edit self) {
  proved require @is_well_formed()
  claim @is_well_formed() and @has_shape_of(old self)

  while @top().queue is some(queue) and @guess_at(queue.head).status == :planned {
    invariant @is_well_formed() and @has_shape_of(old self)

    @guess_at(queue.head).work = 0
    @end_turn(is_done: false)
  }
}

// Queues the members that went stale in the pass that has just ended. Unless there's a sweep, they
// go in the opposite order, since each is stale because of a member that ran no earlier than it
// did.
fn Agenda.start_pass(edit self) {
  proved require @is_well_formed()
  claim @is_well_formed() and @has_shape_of(old self)

  last = @end_pass()
  if last.stale.is_empty() { return }
  @top().is_repeating = true
  order = @plan_sweep(last) else last.stale
  for member in order {
    @enqueue(member, :back, if @guess_at(member).status == :stale { :queued } else { :planned })
  }

  @skip_unaffected()
}

// What a pass came to. `ran` has the members that were done for it, latest first, and the rest is
// about those.
type Pass {
  ran: List<Position> = [],
  stale: List<Position> = [],
  cuts: List<Position> = [],
  work: Size = 0,
  most_changes: Size = 0,
}

// Leaves each member stale or idle.
fn Agenda.end_pass(edit self) -> Pass {
  proved require @is_well_formed()
  claim @is_well_formed() and @has_shape_of(old self) and @is_of_top(result)

  var pass = Pass {}, next = @top().ran.take()?.head
  while next is some(position) {
    invariant @is_well_formed() and @has_shape_of(old self) and @is_of_top(pass)
    invariant if next is some(member) { @is_in_top(member) }

    edit guess = @guess_at(position)
    next = guess.next.take()
    pass.ran.push(position)
    if guess.status == :stale { pass.stale.push(position) } else { guess.status = :idle }
    if replace(edit guess.is_cut, false) { pass.cuts.push(position) }
    pass.work += guess.work
    pass.most_changes = max(pass.most_changes, guess.changes)
  }

  pass
}

// Returns the order of a sweep and marks its cuts, if the pass after `last` is to be one.
fn Agenda.plan_sweep(edit self, last: Pass) -> List<Position>? {
  proved require @is_well_formed() and @is_of_top(last)
  claim @is_well_formed() and @has_shape_of(old self)

  // A stale member that was left out would keep a value that's still changing.
  claim if result is some(order) {
    @are_in_top(order) and every member in last.stale { order.has(member) }
  }

  if last.work <= little_work or last.most_changes < @top().sweep_after { return none }

  // If each had one link in and one out, following the changes is already the best order.
  if last.work == 2 * last.ran.size { return none }

  // With these first, a sweep starts where the last pass stopped.
  starts = last.cuts.reversed() + last.stale + last.ran
  (members, readers) = @readers_from(starts, planning_per_work * last.work)
  sweep = find_sweep(readers, last.cuts.size) else {
    // It's likely to be no different next time, so it looks less and less often.
    @top().sweep_after = last.most_changes + 1 + last.most_changes / 8
    return none
  }

  for cut in sweep.cuts {
    invariant @is_well_formed() and @has_shape_of(old self)

    @guess_at(members[cut]).is_cut = true
  }

  sweep.arrange(members)
}

// Returns `starts` and the members that their changes can reach by `most_links` links in all, and a
// graph of those links. They're numbered as they're met, since positions depend on the request.
fn Agenda.readers_from(self, starts: [Position], most_links: Int) -> (List<Position>, Graph) {
  proved require @is_well_formed() and @are_in_top(starts)
  claim @are_in_top(result.0) and every member in starts { result.0.has(member) }
  claim result.0.size <= result.1.node_count

  var members = Set.of(starts), readers = Graph.new()
  while readers.node_count < members.size {
    invariant every met in members { @is_in_top(met) }
    invariant every start in starts { members.has(start) }

    member = copy members.key_at(readers.node_count)
    guess = @guess_at(member)
    if readers.targets.size + guess.readers.size <= most_links {
      for reader in guess.readers {
        if reader == member { continue }
        number = members.position(reader) else members.size
        if number == members.size { members.add(reader) }
        readers.add(number)
      }
    }

    readers.end_node()
  }

  (members.keys(), readers)
}

fn Agenda.join(edit self, front: Sequence?, back: Sequence?) -> Sequence? {
  proved require @is_well_formed() and @top_holds(front) and @top_holds(back)
  claim @is_well_formed() and @has_shape_of(old self) and @top_holds(result)

  first = front else return back
  second = back else return front
  @guess_at(first.tail).next = second.head
  Sequence { head: first.head, tail: second.tail }
}

// One group on a cycle. The group before it asked for `entry`, and its own `exit` asked for the
// next link's.
type Link { group: Group, entry: Position, exit: Position }

// Returns the cycle that the current slot closes by asking for the one at `position`.
fn Agenda.cycle_from(self, position: Position) -> List<Link> {
  proved require @is_well_formed() and 0 <= position < @tasks.size
  proved require @current_has_asked(@tasks.key_at(position))
  claim @is_top_of(result) and @goes_around(result)

  @groups[@level_of(position)..].map(group => {
    Link { group, entry: max(group.start, position), exit: group.unsettled_queue().head }
  })
}

// Makes one group of the top ones, which form `cycle`.
fn Agenda.merge(edit self, cycle: [Link]) {
  proved require @is_well_formed() and @is_top_of(cycle) and @goes_around(cycle)
  proved require every link in cycle { @is_on_cycle(link.exit) }
  claim @is_well_formed() and @has_slots_of(old self) and @has_no_new_guesses(old self)

  @groups.truncate(@groups.size - cycle.size)
  is_repeating = cycle.any(link => link.group.is_repeating)
  @groups.push(Group { start: cycle[0].group.start, queue: none, is_repeating })
  spec merged = self
  prove every link in cycle {
    @is_in_top(link.entry)
      and @is_in_top(link.exit)
      and @top_holds(link.group.queue)
      and @top_holds(link.group.ran)
  }

  for index, link in cycle {
    invariant @is_well_formed() and @has_shape_of(merged)

    @add_reader(link.exit, [cycle[(index + 1) % cycle.size].entry])
  }

  // After the lead, each follows the one that it asked for, so a change goes around in one pass.
  lead = @find_lead(cycle)
  for steps_back in 0..cycle.size {
    group = cycle[(lead - steps_back).floor_mod(cycle.size)].group
    queue = @join(@top().queue, group.queue)
    ran = @join(group.ran, @top().ran)
    @top().queue = queue
    @top().ran = ran
  }
}

// Returns which link of a cycle goes first. It's chosen by its slot, and never by its position,
// which depends on the request.
//
// It's one that asked for a repeating group if there is one, so that new members run before the
// old one that wants them. Otherwise it could take a pass to find each one along a line.
fn Agenda.find_lead(self, cycle: [Link]) -> Int {
  var leads = List.filled_by(cycle.size, index => index)
  if cycle.any(link => link.group.is_repeating) {
    leads.retain(index => cycle[(index + 1) % cycle.size].group.is_repeating)
  }

  leads[find_first(leads.map(index => copy @tasks.key_at(cycle[index].exit)))]
}

// Returns the slots along a path that leads back to its start.
fn Agenda.cycle_of(self, path: [Position]) -> List<Slot<Attribute>> {
  proved require path.size > 0 and @is_path(path, path[0], path[0])
  claim is_cycle(result, @runs)
  claim result.size == path.size
    and every index, position in path { @slot_at(position) == result[index] }

  chain = path.map(position => copy @tasks.key_at(position))
  prove every index, position in path { @tasks.position(chain[index]) == position }
  chain
}

// Returns the tasks along a cycle, including those that lead through each group on it.
fn Agenda.path_around(self, cycle: [Link]) -> List<Position> {
  proved require @is_well_formed() and @is_top_of(cycle) and @goes_around(cycle)
  claim @is_path(result, cycle[0].entry, cycle[0].entry)
  claim every link in cycle { result.has(link.exit) }

  var path = List<Position>()
  for done, link in cycle {
    invariant if done == 0 {
      path.is_empty()
    } else {
      @is_path(path, cycle[0].entry, cycle[if done < cycle.size { done } else { 0 }].entry)
    }

    invariant done == cycle.size or every position in path { position < cycle[done].group.start }

    if link.entry != link.exit { path.append(@route(link.entry, link.exit)) }
    path.push(link.exit)
  }

  path
}

// Returns a shortest path of members that leads from `source` to `target`, without `target` at its
// end. If they're the same, that's a cycle.
fn Agenda.route(self, source: Position, target: Position) -> List<Position> {
  proved require @is_well_formed() and 0 <= target < @tasks.size
  claim @is_path(result, source, target)
  claim every position in result {
    @are_together(target, position) and (position != target or source == target)
  }

  next_step = @search_back(source, target)
  var path = List<Position>(), position = source
  loop {
    invariant if path.is_empty() {
      position == source
    } else {
      position != target and @is_path(path, source, position)
    }

    invariant every earlier in path {
      @are_together(target, earlier)
        and (earlier != target or source == target)
        and rank_in(next_step, position) < rank_in(next_step, earlier)
    }

    path.push(position)
    position = next_step[position]
    if position == target { return path }
  }
}

// Returns the next step toward `target` from each member, nearest first, until it has reached
// `source`. It searches backward, since guesses know their readers.
fn Agenda.search_back(self, source: Position, target: Position) -> Map<Position, Position> {
  proved require @is_well_formed() and 0 <= target < @tasks.size
  claim result.has(source) and @steps_toward(result, target)

  var next_step = Map<Position, Position>(), frontier = Deque<Position>()
  frontier.push_back(target)
  while not next_step.has(source) {
    invariant every member in frontier { member == target or next_step.has(member) }

    position = frontier.pop_front() else panic("each member of a group leads to every other")
    for reader in @guess_at(position).readers {
      invariant @steps_toward(next_step, target) and (position == target or next_step.has(position))

      if next_step.has(reader) { continue }
      next_step[reader] = position
      frontier.push_back(reader)
    }
  }

  next_step
}
