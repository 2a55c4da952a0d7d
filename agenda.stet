// The slots that a request has begun and not finished, and the order to work on them in.
//
// They form a stack of groups, each waiting for the next. A slot starts as a group of its own. When
// the top group asks for a slot lower down, the groups in between are a cycle. If all their slots
// are circular, they merge into one group, whose members read each other's guesses and are run
// again until none of those changes.
//
// This is why the order of requests can't matter, even for rules with several solutions or none.
// A group works on the head of its queue alone, so it waits for one slot at a time, and what it
// does next depends only on its own state and on answers that are final. So no group is on two
// cycles, and neither finishing one group nor merging one cycle changes what any other will do.
// All that a request chooses is where a cycle is entered, and `merge` takes no notice of that.
//
// A failure is no different. The groups on a cycle fail together, whatever they needed of each
// other, since letting one carry on would favor the place where the cycle was entered. A group that
// only waits for them then fails or carries on, just as if they had failed in an earlier request.
//
// A member that waits stays ahead of the rest of its group, even through a merge. So no guess that
// it has read changes meanwhile, and its next run begins with the same steps. recall.stet relies on
// that, and solver.tests checks it.
//
// This file keeps the stack. agenda_passes.stet orders the runs within a group, agenda_merge.stet
// makes one group of a cycle, and agenda_trace.stet finds the chain that a problem reports.
part agenda_merge, agenda_passes, agenda_rules, agenda_trace

import graph { Graph }
import ./answers { Answers }
import ./history {
  Run, are_needed, has_asked, is_circular, is_cycle, is_exact, is_needed, turn_keeps_cycle,
}
import ./ranked { Ranked }
import ./slot { Need, Problem, Slot, find_first, undeclared_cycle }
import ./sweep { find_sweep }

// Declares an attribute circular. On a cycle, it's `start` until its rule gives something else. At
// each node, its value may change `limit` times, and one more change is a failure.
pub data Circular<Value: Owned> { start: Value, limit: Size }

pub fn all_ordinary<Attribute, Value: Owned>(_attribute: Attribute) -> Circular<Value>? { none }

// A slot's place among the tasks.
pub type Position = Int

// A problem that the current slot has met. The slots from `position` up are on a cycle with that
// one, so none of them can carry on past it.
pub data Failure<Attribute: Ranked> { problem: Problem<Attribute>, position: Position }

// `wanted` is what the slot has asked for and not yet pursued, with the first at the end, and
// `need` is what it asked of those. A slot has a guess once it's found to be on a cycle.
type Task<Attribute: Ranked, Value: Owned> {
  wanted: List<Slot<Attribute>> = [],
  need: Need = :value,
  guess: Box<Guess<Value>>? = none,
}

// Its members are the tasks from `start` up to the next group's. The one at `start` is what the
// group below is waiting for. `queue` has the members that are yet to run in this pass, and `ran`
// has those that are done for it, latest first. It only looks for a sweep if one of those has
// changed `sweep_after` times. It `is_repeating` once it, or a group that merged into it, has begun
// a second pass.
type Group {
  start: Position,
  queue: Sequence?,
  ran: Sequence? = none,
  sweep_after: Size = 3,
  is_repeating: Bool = false,
}

pub type Agenda<Attribute: Ranked, Value: Copy + Owned + Equal> {
  tasks: Map<Slot<Attribute>, Task<Attribute, Value>>,
  groups: List<Group>,
  pub readonly runs: ProofOnly<List<Run<Attribute, Value>>> = proof_only([]),
}

pub fn Agenda.new(take goal: Slot<Attribute>) -> Agenda<Attribute, Value> {
  claim result.is_well_formed()

  var agenda = Agenda<Attribute, Value> { tasks: Map(), groups: [] }
  agenda.begin(goal)
  agenda
}

pub fn Agenda.is_empty(self) -> Bool { @tasks.is_empty() }

// Returns how many slots are unfinished.
pub fn Agenda.size(self) -> Size { @tasks.size }

// Returns the current slot's position.
pub fn Agenda.head(self) -> Position { @top().unsettled_queue().head }

// Returns the slot to work on.
pub fn Agenda.current(self) -> read Slot<Attribute> { @tasks.key_at(@head()) }

// Returns what the current slot needs of those that it wants.
pub fn Agenda.need(self) -> Need { @need_of(@top()) }

// Returns a slot's position and its value so far, if it's on a cycle with the current slot.
pub fn Agenda.guess(self, slot: Slot<Attribute>) -> (Position, read Value)? {
  from self

  if @tasks.value_at(@top().start).guess is none { return none }
  position = try @tasks.position(slot)
  if position >= @top().start { (position, @guess_at(position).value) } else { none }
}

// Adds to the runs that this request has made.
pub fn Agenda.note(edit self, run: ProofOnly<Run<Attribute, Value>>) {
  claim if (old self).is_well_formed() { @is_well_formed() }

  @runs = proof_only(@runs + [run])
}

// Notes what the current slot's rule is waiting for, and the guesses that it read on the way.
internal fn Agenda.want(
  edit self,
  take slots: List<Slot<Attribute>>,
  need: Need,
  guesses_read: [Position],
) {
  proved require @is_well_formed() and every slot in slots { @current_has_asked(slot) }
  proved require @current_has_read(guesses_read)
  claim @is_well_formed() and @has_shape_of(old self)

  @add_reader(@head(), guesses_read)
  slots.reverse()
  edit task = @tasks.value_at(@head())
  task.wanted = slots
  task.need = need
}

// Removes and returns the next slot that the current one wants. If there's none, its rule can run.
internal fn Agenda.next_wanted(edit self) -> Slot<Attribute>? {
  proved require @is_well_formed()
  claim @is_well_formed() and @has_shape_of(old self)
  claim identical(@groups, old @groups) and if result is some(wanted) { @current_has_asked(wanted) }

  @tasks.value_at(@head()).wanted.pop()
}

// Has the current slot wait for `wanted`, which has no answer yet.
internal fn Agenda.pursue(
  edit self,
  take wanted: Slot<Attribute>,
  circular: fn(Attribute) -> Circular<Value>?,
) fails Failure<Attribute> {
  proved require @is_well_formed() and @current_has_asked(wanted)
  claim @is_well_formed()
  claim if fails failure { is_exact(failure.problem, @runs, circular) }
  claim if fails failure {
    @has_from(failure.position, old wanted) and @current_has_asked(old wanted)
  }

  claim every slot: Slot<Attribute> {
    if (old self).has(slot) { @has(slot) }
  }

  claim every slot: Slot<Attribute> {
    if @has(slot) { (old self).has(slot) or slot == old wanted }
  }

  claim if (old self).guesses_only(circular) { @guesses_only(circular) }

  if @guess(wanted)?.0 is some(member) { return @add_reader(@head(), [member]) }
  position = @tasks.position(wanted) else return @begin(wanted)
  cycle = @cycle_from(position)
  for link in cycle {
    if @tasks.value_at(link.exit).guess is not none { continue }
    Circular { start, limit } = circular(@tasks.key_at(link.exit).attribute) else {
      chain = @cycle_of(@path_around(cycle))
      prove chain.has(@tasks.key_at(link.exit))
      problem = undeclared_cycle(chain)
      proof turn_keeps_cycle(problem, chain, @tasks.key_at(link.exit), @runs, circular)
      fail Failure { problem, position }
    }

    @tasks.value_at(link.exit).guess = Box.of(Guess { value: start, limit })
  }

  @merge(cycle)
}

// Takes the value that the current slot's rule gave from the guesses that it read, and moves each
// slot whose value is now final to `answers`.
internal fn Agenda.complete(
  edit self,
  take value: Value,
  guesses_read: [Position],
  edit answers: Answers<Attribute, Value>,
) fails Failure<Attribute> {
  proved require @is_apart_from(answers)
  proved require @is_well_formed() and @current_has_read(guesses_read)
  claim @is_apart_from(answers) and answers.keeps(old answers) and @accounts_for(old self, answers)
  claim answers.has_no_new_problem(old answers, none)
  claim if fails failure {
    failure.problem is :unsettled(chain, _)
      and is_cycle(chain.value, @runs)
      and @is_in_top(failure.position)
  }

  claim @is_well_formed() and @has_no_new_guesses(old self) and if fails { @is_iterating() }
  claim every slot: Slot<Attribute> {
    if (old answers).outcome(slot) is none and answers.outcome(slot) is not none {
      slot == (old self).current() or (old self).has_guess(slot)
    }
  }

  claim every slot, _ in @tasks { (old self).has(slot) }
  claim if not (old self).is_iterating() {
    succeeds and identical(answers.value((old self).current()), some(old value))
  }

  if @tasks.value_at(@head()).guess is none {
    _ = @groups.pop()
    return answers.record(@pop_task().0, :value(value))
  }

  @take_turn(value, guesses_read)
  if @top().queue is none { @finish_settled(edit answers) }
}

// Gives a failure's problem to the groups that it's in, and to those that wait for a value from
// them. It stops at the first that only needs an outcome.
internal fn Agenda.abandon(
  edit self,
  failure: Failure<Attribute>,
  edit answers: Answers<Attribute, Value>,
) {
  proved require @is_apart_from(answers)
  proved require @is_well_formed() and @slot_at(failure.position) is not none
  claim @is_well_formed() and @has_first_tasks_of(old self) and @size() <= failure.position
  claim @is_apart_from(answers) and answers.keeps(old answers) and @accounts_for(old self, answers)
  claim answers.has_no_new_problem(old answers, failure.problem)

  // A rule that needs a failed slot's value never carries on.
  claim @groups.is_empty() or @need() == :outcome
  claim every slot: Slot<Attribute> {
    if (old self).has(slot) and not @has(slot) {
      answers.has_problem(slot)
    } else {
      identical(answers.outcome(slot), (old answers).outcome(slot))
    }
  }

  var level = @level_of(failure.position)
  while level > 0 and @need_of(@groups[level - 1]) == :value { level -= 1 }
  start = @groups[level].start
  @groups.truncate(level)
  while @tasks.size > start {
    invariant @is_apart_from(answers) and answers.keeps(old answers)
    invariant answers.has_no_new_problem(old answers, failure.problem)
    invariant start <= @tasks.size and @has_first_tasks_of(old self)
    invariant every slot: Slot<Attribute> {
      if (old self).has(slot) and not @has(slot) {
        answers.has_problem(slot)
      } else {
        identical(answers.outcome(slot), (old answers).outcome(slot))
      }
    }

    answers.record(@pop_task().0, :problem(failure.problem))
  }
}

fn Agenda.finish_settled(edit self, edit answers: Answers<Attribute, Value>) {
  proved require @is_apart_from(answers)
  proved require @is_well_formed()
  claim @is_apart_from(answers) and answers.keeps(old answers) and @accounts_for(old self, answers)
  claim @is_well_formed() and @has_first_tasks_of(old self)
  claim answers.has_no_new_problem(old answers, none)
  claim every slot: Slot<Attribute> {
    if (old answers).outcome(slot) is none and answers.outcome(slot) is not none {
      (old self).has_guess(slot)
    }
  }

  start = @top().start
  _ = @groups.pop()
  while @tasks.size > start {
    invariant start <= @tasks.size and @has_first_tasks_of(old self)
    invariant answers.has_no_new_problem(old answers, none)
    invariant every slot: Slot<Attribute> {
      if (old answers).outcome(slot) is none and answers.outcome(slot) is not none {
        (old self).has_guess(slot)
      }
    }

    (slot, task) = @pop_task()
    guess: Guess<Value> = task.guess else panic("a slot on a cycle has a guess")
    answers.record(slot, :value(guess.value))
  }
}

fn Agenda.begin(edit self, take slot: Slot<Attribute>) {
  proved require @is_well_formed() and not @has(slot)
  proved require @groups.is_empty() or @current_has_asked(slot)
  claim @is_well_formed()

  position = @tasks.size
  _ = @tasks.put(slot, Task {})
  @groups.push(Group { start: position, queue: Sequence.of(position) })
}

fn Agenda.pop_task(edit self) -> (Slot<Attribute>, Task<Attribute, Value>) {
  claim @tasks.size == old @tasks.size - 1 and @has_first_tasks_of(old self)
  claim result.0 == (old self).tasks.key_at(@tasks.size)

  slot = copy @tasks.key_at(@tasks.size - 1)
  task = @tasks.swap_remove(slot) else panic("the slot came from the tasks")
  (slot, task)
}

fn Agenda.top(self) -> edit Group { @groups[@groups.size - 1] }

// Returns which of the groups a task is in.
fn Agenda.level_of(self, position: Position) -> Int {
  @groups.find_last_where(group => group.start <= position) else panic("every task is in a group")
}

fn Agenda.need_of(self, group: Group) -> Need { @tasks.value_at(group.unsettled_queue().head).need }

fn Group.unsettled_queue(self) -> Sequence {
  @queue else panic("a group is removed when it settles")
}
