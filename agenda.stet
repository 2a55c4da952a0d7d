// The slots that a request has begun and not finished, and the order to work on them in.
//
// They form a stack of groups, each waiting for the next. A slot starts as a group of its own. When
// the top group asks for a slot lower down, the groups in between are a cycle. If all their slots
// are circular, they merge into one group, whose members read each other's guesses and are run
// again until none of those changes.
//
// This is why the order of requests can't matter, even for rules with several solutions or none.
// A group works on the head of its queue alone, so it waits for one slot at a time, and what it
// does next depends only on its own state and on answers that are final. So no group is on two
// cycles, and neither finishing one group nor merging one cycle changes what any other will do.
// All that a request chooses is where a cycle is entered, and `merge` takes no notice of that.
import ./ranked { Ranked }
import ./slot { Problem, Slot, find_first, undeclared_cycle }

// Declares an attribute circular. On a cycle, it's `start` until its rule gives something else. At
// each node, its value may change `limit` times, and one more change is a failure.
pub data Circular<Value: Owned> { start: Value, limit: Size }

// A slot's place among the tasks.
pub type Position = Int

// A circular slot's value so far. `readers` are the members of its group that have asked for it.
type Guess<Value: Owned> {
  value: Value,
  limit: Size,
  changes: Size = 0,
  readers: Set<Position> = Set(),
  is_queued: Bool = true,
  next_in_queue: Position? = none,
}

// `wanted` is what the slot has asked for and not yet pursued, with the first at the end. A slot
// has a guess once it's found to be on a cycle.
type Task<Attribute: Ranked, Value: Owned> {
  wanted: List<Slot<Attribute>> = [],
  guess: Box<Guess<Value>>? = none,
}

// The members that have to be run. It's linked through their guesses, so that joining two queues
// takes constant time.
type Queue { head: Position, tail: Position }

// Its members are the tasks from `start` up to the next group's. The one at `start` is what the
// group below is waiting for. A group with no queue has settled.
type Group { start: Position, queue: Queue? }

pub type Agenda<Attribute: Ranked, Value: Copy + Owned + Equal> {
  tasks: Map<Slot<Attribute>, Task<Attribute, Value>>,
  groups: List<Group>,
}

pub fn Agenda.new(take goal: Slot<Attribute>) -> Agenda<Attribute, Value> {
  var agenda = Agenda<Attribute, Value> { tasks: Map(), groups: [] }
  agenda.begin(goal)
  agenda
}

pub fn Agenda.is_empty(self) -> Bool { @groups.is_empty() }

// Returns every slot that's unfinished.
pub fn Agenda.slots(self) -> List<Slot<Attribute>> { @tasks.keys() }

// Returns the slot to work on.
pub fn Agenda.current(self) -> read Slot<Attribute> { @tasks.key_at(@head()) }

// Returns a slot's position and its value so far, if it's on a cycle with the current slot.
pub fn Agenda.guess(self, slot: Slot<Attribute>) -> (Position, read Value)? {
  from self

  if @tasks.value_at(@top().start).guess is none { return none }
  position = try @tasks.position(slot)
  if position >= @top().start { (position, @guess_at(position).value) } else { none }
}

// Notes what the current slot's rule has asked for.
pub fn Agenda.want(edit self, take slots: List<Slot<Attribute>>) {
  slots.reverse()
  @tasks.value_at(@head()).wanted = slots
}

// Removes and returns the next slot that the current one wants. If there's none, its rule can run.
pub fn Agenda.next_wanted(edit self) -> Slot<Attribute>? { @tasks.value_at(@head()).wanted.pop() }

// Has the current slot wait for `wanted`, which has no answer yet.
pub fn Agenda.pursue(
  edit self,
  take wanted: Slot<Attribute>,
  circular: fn(Attribute) -> Circular<Value>?,
) fails Problem<Attribute> {
  if @guess(wanted) is not none { return }
  position = @tasks.position(wanted) else return @begin(wanted)
  cycle = @cycle_from(position)
  for link in cycle {
    if @tasks.value_at(link.queue.head).guess is not none { continue }
    Circular { start, limit } = circular(@tasks.key_at(link.queue.head).attribute)
      else fail undeclared_cycle(@chain_around(cycle))

    @tasks.value_at(link.queue.head).guess = Box.of(Guess { value: start, limit })
  }

  @merge(cycle)
}

// Takes the value that the current slot's rule gave from the guesses that it read. It calls
// `finish` for each slot whose value is now final.
pub fn Agenda.complete(
  edit self,
  take value: Value,
  guesses_read: [Position],
  finish: fn(take Slot<Attribute>, take Value),
) fails Problem<Attribute> {
  head = @head()
  if @tasks.value_at(head).guess is none {
    _ = @groups.pop()
    return finish(@pop_task().0, value)
  }

  for position in guesses_read { @guess_at(position).readers.add(head) }
  @dequeue()
  if value != @guess_at(head).value { @revise(head, value) }
  if @top().queue is not none { return }

  start = @top().start
  _ = @groups.pop()
  while @tasks.size > start {
    (slot, task) = @pop_task()
    guess: Guess<Value> = task.guess else panic("a slot on a cycle has a guess")
    finish(slot, guess.value)
  }
}

fn Agenda.begin(edit self, take slot: Slot<Attribute>) {
  position = @tasks.size
  _ = @tasks.put(slot, Task {})
  @groups.push(Group { start: position, queue: Queue { head: position, tail: position } })
}

fn Agenda.pop_task(edit self) -> (Slot<Attribute>, Task<Attribute, Value>) {
  slot = copy @tasks.key_at(@tasks.size - 1)
  task = @tasks.swap_remove(slot) else panic("the slot came from the tasks")
  (slot, task)
}

fn Agenda.top(self) -> edit Group { @groups[@groups.size - 1] }

fn Agenda.head(self) -> Position { @top().waiting_queue().head }

fn Group.waiting_queue(self) -> Queue { @queue else panic("a group is removed when it settles") }

fn Agenda.guess_at(self, position: Position) -> edit Guess<Value> {
  @tasks.value_at(position).guess else panic("a slot on a cycle has a guess")
}

// Changes a guess, and queues the members that have read it.
fn Agenda.revise(edit self, position: Position, take value: Value) fails Problem<Attribute> {
  edit guess = @guess_at(position)
  if guess.changes == guess.limit {
    limit = guess.limit
    fail :unsettled(Frozen.of(@route(position, position)), limit)
  }

  guess.changes += 1
  guess.value = value
  for reader in guess.readers.keys() { @enqueue(reader) }
}

fn Agenda.enqueue(edit self, position: Position) {
  if replace(edit @guess_at(position).is_queued, true) { return }
  alone = Queue { head: position, tail: position }
  queue = if @top().queue is some(front) { @join(front, alone) } else { alone }
  @top().queue = queue
}

fn Agenda.dequeue(edit self) {
  queue = @top().waiting_queue()
  @guess_at(queue.head).is_queued = false
  next = @guess_at(queue.head).next_in_queue.take()
  @top().queue = next.map(head => Queue { ..queue, head })
}

fn Agenda.join(edit self, front: Queue, back: Queue) -> Queue {
  @guess_at(front.tail).next_in_queue = back.head
  Queue { head: front.head, tail: back.tail }
}

// One group on a cycle. The group before it asked for `entry`, and the head of its own queue asked
// for the next link's.
type Link { entry: Position, queue: Queue }

// Returns the cycle that the current slot closes by asking for the one at `position`.
fn Agenda.cycle_from(self, position: Position) -> List<Link> {
  first = @groups.find_last_where(group => group.start <= position) else {
    panic("every task is in a group")
  }

  @groups[first..].map(group => {
    Link { entry: max(group.start, position), queue: group.waiting_queue() }
  })
}

// Makes one group of the top ones, which form `cycle`.
fn Agenda.merge(edit self, cycle: [Link]) {
  for index, link in cycle {
    @guess_at(cycle[(index + 1) % cycle.size].entry).readers.add(link.queue.head)
  }

  // The lead is chosen by its slot, and never by its position, which depends on the request. Each
  // of the others follows the one that it asked for, so a change goes around in one pass.
  lead = find_first(cycle.map(link => copy @tasks.key_at(link.queue.head)))
  var queue = cycle[lead].queue
  for steps_back in 1..cycle.size {
    queue = @join(queue, cycle[(lead - steps_back).floor_mod(cycle.size)].queue)
  }

  @groups.truncate(@groups.size - cycle.size + 1)
  @top().queue = queue
}

// Returns the slots along a cycle, including those that lead through each group on it.
fn Agenda.chain_around(self, cycle: [Link]) -> List<Slot<Attribute>> {
  var chain = List<Slot<Attribute>>()
  for link in cycle {
    if link.entry != link.queue.head { chain.append(@route(link.entry, link.queue.head)) }
    chain.push(@tasks.key_at(link.queue.head))
  }

  chain
}

// Returns a shortest chain of members that leads from `source` to `target`, without `target` at its
// end. If they're the same, that's a cycle. It searches backward, since guesses know their readers.
fn Agenda.route(self, source: Position, target: Position) -> List<Slot<Attribute>> {
  var next_step = Map<Position, Position>(), frontier = Deque<Position>()
  frontier.push_back(target)
  while not next_step.has(source) {
    position = frontier.pop_front() else panic("each member of a group leads to every other")
    for reader in @guess_at(position).readers {
      if next_step.has(reader) { continue }
      next_step[reader] = position
      frontier.push_back(reader)
    }
  }

  var chain = List<Slot<Attribute>>(), position = source
  loop {
    chain.push(@tasks.key_at(position))
    position = next_step[position]
    if position == target { return chain }
  }
}
