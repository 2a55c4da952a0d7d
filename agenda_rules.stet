// What stays true of an Agenda, for its claims and the solver's. None of this runs.
part of agenda

// Whether no unfinished slot has an outcome.
pub spec fn Agenda.is_apart_from(self, answers: Answers<Attribute, Value>) -> Bool {
  every slot, _ in @tasks { answers.outcome(slot) is none }
}

pub spec fn Agenda.has(self, slot: Slot<Attribute>) -> Bool { @tasks.has(slot) }

// Whether each slot that was unfinished in `earlier` is still here, or else has an outcome.
pub spec fn Agenda.accounts_for(
  self,
  earlier: Agenda<Attribute, Value>,
  answers: Answers<Attribute, Value>,
) -> Bool {
  every slot, _ in earlier.tasks { @has(slot) or answers.outcome(slot) is not none }
}

// Whether the groups divide the tasks between them, and nothing points out of its own group. Also,
// whatever it says that a slot has asked for, one of that slot's runs did.
pub spec fn Agenda.is_well_formed(self) -> Bool {
  @has_ordered_groups()
    and @has_closed_groups()
    and @has_closed_guesses()
    and @has_lone_tasks()
    and @has_real_wants()
    and @has_real_readers()
    and @has_waiting_groups()
}

spec fn Agenda.has_real_wants(self) -> Bool {
  every position in 0..@tasks.size {
    every wanted in @tasks.value_at(position).wanted {
      has_asked(@runs, @tasks.key_at(position), wanted)
    }
  }
}

spec fn Agenda.has_real_readers(self) -> Bool {
  every position in 0..@tasks.size {
    if @tasks.value_at(position).guess is some(guess) {
      every reader in guess.readers { @leads_to(reader, position) }
    }
  }
}

// Whether each group has asked for the first task of the one above it.
spec fn Agenda.has_waiting_groups(self) -> Bool {
  every level in 1..@groups.size {
    @groups[level - 1].queue is some(queue) and @leads_to(queue.head, @groups[level].start)
  }
}

spec fn Agenda.leads_to(self, asker: Int, wanted: Int) -> Bool {
  0 <= asker < @tasks.size
    and 0 <= wanted < @tasks.size
    and has_asked(@runs, @tasks.key_at(asker), @tasks.key_at(wanted))
}

spec fn Agenda.has_ordered_groups(self) -> Bool {
  every group in @groups { 0 <= group.start < @tasks.size } and every j in 0..@groups.size {
    every i in 0..j { @groups[i].start < @groups[j].start }
  }
}

spec fn Agenda.has_closed_groups(self) -> Bool {
  every group in @groups {
    @holds(group.start, group.queue) and @holds(group.start, group.ran)
  }
}

spec fn Agenda.has_closed_guesses(self) -> Bool {
  every position in 0..@tasks.size {
    if @tasks.value_at(position).guess is some(guess) {
      (if guess.next is some(next) { @are_together(position, next) })
        and every reader in guess.readers { @are_together(position, reader) }
    }
  }
}

// Whether each task that has no guess is a group by itself.
spec fn Agenda.has_lone_tasks(self) -> Bool {
  every position in 0..@tasks.size {
    @is_on_cycle(position)
      or any level, group in @groups { group.start == position and @end_of(level) == position + 1 }
  }
}

spec fn Agenda.end_of(self, level: Int) -> Int {
  if 0 <= level + 1 < @groups.size { @groups[level + 1].start } else { @tasks.size }
}

spec fn Agenda.is_on_cycle(self, position: Int) -> Bool {
  0 <= position < @tasks.size and @tasks.value_at(position).guess is not none
}

// Whether two positions are in one group.
spec fn Agenda.are_together(self, a: Int, b: Int) -> Bool {
  0 <= a < @tasks.size
    and 0 <= b < @tasks.size
    and every group in @groups { (group.start <= a) == (group.start <= b) }
}

spec fn Agenda.holds(self, start: Int, sequence: Sequence?) -> Bool {
  if sequence is some(ends) {
    @are_together(start, ends.head) and @are_together(start, ends.tail)
  }
}

spec fn Agenda.is_in_top(self, position: Int) -> Bool {
  @groups.size > 0 and @groups[@groups.size - 1].start <= position < @tasks.size
}

spec fn Agenda.are_in_top(self, positions: [Position]) -> Bool {
  every position in positions { @is_in_top(position) }
}

spec fn Agenda.is_of_top(self, pass: Pass) -> Bool {
  @are_in_top(pass.ran) and @are_in_top(pass.stale) and @are_in_top(pass.cuts)
}

spec fn Agenda.top_holds(self, sequence: Sequence?) -> Bool {
  if sequence is some(ends) { @is_in_top(ends.head) and @is_in_top(ends.tail) }
}

// Whether the tasks and groups are those of `earlier`, apart from the top group's guesses and
// turns.
spec fn Agenda.has_shape_of(self, earlier: Agenda<Attribute, Value>) -> Bool {
  @tasks.size == earlier.tasks.size
    and every position in 0..@tasks.size {
      @tasks.key_at(position) == earlier.tasks.key_at(position)
        and @is_on_cycle(position) == earlier.is_on_cycle(position)
    }
    and @groups.size == earlier.groups.size
    and every level, group in @groups {
      group.start == earlier.groups[level].start
        and (level == @groups.size - 1 or group == earlier.groups[level])
    }
}

// Whether the tasks are the first of those in `earlier`, unchanged.
pub spec fn Agenda.has_first_tasks_of(self, earlier: Agenda<Attribute, Value>) -> Bool {
  @tasks.size <= earlier.tasks.size and every position in 0..@tasks.size {
    @tasks.key_at(position) == earlier.tasks.key_at(position)
      and identical(@tasks.value_at(position), earlier.tasks.value_at(position))
  }
}

// Whether `cycle` has a link for each of the top groups, in order.
spec fn Agenda.is_top_of(self, cycle: [Link]) -> Bool {
  0 < cycle.size <= @groups.size and every index, link in cycle {
    link.group == @groups[@groups.size - cycle.size + index]
      and link.group.queue is some(queue)
      and link.exit == queue.head
      and @are_together(link.group.start, link.entry)
      and (index == 0 or link.entry == link.group.start)
  }
}

// Whether the slots are those of `earlier`, at the same positions.
spec fn Agenda.has_slots_of(self, earlier: Agenda<Attribute, Value>) -> Bool {
  @tasks.size == earlier.tasks.size and every position in 0..@tasks.size {
    @tasks.key_at(position) == earlier.tasks.key_at(position)
  }
}

// Whether the current slot has been found to be on a cycle.
pub spec fn Agenda.is_iterating(self) -> Bool {
  @groups.last() is some(top) and @is_on_cycle(top.start)
}

// Whether only circular attributes have guesses.
pub spec fn Agenda.guesses_only(self, circular: fn(Attribute) -> Circular<Value>?) -> Bool {
  every position in 0..@tasks.size {
    if @is_on_cycle(position) { is_circular(@tasks.key_at(position), circular) }
  }
}

pub spec fn Agenda.has_no_new_guesses(self, earlier: Agenda<Attribute, Value>) -> Bool {
  every position in 0..@tasks.size {
    if @is_on_cycle(position) {
      earlier.is_on_cycle(position) and @tasks.key_at(position) == earlier.tasks.key_at(position)
    }
  }
}

pub spec fn Agenda.current_has_asked(self, wanted: Slot<Attribute>) -> Bool {
  @groups.last()?.queue is some(queue)
    and @slot_at(queue.head) is some(slot)
    and has_asked(@runs, slot, wanted)
}

pub spec fn Agenda.slot_at(self, position: Int) -> Slot<Attribute>? {
  if 0 <= position < @tasks.size { @tasks.key_at(position) } else { none }
}

// Whether `goal` needs each slot that has been run, and each that's unfinished.
pub spec fn Agenda.works_toward(self, goal: Slot<Attribute>) -> Bool {
  are_needed(@runs, goal) and every slot, _ in @tasks { is_needed(slot, @runs, goal) }
}

pub spec fn Agenda.current_has_read(self, members: [Position]) -> Bool {
  every member in members {
    if @slot_at(member) is some(slot) { @current_has_asked(slot) }
  }
}

// Whether each link's exit asked for the next one's entry, and the last asked for the first.
spec fn Agenda.goes_around(self, cycle: [Link]) -> Bool {
  cycle.size > 0
    and every index in 1..cycle.size { @leads_to(cycle[index - 1].exit, cycle[index].entry) }
    and @leads_to(cycle[cycle.size - 1].exit, cycle[0].entry)
}

// Whether `path` goes from `source` to a task that asked for `target`, and visits no task twice.
spec fn Agenda.is_path(self, path: [Position], source: Int, target: Int) -> Bool {
  path.size > 0
    and path[0] == source
    and every index in 1..path.size { @leads_to(path[index - 1], path[index]) }
    and @leads_to(path[path.size - 1], target)
    and every j in 0..path.size {
      every i in 0..j { path[i] != path[j] }
    }
}

// Whether each step is a real link in `target`'s group, to `target` or to an earlier entry.
spec fn Agenda.steps_toward(self, next_step: Map<Position, Position>, target: Int) -> Bool {
  every member, next in next_step {
    @are_together(target, member)
      and @leads_to(member, next)
      and (next == target
        or (next_step.has(next) and rank_in(next_step, next) < rank_in(next_step, member)))
  }
}

spec fn rank_in(next_step: Map<Position, Position>, member: Position) -> Int {
  next_step.position(member) else -1
}

pub spec fn Agenda.has_guess(self, slot: Slot<Attribute>) -> Bool {
  @tasks.position(slot) is some(position) and @is_on_cycle(position)
}

// Whether `slot` is unfinished, and at `start` or above.
pub spec fn Agenda.has_from(self, start: Int, slot: Slot<Attribute>) -> Bool {
  @tasks.position(slot) is some(position) and 0 <= start <= position
}

// Whether the current slot is on a cycle, or has asked for one that has a problem, or for one
// that's unfinished at `start` or above.
pub spec fn Agenda.is_stuck(self, start: Int, answers: Answers<Attribute, Value>) -> Bool {
  0 <= start < @tasks.size
    and (@is_iterating() or any wanted: Slot<Attribute> {
      @current_has_asked(wanted) and (@has_from(start, wanted) or answers.has_problem(wanted))
    })
}

// If the current slot is stuck, then so is each ordinary one from `start` up.
pub proof fn all_are_stuck<Attribute: Ranked, Value: Copy + Owned + Equal>(
  agenda: Agenda<Attribute, Value>,
  start: Int,
  answers: Answers<Attribute, Value>,
  slot: Slot<Attribute>,
  circular: fn(Attribute) -> Circular<Value>?,
) {
  require agenda.is_well_formed()
    and agenda.guesses_only(circular)
    and agenda.is_stuck(start, answers)
  claim if agenda.has_from(start, slot) and not is_circular(slot, circular) {
    any wanted: Slot<Attribute> {
      has_asked(agenda.runs, slot, wanted)
        and (agenda.has_from(start, wanted) or answers.has_problem(wanted))
    }
  }

  if agenda.tasks.position(slot) is some(position) and not agenda.is_on_cycle(position) {
    prove if position + 1 < agenda.tasks.size { agenda.leads_to(position, position + 1) }
    prove if position + 1 == agenda.tasks.size {
      agenda.groups.last()?.queue is none or agenda.groups.last()?.queue?.head == position
    }
  }
}
