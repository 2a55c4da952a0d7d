// Finds the chain of slots that a problem reports, from the links that the groups have noted.
part of agenda

// Notes the links that the top group's members have asked for and not yet pursued, since a shortest
// cycle may use them.
fn Agenda.add_waiting_readers(edit self) {
  proved require @is_well_formed()
  claim @is_well_formed() and @has_shape_of(old self)

  // The order of readers decides between cycles that are as short, so it can't be by position.
  start = @top().start
  var readers = List.filled_by(@tasks.size - start, offset => start + offset)
  readers.retain(reader => not @tasks.value_at(reader).wanted.is_empty())
  readers.sort_with((a, b) => Ranked.precedes(@tasks.key_at(a), @tasks.key_at(b)))
  for reader in readers {
    members = @tasks.value_at(reader).wanted.filter_map(wanted => @guess(wanted)?.0)
    @add_reader(reader, members)
  }
}

// Returns the slots along a path that leads back to its start.
fn Agenda.cycle_of(self, path: [Position]) -> List<Slot<Attribute>> {
  proved require path.size > 0 and @is_path(path, path[0], path[0])
  claim is_cycle(result, @runs)
  claim result.size == path.size
    and every index, position in path { @slot_at(position) == result[index] }

  chain = path.map(position => copy @tasks.key_at(position))
  prove every index, position in path { @tasks.position(chain[index]) == position }
  chain
}

// Returns the tasks along a cycle, including those that lead through each group on it.
fn Agenda.path_around(self, cycle: [Link]) -> List<Position> {
  proved require @is_well_formed() and @is_top_of(cycle) and @goes_around(cycle)
  claim @is_path(result, cycle[0].entry, cycle[0].entry)
  claim every link in cycle { result.has(link.exit) }

  var path = List<Position>()
  for done, link in cycle {
    invariant if done == 0 {
      path.is_empty()
    } else {
      @is_path(path, cycle[0].entry, cycle[if done < cycle.size { done } else { 0 }].entry)
    }

    invariant done == cycle.size or every position in path { position < cycle[done].group.start }

    if link.entry != link.exit { path.append(@route(link.entry, link.exit)) }
    path.push(link.exit)
  }

  path
}

// Returns a shortest path of members that leads from `source` to `target`, without `target` at its
// end. If they're the same, that's a cycle.
fn Agenda.route(self, source: Position, target: Position) -> List<Position> {
  proved require @is_well_formed() and 0 <= target < @tasks.size
  claim @is_path(result, source, target)
  claim every position in result {
    @are_together(target, position) and (position != target or source == target)
  }

  next_step = @search_back(source, target)
  var path = List<Position>(), position = source
  loop {
    invariant if path.is_empty() {
      position == source
    } else {
      position != target and @is_path(path, source, position)
    }

    invariant every earlier in path {
      @are_together(target, earlier)
        and (earlier != target or source == target)
        and rank_in(next_step, position) < rank_in(next_step, earlier)
    }

    path.push(position)
    position = next_step[position]
    if position == target { return path }
  }
}

// Returns the next step toward `target` from each member, nearest first, until it has reached
// `source`. It searches backward, since guesses know their readers.
fn Agenda.search_back(self, source: Position, target: Position) -> Map<Position, Position> {
  proved require @is_well_formed() and 0 <= target < @tasks.size
  claim result.has(source) and @steps_toward(result, target)

  var next_step = Map<Position, Position>(), frontier = Deque<Position>()
  frontier.push_back(target)
  while not next_step.has(source) {
    invariant every member in frontier { member == target or next_step.has(member) }

    position = frontier.pop_front() else panic("each member of a group leads to every other")
    for reader in @guess_at(position).readers {
      invariant @steps_toward(next_step, target) and (position == target or next_step.has(position))

      if next_step.has(reader) { continue }
      next_step[reader] = position
      frontier.push_back(reader)
    }
  }

  next_step
}
