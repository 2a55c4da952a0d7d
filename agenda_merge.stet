// Finds the groups that form a cycle, and makes one group of them.
part of agenda

// One group on a cycle. The group before it asked for `entry`, and its own `exit` asked for the
// next link's.
type Link { group: Group, entry: Position, exit: Position }

// Returns the cycle that the current slot closes by asking for the one at `position`.
fn Agenda.cycle_from(self, position: Position) -> List<Link> {
  proved require @is_well_formed() and 0 <= position < @tasks.size
  proved require @current_has_asked(@tasks.key_at(position))
  claim @is_top_of(result) and @goes_around(result)

  @groups[@level_of(position)..].map(group => {
    Link { group, entry: max(group.start, position), exit: group.unsettled_queue().head }
  })
}

// Makes one group of the top ones, which form `cycle`.
fn Agenda.merge(edit self, cycle: [Link]) {
  proved require @is_well_formed() and @is_top_of(cycle) and @goes_around(cycle)
  proved require every link in cycle { @is_on_cycle(link.exit) }
  claim @is_well_formed() and @has_slots_of(old self) and @has_no_new_guesses(old self)

  @groups.truncate(@groups.size - cycle.size)
  is_repeating = cycle.any(link => link.group.is_repeating)
  @groups.push(Group { start: cycle[0].group.start, queue: none, is_repeating })
  spec merged = self
  prove every link in cycle {
    @is_in_top(link.entry)
      and @is_in_top(link.exit)
      and @top_holds(link.group.queue)
      and @top_holds(link.group.ran)
  }

  for index, link in cycle {
    invariant @is_well_formed() and @has_shape_of(merged)

    @add_reader(link.exit, [cycle[(index + 1) % cycle.size].entry])
  }

  // After the lead, each follows the one that it asked for, so a change goes around in one pass.
  lead = @find_lead(cycle)
  for steps_back in 0..cycle.size {
    group = cycle[(lead - steps_back).floor_mod(cycle.size)].group
    queue = @join(@top().queue, group.queue)
    ran = @join(group.ran, @top().ran)
    @top().queue = queue
    @top().ran = ran
  }
}

// Returns which link of a cycle goes first. It's chosen by its slot, and never by its position,
// which depends on the request.
//
// It's one that asked for a repeating group if there is one, so that new members run before the
// old one that wants them. Otherwise it could take a pass to find each one along a line.
fn Agenda.find_lead(self, cycle: [Link]) -> Int {
  var leads = List.filled_by(cycle.size, index => index)
  if cycle.any(link => link.group.is_repeating) {
    leads.retain(index => cycle[(index + 1) % cycle.size].group.is_repeating)
  }

  leads[find_first(leads.map(index => copy @tasks.key_at(cycle[index].exit)))]
}
