// When a shortcut is due, when it has to wait for an object, and what it changes in the records.
// agenda.stet has the order in which a review takes them.
part of director

// A bonus has to fit beside all that remains. An optional puzzle isn't given up for a later one
// that can be skipped in its turn.
fn Director.is_skip_due(self, puzzle: Int, now: Duration, settings: Settings) -> Bool {
  if @chain.links[puzzle].plan.role is :bonus(_) { return @is_late(puzzle, now, settings) }
  time_left = settings.time_limit - now
  if not @is_on_way_out(puzzle) {
    return @estimate_with_skips(puzzle) + @forecast.exit_estimate_with_skips > time_left
  }

  // Even if the chain fits now, the next review may be too late for what comes after this puzzle.
  @estimate_with_skips(puzzle) > time_left
    or @forecast.outlooks[puzzle].later_estimate_with_skips >= time_left - settings.review_every
}

// Whether a review should take a puzzle's shortcut, unless that has to wait.
internal fn Director.wants_shortcut(self, puzzle: Int, now: Duration, settings: Settings) -> Bool {
  if not @is_open(puzzle) or @chain.links[puzzle].plan.role is :required { return false }

  // A side puzzle that has lost an object to another shortcut is closed, however much time is left.
  not @has_objects_for(puzzle) or @is_skip_due(puzzle, now, settings)
}

// Records and announces a shortcut. The caller then moves the props.
internal fn Director.record_skip(
  edit self,
  puzzle: Int,
  values: ProofOnly<List<u8>>,
  now: Duration,
  edit events: List<Event>,
  taken: ProofOnly<List<Event>>,
) {
  proved require @has_safe_forecast() and @may_skip(puzzle, values)
  proved require @agrees_with(taken + events)
    and keeps_rules(@chain, taken + events)
    and not has_ended(taken + events)
  claim @has_safe_forecast()
    and @agrees_with(taken + events)
    and keeps_rules(@chain, taken + events)
  claim (old events).is_prefix_of(events)
  claim every event in events[old events.size..] { event.what is :skipped(_) | :removed(_) }
  claim every other in 0..@chain.links.size {
    @status(other) == if other == puzzle { :skipped } else { (old self).status(other) }
  }

  claim (old self).status(puzzle) is :in_play and @chain.links[puzzle].plan.role is not :required

  // It's announced first, and only once the team has come to its puzzle.
  claim events.get(old events.size)
      == Event { at: now, what: :skipped(Puzzle { index: u32(puzzle) }) }
    and has_come_to(@chain, taken + old events, puzzle)
    and every event in events[old events.size + 1..] { event.what is :removed(_) }

  // It takes nothing from a solved, vital puzzle unless that one's condition holds now.
  claim every event in events[old events.size..] {
    if event.what is :removed(object) {
      object.index < @chain.items.size and (old self).is_done_with(object, values)
    }
  }

  claim never panics

  shortcut = @chain.shortcut_past(puzzle)
  events.push(Event { at: now, what: :skipped(Puzzle { index: u32(puzzle) }) })
  proof rules_are_kept(@chain, taken + old events, taken + events)
  for object in shortcut.removes {
    invariant @objects.size == @chain.items.size
    invariant (old events).is_prefix_of(events)
    invariant every event in events[old events.size..] { event.what is :skipped(_) | :removed(_) }
    invariant every event in events[old events.size..] {
      if event.what is :removed(gone) {
        gone.index < @chain.items.size and (old self).is_done_with(gone, values)
      }
    }

    invariant keeps_rules(@chain, taken + events) and not has_ended(taken + events)
    invariant every other in 0..@chain.links.size {
      was_finished(taken + events, other) == (other == puzzle or (old self).is_finished(other))
        and if was_offered(taken + old events, other) { was_offered(taken + events, other) }
    }

    invariant every at, place in @objects { (place is :removed) == was_removed(taken + events, at) }
    invariant every at, place in @objects {
      place == (old @objects)[at] or any other in shortcut.removes { other.index == at }
    }

    if @objects[object.index] is :removed { continue }
    spec before = taken + events
    prove every other, link in @chain.links {
      not (link.plan.needs.has(object) and is_needed(@chain, before, other))
    } by {
      forecast_finds_needed(old self, before, other)
    }

    @objects[object.index] = :removed
    events.push(Event { at: now, what: :removed(object) })
    prove (taken + events)[..before.size] == before
    proof rules_are_kept(@chain, before, taken + events)
  }

  @finish(puzzle, :skipped, now)
}

// Finds an object that a puzzle's shortcut has to wait for, and returns its place in `removes`. The
// search begins at `start` and wraps around. `values` has the value of every signal.
internal fn Director.find_kept_object(self, puzzle: Int, values: [u8], start: Size = 0) -> Size? {
  proved require 0 <= puzzle < @chain.links.size and @chain.links[puzzle].plan.role is not :required
  proved require every link in @chain.links { link.plan.solved_when.signal < values.size }
  claim if @is_open(puzzle) { (result is none) == @may_skip(puzzle, values) }
  claim if result is some(at) { at < @chain.shortcut_past(puzzle).removes.size }
  claim never panics

  removes = @chain.shortcut_past(puzzle).removes
  for at in start..removes.size {
    if not @can_spare(removes[at], puzzle, values) { return at }
  }

  removes.first_items(start).find_where(object => not @can_spare(object, puzzle, values))
}

// Waiting can't save an object that's already gone.
fn Director.can_spare(self, object: Object, skipped: Int, values: [u8]) -> Bool {
  proved require object.index < @chain.items.size
  proved require every link in @chain.links { link.plan.solved_when.signal < values.size }
  claim result == @is_spare(object, skipped, values)
  claim never panics

  @objects[object.index] is :removed
    or @chain.items[object.index].needed_by.all(
      user => user == skipped or not @keeps_objects(user, values)
    )
}

// An optional puzzle on the way out is protected too, since a required one is waiting for it. So is
// a solved, vital one whose condition has ceased to hold, since that may have been a glitch.
internal fn Director.keeps_objects(self, puzzle: Int, values: [u8]) -> Bool {
  if @status(puzzle) is not :solved { return @is_on_way_out(puzzle) }
  condition = @chain.links[puzzle].plan.solved_when
  @is_vital[puzzle] and not condition.accepts(values[condition.signal])
}

// Whether the team has come to a puzzle, and its shortcut has nothing to wait for.
internal spec fn Director.may_skip(self, puzzle: Int, values: [u8]) -> Bool {
  link = @chain.links.get(puzzle) else return false
  shortcut = link.plan.role.shortcut() else return false
  @is_open(puzzle) and every object in shortcut.removes { @is_spare(object, puzzle, values) }
}

// Whether an object has gone, or no puzzle but the skipped one keeps it.
spec fn Director.is_spare(self, object: Object, skipped: Int, values: [u8]) -> Bool {
  item = @chain.items.get(object.index) else return false
  @objects[object.index] is :removed or every user in item.needed_by {
    user == skipped
      or if @status(user) is :solved {
        not @is_vital[user] or @chain.links[user].plan.solved_when.holds(values)
      } else {
        not @is_on_way_out(user)
      }
  }
}

// The rule for a solved puzzle's objects, written without the code's helpers.
internal spec fn Director.is_done_with(self, object: Object, values: [u8]) -> Bool {
  every puzzle, link in @chain.links {
    if link.plan.needs.has(object)
        and @chain.is_vital(puzzle)
        and @status_of(puzzle) is some(:solved) {
      link.plan.solved_when.holds(values)
    }
  }
}
