// One team's time in a room. A game has no clock of its own, so the caller moves it through time.
part proofs/game, proofs/clock

import ./agenda { Agenda }
import ./checklist { Chore, chores, is_complete }
import ./design { are_states }
import ./director { Director, Status, Whereabouts, fair_hint_is_ready, fewer_are_unfinished }
import ./events { Action, BadAction, Ending, Event, Hint, Object, Puzzle, has_solve }
import ./history { has_ended, is_on_after, is_output, is_ready, keeps_rules, may_follow }
import ./history { has_come_to, switches_add_up }
import ./rig { Rig, is_sensor }
import ./room { Effect, Room, Wiring, is_valid_in }
import ./scanner { are_steady }
import ./signals { Condition, Sensor, State }

pub type Game {
  internal readonly wiring: Frozen<Wiring>,
  rig: Rig,
  director: Director,
  next_review: Duration = 0s,
  // The time since the game started.
  pub readonly now: Duration = 0s,
  // Why the exit was released, or none while it's locked.
  pub readonly ending: Ending? = none,
  internal readonly ended_at: Duration = 0s,
  // What has happened since the last call of `take_events`, oldest first.
  pub readonly events: List<Event>,
  // The events before those.
  internal readonly taken: ProofOnly<List<Event>> = proof_only([]),
  hinted: ProofOnly<List<HintGiven>> = proof_only([]),
  shortcuts: ProofOnly<List<ShortcutTaken>> = proof_only([]),
}
  // Once the exit is released, it stays released, and so does every latch.
  claim if @ending is not none {
    every state in @rig.latches { state.is_released }
  }
  claim if @ending is not none { @ended_at <= min(@now, @wiring.settings.time_limit) }
  claim every method {
    if old @ending is not none { @ending == old @ending and @ended_at == old @ended_at }
  }

  // The caller is told of the exit, and of each lamp and latch, and every event keeps the rules.
  claim has_ended(@taken + @events) == (@ending is not none)
  claim if @ending is some(ending) {
    (@taken + @events).has(Event { at: @ended_at, what: :exit_released(ending) })
  }
  claim is_told(@rig, @director, @taken + @events)

  // No event is lost or changed before it's taken.
  claim every method except [take_events] {
    @taken == old @taken and (old @events).is_prefix_of(@events)
  }

  // Every hint was given while all of its clues held, and before its puzzle's condition ever had.
  claim every place, event in @taken + @events {
    if event.what is :hint(hint) { was_timely(@wiring, @hinted, place, hint) }
  }

  // An object was only removed while every required puzzle that needs it had its condition met.
  claim every place, event in @taken + @events {
    if event.what is :removed(object) { was_spare(@wiring, @shortcuts, place, object) }
  }

  // A puzzle whose condition has ever held is finished, and no other is counted as solved.
  claim are_solves_right(@wiring, @rig, @director, unheard: [])

  // Between calls, no prop has a move to make.
  claim every method {
    if (old self).is_steady() { @is_steady() }
  }

  // The parts belong together, and nothing in a running game is overdue.
  claim are_parts(@wiring, @rig, @director)
  claim every method { identical(@wiring, old @wiring) }
  claim if @ending is none {
    @rig.is_running(@wiring, @now)
      and @rig.scanner.changes.is_empty()
      and 0s <= @now <= min(@next_review, @wiring.settings.time_limit)
  }

// A hint's place among the events, the values that the signals had as it was given, and all that
// they'd had until then.
spec data HintGiven { place: Int, values: List<u8>, past: List<List<u8>> }

// The places of a shortcut's events, and the values that the signals had as it was taken.
spec data ShortcutTaken { start: Int, end: Int, values: List<u8> }

// What the props have to react to.
type Cause = reading(u32) | timer(u32) | moves([State])

// Starts a game in a reset room, with the exit locked.
pub fn Game.new(room: Room) -> Game {
  claim result.now == 0s and result.taken.is_empty() and result.is_steady()
  claim identical(result.wiring, room.wiring) and result.is_caught_up()
  claim never panics
  claim terminates

  var events = List<Event>(), director = Director.new(room.wiring.design.chain)
  var rig = Rig.new(room.wiring.value, edit events)
  ending = settle(room.wiring.value, edit rig, edit director, 0s, edit events, proof_only([]))
  var game = Game { wiring: room.wiring, rig, director, events }
  if ending is some(reason) { game.end(reason) }
  game.run_until(0s)
  game
}

pub fn Game.take_events(edit self) -> List<Event> {
  claim result == old @events and @events.is_empty() and @taken == old @taken + result
  claim never panics
  claim terminates

  @taken = proof_only(@taken + @events)
  replace(edit @events, [])
}

// Whether a condition holds, as far as the controller can tell. This and the next two need a handle
// from the game's own design.
pub fn Game.sees(self, condition: Condition) -> Bool {
  claim result == condition.holds(@rig.scanner.values)

  condition.accepts(@rig.scanner.values[condition.signal])
}

pub fn Game.status(self, puzzle: Puzzle) -> Status { @director.status(puzzle.index) }

pub fn Game.whereabouts(self, object: Object) -> Whereabouts { @director.objects[object.index] }

internal fn Game.is_ready(self, puzzle: Int) -> Bool {
  proved require 0 <= puzzle < @wiring.design.chain.links.size
  claim if result { is_ready(@wiring.design.chain, @taken + @events, puzzle) }
  claim never panics

  @director.is_ready(puzzle)
}

// When a running game's next timer, review or time limit falls. Until then, only actions change it.
internal fn Game.next_due(self) -> Duration {
  claim if @ending is none { result >= @now and (result > @now) == @is_caught_up() }

  limit = @wiring.settings.time_limit
  min(min(limit, @next_review), @rig.timers.first()?.due else limit)
}

// What it would take to reset the room from where it stands now.
pub fn Game.checklist(self) -> List<Chore> {
  claim if @ending is none { result.first() == :stop_game }
  claim is_complete(result, @wiring.design, @rig)
  claim never panics
  claim terminates

  chores(@wiring.design, @rig, @director.objects, is_running: @ending is none)
}

// Runs all that's due up to and including a time. Time never goes back, so an earlier one does
// nothing.
pub fn Game.run_until(edit self, time: Duration) {
  claim @now == max(old @now, time)
  claim if time >= @wiring.settings.time_limit { @ending is not none }
  claim if @ending is none {
    every deadline in @rig.timers.deadlines {
      if deadline is some(due) { due > time }
    }
  }

  claim if time >= old @now or (old self).is_caught_up() { @is_caught_up() }
  claim identical(some(self), (old self).run_to(time))
  claim never panics
  claim terminates

  while @ending is none {
    invariant old @now <= @now <= max(old @now, time) and identical(@wiring, old @wiring)
    invariant if time < old @now and (old self).is_caught_up() { @is_caught_up() }
    invariant identical(@run_to(time), (old self).run_to(time))
    decreases (@time_ahead(), @timers_ahead())

    if @next_due() > time { break }
    @now = @next_due()
    spec reached = self
    @run_next()
    prove identical(after_next(reached), some(self)) by { unfold after_next }
  }

  @now = max(@now, time)
}

// Runs the first of the things that are due now.
inline fn Game.run_next(edit self) {
  proved require @ending is none and @now == @next_due()
  claim @now == old @now and @is_past(old self)
  claim never panics
  claim terminates

  if @now == @wiring.settings.time_limit {
    @end(:time_up)
  } else if @rig.timers.first() is some(first) and first.due == @now {
    @react(:timer(first.signal))
  } else {
    @next_review += @wiring.settings.review_every
    @review()
  }
}

// Takes an action now, and lets the room react. An action that's refused changes nothing. Once the
// game has ended, props and sensors can still be moved, broken or repaired, but nothing reacts.
pub fn Game.apply(edit self, action: Action) fails BadAction {
  // Whatever state the room is in, these are accepted, and the very next event releases the exit.
  claim if action is :emergency | :power_loss { succeeds and @ending is not none }

  claim if action is :emergency | :power_loss and old @ending is none {
    @events.get(old @events.size) is some(event)
      and event.at == old @now
      and event.what is :exit_released(_)
  }

  // Every latch that was still locked is released in the same instant.
  claim if action is :emergency | :power_loss {
    every event in @events[old @events.size..] { event.at == @now }
  }

  // A hint that was asked for has its clues in view now.
  claim if action is :ask_for_hint {
    every event in @events[old @events.size..] {
      event.what is :hint(hint)
        and @wiring.design.chain.links.get(hint.puzzle.index) is some(link)
        and every clue in link.plan.clues { clue.holds(@rig.scanner.values) }
    }
  }

  // A skip is either taken at once, or leaves the whole game as it was, so nothing later differs.
  claim if action is :skip(puzzle) { identical(self, old self) or @has_skipped(old self, puzzle) }

  // The checklist hears of whatever is moved or broken, even once the game has ended. Until then, a
  // prop's rules may move it on again.
  claim if succeeds {
    match action {
      :set(sensor, level) => @rig.sensors.positions[sensor.signal] == level
      :fault(sensor, _) => @rig.sensors.faults.has(sensor.signal)
      :repair(sensor) => not @rig.sensors.faults.has(sensor.signal)
      :force(state) => old @ending is none or @rig.scanner.values[state.signal] == state.value
      :emergency => @rig.had_emergency
      :power_loss => @rig.has_lost_power
      :skip(_) | :ask_for_hint => true
    }
  }

  claim succeeds == is_valid_in(@wiring.design, action)
  claim if fails { identical(self, old self) }
  claim @now == old @now and if (old self).is_caught_up() { @is_caught_up() }
  claim never panics
  claim terminates

  @wiring.check(action)
  match action {
    :emergency => {
      @end(:emergency)
      @rig.had_emergency = true
    }
    :power_loss => {
      @end(:power_loss)
      @darken()
    }
    :set(sensor, level) => {
      @rig.sensors.move(sensor.signal, level)
      @react(:reading(sensor.signal))
    }
    :fault(sensor, fault) => {
      @rig.damage(proof_only(@wiring.value), sensor.signal, fault, @now)
      @react(:reading(sensor.signal))
    }
    :repair(sensor) => {
      @rig.repair(proof_only(@wiring.value), sensor.signal, proof_only(@now))
      @react(:reading(sensor.signal))
    }
    :force(state) if @ending is not none =>
      @rig.scanner.set_while_stopped(state.signal, state.value)
    :force(state) => @react(:moves([state]))
    :skip(puzzle) => @grant_skip(puzzle)
    :ask_for_hint => {
      @director.update_forecast(@now)
      @hint(was_asked: true)
    }
  }
}

// Lets the props and the director react. The rig's `solves` are then those of this cause alone.
inline fn Game.react(edit self, cause: Cause) {
  proved require match cause {
    :reading(sensor) => is_sensor(@wiring, sensor)
    :timer(signal) =>
      @now < @wiring.settings.time_limit and @rig.timers.deadlines.get(signal) is some(some(_))
    :moves(states) => are_states(@wiring.design.signals, states)
  }

  claim @is_steady() and @starts_nothing_due(old self)
  claim if cause is :timer(signal) and @ending is none {
    @rig.timers.deadlines[signal] != some(@now)
  }

  claim if (old @director).has_safe_forecast() { @director.has_safe_forecast() }
  claim every event in @events[old @events.size..] {
    event.what is not :skipped(_) | :removed(_) | :offered(_) | :hint(_)
  }

  claim never panics
  claim terminates

  if @ending is not none { return }
  @rig.solves.clear()
  match cause {
    :reading(sensor) => @rig.read(@wiring.value, sensor, proof_only(@now))
    :timer(signal) => @rig.expire(@wiring.value, signal, @now)
    :moves(states) => @rig.force(@wiring.value, states, proof_only(@now))
  }

  ending = settle(@wiring.value, edit @rig, edit @director, @now, edit @events, @taken)
  if ending is some(reason) { @end(reason) }
}

// Lets the props come to rest, and tells the director what they've solved. Returns an ending if the
// game has to end.
inline fn settle(
  wiring: Wiring,
  edit rig: Rig,
  edit director: Director,
  now: Duration,
  edit events: List<Event>,
  taken: ProofOnly<List<Event>>,
) -> Ending? {
  proved require are_parts(wiring, rig, director) and rig.is_running(wiring, now)
  proved require is_told(rig, director, taken + events) and not has_ended(taken + events)
  proved require are_solves_right(wiring, rig, director, unheard: rig.solves)
  claim are_parts(wiring, rig, director)
    and rig.is_running(wiring, now)
    and rig.scanner.changes.is_empty()
  claim is_told(rig, director, taken + events)
    and are_solves_right(wiring, rig, director, unheard: [])
  claim (old events).is_prefix_of(events)
  claim every event in events[old events.size..] {
    is_output(event.what) or event.what is :solved(_)
  }

  claim result is not none or are_steady(wiring.design.signals, rig.scanner.values)
  claim if now < wiring.settings.time_limit { rig.starts_nothing_due(old rig, now) }
  claim if (old director).has_safe_forecast() { director.has_safe_forecast() }
  claim never panics
  claim terminates

  runaway = rig.settle(wiring, now, edit events)
  proof outputs_are_told(old rig, rig, director, taken, old events, events)
  if not rig.solves.is_empty() {
    record_solves(proof_only(wiring), rig, edit director, now, edit events, taken)
    if director.is_won { return :escaped }
  }

  :runaway(try runaway)
}

fn record_solves(
  wiring: ProofOnly<Wiring>,
  rig: Rig,
  edit director: Director,
  now: Duration,
  edit events: List<Event>,
  taken: ProofOnly<List<Event>>,
) {
  proved require are_parts(wiring, rig, director)
    and are_solves_right(wiring, rig, director, unheard: rig.solves)
  proved require is_told(rig, director, taken + events) and not has_ended(taken + events)
  claim are_parts(wiring, rig, director) and are_solves_right(wiring, rig, director, unheard: [])
  claim is_told(rig, director, taken + events) and (old events).is_prefix_of(events)
  claim every event in events[old events.size..] { event.what is :solved(_) }
  claim if (old director).has_safe_forecast() { director.has_safe_forecast() }
  claim never panics

  for done, puzzle in rig.solves {
    invariant identical(director.chain, (old director).chain)
      and are_solves_right(wiring, rig, director, unheard: rig.solves)
    invariant every earlier in rig.solves[..done] { director.is_finished(earlier.index) }

    spec earlier = director
    spec told = events
    if director.solve(puzzle, now) {
      events.push(Event { at: now, what: :solved(puzzle) })
      proof news_is_told(rig, earlier, director, taken, told, events[told.size])
    }
  }
}

// A review takes shortcuts until none is due that can be taken, then offers a bonus, and then gives
// a hint. Each decision goes by the chain that the earlier ones have left. The agenda says which
// shortcut is next.
fn Game.review(edit self) {
  proved require @ending is none
  claim @starts_nothing_due(old self)
  claim never panics
  claim terminates

  var agenda = Agenda.new(edit @director, @now)
  while agenda.next_shortcut(edit @director, @rig.scanner.values, @now, @wiring.settings)
      is some(puzzle) {
    invariant @ending is none and agenda.suits(@director) and @starts_nothing_due(old self)
    decreases @director.unfinished_from(0)

    earlier = @events.size
    @take_shortcut(puzzle)
    if @ending is not none { return }
    agenda.follow_up(@director, puzzle, @events[earlier..], @rig.solves, @rig.scanner.values)
  }

  @offer_bonus()
  @hint(was_asked: false)
}

// Grants the game master's request for a skip, if its shortcut can be taken now.
fn Game.grant_skip(edit self, puzzle: Puzzle) {
  proved require is_valid_in(@wiring.design, :skip(puzzle))
  claim identical(self, old self) or @has_skipped(old self, puzzle)
  claim @starts_nothing_due(old self)
  claim never panics
  claim terminates

  if @ending is not none or not @director.is_open(puzzle.index) { return }

  // A puzzle may have stopped keeping its objects since the last forecast. The new one is undone if
  // the skip isn't taken, so that the request leaves no trace.
  earlier = copy @director
  @director.update_forecast(@now)
  if @director.find_kept_object(puzzle.index, @rig.scanner.values) is none {
    @take_shortcut(puzzle.index)
  } else {
    @director = earlier
  }
}

// Skips a puzzle and moves its shortcut's props. Every skip comes here, whether a review or the
// game master chose it.
fn Game.take_shortcut(edit self, puzzle: Int) {
  proved require @ending is none and @director.has_safe_forecast()
  proved require @director.may_skip(puzzle, @rig.scanner.values)
  claim @has_skipped(old self, Puzzle { index: u32(puzzle) })
  claim @director.has_safe_forecast() and @starts_nothing_due(old self)
  claim @director.unfinished_from(0) < (old @director).unfinished_from(0)
  claim every event in @events[old @events.size..] {
    if event.what is :removed(object) { object.index < @director.chain.items.size }
  }

  claim never panics
  claim terminates

  @director.record_skip(puzzle, proof_only(@rig.scanner.values), @now, edit @events, @taken)
  @shortcuts = proof_only(
    @shortcuts + [
      ShortcutTaken {
        start: @taken.size + old @events.size,
        end: @taken.size + @events.size,
        values: @rig.scanner.values,
      },
    ]
  )
  proof outputs_stay_told(@rig, @taken, old @events, @events)
  chain = copy @director.chain
  @react(:moves(chain.shortcut_past(puzzle).moves))
  proof fewer_are_unfinished(old @director, @director, puzzle, 0)
}

// Offers a bonus if one fits, and moves its props. The forecast is then good for a hint.
inline fn Game.offer_bonus(edit self) {
  proved require @ending is none and @director.knows_total_time()
  claim @starts_nothing_due(old self)
  claim never panics
  claim terminates

  puzzle = @director.offer_bonus(@now, @wiring.settings) else return
  @events.push(Event { at: @now, what: :offered(puzzle) })
  proof news_is_told(@rig, old @director, @director, @taken, old @events, @events[old @events.size])
  chain = copy @director.chain
  :bonus(bonus) = chain.links[puzzle.index].plan.role else panic("it was held back")
  earlier = @events.size
  @react(:moves(bonus.opens))
  if has_solve(@events[earlier..]) { @director.update_forecast(@now) }
}

fn Game.hint(edit self, was_asked: Bool) {
  // The hint is judged against the signals as they are at the moment that it's given.
  claim every event in @events[old @events.size..] {
    event.what is :hint(hint) and @director.is_fair_to_hint(hint.puzzle.index, @rig.scanner.values)
  }

  claim never panics

  if @ending is not none { return }
  hint = @director.give_hint(@rig.scanner.values, @now, @wiring.settings, was_asked) else return
  @events.push(Event { at: @now, what: :hint(hint) })
  @hinted = proof_only(
    @hinted + [
      HintGiven {
        place: @taken.size + old @events.size,
        values: @rig.scanner.values,
        past: @rig.past,
      },
    ]
  )
  proof fair_hint_is_ready(
    old @director,
    @taken + old @events,
    hint.puzzle.index,
    @rig.scanner.values,
  )
  proof news_is_told(@rig, old @director, @director, @taken, old @events, @events[old @events.size])
}

// The exit goes first, and doesn't depend on any prop or sensor.
fn Game.end(edit self, ending: Ending) {
  claim @ending is not none
  claim if old @ending is none {
    @ended_at == @now
      and @events.get(old @events.size) == Event { at: @now, what: :exit_released(ending) }
  }

  claim every event in @events[old @events.size..] { event.at == @now }
  claim never panics
  claim terminates

  if @ending is not none { return }
  @ending = ending
  @ended_at = @now
  @events.push(Event { at: @now, what: :exit_released(ending) })
  spec told = @events
  @rig.release_latches(@now, edit @events)
  proof outputs_are_told(old @rig, @rig, @director, @taken, told, @events)
}

fn Game.darken(edit self) {
  proved require @ending is not none
  claim @rig.has_lost_power
  claim every event in @events[old @events.size..] { event.at == @now }
  claim never panics
  claim terminates

  @rig.lose_power(@now, edit @events)
  proof outputs_are_told(old @rig, @rig, @director, @taken, old @events, @events)
}

// Whether the news is of one shortcut, past a puzzle that the team had come to, and of no review.
spec fn Game.has_skipped(self, earlier: Game, puzzle: Puzzle) -> Bool {
  @events.get(earlier.events.size) == Event { at: earlier.now, what: :skipped(puzzle) }
    and has_come_to(@wiring.design.chain, earlier.taken + earlier.events, puzzle.index)
    and @next_review == earlier.next_review
    and every event in @events[earlier.events.size + 1..] {
      event.what is not :skipped(_) | :offered(_) | :hint(_)
    }
}

spec fn Game.is_steady(self) -> Bool {
  @ending is not none or are_steady(@wiring.design.signals, @rig.scanner.values)
}

// Whether all that's due now has been run.
internal spec fn Game.is_caught_up(self) -> Bool {
  @ending is not none
    or (@now < min(@next_review, @wiring.settings.time_limit)
      and every deadline in @rig.timers.deadlines { deadline != some(@now) })
}

spec fn Game.starts_nothing_due(self, earlier: Game) -> Bool {
  @ending is not none
    or @now >= @wiring.settings.time_limit
    or @rig.starts_nothing_due(earlier.rig, @now)
}

spec fn are_parts(wiring: Wiring, rig: Rig, director: Director) -> Bool {
  wiring.is_sound() and rig.fits(wiring) and identical(director.chain, wiring.design.chain)
}

// Whether the events keep the rules, and leave the caller knowing what the rig and the director do.
spec fn is_told(rig: Rig, director: Director, events: [Event]) -> Bool {
  keeps_rules(director.chain, events)
    and director.agrees_with(events)
    and every output: Effect { rig.is_on(output) == is_on_after(events, output, false) }
}

// Whether the director's records have every solve but those that it has yet to hear of.
spec fn are_solves_right(wiring: Wiring, rig: Rig, director: Director, unheard: [Puzzle]) -> Bool {
  (every puzzle in rig.solves { rig.has_met(wiring, puzzle) }) and every puzzle: Puzzle {
    if puzzle.index < director.chain.links.size {
      if rig.has_met(wiring, puzzle) {
        director.status_of(puzzle.index) is some(:solved | :skipped) or unheard.has(puzzle)
      } else {
        director.status_of(puzzle.index) is not some(:solved)
      }
    }
  }
}

spec fn was_timely(wiring: Wiring, hinted: [HintGiven], place: Int, hint: Hint) -> Bool {
  link = wiring.design.chain.links.get(hint.puzzle.index) else return false
  any given in hinted {
    given.place == place
      and (every clue in link.plan.clues { clue.holds(given.values) })
      and every values in given.past { not link.plan.solved_when.holds(values) }
  }
}

spec fn was_spare(wiring: Wiring, shortcuts: [ShortcutTaken], place: Int, object: Object) -> Bool {
  any shortcut in shortcuts {
    shortcut.start <= place < shortcut.end and every link in wiring.design.chain.links {
      if link.plan.role is :required and link.plan.needs.has(object) {
        link.plan.solved_when.holds(shortcut.values)
      }
    }
  }
}
