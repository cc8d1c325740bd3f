// One team's time in a room. A game has no clock of its own, so the caller moves it through time.
import ./checklist { Chore, chores }
import ./director { Director, Status, Whereabouts }
import ./events { Action, BadAction, Ending, Event, Object, Puzzle }
import ./rig { Rig }
import ./room { Room, Wiring }
import ./signals { Condition, Sensor, State }

pub type Game {
  wiring: Frozen<Wiring>,
  rig: Rig,
  director: Director,
  next_review: Duration = 0s,
  // The time since the game started.
  pub readonly now: Duration = 0s,
  // Why the exit was released, or none while it's locked.
  pub readonly ending: Ending? = none,
  internal readonly ended_at: Duration = 0s,
  // What has happened since the last call of `take_events`, oldest first.
  pub readonly events: List<Event>,
  taken: ProofOnly<List<Event>> = proof_only([]),
}
  // Once the exit is released, it stays released, and so does every latch.
  claim if @ending is not none {
    every state in @rig.latches { state.is_released }
  }
  claim if @ending is not none { @ended_at <= @now }
  claim every method {
    if old @ending is not none { @ending == old @ending and @ended_at == old @ended_at }
  }

// Starts a game in a reset room, with the exit locked.
pub fn Game.new(room: Room) -> Game {
  claim result.now <= 0s

  var events = List<Event>()
  rig = Rig.new(room.wiring.value, edit events)
  var game = Game { wiring: room.wiring, rig, director: Director.new(room.chain), events }
  game.settle()
  game.run_until(0s)
  game
}

pub fn Game.take_events(edit self) -> List<Event> { replace(edit @events, []) }

// Whether a condition holds, as far as the controller can tell. This and the next two need a handle
// from the game's own design.
pub fn Game.sees(self, condition: Condition) -> Bool {
  condition.accepts(@rig.scanner.values[condition.signal])
}

pub fn Game.status(self, puzzle: Puzzle) -> Status { @director.status(puzzle.index) }

pub fn Game.whereabouts(self, object: Object) -> Whereabouts { @director.objects[object.index] }

// What it would take to reset the room from where it stands now.
pub fn Game.checklist(self) -> List<Chore> {
  chores(@wiring.design, @rig, @director.objects, is_running: @ending is none)
}

// Runs all that's due up to and including a time. Time never goes back, so an earlier one does
// nothing.
pub fn Game.run_until(edit self, time: Duration) {
  claim @now <= max(old @now, time)

  limit = @wiring.settings.time_limit
  while @ending is none {
    timer = @rig.timers.first()
    due = min(min(limit, @next_review), timer?.due else limit)
    if due > time { break }
    @now = due
    if due == limit {
      @end(:time_up)
    } else if timer is some(first) and first.due == due {
      @rig.expire(@wiring.value, first.signal, due)
      @settle()
    } else {
      @next_review += @wiring.settings.review_every
      @review()
    }
  }

  @now = max(@now, time)
}

// Takes an action now, and lets the room react. An action that's refused changes nothing. Once the
// game has ended, sensors can still be moved, broken and repaired, but nothing reacts.
pub fn Game.apply(edit self, action: Action) fails BadAction {
  // Whatever state the room is in, these are accepted, and the very next event releases the exit.
  claim if action is :emergency | :power_loss { succeeds and @ending is not none }

  claim if action is :emergency | :power_loss and old @ending is none {
    @events.get(old @events.size) is some(event)
      and event.at == old @now
      and event.what is :exit_released(_)
  }

  claim @now == old @now

  @wiring.check(action)
  match action {
    :emergency => {
      @end(:emergency)
      @rig.had_emergency = true
    }
    :power_loss => {
      @end(:power_loss)
      @rig.lose_power(@now, edit @events)
    }
    :set(sensor, level) => {
      @rig.sensors.move(sensor.signal, level)
      @read(sensor)
    }
    :fault(sensor, fault) => {
      @rig.damage(proof_only(@wiring.value), sensor.signal, fault, @now)
      @read(sensor)
    }
    :repair(sensor) => {
      @rig.repair(proof_only(@wiring.value), sensor.signal, proof_only(@now))
      @read(sensor)
    }
    :force(state) => @force([state])
    :ask_for_hint => {
      @director.survey(@now)
      @hint(was_asked: true)
    }
  }
}

fn Game.read(edit self, sensor: Sensor) {
  if @ending is not none { return }
  @rig.read(@wiring.value, sensor.signal, proof_only(@now))
  @settle()
}

// All of the props move before any rule reacts.
fn Game.force(edit self, states: [State]) {
  if @ending is not none { return }
  @rig.force(@wiring.value, states, proof_only(@now))
  @settle()
}

fn Game.settle(edit self) {
  proved require @ending is none

  runaway = @rig.settle(@wiring.value, @now, edit @events)
  if not @rig.solves.is_empty() { @record_solves() }
  if runaway is some(state) { @end(:runaway(state)) }
}

fn Game.record_solves(edit self) {
  for puzzle in @rig.solves {
    if @director.solve(puzzle, @now) { @events.push(Event { at: @now, what: :solved(puzzle) }) }
  }

  @rig.solves.clear()
  if @director.is_won { @end(:escaped) }
}

fn Game.review(edit self) {
  @director.survey(@now)
  for puzzle in 0..@wiring.design.chain.links.size {
    if @director.try_shortcut(puzzle, @now, @wiring.settings, edit @events, @taken) {
      role = @wiring.design.chain.links[puzzle].plan.role
      @force((role.shortcut() else panic("the director took it")).moves)
      if @ending is not none { return }
    }
  }

  if @director.offer_bonus(@now, @wiring.settings) is some(puzzle) {
    @events.push(Event { at: @now, what: :offered(puzzle) })
    :bonus(bonus) =
      @wiring.design.chain.links[puzzle.index].plan.role else panic("it was held back")
    @force(bonus.opens)
  }

  @hint(was_asked: false)
}

fn Game.hint(edit self, was_asked: Bool) {
  // The hint is judged against the signals as they are at the moment that it's given.
  claim every event in @events[old @events.size..] {
    event.what is :hint(hint) and @director.is_fair_to_hint(hint.puzzle.index, @rig.scanner.values)
  }

  if @ending is not none { return }
  hint = @director.give_hint(@rig.scanner.values, @now, @wiring.settings, was_asked) else return
  @events.push(Event { at: @now, what: :hint(hint) })
}

// The exit goes first, and doesn't depend on any prop or sensor.
fn Game.end(edit self, ending: Ending) {
  claim never panics
  claim terminates

  if @ending is not none { return }
  @ending = ending
  @ended_at = @now
  @events.push(Event { at: @now, what: :exit_released(ending) })
  @rig.release_latches(@now, edit @events)
}
