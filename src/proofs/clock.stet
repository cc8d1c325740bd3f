// Why the clock gets to any time, and why stopping it on the way changes nothing.
part of game

// What `run_until` leaves. None stands for a call that runs out of memory.
internal spec fn Game.run_to(self, time: Duration) -> Game? {
  decreases (@time_ahead(), @timers_ahead())

  if @ending is not none or @next_due() > time { return Game { ..self, now: max(@now, time) } }
  (try after_next(Game { ..self, now: @next_due() })).run_to(time)
}

// Only proofs call this, since they can't call a method that edits.
fn after_next(game: Game) -> Game? {
  proved require game.ending is none and game.now == game.next_due()
  claim result is some(next) and next.now == game.now and next.is_past(game)

  var next = copy game
  next.run_next()
  next
}

// Each step ends the game, moves the clock on, or leaves fewer signals whose timers may be due.
spec fn Game.is_past(self, earlier: Game) -> Bool {
  @time_ahead() < earlier.time_ahead()
    or (@time_ahead() == earlier.time_ahead() and @timers_ahead() < earlier.timers_ahead())
}

spec fn Game.time_ahead(self) -> Int {
  claim result >= 0

  if @ending is none { (@wiring.settings.time_limit - @next_due()).micros() + 1 } else { 0 }
}

spec fn Game.timers_ahead(self) -> Int {
  claim result >= 0

  first = @rig.timers.first() else return 0
  if first.due == @next_due() { @rig.timers.deadlines.size - first.signal } else { 0 }
}

internal proof fn stop_changes_nothing(game: Game, stop: Duration, time: Duration) {
  require stop <= time
  claim if game.run_to(stop) is some(stopped) { identical(stopped.run_to(time), game.run_to(time)) }
  decreases (game.time_ahead(), game.timers_ahead())

  if game.ending is none
      and game.next_due() <= stop
      and after_next(Game { ..game, now: game.next_due() }) is some(next) {
    stop_changes_nothing(next, stop, time)
  }
}
