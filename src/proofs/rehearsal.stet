// What a script that's in order of time plays as. A team's game is proved to be the same.
part of rehearsal

internal spec fn is_in_order(script: [Cue]) -> Bool {
  every at in 1..script.size { script[at - 1].at <= script[at].at }
}

// When the last cue is played.
internal spec fn end_of(script: [Cue]) -> Duration { max(script.last()?.at else 0s, 0s) }

// The game that some cues leave, once its clock has run on to a time.
internal spec fn replay(room: Room, script: [Cue], time: Duration) -> Game? {
  last = script.last() else return (try new_game(room)).run_to(time)
  reached = try replay(room, script[..script.size - 1], end_of(script))
  (try after_action(reached, last.action)).run_to(time)
}

internal spec fn rehearsal_of(room: Room, script: [Cue]) -> Rehearsal? {
  summary(try replay(room, script, max(end_of(script), room.wiring.settings.time_limit)))
}

// Whether a game is just as some cues would have left it.
internal spec fn replays_as(room: Room, script: [Cue], game: Game) -> Bool {
  opaque
  identical(replay(room, script, game.now), some(game))
}

// Only proofs call these three. As in `run_to`, none also stands for running out of memory.
internal fn new_game(room: Room) -> Game? { Game.new(room) }

internal fn after_action(game: Game, action: Action) -> Game? {
  var next = copy game
  next.apply(action) catch _ { return none }
  next
}

internal fn summary(game: Game) -> Rehearsal? { Rehearsal.of(game) }

proof fn clock_starts(room: Room, game: Game) {
  require identical(new_game(room), some(game)), game.is_caught_up()
  claim replays_as(room, [], game)
}

internal proof fn clock_runs_on(
  room: Room,
  script: [Cue],
  game: Game,
  time: Duration,
  later: Game,
) {
  require replays_as(room, script, game), game.is_caught_up()
  require identical(game.run_to(time), some(later)), later.now == max(game.now, time)
  claim replays_as(room, script, later)

  if time >= game.now {
    if script.last() is some(last) {
      if replay(room, script[..script.size - 1], end_of(script)) is some(reached)
          and after_action(reached, last.action) is some(start) {
        stop_changes_nothing(start, game.now, time)
      }
    } else if new_game(room) is some(start) {
      stop_changes_nothing(start, game.now, time)
    }
  }
}

internal proof fn cue_is_played(room: Room, script: [Cue], game: Game, cue: Cue, later: Game) {
  require replays_as(room, script, game), game.now == max(cue.at, 0s)
  require identical(after_action(game, cue.action), some(later))
  require later.now == game.now, later.is_caught_up()
  claim replays_as(room, script + [cue], later)

  prove (script + [cue])[..script.size] == script
}
