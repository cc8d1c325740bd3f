// Plays a whole game from a script.
part proofs/rehearsal

import ./checklist { Chore }
import ./events { Action, BadAction, Ending, Event, Latch }
import ./game { Game, stop_changes_nothing }
import ./history { is_on_after, keeps_rules }
import ./room { Room, is_valid_in }

pub data Cue { at: Duration, action: Action }

pub data Rehearsal {
  events: List<Event>,
  ending: Ending,
  // When the exit was released.
  ended_at: Duration,
  checklist: List<Chore>,
}

// `cue` is a position in the script.
pub data BadCue { cue: Int, problem: BadAction }

pub BadCue is Shown {
  fn text(self) -> Text { "cue {@cue}: {@problem}" }
}

// Plays the cues in order of time, and then lets the clock run out if nobody has left. Cues with
// the same time keep their order, and one from before the start is played at the start.
pub fn Rehearsal.play(room: Room, script: [Cue]) -> Rehearsal fails BadCue {
  // The exit is released by the time of every emergency and power loss, wherever it's written.
  claim if succeeds {
    every cue in script {
      if cue.action is :emergency | :power_loss { result.ended_at <= max(cue.at, 0s) }
    }
  }

  // Every script of valid cues plays to its end, by the time limit.
  claim succeeds == every cue in script { is_valid_in(room.wiring.design, cue.action) }
  claim if succeeds { result.ended_at <= room.wiring.settings.time_limit }
  claim never panics
  claim terminates

  // The events release the exit at that time, and leave every latch released.
  claim if succeeds {
    result.events.has(Event { at: result.ended_at, what: :exit_released(result.ending) })
      and every latch: Latch {
        latch.index >= room.wiring.design.latches.size
          or is_on_after(result.events, :latch(latch), false)
      }
  }

  claim if succeeds { keeps_rules(room.wiring.design.chain, result.events) }
  claim if succeeds and is_in_order(script) { rehearsal_of(room, script) == result }

  var game = Game.new(room)
  order = order_of(script)

  // The empty script replays as a new game, and each cue then keeps the two in step.
  proof clock_starts(room, game)
  for done, cue in order {
    invariant every earlier in order[..done] {
      is_valid_in(room.wiring.design, script[earlier].action)
    }

    invariant game.now == if done == 0 { 0s } else { max(script[order[done - 1]].at, 0s) }
    invariant every earlier in order[..done] {
      if script[earlier].action is :emergency | :power_loss {
        game.ending is not none and game.ended_at <= max(script[earlier].at, 0s)
      }
    }

    invariant game.is_caught_up() and game.now >= 0s
    invariant if is_in_order(script) { replays_as(room, script[..done], game) }

    spec earlier = game
    game.run_until(script[cue].at)
    spec reached = game
    game.apply(script[cue].action) catch problem { fail BadCue { cue, problem } }

    // The replay takes the same action.
    prove identical(after_action(reached, script[cue].action), some(game)) by {
      unfold after_action
    }

    // So it runs its clock on to this cue, and then plays it.
    prove if is_in_order(script) { replays_as(room, script[..done + 1], game) } by {
      clock_runs_on(room, script[..done], earlier, script[cue].at, reached)
      cue_is_played(room, script[..done], reached, script[cue], game)
      prove script[..done] + [script[cue]] == script[..done + 1]
    }
  }

  spec earlier = game
  game.run_until(room.wiring.settings.time_limit)
  prove if is_in_order(script) { replays_as(room, script, game) } by {
    clock_runs_on(room, script, earlier, room.wiring.settings.time_limit, game)
  }

  Rehearsal.of(game)
}

// The positions of a script's cues, in the order that they're played.
internal fn order_of(script: [Cue]) -> List<Int> {
  claim if is_in_order(script) {
    every at, cue in result { cue == at }
  }

  var order = List.filled_by(script.size, cue => cue)
  order.sort_by(cue => script[cue].at)
  order
}

// What a game that has ended comes to.
internal fn Rehearsal.of(take game: Game) -> Rehearsal {
  claim result.events == game.events
    and result.ending == game.ending
    and result.ended_at == game.ended_at

  var over = game
  ending = over.ending else panic("a game ends at its time limit")
  Rehearsal {
    events: over.take_events(),
    ending,
    ended_at: over.ended_at,
    checklist: over.checklist(),
  }
}
