// Plays a whole game with a team.
import ./events { Puzzle }
import ./game { Game }
import ./history { is_ready, keeps_rules }
import ./players { Players }
import ./rehearsal { BadCue, Cue, Rehearsal, order_of }
import ./room { Room, is_valid_in }
import ./team { BadTeam, Team }

pub data Playthrough {
  rehearsal: Rehearsal,
  // The required puzzles that were left unsolved, in the order that they were added.
  unsolved: List<Puzzle>,
  // The caller's cues and the team's actions, in the order that they were played.
  script: List<Cue>,
}

// Lets a team play. The script is for faults and the game master, and is played as in a Rehearsal.
pub fn Playthrough.play(room: Room, team: Team, script: [Cue] = []) -> Playthrough
    fails BadTeam | BadCue {
  // Whatever the team does, the exit is released by the time of every emergency and power loss.
  claim if succeeds {
    every cue in script {
      if cue.action is :emergency | :power_loss { result.rehearsal.ended_at <= max(cue.at, 0s) }
    }
  }

  claim succeeds
    == (team.suits(room.wiring.design)
      and every cue in script { is_valid_in(room.wiring.design, cue.action) })
  claim if succeeds {
    keeps_rules(room.wiring.design.chain, result.rehearsal.events)
  }

  claim never panics
  claim terminates

  team.check(room.wiring.design)
  var game = Game.new(room), players = Players.new(team, room.chain.links.size)
  var played = List<Cue>()
  order = order_of(script)
  for done, cue in order {
    invariant players.follow(team) and players.watch(game) and game.is_caught_up()
    invariant identical(game.wiring, room.wiring) and game.taken.is_empty()
    invariant every earlier in order[..done] {
      is_valid_in(room.wiring.design, script[earlier].action)
    }

    invariant game.now <= if done == 0 { 0s } else { max(script[order[done - 1]].at, 0s) }
    invariant every earlier in order[..done] {
      if script[earlier].action is :emergency | :power_loss {
        game.ending is not none and game.ended_at <= max(script[earlier].at, 0s)
      }
    }

    play_before(script[cue].at, edit players, edit game, edit played, proof_only(team))
    game.run_until(script[cue].at)
    game.apply(script[cue].action) catch problem { fail BadCue { cue, problem } }
    played.push(script[cue])
  }

  play_before(
    room.wiring.settings.time_limit,
    edit players,
    edit game,
    edit played,
    proof_only(team),
  )
  rehearsal = Rehearsal.finish(edit game)
  Playthrough { rehearsal, unsolved: unsolved_in(game), script: played }
}

// Lets the team play every instant before a time, since at that time the cues go first. The clock
// stops wherever the room may change, so that the team reacts at once.
fn play_before(
  time: Duration,
  edit players: Players,
  edit game: Game,
  edit played: List<Cue>,
  team: ProofOnly<Team>,
) {
  proved require team.suits(game.wiring.design) and players.follow(team)
  proved require players.watch(game) and game.is_caught_up()

  // The team only moves a sensor by one of its steps, for a puzzle that's ready at that moment.
  claim before Game.apply(seen, action) {
    action is :ask_for_hint
      or (action is :set(sensor, level) and any puzzle, steps in team.steps {
        steps.has(:set(sensor, level))
          and is_ready(seen.wiring.design.chain, seen.taken + seen.events, puzzle.index)
      })
  }

  claim players.follow(team) and players.watch(game) and game.is_caught_up()
  claim identical(game.wiring, (old game).wiring) and game.taken == (old game).taken
  claim (old game).now <= game.now <= max((old game).now, time)
  claim if (old game).ending is not none { identical(game, old game) }
  claim never panics
  claim terminates

  while game.ending is none and game.now < time {
    invariant players.follow(team) and players.watch(game) and game.is_caught_up()
    invariant identical(game.wiring, (old game).wiring) and game.taken == (old game).taken
    decreases ((time - game.now).micros(), players.work_left(game.now))

    if players.next_action(game) is some(action) {
      game.apply(action) catch _ { panic("the team was checked") }
      played.push(Cue { at: game.now, action })
    } else {
      game.run_until(
        min(min(time, game.next_due()), players.next_due(proof_only(game.now)) else time)
      )
    }
  }
}

fn unsolved_in(game: Game) -> List<Puzzle> {
  var unsolved = List<Puzzle>()
  for at, link in game.wiring.design.chain.links {
    puzzle = Puzzle { index: u32(at) }
    if link.plan.role is :required and game.status(puzzle) is not :solved { unsolved.push(puzzle) }
  }

  unsolved
}
