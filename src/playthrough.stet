// Plays a whole game with a team.
import ./events { Puzzle }
import ./game { Game }
import ./players { Players }
import ./rehearsal { BadCue, Cue, Rehearsal, order_of }
import ./room { Room }
import ./team { BadTeam, Team }

pub data Playthrough {
  rehearsal: Rehearsal,
  // The required puzzles that were left unsolved, in the order that they were added.
  unsolved: List<Puzzle>,
  // The caller's cues and the team's actions, in the order that they were played.
  script: List<Cue>,
}

// Lets a team play. The script is for faults and the game master, and is played as in a Rehearsal.
pub fn Playthrough.play(room: Room, team: Team, script: [Cue] = []) -> Playthrough
    fails BadTeam | BadCue {
  team.check(room.wiring.design)
  var game = Game.new(room), players = Players.new(team, room.chain.links.size)
  var played = List<Cue>()
  for cue in order_of(script) {
    play_before(script[cue].at, edit players, edit game, edit played)
    game.run_until(script[cue].at)
    game.apply(script[cue].action) catch problem { fail BadCue { cue, problem } }
    played.push(script[cue])
  }

  play_before(room.wiring.settings.time_limit, edit players, edit game, edit played)
  rehearsal = Rehearsal.finish(edit game)
  Playthrough { rehearsal, unsolved: unsolved_in(game), script: played }
}

// Lets the team play every instant before a time, since at that time the cues go first. The clock
// stops wherever the room may change, so that the team reacts at once.
fn play_before(time: Duration, edit players: Players, edit game: Game, edit played: List<Cue>) {
  while game.ending is none and game.now < time {
    if players.next_action(game) is some(action) {
      game.apply(action) catch _ { panic("the team was checked") }
      played.push(Cue { at: game.now, action })
    } else {
      game.run_until(min(min(time, game.next_due()), players.next_due() else time))
    }
  }
}

fn unsolved_in(game: Game) -> List<Puzzle> {
  var unsolved = List<Puzzle>()
  for at, link in game.wiring.design.chain.links {
    puzzle = Puzzle { index: u32(at) }
    if link.plan.role is :required and game.status(puzzle) is not :solved { unsolved.push(puzzle) }
  }

  unsolved
}
