// Plays a whole game with a team.
import ./chain { Chain }
import ./events { BadAction, Event, Puzzle }
import ./game { Game }
import ./history { is_ready, keeps_rules, was_finished }
import ./players { Players }
import ./rehearsal { BadCue, Cue, Rehearsal, order_of }
import ./rehearsal { after_action, clock_runs_on, cue_is_played, end_of, is_in_order, replays_as }
import ./room { Room, is_valid_in }
import ./team { BadTeam, Team }

pub data Playthrough {
  rehearsal: Rehearsal,
  // The required puzzles that were left unsolved, in the order that they were added.
  unsolved: List<Puzzle>,
  // The caller's cues and the team's actions, in the order that they were played.
  script: List<Cue>,
}

// A team's game, and the script of all that has been done in it.
type Session {
  game: Game,
  players: Players,
  script: List<Cue> = [],
  room: ProofOnly<Room>,
  team: ProofOnly<Team>,
}
  claim identical(@game.wiring, @room.wiring) and @game.is_caught_up() and @game.taken.is_empty()
  claim @team.suits(@room.wiring.design) and @players.follow(@team) and @players.watch(@game)
  claim every method { identical(@room, old @room) and identical(@team, old @team) }

  // The script alone would leave the game just as it is.
  claim replays_as(@room, @script, @game) and is_in_order(@script) and end_of(@script) <= @game.now
  claim every cue in @script { is_valid_in(@room.wiring.design, cue.action) }
  claim every cue in @script {
    if cue.action is :emergency | :power_loss {
      @game.ending is not none and @game.ended_at <= max(cue.at, 0s)
    }
  }

// Lets a team play. The script is for faults and the game master, and is played as in a Rehearsal.
pub fn Playthrough.play(room: Room, team: Team, script: [Cue] = []) -> Playthrough
    fails BadTeam | BadCue {
  // The script that's returned plays the same with no team, and has every cue that was given.
  claim if succeeds { Rehearsal.play(room, result.script) == result.rehearsal }
  claim if succeeds {
    every cue in script { result.script.has(cue) }
  }

  // Whatever the team does, the exit is released by the time of every emergency and power loss.
  claim if succeeds {
    every cue in script {
      if cue.action is :emergency | :power_loss { result.rehearsal.ended_at <= max(cue.at, 0s) }
    }
  }

  claim if succeeds {
    are_unsolved(result.unsolved, room.wiring.design.chain, result.rehearsal.events)
  }

  claim succeeds
    == (team.suits(room.wiring.design)
      and every cue in script { is_valid_in(room.wiring.design, cue.action) })
  claim if fails BadCue(_) {
    any cue in script { not is_valid_in(room.wiring.design, cue.action) }
  }

  claim if succeeds {
    keeps_rules(room.wiring.design.chain, result.rehearsal.events)
  }

  claim never panics
  claim terminates

  team.check(room.wiring.design)
  var session = Session.new(room, team)
  order = order_of(script)
  for done, cue in order {
    invariant session.game.now == end_of(session.script)
    invariant if done == 0 {
      session.script.is_empty()
    } else {
      session.script.last() == script[order[done - 1]]
    }

    invariant every earlier in order[..done] { session.script.has(script[earlier]) }

    session.play_until(script[cue].at)
    session.apply(script[cue]) catch problem { fail BadCue { cue, problem } }
  }

  session.play_until(room.wiring.settings.time_limit)
  prove every cue in script { session.script.has(cue) }
  finish(session)
}

fn finish(take session: Session) -> Playthrough {
  spec ended = old session
  spec room = ended.room
  proved require ended.game.ending is not none
  proved require ended.game.now == max(end_of(ended.script), room.wiring.settings.time_limit)
  claim result.script == ended.script and result.rehearsal.ended_at == ended.game.ended_at
  claim Rehearsal.play(room, result.script) == result.rehearsal
  claim are_unsolved(result.unsolved, room.wiring.design.chain, result.rehearsal.events)
  claim keeps_rules(room.wiring.design.chain, result.rehearsal.events)
  claim never panics
  claim terminates

  unsolved = unsolved_in(session.game)
  Playthrough { rehearsal: Rehearsal.of(take session.game), unsolved, script: take session.script }
}

fn Session.new(room: Room, team: Team) -> Session {
  proved require team.suits(room.wiring.design)
  claim identical(result.room, room) and result.script.is_empty() and result.game.now == 0s
  claim never panics
  claim terminates

  game = Game.new(room)
  players = Players.new(team, room.wiring.design.chain.links.size)
  Session { game, players, room: proof_only(room), team: proof_only(team) }
}

// Lets the team play every instant before a time, since at that time the cues go first. The clock
// stops wherever the room may change, so that the team reacts at once.
fn Session.play_until(edit self, time: Duration) {
  // The team only moves a sensor by one of its steps, for a puzzle that's ready at that moment.
  claim before Game.apply(game, action) {
    action is :ask_for_hint
      or (action is :set(sensor, level) and any puzzle, steps in (old self).team.steps {
        steps.has(:set(sensor, level))
          and is_ready(game.wiring.design.chain, game.events, puzzle.index)
      })
  }

  claim @game.now == max(old @game.now, time) and (old @script).is_prefix_of(@script)
  claim every cue in @script[old @script.size..] { 0s <= cue.at < time }
  claim if time >= @room.wiring.settings.time_limit { @game.ending is not none }
  claim never panics
  claim terminates

  while @game.ending is none and @game.now < time {
    invariant identical(@room, old @room) and identical(@team, old @team)
    invariant old @game.now <= @game.now <= max(old @game.now, time)
    invariant (old @script).is_prefix_of(@script)
    invariant every cue in @script[old @script.size..] { 0s <= cue.at < time }
    decreases ((time - @game.now).micros(), @players.backlog(@game.now))

    if @players.next_action(@game) is some(action) {
      prove is_valid_in(@room.wiring.design, action)
      @apply(Cue { at: @game.now, action }) catch _ { panic("the team was checked") }
    } else {
      @run_until(
        min(min(time, @game.next_due()), @players.next_due(proof_only(@game.now)) else time)
      )
    }
  }

  @run_until(time)
}

fn Session.run_until(edit self, time: Duration) {
  spec earlier = @game
  @game.run_until(time)
  proof clock_runs_on(@room, @script, earlier, time, @game)
}

fn Session.apply(edit self, cue: Cue) fails BadAction {
  proved require @game.now == max(cue.at, 0s)
    and if @script.last() is some(last) { last.at <= cue.at }
  claim succeeds == is_valid_in(@room.wiring.design, cue.action)
  claim if succeeds {
    @script == old @script + [cue] and @game.now == old @game.now
  }

  claim never panics

  spec earlier = @game
  @game.apply(cue.action)
  prove identical(after_action(earlier, cue.action), some(@game)) by { unfold after_action }
  proof cue_is_played(@room, @script, earlier, cue, @game)
  @script.push(cue)
}

fn unsolved_in(game: Game) -> List<Puzzle> {
  claim are_unsolved(result, game.wiring.design.chain, game.taken + game.events)
  claim never panics

  var unsolved = List<Puzzle>()
  for at, link in game.wiring.design.chain.links {
    puzzle = Puzzle { index: u32(at) }
    if link.plan.role is :required and game.status(puzzle) is not :solved { unsolved.push(puzzle) }
  }

  unsolved
}

// Whether a list has just the required puzzles that the events don't finish.
spec fn are_unsolved(puzzles: [Puzzle], chain: Chain, events: [Event]) -> Bool {
  opaque
  every puzzle: Puzzle { puzzles.has(puzzle) == is_unsolved(puzzle, chain, events) }
}

spec fn is_unsolved(puzzle: Puzzle, chain: Chain, events: [Event]) -> Bool {
  chain.links.get(puzzle.index)?.plan.role is some(:required)
    and not was_finished(events, puzzle.index)
}
