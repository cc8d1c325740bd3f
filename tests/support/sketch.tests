// How a test builds a room of puzzles and plays it.
import puzzleroom { Bonus, Condition, Cue, Design, Event, Game, Object, Playthrough, Prop, Puzzle }
import puzzleroom { PuzzlePlan, Rehearsal, Role, Room, Sensor, Settings, Shortcut, State, Team }
import ./shorthand { set, usual_limit }

// A room that's being designed, and a team for it. A test that needs more than levers and cabinets
// adds that to `design`.
pub data Sketch {
  design: Design = Design.new(),
  settings: Settings,
  levers: Map<Puzzle, Sensor> = Map(),
  team: Team = Team {},
}

pub fn Sketch.new(time_limit: Duration = usual_limit) -> Sketch {
  Sketch { settings: Settings { time_limit } }
}

pub fn optional(moves: List<State> = [], removes: List<Object> = []) -> Role {
  :optional(Shortcut { moves, removes })
}

pub fn bonus(opens: List<State> = [], moves: List<State> = [], removes: List<Object> = []) -> Role {
  :bonus(Bonus { opens, shortcut: Shortcut { moves, removes } })
}

pub const two_hints: List<Text> = ["Look up.", "Pull it."]

// Adds a puzzle that's solved by pulling its own lever. The team is *on pace*, which means that it
// does so in just the usual time.
pub fn Sketch.add(
  edit self,
  takes: Duration,
  role: Role = :required,
  after: List<Puzzle> = [],
  needs: List<Object> = [],
  gives: List<Object> = [],
  clues: List<Condition> = [],
  hints: List<Text> = [],
  name: Str = "the puzzle",
) -> Puzzle {
  lever = @design.sensor("{name}'s lever")
  solved_when = lever.at(1)
  puzzle =
    @design.puzzle(PuzzlePlan { name, solved_when, takes, role, after, needs, gives, clues, hints })
  @levers[puzzle] = lever
  @solve_in(takes, puzzle)
  puzzle
}

pub fn Sketch.object(edit self, name: Str) -> Object { @design.object(name, "on the shelf") }

// Has the team think about a puzzle for this long, and then pull its lever.
pub fn Sketch.solve_in(edit self, time: Duration, puzzle: Puzzle) {
  @team.steps[puzzle] = [:think(time), :set(@levers[puzzle], 1)]
}

pub fn Sketch.get_stuck_on(edit self, puzzle: Puzzle) { @solve_in(99m, puzzle) }

pub fn Sketch.pull(self, at: Duration, puzzle: Puzzle) -> Cue { set(at, @levers[puzzle], 1) }

// A short in a puzzle's lever, which solves that puzzle.
pub fn Sketch.glitch(self, at: Duration, puzzle: Puzzle, lasts: Duration = 1ms) -> List<Cue> {
  [
    Cue { at, action: :fault(@levers[puzzle], :stuck(1)) },
    Cue { at: at + lasts, action: :repair(@levers[puzzle]) },
  ]
}

// A lid that's ajar falls shut at once.
pub type Lid = shut | ajar | open

pub fn add_lid(edit design: Design, starts: Lid) -> Prop {
  states = [starts] + Lid.all.filter(state => state != starts)
  lid = design.prop("the lid", states.map(state => "{state.name}"))
  design.rule(lid, "ajar", "shut", [])
  lid
}

// A required puzzle whose condition holds unless its lid is shut. So one that has been ajar or open
// and is now shut is solved, but still keeps its objects.
pub data Cabinet { puzzle: Puzzle, open: State, shut: State }

pub fn Sketch.add_cabinet(
  edit self,
  takes: Duration,
  starts: Lid = :shut,
  after: List<Puzzle> = [],
  needs: List<Object> = [],
) -> Cabinet {
  lid = add_lid(edit @design, starts)
  solved_when = lid.is_in("shut").negated()
  puzzle = @design.puzzle(PuzzlePlan { name: "the cabinet", solved_when, takes, after, needs })
  Cabinet { puzzle, open: lid.state("open"), shut: lid.state("shut") }
}

pub fn Sketch.compile(self) -> Room { Room.compile(@design, @settings) }

pub fn Sketch.start(self) -> Game { Game.new(@compile()) }

// Plays a script, with no team.
pub fn Sketch.play(self, script: [Cue] = []) -> List<Event> {
  Rehearsal.play(@compile(), script).events
}

// Lets the team play, and checks that the script that it returns plays the same.
pub fn Sketch.play_team(self, script: [Cue] = []) -> Playthrough {
  room = @compile()
  played = Playthrough.play(room, @team, script)
  expect Rehearsal.play(room, played.script) == played.rehearsal
  played
}

pub fn Sketch.team_events(self, script: [Cue] = []) -> List<Event> {
  @play_team(script).rehearsal.events
}
