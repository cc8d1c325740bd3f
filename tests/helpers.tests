import puzzleroom { Cue, Design, Event, Game, Happening, Object, PuzzlePlan, Rehearsal, Room }
import puzzleroom { Playthrough, Puzzle, Role, Sensor, Settings, Shortcut, Step, Team }

// Takes the game's events, and leaves out their times.
pub fn news(edit game: Game) -> List<Happening> { game.take_events().map(event => event.what) }

pub fn play(design: Design, script: [Cue], time_limit: Duration = 30m) -> List<Event> {
  Rehearsal.play(Room.compile(design, Settings { time_limit }), script).events
}

// A puzzle that's solved by pulling a lever.
pub fn lever_plan(lever: Sensor, takes: Duration = 10m) -> PuzzlePlan {
  PuzzlePlan { name: "lever", solved_when: lever.at(1), takes, hints: ["Look up.", "Pull it."] }
}

pub fn required(lever: Sensor, needs: List<Object> = []) -> PuzzlePlan {
  PuzzlePlan { ..lever_plan(lever), hints: [], needs }
}

pub fn optional(lever: Sensor, removes: List<Object> = []) -> PuzzlePlan {
  PuzzlePlan { ..required(lever), role: :optional(Shortcut { removes }) }
}

pub fn add_levers(edit design: Design, count: Size) -> List<Sensor> {
  List.filled_by(count, _ => design.sensor("lever"))
}

pub fn solves_in(time: Duration, lever: Sensor) -> List<Step> { [:think(time), :set(lever, 1)] }

pub fn pull(at: Duration, lever: Sensor) -> Cue { Cue { at, action: :set(lever, 1) } }

pub fn skip(at: Duration, puzzle: Puzzle) -> Cue { Cue { at, action: :skip(puzzle) } }

// Lets a team play for 30 minutes, and checks that the script it returns plays the same.
pub fn play_team(design: Design, team: Team, script: [Cue] = []) -> Playthrough {
  room = Room.compile(design, Settings { time_limit: 30m })
  played = Playthrough.play(room, team, script)
  expect Rehearsal.play(room, played.script) == played.rehearsal
  played
}

pub fn escape(at: Duration) -> Event { Event { at, what: :exit_released(:escaped) } }

pub const time_up = Event { at: 30m, what: :exit_released(:time_up) }

// A room in which each puzzle has a lever of its own, and a team of one group that's on pace: it
// solves each puzzle in just its usual time.
pub data Sketch {
  design: Design = Design.new(),
  levers: Map<Puzzle, Sensor> = Map(),
  team: Team = Team {},
}

pub fn Sketch.add(
  edit self,
  takes: Duration,
  role: Role = :required,
  after: List<Puzzle> = [],
  needs: List<Object> = [],
) -> Puzzle {
  lever = @design.sensor("lever")
  puzzle = @design.puzzle(PuzzlePlan { ..required(lever, needs), takes, role, after })
  @levers[puzzle] = lever
  @team.steps[puzzle] = solves_in(takes, lever)
  puzzle
}

pub fn Sketch.get_stuck_on(edit self, puzzle: Puzzle) {
  @team.steps[puzzle] = solves_in(99m, @levers[puzzle])
}

// The events of the team's game of 30 minutes.
pub fn Sketch.play(self, review_every: Duration = 30s) -> List<Event> {
  room = Room.compile(@design, Settings { time_limit: 30m, review_every })
  Playthrough.play(room, @team).rehearsal.events
}

// The chart's clue is writing that glows once the torch has warmed it for 45 seconds.
pub data ChartRoom { design: Design, torch: Sensor, switch: Sensor, chart: Puzzle, team: Team }

pub fn ChartRoom.new() -> ChartRoom {
  var design = Design.new(), team = Team {}
  torch = design.sensor("the torch", levels: 4)
  switch = design.sensor("the chart's switch")
  _ = design.sensor("the spare switch")
  writing = design.prop("the writing", ["dark", "warming", "glowing"])
  design.rule(writing, "dark", "warming", [torch.between(2, 3)])
  design.timeout(writing, "warming", "glowing", after: 45s)
  chart = design.puzzle(PuzzlePlan {
    ..required(switch),
    name: "the chart",
    clues: [writing.is_in("glowing")],
  })

  team.steps[chart] = [:think(2m), :set(torch, 3), :look, :think(3m), :set(switch, 1)]
  ChartRoom { design, torch, switch, chart, team }
}
