import puzzleroom { Cue, Design, Event, Game, Happening, Object, PuzzlePlan, Rehearsal, Room }
import puzzleroom { Playthrough, Puzzle, Role, Sensor, Settings, Shortcut, Step, Team }

pub fn play(design: Design, script: [Cue], time_limit: Duration = 30m) -> List<Event> {
  Rehearsal.play(Room.compile(design, Settings { time_limit }), script).events
}

// A puzzle that's solved by pulling a lever.
pub fn lever_plan(lever: Sensor, takes: Duration = 10m) -> PuzzlePlan {
  PuzzlePlan { name: "lever", solved_when: lever.at(1), takes, hints: ["Look up.", "Pull it."] }
}

pub fn required(lever: Sensor, needs: List<Object> = []) -> PuzzlePlan {
  PuzzlePlan { ..lever_plan(lever), hints: [], needs }
}

pub fn optional(lever: Sensor, removes: List<Object> = []) -> PuzzlePlan {
  PuzzlePlan { ..required(lever), role: :optional(Shortcut { removes }) }
}

pub fn add_levers(edit design: Design, count: Size) -> List<Sensor> {
  List.filled_by(count, _ => design.sensor("lever"))
}

pub fn solves_in(time: Duration, lever: Sensor) -> List<Step> { [:think(time), :set(lever, 1)] }

pub fn pull(at: Duration, lever: Sensor) -> Cue { Cue { at, action: :set(lever, 1) } }

// Lets a team play for 30 minutes, and checks that the script it returns plays the same.
pub fn play_team(design: Design, team: Team, script: [Cue] = []) -> Playthrough {
  room = Room.compile(design, Settings { time_limit: 30m })
  played = Playthrough.play(room, team, script)
  expect Rehearsal.play(room, played.script) == played.rehearsal
  played
}

// The chart's clue is writing that glows once the torch has warmed it for 45 seconds.
pub data ChartRoom { design: Design, torch: Sensor, switch: Sensor, chart: Puzzle, team: Team }

pub fn ChartRoom.new() -> ChartRoom {
  var design = Design.new(), team = Team {}
  torch = design.sensor("the torch", levels: 4)
  switch = design.sensor("the chart's switch")
  _ = design.sensor("the spare switch")
  writing = design.prop("the writing", ["dark", "warming", "glowing"])
  design.rule(writing, "dark", "warming", [torch.between(2, 3)])
  design.timeout(writing, "warming", "glowing", after: 45s)
  chart = design.puzzle(PuzzlePlan {
    ..required(switch),
    name: "the chart",
    clues: [writing.is_in("glowing")],
  })

  team.steps[chart] = [:think(2m), :set(torch, 3), :look, :think(3m), :set(switch, 1)]
  ChartRoom { design, torch, switch, chart, team }
}
