// A room whose one puzzle has a clue that the team has to uncover.
import puzzleroom { Puzzle, Sensor }
import ./sketch { Sketch }

// The chart's clue is writing that glows once the torch has warmed it for 45 seconds.
pub data ChartRoom { room: Sketch, torch: Sensor, chart: Puzzle }

pub fn ChartRoom.new() -> ChartRoom {
  var room = Sketch()
  torch = room.design.sensor("the torch", levels: 4)
  writing = room.design.prop("the writing", ["dark", "warming", "glowing"])
  room.design.rule(writing, "dark", "warming", [torch.between(2, 3)])
  room.design.timeout(writing, "warming", "glowing", after: 45s)
  chart = room.add(10m, clues: [writing.is_in("glowing")], name: "the chart")
  _ = room.design.sensor("the spare switch")
  room.team.steps[chart] = [
    :think(2m),
    :set(torch, 3),
    :look,
    :think(3m),
    :set(room.levers[chart], 1),
  ]
  ChartRoom { room, torch, chart }
}
