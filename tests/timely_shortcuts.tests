// A shortcut on the way out doesn't wait for a review that would be too late.
import puzzleroom { Event, Puzzle, Shortcut }
import ./helpers { Sketch, escape }

// An optional puzzle that the team is stuck on, and a door after it.
type Corridor { room: Sketch, obstacle: Puzzle, door: Puzzle }

fn Corridor.new(obstacle_takes: Duration, door_takes: Duration) -> Corridor {
  var room = Sketch {}
  obstacle = room.add(obstacle_takes, :optional(Shortcut {}))
  door = room.add(door_takes, after: [obstacle])
  room.get_stuck_on(obstacle)
  Corridor { room, obstacle, door }
}

fn Corridor.events(self, skipped_at: Duration, escaped_at: Duration) -> List<Event> {
  [
    Event { at: skipped_at, what: :skipped(@obstacle) },
    Event { at: escaped_at, what: :solved(@door) },
    escape(escaped_at),
  ]
}

test "a team that's stuck on a short riddle is left time for the door" {
  corridor = Corridor.new(obstacle_takes: 2m, door_takes: 10m)
  expect corridor.room.play() == corridor.events(skipped_at: 19m + 30s, escaped_at: 29m + 30s)
}

test "so is one that's stuck on a maze, with a review only every 5 minutes" {
  corridor = Corridor.new(obstacle_takes: 10m, door_takes: 12m)
  expect corridor.room.play(review_every: 5m) == corridor.events(skipped_at: 15m, escaped_at: 27m)
}

test "with frequent reviews, that maze goes once its chain is late" {
  corridor = Corridor.new(obstacle_takes: 10m, door_takes: 12m)
  expect corridor.room.play() == corridor.events(skipped_at: 16m, escaped_at: 28m)
}
