// A shortcut on the way out doesn't wait for a review that would be too late.
import puzzleroom { Event, Puzzle, Shortcut }
import random
import ./support/shorthand { escape, time_up }
import ./support/sketch { Sketch }

// An optional puzzle that the team is stuck on, and a door after it.
type Corridor { room: Sketch, obstacle: Puzzle, door: Puzzle }

fn Corridor.new(obstacle_takes: Duration, door_takes: Duration) -> Corridor {
  var room = Sketch()
  obstacle = room.add(obstacle_takes, :optional(Shortcut {}))
  door = room.add(door_takes, after: [obstacle])
  room.get_stuck_on(obstacle)
  Corridor { room, obstacle, door }
}

fn Corridor.events(self, skipped_at: Duration, escaped_at: Duration) -> List<Event> {
  [
    Event { at: skipped_at, what: :skipped(@obstacle) },
    Event { at: escaped_at, what: :solved(@door) },
    escape(escaped_at),
  ]
}

test "a team that's stuck on a short riddle is left time for the door" {
  corridor = Corridor.new(obstacle_takes: 2m, door_takes: 10m)
  expect corridor.room.team_events()
    == corridor.events(skipped_at: 19m + 30s, escaped_at: 29m + 30s)
}

test "so is one that's stuck on a maze, with a review only every 5 minutes" {
  var corridor = Corridor.new(obstacle_takes: 10m, door_takes: 12m)
  corridor.room.settings.review_every = 5m
  expect corridor.room.team_events() == corridor.events(skipped_at: 15m, escaped_at: 27m)
}

test "with frequent reviews, that maze goes once its chain is late" {
  corridor = Corridor.new(obstacle_takes: 10m, door_takes: 12m)
  expect corridor.room.team_events() == corridor.events(skipped_at: 16m, escaped_at: 28m)
}

test "a team that's on pace loses a maze that's still taken to need a quarter of its time" {
  var room = Sketch()
  maze = room.add(20m, :optional(Shortcut {}))
  door = room.add(8m, after: [maze])
  expect room.team_events() == [
    Event { at: 17m + 30s, what: :skipped(maze) },
    Event { at: 25m + 30s, what: :solved(door) },
    escape(25m + 30s),
  ]
}

test "looking ahead allows nothing for the wait at a later riddle" {
  var room = Sketch()
  first_riddle = room.add(1m, :optional(Shortcut {}))
  first_door = room.add(5m, after: [first_riddle])
  second_riddle = room.add(1m, :optional(Shortcut {}), after: [first_door])
  _ = room.add(5m, after: [second_riddle])
  room.get_stuck_on(first_riddle)
  room.get_stuck_on(second_riddle)
  expect room.team_events() == [
    Event { at: 19m + 30s, what: :skipped(first_riddle) },
    Event { at: 24m + 30s, what: :solved(first_door) },
    Event { at: 25m, what: :skipped(second_riddle) },
    time_up,
  ]
}

// The team does a lock, is stuck on the optional puzzles after it, and is on pace for the doors.
test "a stuck team gets out if any review could have got it out" (seed: u32) {
  var rng = random.new(seed)
  for _ in 0..20 {
    var room = Sketch(), door_time = 0s
    lock_time = 10s * (1 + rng.below(60))
    var line: List<Puzzle> = [room.add(lock_time)]
    for _ in 0..=rng.below(3) {
      line.push(room.add(10s * (1 + rng.below(60)), :optional(Shortcut {}), after: line))
      room.get_stuck_on(line[line.size - 1])
    }

    for _ in 0..=rng.below(3) {
      takes = 10s * (1 + rng.below(60))
      line.push(room.add(takes, after: line))
      door_time += takes
    }

    // A review goes before a step of the team's in the same instant.
    review_every = 10s * (1 + rng.below(if rng.chance(0.5) { 6 } else { 120 }))
    first_chance = review_every * (lock_time / review_every + 1)
    room.settings.review_every = review_every
    has_escaped = room.team_events().any(event => event == escape(event.at))
    expect has_escaped == (first_chance + door_time < 30m)
  }
}
