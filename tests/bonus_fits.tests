// A bonus is only offered if it fits beside all that the team has left, at the whole usual times.
import puzzleroom { Bonus, Event, Puzzle, Shortcut }
import random
import ./helpers { play, play_team, pull }
import ./support/shorthand { escape, time_up }
import ./support/sketch { Sketch }

test "a bonus isn't offered in the time of a side puzzle that the team hasn't come to" {
  var room = Sketch()
  lock = room.add(2m)
  _ = room.add(14m, :bonus(Bonus {}))
  riddle = room.add(15m, :optional(Shortcut {}), after: [lock])
  door = room.add(5m, after: [lock])
  expect room.team_events() == [
    Event { at: 2m, what: :solved(lock) },
    Event { at: 17m, what: :solved(riddle) },
    Event { at: 22m, what: :solved(door) },
    escape(22m),
  ]
}

// An optional 10-minute riddle, an 11-minute bonus and a 10-minute door, which each stand alone.
type Attic { room: Sketch, riddle: Puzzle, extra: Puzzle, door: Puzzle }

fn Attic.new() -> Attic {
  var room = Sketch()
  riddle = room.add(10m, :optional(Shortcut {}))
  extra = room.add(11m, :bonus(Bonus {}))
  door = room.add(10m)
  Attic { room, riddle, extra, door }
}

fn Attic.solve_riddle(self, at: Duration) -> List<Event> {
  play(@room.design, [pull(at, @room.levers[@riddle])])
}

test "a bonus that doesn't fit isn't offered just because time has passed" {
  attic = Attic.new()
  expect attic.room.team_events() == [
    Event { at: 10m, what: :solved(attic.riddle) },
    Event { at: 20m, what: :solved(attic.door) },
    escape(20m),
  ]
}

test "a bonus that fits exactly is offered, and is withdrawn by the time that its puzzles have left" {
  attic = Attic.new()
  expect attic.solve_riddle(3m + 40s) == [
    Event { at: 3m + 40s, what: :solved(attic.riddle) },
    Event { at: 4m, what: :offered(attic.extra) },
    Event { at: 25m, what: :skipped(attic.extra) },
    time_up,
  ]
}

test "one review later, it never fits" {
  attic = Attic.new()
  expect attic.solve_riddle(4m + 10s)
    == [Event { at: 4m + 10s, what: :solved(attic.riddle) }, time_up]
}

test "a team that's stuck on a bonus can keep it until there's no time for the door" {
  var room = Sketch()
  extra = room.add(10m, :bonus(Bonus {}))
  door = room.add(10m)
  room.get_stuck_on(extra)
  played = play_team(room.design, room.team)
  expect played.rehearsal.events == [
    Event { at: 0s, what: :offered(extra) },
    Event { at: 25m + 30s, what: :skipped(extra) },
    time_up,
  ]

  expect played.unsolved == [door]
}

// The way out is one line of puzzles, and the others hang off it, or off each other, or stand
// alone.
fn any_unforked_room(edit rng: random.Rng) -> Sketch {
  var room = Sketch(), line = List<Puzzle>(), others = List<Puzzle>()
  for _ in 0..rng.below(7) {
    takes = 30s * (1 + rng.below(20))
    after = (line + others).filter(_ => rng.chance(0.3))
    match rng.below(5) {
      0 => line.push(room.add(takes, after: line))
      1 => line.push(room.add(takes, :optional(Shortcut {}), after: line))
      2 => others.push(room.add(takes, :optional(Shortcut {}), after))
      else => _ = room.add(takes, :bonus(Bonus {}), after)
    }
  }

  _ = room.add(30s * (1 + rng.below(20)), after: line)
  room
}

test "a team that's on pace and is offered a bonus gets out with the margin to spare" (seed: u32) {
  var rng = random.new(seed)
  for _ in 0..20 {
    events = any_unforked_room(edit rng).team_events()
    if not events.any(event => event.what is :offered(_)) { continue }
    expect events.last() is some(last) and last == escape(last.at) and last.at <= 25m
  }
}
