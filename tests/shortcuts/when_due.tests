// When the director wants to skip an optional puzzle.
import puzzleroom { Event, Puzzle, PuzzlePlan }
import random
import ../support/shorthand { escape, hint, news, offered, removed, skipped, solved, time_up }
import ../support/sketch { Sketch, bonus, optional }

// A shortcut is due once keeping its puzzle would make the team late.

test "an optional puzzle is skipped just when the chain no longer fits the time" {
  var room = Sketch()
  chest = room.design.prop("chest", ["shut", "open"])
  lid = room.design.latch("lid", chest.is_in("open"))
  key = room.object("key")
  maze = room.design.puzzle(PuzzlePlan {
    name: "maze",
    solved_when: chest.is_in("open"),
    takes: 8m,
    gives: [key],
    role: optional(moves: [chest.state("open")]),
  })

  _ = room.add(10m, needs: [key])

  // The maze still needs 2 minutes, and the last puzzle 10, so they fit until 18 minutes in.
  var game = room.start()
  game.run_until(29m)
  expect game.take_events()
    == [skipped(18m + 30s, maze), Event { at: 18m + 30s, what: :latch_released(lid) }]
  expect game.status(maze) == :skipped and game.whereabouts(key) == :in_hand
}

test "a team that's on pace loses a maze that's still taken to need a quarter of its time" {
  var room = Sketch()
  maze = room.add(20m, optional())
  door = room.add(8m, after: [maze])
  expect room.team_events()
    == [skipped(17m + 30s, maze), solved(25m + 30s, door), escape(25m + 30s)]
}

test "a shortcut waits until the team comes to its puzzle, and only skips as much as it must" {
  var room = Sketch(35m)
  lock = room.add(10m)
  maze = room.add(16m, optional(), after: [lock])
  riddle = room.add(10m, optional(), after: [maze])
  _ = room.add(10m, after: [riddle])

  var game = room.start()
  game.run_until(10m)
  game.apply(:set(room.levers[lock], 1))
  game.run_until(11m)
  expect news(edit game) == [:solved(lock), :skipped(maze)]
}

// A side puzzle also goes once it has lost an object.

test "a side branch goes when it would make the team late, along with what depended on it" {
  var room = Sketch(20m)
  coin = room.object("coin")
  till = room.add(10m, optional(removes: [coin]), gives: [coin])
  slot = room.add(1s, optional(), needs: [coin])
  _ = room.add(10m)
  expect room.start().events == []

  room.settings.time_limit = 19m
  var tight = room.start()
  expect news(edit tight) == [:skipped(till), :removed(coin), :skipped(slot)]
  expect tight.whereabouts(coin) == :removed
}

test "a side puzzle goes with an object that a withdrawn bonus removes" {
  var passage = Passage(maze_takes: 10m)
  coin = passage.room.object("coin")
  slot = passage.room.add(1m, optional(), needs: [coin])
  extra = passage.room.add(3m, bonus(removes: [coin]))
  expect passage.room.play() == [
    offered(0s, extra),
    skipped(9m + 30s, extra),
    removed(9m + 30s, coin),
    skipped(9m + 30s, slot),
    skipped(19m + 30s, passage.riddle),
    skipped(19m + 30s, passage.maze),
    time_up,
  ]
}

// No optional puzzle is skipped to make time for a later one that's free to skip.

// An optional 1-minute riddle, then an optional maze, then a required 10-minute door that needs a
// lens.
type Passage { room: Sketch, riddle: Puzzle, maze: Puzzle }

fn Passage.new(maze_takes: Duration = 25m, does_maze_remove_lens: Bool = false) -> Passage {
  var room = Sketch()
  lens = room.object("lens")
  riddle = room.add(1m, optional())
  role = optional(removes: if does_maze_remove_lens { [lens] } else { [] })
  maze = room.add(maze_takes, role, after: [riddle])
  _ = room.add(10m, after: [maze], needs: [lens])
  Passage { room, riddle, maze }
}

test "a short puzzle isn't skipped to make room for one that's skipped next" {
  Passage { room, riddle, maze } = Passage()
  expect room.play([room.pull(1m + 10s, riddle)])
    == [solved(1m + 10s, riddle), skipped(1m + 30s, maze), time_up]
}

test "a short puzzle and the next both go at the last review that leaves time for the door" {
  Passage { room, riddle, maze } = Passage()
  expect room.play() == [skipped(19m + 30s, riddle), skipped(19m + 30s, maze), time_up]
}

test "a later puzzle counts in full if its shortcut removes what a vital one needs" {
  passage = Passage(does_maze_remove_lens: true)
  expect passage.room.play() == [skipped(0s, passage.riddle), time_up]
}

test "a puzzle isn't free to skip if an optional vital one needs what it removes, but is if a side puzzle does" {
  var room = Sketch()
  lens = room.object("lens")
  riddle = room.add(1m, optional())
  maze = room.add(25m, optional(removes: [lens]), after: [riddle])
  chart = room.add(10m, optional(), after: [maze], needs: [lens])
  is_vital = each(false, true)
  _ = room.add(10m, after: [if is_vital { chart } else { maze }])
  expect room.play()[0] == skipped(if is_vital { 0s } else { 19m + 30s }, riddle)
}

test "a side puzzle isn't skipped to make room for one that's skipped later" {
  var room = Sketch()
  lock = room.add(2m)
  maze = room.add(25m, optional(), after: [lock])
  _ = room.add(10m, after: [maze])
  riddle = room.add(2m, optional())
  expect room.play([room.pull(2m + 10s, lock), room.pull(4m + 10s, riddle)])
    == [solved(2m + 10s, lock), skipped(2m + 30s, maze), solved(4m + 10s, riddle), time_up]
}

test "a chain that fits exactly without the maze is kept, and gets a hint by its full time" {
  var room = Sketch()
  riddle = room.add(20m, optional(), hints: ["Say it aloud."])

  // The maze is free to skip, since no other puzzle needs its crank.
  crank = room.object("crank")
  maze = room.add(10m, optional(removes: [crank]), after: [riddle], needs: [crank])
  _ = room.add(10m, after: [maze])

  // The riddle needs 5 minutes however long it has taken, so it fits until 15 minutes in.
  expect room.play() == [
    hint(3m, riddle, 1),
    skipped(15m + 30s, riddle),
    skipped(15m + 30s, maze),
    removed(15m + 30s, crank),
    time_up,
  ]
}

// The director looks ahead, so a shortcut on the way out doesn't wait for a review that would be
// too late.

// An optional puzzle that the team is stuck on, and a door after it.
type Corridor { room: Sketch, obstacle: Puzzle, door: Puzzle }

fn Corridor.new(obstacle_takes: Duration, door_takes: Duration) -> Corridor {
  var room = Sketch()
  obstacle = room.add(obstacle_takes, optional())
  door = room.add(door_takes, after: [obstacle])
  room.get_stuck_on(obstacle)
  Corridor { room, obstacle, door }
}

fn Corridor.events(self, skipped_at: Duration, escaped_at: Duration) -> List<Event> {
  [skipped(skipped_at, @obstacle), solved(escaped_at, @door), escape(escaped_at)]
}

test "a team that's stuck on a short riddle is left time for the door" {
  corridor = Corridor(obstacle_takes: 2m, door_takes: 10m)
  expect corridor.room.team_events()
    == corridor.events(skipped_at: 19m + 30s, escaped_at: 29m + 30s)
}

test "a team that's stuck on a maze is left time for the door, with a review only every 5 minutes" {
  var corridor = Corridor(obstacle_takes: 10m, door_takes: 12m)
  corridor.room.settings.review_every = 5m
  expect corridor.room.team_events() == corridor.events(skipped_at: 15m, escaped_at: 27m)
}

test "with frequent reviews, a maze that the team is stuck on goes once its chain is late" {
  corridor = Corridor(obstacle_takes: 10m, door_takes: 12m)
  expect corridor.room.team_events() == corridor.events(skipped_at: 16m, escaped_at: 28m)
}

test "looking ahead allows nothing for the wait at a later riddle" {
  var room = Sketch()
  first_riddle = room.add(1m, optional())
  first_door = room.add(5m, after: [first_riddle])
  second_riddle = room.add(1m, optional(), after: [first_door])
  _ = room.add(5m, after: [second_riddle])
  room.get_stuck_on(first_riddle)
  room.get_stuck_on(second_riddle)
  expect room.team_events() == [
    skipped(19m + 30s, first_riddle),
    solved(24m + 30s, first_door),
    skipped(25m, second_riddle),
    time_up,
  ]
}

// The team does a lock, is stuck on the optional puzzles after it, and is on pace for the doors.
test "a stuck team gets out if any review could have got it out" (seed: u32) {
  var rng = random.new(seed)
  for _ in 0..20 {
    var room = Sketch(), door_time = 0s
    lock_time = 10s * (1 + rng.below(60))
    var line: List<Puzzle> = [room.add(lock_time)]
    for _ in 0..=rng.below(3) {
      line.push(room.add(10s * (1 + rng.below(60)), optional(), after: line))
      room.get_stuck_on(line[line.size - 1])
    }

    for _ in 0..=rng.below(3) {
      takes = 10s * (1 + rng.below(60))
      line.push(room.add(takes, after: line))
      door_time += takes
    }

    // A review goes before a step of the team's in the same instant.
    review_every = 10s * (1 + rng.below(if rng.chance(0.5) { 6 } else { 120 }))
    first_chance = review_every * (lock_time / review_every + 1)
    room.settings.review_every = review_every
    has_escaped = room.team_events().any(event => event == escape(event.at))
    expect has_escaped == (first_chance + door_time < 30m)
  }
}
