// When a bonus is offered, and when it's withdrawn. A withdrawal is a shortcut, so shortcuts/ has
// the rules on its objects and its place in a review.
import puzzleroom { Event, Hint, Puzzle }
import random
import ./support/shorthand { escape, news, offered, skipped, solved, time_up }
import ./support/sketch { Sketch, bonus, optional, two_hints }

test "a quick team is offered a bonus, which is withdrawn if it then dawdles" {
  var room = Sketch(1h)
  niche = room.design.prop("niche", ["dark", "lit"])
  lamp = room.design.lamp("niche", niche.is_in("lit"))
  lock = room.add(30m)
  _ = room.add(20m, after: [lock])
  extra = room.add(8m, bonus(opens: [niche.state("lit")], moves: [niche.state("dark")]))

  var quick = room.start()
  quick.run_until(10m)
  quick.apply(:set(room.levers[lock], 1))
  quick.run_until(59m)
  expect quick.take_events() == [
    solved(10m, lock),
    offered(10m + 30s, extra),
    Event { at: 10m + 30s, what: :lamp_on(lamp) },
    skipped(53m + 30s, extra),
    Event { at: 53m + 30s, what: :lamp_off(lamp) },
  ]

  var usual = room.start()
  usual.run_until(30m)
  usual.apply(:set(room.levers[lock], 1))
  usual.run_until(59m)
  expect news(edit usual) == [:solved(lock)] and usual.status(extra) == :held_back
}

test "only another bonus may wait for a bonus" {
  var room = Sketch()
  gem = room.object("gem")
  extra = room.add(1m, bonus(), gives: [gem])
  expect room.add(1m, after: [extra]) fails :waits_for_bonus(_)
  expect room.add(1m, needs: [gem]) fails :waits_for_bonus(_)
  expect room.add(1m, bonus(), needs: [gem]) succeeds
}

test "a bonus gets no hint while it's held back, and doesn't hold up a shortcut" {
  var room = Sketch(1h)
  coin = room.object("coin")
  _ = room.add(10m)
  till = room.add(55m, optional(removes: [coin]))
  _ = room.add(1m, bonus(), needs: [coin], hints: ["Spin it."])
  var game = room.start()
  game.apply(:ask_for_hint)
  game.run_until(30m)
  expect news(edit game) == [:skipped(till), :removed(coin)]
}

test "if a bonus's opening solves a puzzle, the hint goes to the chain that's then the longest" {
  var room = Sketch(1h)
  lock = room.add(1m, hints: two_hints)
  vault = room.add_cabinet(20m, after: [lock])
  riddle = room.add(2m, hints: two_hints)
  gate = room.add(5m)
  extra = room.add(5m, bonus(opens: [vault.open]), after: [gate])

  // The bonus is offered in the review at which both hints fall due.
  var game = room.start()
  game.run_until(2m + 45s)
  game.apply(:set(room.levers[gate], 1))
  game.run_until(3m)
  hint = Hint { puzzle: riddle, number: 1 }
  expect news(edit game) == [:solved(gate), :offered(extra), :solved(vault.puzzle), :hint(hint)]
}

// An offer has to fit beside all that the team has left, at the whole usual times.

test "bonuses are only offered while all of them fit together" {
  var room = Sketch(1h)
  _ = room.add(30m)
  extras = List.filled_by(3, _ => room.add(10m, bonus()))
  var game = room.start()
  game.run_until(2m)
  expect news(edit game) == [:offered(extras[0]), :offered(extras[1])]
  game.run_until(1h)
  expect game.status(extras[2]) == :held_back
}

test "a bonus isn't offered in the time of a side puzzle that the team hasn't come to" {
  var room = Sketch()
  lock = room.add(2m)
  _ = room.add(14m, bonus())
  riddle = room.add(15m, optional(), after: [lock])
  door = room.add(5m, after: [lock])
  expect room.team_events()
    == [solved(2m, lock), solved(17m, riddle), solved(22m, door), escape(22m)]
}

test "a bonus isn't offered in the time of a puzzle that's free to skip" {
  var room = Sketch()
  riddle = room.add(1m, optional())
  maze = room.add(15m, optional(), after: [riddle])
  _ = room.add(10m, after: [maze])
  _ = room.add(1m, bonus())
  expect not room.play().any(event => event.what is :offered(_))
}

// An optional 10-minute riddle, an 11-minute bonus and a 10-minute door, which each stand alone.
type Attic { room: Sketch, riddle: Puzzle, extra: Puzzle, door: Puzzle }

fn Attic.new() -> Attic {
  var room = Sketch()
  riddle = room.add(10m, optional())
  extra = room.add(11m, bonus())
  door = room.add(10m)
  Attic { room, riddle, extra, door }
}

fn Attic.solve_riddle(self, at: Duration) -> List<Event> { @room.play([@room.pull(at, @riddle)]) }

test "a bonus that doesn't fit isn't offered just because time has passed" {
  attic = Attic()
  expect attic.room.team_events()
    == [solved(10m, attic.riddle), solved(20m, attic.door), escape(20m)]
}

test "a bonus that fits exactly is offered, and is withdrawn by the time that its puzzles have left" {
  attic = Attic()
  expect attic.solve_riddle(3m + 40s) == [
    solved(3m + 40s, attic.riddle),
    offered(4m, attic.extra),
    skipped(25m, attic.extra),
    time_up,
  ]
}

test "a bonus that misses fitting by one review is never offered" {
  attic = Attic()
  expect attic.solve_riddle(4m + 10s) == [solved(4m + 10s, attic.riddle), time_up]
}

// The way out is one line of puzzles, and the others hang off it, or off each other, or stand
// alone.
fn any_unforked_room(edit rng: random.Rng) -> Sketch {
  var room = Sketch(), line = List<Puzzle>(), others = List<Puzzle>()
  for _ in 0..rng.below(7) {
    takes = 30s * (1 + rng.below(20))
    after = (line + others).filter(_ => rng.chance(0.3))
    match rng.below(5) {
      0 => line.push(room.add(takes, after: line))
      1 => line.push(room.add(takes, optional(), after: line))
      2 => others.push(room.add(takes, optional(), after))
      else => _ = room.add(takes, bonus(), after)
    }
  }

  _ = room.add(30s * (1 + rng.below(20)), after: line)
  room
}

test "a team that's on pace and is offered a bonus gets out with the margin to spare" (seed: u32) {
  var rng = random.new(seed)
  for _ in 0..20 {
    events = any_unforked_room(edit rng).team_events()
    if not events.any(event => event.what is :offered(_)) { continue }
    expect events.last() is some(last) and last == escape(last.at) and last.at <= 25m
  }
}

// A withdrawal goes by the director's estimates.

test "a bonus's withdrawal counts the time of a puzzle that's free to skip" {
  var room = Sketch()
  lock = room.add(5m)
  maze = room.add(10m, optional(), after: [lock])
  _ = room.add(5m, after: [maze])
  extra = room.add(4m, bonus())
  expect room.play() == [offered(0s, extra), skipped(13m, extra), time_up]
}

test "a team that's stuck on a bonus can keep it until there's no time for the door" {
  var room = Sketch()
  extra = room.add(10m, bonus())
  door = room.add(10m)
  room.get_stuck_on(extra)
  played = room.play_team()
  expect played.rehearsal.events == [offered(0s, extra), skipped(25m + 30s, extra), time_up]
  expect played.unsolved == [door]
}
