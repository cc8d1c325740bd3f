// The order in which one review takes its shortcuts.
import puzzleroom { Cue, Event, Happening, Object, Puzzle, PuzzlePlan, Role }
import random
import ../support/crowded_room { Crowd, play_crowded_room }
import ../support/shorthand { news, offered, removed, skipped, solved, time_up }
import ../support/sketch { Cabinet, Sketch, add_lid, bonus, optional }

fn skips_in(events: [Event]) -> List<Event> { events.filter(event => event.what is :skipped(_)) }

// The way out goes first, and each skip goes by the chain that the earlier ones have left.

test "a side puzzle is kept if a shortcut on the way out leaves time for it" {
  var room = Sketch()
  is_riddle_first = each(false, true)
  if is_riddle_first { _ = room.add(2m, optional()) }
  maze = room.add(25m, optional())
  _ = room.add(10m, after: [maze])
  if not is_riddle_first { _ = room.add(2m, optional()) }

  // Without the maze, the riddle and the last puzzle need 12 of the 30 minutes.
  var game = room.start()
  expect news(edit game) == [:skipped(maze)]
}

test "a puzzle is kept if another's shortcut solves what made its chain too long" {
  var room = Sketch()
  lid = add_lid(edit room.design, :shut)
  maze = room.add(10m, optional(moves: [lid.state("open")]))
  riddle = room.add(10m, optional())
  vault = room.design.puzzle(PuzzlePlan {
    name: "vault",
    solved_when: lid.is_in("open"),
    takes: 15m,
    after: [maze, riddle],
  })

  _ = room.add(10m, after: [vault])

  // With the vault open, the riddle and the last puzzle need 20 of the 30 minutes.
  var game = room.start()
  expect news(edit game) == [:skipped(maze), :solved(vault)]
}

test "a riddle isn't skipped for a maze that another shortcut has just brought the team to" {
  var room = Sketch()
  vault = room.add_cabinet(2m)
  maze = room.add(25m, optional(), after: [vault.puzzle])
  orrery = room.add(25m, optional(moves: [vault.open]))
  is_orrery_on_way_out = each(true, false)
  _ = room.add(10m, after: if is_orrery_on_way_out { [maze, orrery] } else { [maze] })
  riddle = room.add(2m, optional())
  expect room.play() == [
    skipped(0s, orrery),
    solved(0s, vault.puzzle),
    skipped(0s, maze),
    skipped(27m + 30s, riddle),
    time_up,
  ]
}

test "a riddle isn't skipped for a maze whose crank another shortcut has just freed" {
  var room = Sketch()
  crank = room.object("crank")
  maze = room.add(25m, optional(removes: [crank]))
  orrery = room.add(25m, optional(), needs: [crank])
  _ = room.add(10m, after: [maze, orrery])
  riddle = room.add(2m, optional())
  expect room.play() == [
    skipped(0s, orrery),
    skipped(0s, maze),
    removed(0s, crank),
    skipped(27m + 30s, riddle),
    time_up,
  ]
}

test "a riddle isn't skipped for a maze whose crank is freed as a shortcut reopens a cabinet" {
  var room = Sketch()
  crank = room.object("crank")
  cabinet = room.add_cabinet(2m, starts: :ajar, needs: [crank])
  maze = room.add(25m, optional(removes: [crank]))
  orrery = room.add(25m, optional(moves: [cabinet.open]))
  is_orrery_on_way_out = each(true, false)
  _ = room.add(10m, after: if is_orrery_on_way_out { [maze, orrery] } else { [maze] })
  riddle = room.add(2m, optional())
  expect room.play() == [
    solved(0s, cabinet.puzzle),
    skipped(0s, orrery),
    skipped(0s, maze),
    removed(0s, crank),
    skipped(27m + 30s, riddle),
    time_up,
  ]
}

// A shortcut on the way out that has had to wait goes as soon as it can.

test "a shortcut that has waited through several others goes as soon as it can, with the next" {
  var room = Sketch()
  crank = room.object("crank")
  cabinet = room.add_cabinet(2m, starts: :ajar, needs: [crank])
  maze = room.add(25m, optional(removes: [crank]))
  tunnel = room.add(25m, optional(), after: [maze])
  roles = [optional(), optional(), optional(moves: [cabinet.open]), optional()]
  others = roles.map(role => room.add(25m, role))
  _ = room.add(10m, after: [tunnel] + others)
  order = [others[0], others[1], others[2], maze, tunnel, others[3]]
  expect skips_in(room.play()) == order.map(puzzle => skipped(0s, puzzle))
}

test "a shortcut doesn't wait for its own puzzle, once the crank's other users are gone" {
  var room = Sketch()
  crank = room.object("crank")
  needs = List.filled(each(1, 2), crank)
  maze = room.add(25m, optional(removes: [crank]), needs: needs)
  orreries = List.filled_by(each(1..=3), _ => room.add(25m, optional(), needs: needs))
  tunnel = room.add(25m, optional())
  _ = room.add(10m, after: [maze, tunnel] + orreries)
  expect skips_in(room.play()) == (orreries + [maze, tunnel]).map(puzzle => skipped(0s, puzzle))
}

test "a shortcut stops waiting for a crank that has gone, even if a solved puzzle would now keep it" {
  var room = Sketch()
  crank = room.object("crank")
  cabinet = room.add_cabinet(2m, starts: :open, needs: [crank])
  maze = room.add(25m, optional(removes: [crank]))
  orrery = room.add(25m, optional(moves: [cabinet.shut], removes: [crank]), needs: [crank])
  tunnel = room.add(25m, optional())
  _ = room.add(10m, after: [maze, orrery, tunnel])
  expect skips_in(room.play()) == [orrery, maze, tunnel].map(puzzle => skipped(0s, puzzle))
}

// A side puzzle's or a bonus's shortcut keeps its place, even if it has had to wait.

// This leaves a cabinet solved, but keeping its objects.
fn open_and_shut(cabinet: Cabinet) -> List<Cue> {
  [
    Cue { at: 1m + 10s, action: :force(cabinet.open) },
    Cue { at: 1m + 20s, action: :force(cabinet.shut) },
  ]
}

// A drawer that needs a lens, a long vault, and a door after the vault.
type Office { room: Sketch, lens: Object, drawer: Cabinet, vault: Cabinet }

fn Office.new() -> Office {
  var room = Sketch()
  lens = room.object("lens")
  drawer = room.add_cabinet(2m, needs: [lens])
  vault = room.add_cabinet(20m)
  _ = room.add(5m, after: [vault.puzzle])
  Office { room, lens, drawer, vault }
}

fn Office.add_side_puzzle(edit self, role: Role = optional()) -> Puzzle {
  @room.add(10m, role, after: [@drawer.puzzle])
}

fn Office.add_maze(edit self) -> Puzzle {
  @add_side_puzzle(optional(moves: [@vault.open], removes: [@lens]))
}

fn Office.add_orrery(edit self) -> Puzzle { @add_side_puzzle(optional(moves: [@drawer.open])) }

// Checks a whole game, given what happens in the review at 1:30 and after it.
fn Office.check(self, review: [Happening], later: List<Event> = []) {
  expect @room.play(open_and_shut(@drawer))
    == [solved(1m + 10s, @drawer.puzzle)]
      + review.map(what => Event { at: 1m + 30s, what })
      + later
      + [time_up]
}

test "a maze that waited for a drawer goes before a later riddle, and leaves time for it" {
  var office = Office()
  maze = office.add_maze()
  orrery = office.add_orrery()
  riddle = office.add_side_puzzle()
  office.check(
    [:skipped(orrery), :skipped(maze), :removed(office.lens), :solved(office.vault.puzzle)],
    later: [skipped(26m + 30s, riddle)],
  )
}

test "a maze whose drawer is opened before its turn goes before a later riddle" {
  var office = Office()
  orrery = office.add_orrery()
  maze = office.add_maze()
  riddle = office.add_side_puzzle()
  office.check(
    [:skipped(orrery), :skipped(maze), :removed(office.lens), :solved(office.vault.puzzle)],
    later: [skipped(26m + 30s, riddle)],
  )
}

test "a riddle that was added before a waiting maze goes first" {
  var office = Office()
  riddle = office.add_side_puzzle()
  maze = office.add_maze()
  orrery = office.add_orrery()
  office.check([
    :skipped(riddle),
    :skipped(orrery),
    :skipped(maze),
    :removed(office.lens),
    :solved(office.vault.puzzle),
  ])
}

test "a maze that waited keeps its place even if its shortcut saves no time" {
  var office = Office()
  maze = office.add_side_puzzle(optional(removes: [office.lens]))
  orrery = office.add_orrery()
  riddle = office.add_side_puzzle()
  office.check([:skipped(orrery), :skipped(maze), :removed(office.lens), :skipped(riddle)])
}

test "a maze that goes on waiting doesn't hold up a later riddle" {
  var office = Office()
  _ = office.add_maze()
  orrery = office.add_side_puzzle()
  riddle = office.add_side_puzzle()
  office.check([:skipped(orrery), :skipped(riddle)])
}

test "a bonus that waited to be withdrawn keeps its place" {
  var room = Sketch()
  lens = room.object("lens")
  drawer = room.add_cabinet(2m, needs: [lens])
  _ = room.add(5m)
  extra = room.add(1m, bonus(removes: [lens]))
  orrery = room.add(1m, optional(moves: [drawer.open]))
  riddle = room.add(1m, optional())
  expect room.play(open_and_shut(drawer)) == [
    offered(0s, extra),
    solved(1m + 10s, drawer.puzzle),
    skipped(29m, orrery),
    skipped(29m, extra),
    removed(29m, lens),
    skipped(29m, riddle),
    time_up,
  ]
}

test "a maze that has to wait for one object and then for another keeps its place" {
  var office = Office()
  crank = office.room.object("crank")
  cabinet = office.room.add_cabinet(2m, starts: :open, needs: [crank])
  maze = office.add_side_puzzle(optional(removes: [crank, office.lens]))
  orrery = office.add_side_puzzle(optional(moves: [office.drawer.open, cabinet.shut]))
  tunnel = office.add_side_puzzle(optional(moves: [cabinet.open]))
  riddle = office.add_side_puzzle()
  events = office.room.play(open_and_shut(office.drawer))
  expect events[0] == solved(0s, cabinet.puzzle)
  expect skips_in(events) == [orrery, tunnel, maze, riddle].map(puzzle => skipped(1m + 30s, puzzle))
}

// Random rooms try all of those together.

test "shortcuts that bring each other about come in the plain director's order" (seed: u32) {
  var rng = random.new(seed)
  for _ in 0..50 {
    crowd = Crowd.on_way_out(edit rng)
    play_crowded_room(edit rng, crowd)
  }
}

test "side puzzles and bonuses that wait for each other's moves go in the plain director's order" (
  seed: u32,
) {
  var rng = random.new(seed)
  for _ in 0..50 {
    crowd = Crowd.on_the_side(edit rng)
    play_crowded_room(edit rng, crowd)
  }
}
