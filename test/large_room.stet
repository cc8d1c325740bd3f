// Times a room of ordinary size and one of 100,000 props, and checks what they do.
import puzzleroom { Cue, Design, Puzzle, PuzzlePlan, Rehearsal, Room, Sensor, Shortcut }
import puzzleroom { FaultSurvey, Game, Playthrough, Team }
import random

const props_per_puzzle = 10
const answer: u8 = 17

type Hall { room: Room, dials: List<Sensor>, levers: List<Sensor>, puzzles: List<Puzzle> }

// Each prop has a dial, a timer and a lamp. The puzzles form chains of six, in which every other
// one is optional.
fn Hall.new(prop_count: Size) -> Hall {
  var design = Design.new(), dials = List<Sensor>(), levers = List<Sensor>()
  var puzzles = List<Puzzle>()
  for _ in 0..prop_count {
    dial = design.sensor("dial", 40)
    lock = design.prop("lock", ["shut", "resting", "open"])
    design.rule(lock, "shut", "resting", [dial.at(answer)])
    design.rule(lock, "resting", "shut", [dial.at(answer).negated()])
    design.timeout(lock, "resting", "open", after: 2s)
    design.rule(lock, "open", "shut", [dial.at(answer).negated()])
    _ = design.lamp("lamp", lock.is_in("shut").negated())
    dials.push(dial)
  }

  for n in 0..prop_count / props_per_puzzle {
    lever = design.sensor("lever")
    token = design.object("token", "box")
    puzzles.push(design.puzzle(PuzzlePlan {
      name: "lever",
      solved_when: lever.at(1),
      takes: 12m,
      role: if n % 2 == 0 { :optional(Shortcut { removes: [token] }) } else { :required },
      after: if n % 6 == 0 { [] } else { [puzzles[n - 1]] },
      needs: [token],
      hints: ["Pull it."],
    }))

    levers.push(lever)
  }

  Hall { room: Room.compile(design), dials, levers, puzzles }
}

// Turns dials for 50 minutes, half of the time to the answer, and then pulls every lever.
fn Hall.script(self, turns: Size) -> List<Cue> {
  var rng = random.new(1)
  script = List.filled_by(turns, n => Cue {
    at: 50m * n / turns,
    action: :set(@dials[rng.below(@dials.size)], answer + u8(rng.below(2))),
  })

  script + @levers.map(lever => Cue { at: 55m, action: :set(lever, 1) })
}

fn time(prop_count: Size, turns: Size, games: Size) {
  var start = Clock.monotonic()
  hall = Hall.new(prop_count)
  Console.print("{prop_count} props: built and compiled in {Clock.monotonic() - start}")

  script = hall.script(turns)
  var events = 0
  start = Clock.monotonic()
  for _ in 0..games {
    rehearsal = Rehearsal.play(hall.room, script)
    if rehearsal.ending is not :escaped or rehearsal.ended_at != 55m { panic("the team got out") }
    events = rehearsal.events.size
  }

  elapsed = Clock.monotonic() - start
  nanoseconds = elapsed.micros() * 1000 / (games * script.size)
  Console.print(
    "  {script.size} cues, {events} events: {elapsed / games} a game, {nanoseconds} ns a cue"
  )
  if events < turns / 4 { panic("about half of the turns switch a lamp") }
}

// The team turns a dial for each puzzle, and then pulls its lever.
fn Hall.team(self, groups: Size) -> Team {
  var team = Team { groups, saving: 10ms, patience: 1m }
  for n, puzzle in @puzzles {
    thought = 100ms + 1us * n
    team.steps[puzzle] = [
      :think(thought),
      :set(@dials[n], answer),
      :look,
      :wait(100ms),
      :set(@levers[n], 1),
    ]
  }

  team
}

fn time_team(prop_count: Size, turns: Size, groups: Size) {
  hall = Hall.new(prop_count)
  script = hall.script(turns)
  start = Clock.monotonic()
  played = Playthrough.play(hall.room, hall.team(groups), script)
  Console.print(
    "{prop_count} props, {script.size} cues, groups = {groups}: {Clock.monotonic() - start}"
  )
  if played.rehearsal.ending is not :escaped or played.rehearsal.ended_at >= 55m {
    panic("the team got out before the script pulled the levers")
  }

  if Rehearsal.play(hall.room, played.script) != played.rehearsal {
    panic("the script plays the same")
  }
}

// The game master skips the first puzzle of every chain, and asks too soon for the other shortcuts.
fn time_skips(prop_count: Size) {
  hall = Hall.new(prop_count)
  var script = List<Cue>()
  for n in 0..hall.puzzles.size by 2 {
    script.push(Cue { at: 10s, action: :skip(hall.puzzles[n]) })
  }

  start = Clock.monotonic()
  rehearsal = Rehearsal.play(hall.room, script)
  Console.print("{prop_count} props, {script.size} skips: {Clock.monotonic() - start}")
  taken = rehearsal.events.count(event => event.at == 10s and event.what is :skipped(_))
  if taken != hall.puzzles.size.ceil_div(6) { panic("one skip is taken in each chain") }
}

// Each maze's shortcut removes a crank that an orrery needs, and the orreries are all added later.
// So the first review has to go back for a maze after each orrery.
fn time_crowded_review(pair_count: Size) {
  var design = Design.new()
  plan = PuzzlePlan { name: "puzzle", solved_when: design.sensor("lever").at(1), takes: 2h }
  cranks = List.filled_by(pair_count, _ => design.object("crank", "shelf"))
  mazes = cranks.map(crank => {
    design.puzzle(PuzzlePlan { ..copy plan, role: :optional(Shortcut { removes: [crank] }) })
  })

  orreries = cranks.map(crank => {
    design.puzzle(PuzzlePlan { ..copy plan, role: :optional(Shortcut {}), needs: [crank] })
  })

  _ = design.puzzle(PuzzlePlan { ..plan, after: mazes + orreries })
  room = Room.compile(design)
  start = Clock.monotonic()
  events = Game.new(room).events
  elapsed = Clock.monotonic() - start
  Console.print("{2 * pair_count} shortcuts in one review: {elapsed}")
  if events.size != 3 * pair_count { panic("every puzzle is skipped, and every crank removed") }
  if elapsed > 10s { panic("a review doesn't start again after each skip") }
}

// Each maze is a side puzzle whose shortcut removes a lens, which a drawer keeps since it has
// fallen shut. The orreries are added later and each opens a drawer, from the last to the first.
fn time_waiting_shortcuts(maze_count: Size, lens_count: Size) {
  var design = Design.new()
  plan = PuzzlePlan { name: "puzzle", solved_when: design.sensor("lever").at(1), takes: 2h }
  lenses = List.filled_by(lens_count, _ => design.object("lens", "shelf"))
  openings = List.filled_by(maze_count, n => {
    drawer = design.prop("drawer", ["ajar", "shut", "open"])
    design.rule(drawer, "ajar", "shut", [])
    solved_when = drawer.is_in("shut").negated()
    _ = design.puzzle(PuzzlePlan { ..copy plan, solved_when, needs: [lenses[n % lens_count]] })
    drawer.state("open")
  })

  for n in 0..maze_count {
    shortcut = Shortcut { removes: [lenses[n % lens_count]] }
    _ = design.puzzle(PuzzlePlan { ..copy plan, role: :optional(shortcut) })
  }

  for opening in reverse openings {
    _ = design.puzzle(PuzzlePlan { ..copy plan, role: :optional(Shortcut { moves: [opening] }) })
  }

  riddle = design.puzzle(PuzzlePlan { ..copy plan, role: :optional(Shortcut {}) })
  _ = design.puzzle(plan)
  room = Room.compile(design)
  start = Clock.monotonic()
  events = Game.new(room).events
  elapsed = Clock.monotonic() - start
  Console.print("{maze_count} shortcuts that wait, lenses = {lens_count}: {elapsed}")
  if events.size != 3 * maze_count + lens_count + 1
      or events[events.size - 1].what != :skipped(riddle) {
    panic("every maze is skipped before the riddle")
  }

  if elapsed > 2s {
    panic("a skip only costs time for the shortcuts that it frees")
  }
}

fn time_survey(prop_count: Size) {
  hall = Hall.new(prop_count)
  start = Clock.monotonic()
  survey = FaultSurvey.run(hall.room, hall.team(groups: 2))
  Console.print("{prop_count} props: surveyed in {Clock.monotonic() - start}")
  if not hall.levers.all(lever => survey.findings.any(finding => finding.sensor == lever)) {
    panic("every lever matters")
  }
}

fn main() {
  time(prop_count: 60, turns: 2000, games: 2000)
  time(prop_count: 100_000, turns: 5_000_000, games: 1)
  time_team(prop_count: 100_000, turns: 5_000_000, groups: 1)
  time_team(prop_count: 100_000, turns: 0, groups: 10_000)
  time_skips(prop_count: 100_000)
  time_crowded_review(pair_count: 50_000)
  time_waiting_shortcuts(maze_count: 50_000, lens_count: 50_000)
  time_waiting_shortcuts(maze_count: 50_000, lens_count: 1)
  time_survey(prop_count: 60)
  time_survey(prop_count: 600)
}
