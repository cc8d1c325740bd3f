// Plays random teams through random chains of puzzles. The test knows only the chain and the
// events, and from those it checks that no decision harms the team, and that each is the one that a
// plain, recursive director would have made.
import puzzleroom { Bonus, Design, Game, Happening, Hint, Object, Puzzle, PuzzlePlan, Role, Room }
import puzzleroom { Chore, Condition, Settings, Shortcut, State }
import random

const object_count = 5
const hint_count = 2

pub type Kind = required | optional | bonus

// What a random chain is made of: the kinds to draw from, and the chance that a puzzle comes after
// each earlier one, needs each object and removes each object.
pub data Mix {
  kinds: List<Kind> = [:required, :required, :optional, :optional, :bonus],
  after: F64 = 0.25,
  needs: F64 = 0.4,
  removes: F64 = 0.25,
}

// How a puzzle is connected to the sensors and props.
pub data Wires {
  solved_when: Condition,
  clues: List<Condition>,
  moves: List<State> = [],
  opens: List<State> = [],
}

pub data Task {
  puzzle: Puzzle,
  kind: Kind,
  takes: Duration,
  follows: List<Int>,
  needs: List<Object>,
  gives: List<Object>,
  removes: List<Object>,
  is_clue_shown: Bool = false,
  // Whether its condition holds now.
  is_met: Bool = false,
  is_solved: Bool = false,
  offered_at: Duration? = none,
  finished_at: Duration? = none,
  hints: Int = 0,
}

pub data Story {
  settings: Settings,
  objects: List<Object> = [],
  tasks: List<Task> = [],
  removed: List<Object> = [],
  now: Duration = 0s,
  last_hint_at: Duration = 0s,
}

// Adds a puzzle for each of `wires`. Their usual times are multiples of the time between reviews.
pub fn Story.random(
  edit rng: random.Rng,
  edit design: Design,
  settings: Settings,
  wires: [Wires],
  mix: Mix = Mix {},
) -> Story {
  objects = List.filled_by(object_count, _ => design.object("object", "shelf"))
  var story = Story { settings, objects }
  count = wires.size

  // A source of -1 is the room itself.
  sources = objects.map(_ => rng.below(count + 1) - 1)
  for at in 0..count {
    after = List.filled_by(at, n => n).filter(_ => rng.chance(mix.after))
    wanted =
      List.filled_by(object_count, n => n).filter(n => sources[n] < at and rng.chance(mix.needs))
    follows = after + wanted.map(n => sources[n]).filter(source => source >= 0)
    follows_bonus = follows.any(earlier => story.tasks[earlier].kind is :bonus)
    kind = if follows_bonus { Kind.bonus } else { mix.kinds[rng.below(mix.kinds.size)] }
    removes = objects.filter(_ => rng.chance(mix.removes))
    shortcut = Shortcut { moves: wires[at].moves, removes }
    role: Role = match kind {
      :required => :required
      :optional => :optional(shortcut)
      :bonus => :bonus(Bonus { opens: wires[at].opens, shortcut })
    }

    takes = settings.review_every * (1 + rng.below(12))
    needs = wanted.map(n => objects[n])
    gives = List.filled_by(object_count, n => n).filter(n => sources[n] == at).map(n => objects[n])
    puzzle = design.puzzle(PuzzlePlan {
      name: "puzzle",
      solved_when: wires[at].solved_when,
      takes,
      role,
      after: after.map(earlier => story.tasks[earlier].puzzle),
      needs,
      gives,
      clues: wires[at].clues,
      hints: List.filled(hint_count, "hint"),
    })

    story.tasks.push(Task { puzzle, kind, takes, follows, needs, gives, removes })
  }

  story
}

pub fn Story.all(self) -> List<Int> { List.filled_by(@tasks.size, n => n) }

fn Story.is_done(self, at: Int) -> Bool { @tasks[at].finished_at is not none }

fn Story.is_reached(self, at: Int) -> Bool {
  not @is_done(at) and @tasks[at].follows.all(earlier => @is_done(earlier))
}

fn Story.is_held(self, at: Int) -> Bool {
  @tasks[at].kind is :bonus and @tasks[at].offered_at is none
}

fn Story.is_open(self, at: Int) -> Bool { @is_reached(at) and not @is_held(at) }

fn Story.is_equipped(self, at: Int) -> Bool { not @tasks[at].needs.any(need => @removed.has(need)) }

// Whether the team could still solve a puzzle, with no more shortcuts.
fn Story.is_possible(self, at: Int) -> Bool {
  @is_done(at) or (@is_equipped(at) and @tasks[at].follows.all(earlier => @is_possible(earlier)))
}

fn Story.is_vital(self, at: Int) -> Bool {
  @tasks[at].kind is :required
    or @all().any(next => @tasks[next].follows.has(at) and @is_vital(next))
}

// Whether a vital puzzle counts as solved, though the team may still have it to do.
fn Story.is_in_doubt(self, at: Int) -> Bool {
  @tasks[at].is_solved and not @tasks[at].is_met and @is_vital(at)
}

fn Story.is_free_to_skip(self, at: Int) -> Bool {
  @tasks[at].kind is :optional
    and not @others_needing(@tasks[at].removes, at).any(other => @is_vital(other))
}

fn Story.others_needing(self, objects: [Object], at: Int) -> List<Int> {
  @all().filter(other => other != at and @tasks[other].needs.any(need => objects.has(need)))
}

// The story that a puzzle's skip is judged by. For an optional one, the puzzles that the team
// hasn't come to take no time if they're free to skip.
fn Story.as_judged_for(self, skipped: Int) -> Story {
  var story = copy self
  if @tasks[skipped].kind is not :optional { return story }
  for at in @all() {
    if not @is_reached(at) and @is_free_to_skip(at) { story.tasks[at].takes = 0s }
  }

  story
}

// The plain director.

fn Story.time_on(self, at: Int) -> Duration {
  times = @tasks[at].follows.filter_map(earlier => @tasks[earlier].finished_at)
  @now - (@tasks[at].offered_at else (times.max() else 0s))
}

fn Story.work(self, at: Int) -> Duration {
  takes = @tasks[at].takes
  if @is_open(at) { max(takes - @time_on(at), takes / 4) } else { takes }
}

// The longest chain from a puzzle to the exit, if there's one.
fn Story.way_out(self, at: Int) -> Duration? {
  if @is_done(at) { return none }
  rest =
    @all().filter(next => @tasks[next].follows.has(at)).filter_map(next => @way_out(next)).max()
  if rest is none and @tasks[at].kind is not :required { none } else { @work(at) + (rest else 0s) }
}

fn Story.time_to_exit(self) -> Duration { @all().filter_map(at => @way_out(at)).max() else 0s }

fn Story.is_late(self, at: Int) -> Bool {
  (@way_out(at) else (@time_to_exit() + @work(at))) > @settings.time_limit - @now
}

// Whether a puzzle is on the way out, and the chain after it would take all of the time that's left
// at the next review.
fn Story.is_last_chance(self, at: Int) -> Bool {
  chain = @way_out(at) else return false
  @now + @settings.review_every + (chain - @work(at)) >= @settings.time_limit
}

fn Story.is_short_of_time_for(self, at: Int) -> Bool {
  judged = @as_judged_for(at)
  judged.is_late(at) or judged.is_last_chance(at)
}

pub fn Story.solve(edit self, at: Int) -> List<Happening> {
  if @is_done(at) { return [] }
  @tasks[at].finished_at = @now
  @tasks[at].is_solved = true
  [:solved(@tasks[at].puzzle)]
}

pub fn Story.is_won(self) -> Bool {
  required = @tasks.filter(task => task.kind is :required)
  not required.is_empty() and required.all(task => task.finished_at is not none)
}

fn Story.can_skip(self, at: Int) -> Bool {
  if @tasks[at].kind is :required or not @is_open(at) { return false }
  victims = @others_needing(@tasks[at].removes.filter(object => not @removed.has(object)), at)
  not victims.any(other => @way_out(other) is not none or @is_in_doubt(other))
}

// The shortcuts that are due and can be taken.
fn Story.shortcuts(self) -> List<Int> {
  @all().filter(at => @can_skip(at) and (not @is_equipped(at) or @is_short_of_time_for(at)))
}

// A review takes the earliest-added on the way out, or else the earliest-added, until there's none.
pub fn Story.next_shortcut(self) -> Int? {
  copy @shortcuts().min_by(at => (@way_out(at) is none, at))
}

// Takes a shortcut if it can be taken now, however much time is left.
pub fn Story.skip(edit self, at: Int) -> List<Happening> {
  if not @can_skip(at) { return [] }
  task = copy @tasks[at]
  var decisions: List<Happening> = [:skipped(task.puzzle)]
  @tasks[at].finished_at = @now
  for object in task.removes {
    if not @removed.has(object) { decisions.push(:removed(object)) }
    @removed.push(object)
  }

  decisions
}

// The same story, with the team just come to each of its puzzles, so that they count in full.
fn Story.afresh(self) -> Story {
  var story = Story { ..self, now: 0s }
  for edit task in story.tasks {
    task.offered_at = task.offered_at.map(_ => 0s)
    task.finished_at = task.finished_at.map(_ => 0s)
  }

  story
}

pub fn Story.offer_bonus(edit self) -> Int? {
  var spare = @settings.time_limit - @now - @afresh().time_to_exit() - @settings.bonus_margin
  for at in @all() {
    if not @is_done(at) and not @is_held(at) and @way_out(at) is none { spare -= @tasks[at].takes }
  }

  offered = try @all().find_where(
    at => @is_held(at) and @is_reached(at) and @is_equipped(at) and @tasks[at].takes <= spare
  )
  @tasks[offered].offered_at = @now
  offered
}

pub fn Story.due_for_hint(self) -> List<Int> {
  @all().filter(at => {
    @is_open(at)
      and min(@time_on(at), @now - @last_hint_at) >= @settings.hint_gap
      and (@time_on(at) >= @tasks[at].takes or @is_late(at))
  })
}

// A whole review, in a room where no decision moves a prop.
fn Story.review(edit self) -> List<Happening> {
  var decisions = List<Happening>()
  while @next_shortcut() is some(at) { decisions += @skip(at) }
  if @offer_bonus() is some(at) { decisions.push(:offered(@tasks[at].puzzle)) }
  decisions + @hint(@due_for_hint())
}

pub fn Story.hint(edit self, candidates: [Int]) -> List<Happening> {
  ready = candidates.filter(at => {
    @is_open(at) and @is_equipped(at) and @tasks[at].is_clue_shown and @tasks[at].hints < hint_count
  })

  at = copy ready.min_by(n => (@way_out(n) is none, -(@way_out(n) else @work(n)), n)) else return []
  @last_hint_at = @now
  @tasks[at].hints += 1
  [:hint(Hint { puzzle: @tasks[at].puzzle, number: @tasks[at].hints })]
}

// An object only has to be checked if the team never earned it, and no shortcut removed it.
pub fn Story.chore_for(self, object: Object) -> Chore {
  is_hidden = @tasks.any(task => task.gives.has(object) and task.finished_at is none)
  if is_hidden and not @removed.has(object) { :check(object) } else { :put_back(object) }
}

// Applies the game's own events to a story, and checks each for harm. Only the puzzle that the game
// master has just named may be skipped while there's time for it.
fn Story.watch(edit self, happenings: [Happening], named: Puzzle?) {
  var dropped_side_work = List<(Int, Duration)>()
  for what in happenings {
    match what {
      :solved(puzzle) | :skipped(puzzle) => {
        at = @place_of(puzzle)
        expect not @is_done(at) and (what is :solved(_) or @tasks[at].kind is not :required)
        if what is :skipped(_) and @is_equipped(at) and named != puzzle {
          expect @is_short_of_time_for(at)
          if @way_out(at) is none { dropped_side_work.push((at, @work(at))) }
        }

        // No side puzzle goes while the way out could be shortened, or ahead of an earlier one.
        if what is :skipped(_) and named != puzzle and @way_out(at) is none {
          expect @shortcuts().all(other => @way_out(other) is none and other >= at)
        }

        @tasks[at].finished_at = @now
        @tasks[at].is_solved = what is :solved(_)
      }
      :removed(object) => {
        users = @tasks.filter(task => task.kind is :required and task.needs.has(object))
        expect users.all(task => task.is_solved and task.is_met)
        @removed.push(object)
      }
      :offered(puzzle) => @tasks[@place_of(puzzle)].offered_at = @now
      :hint(hint) => {
        at = @place_of(hint.puzzle)
        expect @is_reached(at) and @is_equipped(at) and @tasks[at].is_clue_shown
      }
      else => {}
    }
  }

  expect @all().all(at => @tasks[at].kind is not :required or @is_possible(at))

  // The team hasn't lost a side puzzle that it's now left with time for.
  for (at, work) in dropped_side_work {
    expect @as_judged_for(at).time_to_exit() + work > @settings.time_limit - @now
  }
}

fn Story.place_of(self, puzzle: Puzzle) -> Int {
  @tasks.find_where(task => task.puzzle == puzzle) else panic("it's listed")
}

// Checks that the game has just made these decisions, and that they did no harm.
fn check(edit game: Game, edit witness: Story, expected: [Happening], named: Puzzle? = none) {
  happenings = game.take_events().map(event => event.what)
  witness.watch(happenings, named)
  expect happenings == expected
}

test "the director does no harm, and agrees with a plain one" (seed: u32) {
  // Few games have a review that skips puzzles both on the way out and off it.
  for round in 0..20 { play(Int(seed) * 20 + round) }
}

test "a game master's skips do no harm, and agree with the plain director's" (seed: u32) {
  for round in 0..20 { play(Int(seed) * 20 + round, has_skips: true) }
}

fn play(seed: Int, has_skips: Bool = false) {
  var rng = random.new(seed), design = Design.new()
  settings = Settings { time_limit: 5m * (2 + rng.below(10)), review_every: 1m }
  levers = List.filled_by(1 + rng.below(8), _ => design.sensor("lever"))
  clues = levers.map(_ => design.sensor("clue"))
  wires = List.filled_by(levers.size, at => Wires {
    solved_when: levers[at].at(1),
    clues: [clues[at].at(1)],
  })

  var story = Story.random(edit rng, edit design, settings, wires)
  var witness = copy story, game = Game.new(Room.compile(design, story.settings))
  pace = 0.1 + rng.float()
  while story.now < story.settings.time_limit {
    game.run_until(story.now)
    check(edit game, edit witness, story.review())

    at = rng.below(story.tasks.size)
    is_shown = rng.chance(0.7)
    game.apply(:set(clues[at], u8(Int(is_shown))))
    story.tasks[at].is_clue_shown = is_shown
    witness.tasks[at].is_clue_shown = is_shown
    if rng.chance(0.1) {
      game.apply(:ask_for_hint)
      check(edit game, edit witness, story.hint(story.all()))
    }

    // A solved puzzle's lever may go back, as after a glitch, and be pulled again later.
    if story.tasks[at].is_solved {
      is_met = rng.chance(0.5)
      game.apply(:set(levers[at], u8(Int(is_met))))
      story.tasks[at].is_met = is_met
      witness.tasks[at].is_met = is_met
    }

    // Now and then, the team guesses an answer that it hasn't come to.
    if not story.is_done(at) and rng.chance(if story.is_open(at) { pace / 2.0 } else { 0.03 }) {
      game.apply(:set(levers[at], 1))
      story.tasks[at].is_met = true
      witness.tasks[at].is_met = true
      var expected = story.solve(at)
      is_won = story.tasks[at].kind is :required and story.time_to_exit() == 0s
      if is_won { expected.push(:exit_released(:escaped)) }
      check(edit game, edit witness, expected)
      if is_won { break }
    }

    if has_skips and rng.chance(0.5) {
      named = rng.below(story.tasks.size)
      puzzle = story.tasks[named].puzzle
      if story.tasks[named].kind is :required {
        expect game.apply(:skip(puzzle)) fails :no_shortcut(_)
      } else {
        game.apply(:skip(puzzle))
      }

      check(edit game, edit witness, story.skip(named), puzzle)
    }

    story.now += 1m
    witness.now += 1m
  }

  // Every object is accounted for, once.
  checklist = game.checklist()
  expect checklist.count(chore => chore is :put_back(_) | :check(_)) == object_count
  expect story.removed.all(object => checklist.has(:put_back(object)))
}
