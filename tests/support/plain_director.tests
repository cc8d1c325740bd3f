// A plain, recursive director, for tests to compare with the real one. Its Story knows only the
// designer's plans and what has happened, and works each decision out afresh.
import puzzleroom { Chore, Design, Happening, Hint, Object, Puzzle, PuzzlePlan, Settings }

pub type Kind = required | optional | bonus

// A puzzle, and how far it has got. `follows` has the places of those that it waits for.
pub data Task {
  puzzle: Puzzle,
  kind: Kind,
  takes: Duration,
  follows: List<Int>,
  needs: List<Object>,
  gives: List<Object>,
  removes: List<Object>,
  hint_count: Int,
  is_clue_shown: Bool = false,
  // Whether its condition holds now.
  is_met: Bool = false,
  is_solved: Bool = false,
  offered_at: Duration? = none,
  finished_at: Duration? = none,
  hints: Int = 0,
}

pub data Story {
  settings: Settings,
  objects: List<Object> = [],
  tasks: List<Task> = [],
  removed: List<Object> = [],
  now: Duration = 0s,
  last_hint_at: Duration = 0s,
}

// Adds a puzzle to both a design and its story.
pub fn Story.add(edit self, edit design: Design, plan: PuzzlePlan) {
  (kind, removes) = match plan.role {
    :required => (Kind.required, List<Object>())
    :optional(shortcut) => (Kind.optional, shortcut.removes)
    :bonus(bonus) => (Kind.bonus, bonus.shortcut.removes)
  }

  @tasks.push(Task {
    puzzle: design.puzzle(plan),
    kind,
    takes: plan.takes,
    follows: @waited_for(plan.after, plan.needs),
    needs: plan.needs,
    gives: plan.gives,
    removes,
    hint_count: plan.hints.size,
  })
}

// The places of some puzzles, and of those that give some objects.
pub fn Story.waited_for(self, after: [Puzzle], needs: [Object]) -> List<Int> {
  @all().filter(at => after.has(@tasks[at].puzzle) or needs.any(need => @tasks[at].gives.has(need)))
}

pub fn Story.place_of(self, puzzle: Puzzle) -> Int {
  @tasks.find_where(task => task.puzzle == puzzle) else panic("it's listed")
}

pub fn Story.all(self) -> List<Int> { List.filled_by(@tasks.size, n => n) }

pub fn Story.is_done(self, at: Int) -> Bool { @tasks[at].finished_at is not none }

pub fn Story.is_reached(self, at: Int) -> Bool {
  not @is_done(at) and @tasks[at].follows.all(earlier => @is_done(earlier))
}

fn Story.is_held(self, at: Int) -> Bool {
  @tasks[at].kind is :bonus and @tasks[at].offered_at is none
}

pub fn Story.is_open(self, at: Int) -> Bool { @is_reached(at) and not @is_held(at) }

pub fn Story.is_equipped(self, at: Int) -> Bool {
  not @tasks[at].needs.any(need => @removed.has(need))
}

fn Story.is_vital(self, at: Int) -> Bool {
  @tasks[at].kind is :required
    or @all().any(next => @tasks[next].follows.has(at) and @is_vital(next))
}

// Whether a vital puzzle counts as solved, though the team may still have it to do.
fn Story.is_in_doubt(self, at: Int) -> Bool {
  @tasks[at].is_solved and not @tasks[at].is_met and @is_vital(at)
}

fn Story.is_free_to_skip(self, at: Int) -> Bool {
  @tasks[at].kind is :optional
    and not @others_needing(@tasks[at].removes, at).any(other => @is_vital(other))
}

fn Story.others_needing(self, objects: [Object], at: Int) -> List<Int> {
  @all().filter(other => other != at and @tasks[other].needs.any(need => objects.has(need)))
}

// The story that a puzzle's skip is judged by. For an optional one, the puzzles that the team
// hasn't come to take no time if they're free to skip.
pub fn Story.as_judged_for(self, skipped: Int) -> Story {
  var story = copy self
  if @tasks[skipped].kind is not :optional { return story }
  for at in @all() {
    if not @is_reached(at) and @is_free_to_skip(at) { story.tasks[at].takes = 0s }
  }

  story
}

fn Story.time_on(self, at: Int) -> Duration {
  times = @tasks[at].follows.filter_map(earlier => @tasks[earlier].finished_at)
  @now - (@tasks[at].offered_at else (times.max() else 0s))
}

pub fn Story.work(self, at: Int) -> Duration {
  takes = @tasks[at].takes
  if @is_open(at) { max(takes - @time_on(at), takes / 4) } else { takes }
}

// The longest chain from a puzzle to the exit, if there's one.
pub fn Story.way_out(self, at: Int) -> Duration? {
  if @is_done(at) { return none }
  rest =
    @all().filter(next => @tasks[next].follows.has(at)).filter_map(next => @way_out(next)).max()
  if rest is none and @tasks[at].kind is not :required { none } else { @work(at) + (rest else 0s) }
}

pub fn Story.time_to_exit(self) -> Duration { @all().filter_map(at => @way_out(at)).max() else 0s }

fn Story.is_late(self, at: Int) -> Bool {
  (@way_out(at) else (@time_to_exit() + @work(at))) > @settings.time_limit - @now
}

// Whether a puzzle is on the way out, and the chain after it would take all of the time that's left
// at the next review.
fn Story.is_last_chance(self, at: Int) -> Bool {
  chain = @way_out(at) else return false
  @now + @settings.review_every + (chain - @work(at)) >= @settings.time_limit
}

pub fn Story.is_short_of_time_for(self, at: Int) -> Bool {
  judged = @as_judged_for(at)
  judged.is_late(at) or judged.is_last_chance(at)
}

pub fn Story.solve(edit self, at: Int) -> List<Happening> {
  if @is_done(at) { return [] }
  @tasks[at].finished_at = @now
  @tasks[at].is_solved = true
  [:solved(@tasks[at].puzzle)]
}

pub fn Story.is_won(self) -> Bool {
  required = @tasks.filter(task => task.kind is :required)
  not required.is_empty() and required.all(task => task.finished_at is not none)
}

fn Story.can_skip(self, at: Int) -> Bool {
  if @tasks[at].kind is :required or not @is_open(at) { return false }
  victims = @others_needing(@tasks[at].removes.filter(object => not @removed.has(object)), at)
  not victims.any(other => @way_out(other) is not none or @is_in_doubt(other))
}

// The shortcuts that are due and can be taken.
pub fn Story.shortcuts(self) -> List<Int> {
  @all().filter(at => @can_skip(at) and (not @is_equipped(at) or @is_short_of_time_for(at)))
}

// A review takes the earliest-added on the way out, or else the earliest-added, until there's none.
pub fn Story.next_shortcut(self) -> Int? {
  copy @shortcuts().min_by(at => (@way_out(at) is none, at))
}

// Takes a shortcut if it can be taken now, however much time is left.
pub fn Story.skip(edit self, at: Int) -> List<Happening> {
  if not @can_skip(at) { return [] }
  task = copy @tasks[at]
  var decisions: List<Happening> = [:skipped(task.puzzle)]
  @tasks[at].finished_at = @now
  for object in task.removes {
    if not @removed.has(object) { decisions.push(:removed(object)) }
    @removed.push(object)
  }

  decisions
}

// The same story, with the team just come to each of its puzzles, so that they count in full.
fn Story.afresh(self) -> Story {
  var story = Story { ..self, now: 0s }
  for edit task in story.tasks {
    task.offered_at = task.offered_at.map(_ => 0s)
    task.finished_at = task.finished_at.map(_ => 0s)
  }

  story
}

pub fn Story.offer_bonus(edit self) -> Int? {
  var spare = @settings.time_limit - @now - @afresh().time_to_exit() - @settings.bonus_margin
  for at in @all() {
    if not @is_done(at) and not @is_held(at) and @way_out(at) is none { spare -= @tasks[at].takes }
  }

  offered = try @all().find_where(
    at => @is_held(at) and @is_reached(at) and @is_equipped(at) and @tasks[at].takes <= spare
  )
  @tasks[offered].offered_at = @now
  offered
}

pub fn Story.due_for_hint(self) -> List<Int> {
  @all().filter(at => {
    @is_open(at)
      and min(@time_on(at), @now - @last_hint_at) >= @settings.hint_gap
      and (@time_on(at) >= @tasks[at].takes or @is_late(at))
  })
}

// A whole review, in a room where no decision moves a prop.
pub fn Story.review(edit self) -> List<Happening> {
  var decisions = List<Happening>()
  while @next_shortcut() is some(at) { decisions += @skip(at) }
  if @offer_bonus() is some(at) { decisions.push(:offered(@tasks[at].puzzle)) }
  decisions + @hint(@due_for_hint())
}

pub fn Story.hint(edit self, candidates: [Int]) -> List<Happening> {
  ready = candidates.filter(at => {
    @is_open(at)
      and @is_equipped(at)
      and @tasks[at].is_clue_shown
      and @tasks[at].hints < @tasks[at].hint_count
  })

  at = copy ready.min_by(n => (@way_out(n) is none, -(@way_out(n) else @work(n)), n)) else return []
  @last_hint_at = @now
  @tasks[at].hints += 1
  [:hint(Hint { puzzle: @tasks[at].puzzle, number: @tasks[at].hints })]
}

// An object only has to be checked if the team never earned it, and no shortcut removed it.
pub fn Story.chore_for(self, object: Object) -> Chore {
  is_hidden = @tasks.any(task => task.gives.has(object) and task.finished_at is none)
  if is_hidden and not @removed.has(object) { :check(object) } else { :put_back(object) }
}
