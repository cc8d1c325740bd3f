// A plain team, for tests to compare with the real one. It goes through time a second at a time,
// counts each step's time down, and knows what's ready from events alone.
import puzzleroom { Action, Cue, Game, Happening, Step }
import ./random_team { Trial, time_limit }

pub data PlainTeam {
  trial: Trial,
  game: Game,
  // The steps that remain for each puzzle, with the time that each has left.
  steps: List<List<Step>>,
  // The puzzle that each group is working on.
  groups: List<Int?>,
  taken: List<Int> = [],
  requests: List<Duration> = [],
  script: List<Cue> = [],
  heard: Int = 0,
}

pub fn PlainTeam.play(trial: Trial, script: [Cue]) -> PlainTeam {
  var plain = PlainTeam {
    trial,
    game: Game.new(trial.room),
    steps: trial.story.tasks.map(task => trial.team.steps.get(task.puzzle) else []),
    groups: List<Int?>.filled(trial.team.groups, none),
  }

  for second in -3..time_limit + 10 {
    if second > 0 { plain.tick() }
    for cue in script.filter(cue => cue.at == 1s * second) {
      plain.game.apply(cue.action)
      plain.script.push(cue)
    }

    if second >= 0 { plain.act() }
  }

  plain
}

fn PlainTeam.tick(edit self) {
  @game.run_until(@game.now + 1s)
  if @game.ending is not none { return }
  for at in @groups.filter_map(group => group) {
    match copy @steps[at][0] {
      :think(time) => @steps[at][0] = :think(time - 1s)
      :wait(time) => @steps[at][0] = :wait(time - 1s)
      :set(_, _) | :look => {}
    }
  }
}

fn PlainTeam.act(edit self) {
  while @game.ending is none {
    @use_hints()
    @drop_and_take()
    if @trial.story.all().find_where(at => @groups.has(at) and @can_end_step(at)) is some(at) {
      if @steps[at].remove(0) is :set(sensor, level) { @apply(:set(sensor, level)) }
    } else if @trial.team.patience == @game.now - @last_news() {
      @requests.push(@game.now)
      @apply(:ask_for_hint)
    } else {
      return
    }
  }
}

fn PlainTeam.apply(edit self, action: Action) {
  @game.apply(action)
  @script.push(Cue { at: @game.now, action })
}

fn PlainTeam.use_hints(edit self) {
  for event in @game.events[@heard..] {
    :hint(hint) = event.what else continue
    at = @trial.story.tasks.find_where(task => task.puzzle == hint.puzzle) else panic("it's listed")
    var saving = @trial.team.saving
    for edit step in @steps[at] {
      :think(time) = copy step else continue
      step = :think(max(time - saving, 0s))
      saving = max(saving - time, 0s)
    }
  }

  @heard = @game.events.size
}

fn PlainTeam.drop_and_take(edit self) {
  for group in 0..@groups.size {
    if @groups[group] is some(at) and @is_ready(at) and not @steps[at].is_empty() { continue }
    @groups[group] = @trial.story.all()
      .find_where(at => @is_ready(at) and not @steps[at].is_empty() and not @taken.has(at))
    if @groups[group] is some(at) { @taken.push(at) }
  }
}

fn PlainTeam.can_end_step(self, at: Int) -> Bool {
  match @steps[at][0] {
    :think(time) | :wait(time) => time == 0s
    :set(_, _) => true
    :look => @trial.wires[at].clues.all(clue => @game.sees(clue))
  }
}

fn PlainTeam.last_news(self) -> Duration {
  news = @game.events.filter(event => event.what is :solved(_) | :skipped(_) | :hint(_))
  (news.map(event => event.at) + @requests).max() else 0s
}

pub fn PlainTeam.has_heard(self, what: Happening) -> Bool {
  @game.events.any(event => event.what == what)
}

fn PlainTeam.is_finished(self, at: Int) -> Bool {
  puzzle = @trial.story.tasks[at].puzzle
  @has_heard(:solved(puzzle)) or @has_heard(:skipped(puzzle))
}

fn PlainTeam.is_ready(self, at: Int) -> Bool {
  task = @trial.story.tasks[at]
  not @is_finished(at)
    and task.follows.all(earlier => @is_finished(earlier))
    and not task.needs.any(object => @has_heard(:removed(object)))
    and (task.kind is not :bonus or @has_heard(:offered(task.puzzle)))
}
