// Compares a team's whole game with a plain team's, on random rooms. The plain team goes through
// time a second at a time, counts each step's time down, and knows what's ready from events alone.
import puzzleroom { Action, Condition, Cue, Design, Event, Fault, Game, Happening, Playthrough }
import puzzleroom { Rehearsal, Room, Sensor, Settings, Step, Team }
import random
import ./support/plain_director { Story }
import ./support/random_chain { Wires, add_random_chain }

const time_limit = 90
pub const level_count = 3

const settings = Settings {
  time_limit: 1s * time_limit,
  review_every: 4s,
  hint_gap: 5s,
  bonus_margin: 2s,
}

// A random room and team. The story and the wires are only read for the puzzles' plans.
pub data Trial { room: Room, sensors: List<Sensor>, story: Story, wires: List<Wires>, team: Team }

// Each puzzle is a box that opens some time after its own dial is turned to 1. Its clues are on
// any dial or box, so one group can show or hide another's.
pub fn Trial.new(edit rng: random.Rng) -> Trial {
  var design = Design.new(), conditions = List<Condition>(), wires = List<Wires>()
  sensors = List.filled_by(1 + rng.below(8), _ => design.sensor("dial", level_count))
  for dial in sensors {
    box = design.prop("box", ["shut", "opening", "open"])
    design.rule(box, "shut", if rng.chance(0.6) { "open" } else { "opening" }, [dial.at(1)])
    design.timeout(box, "opening", "open", after: 1s * (1 + rng.below(3)))
    design.timeout(box, "open", "shut", after: 1s * (1 + rng.below(9)))
    _ = design.latch("lid", box.is_in("open"))
    _ = design.lamp("lamp", dial.at(2))
    conditions += [dial.at(0), dial.at(2).negated(), box.is_in("open"), box.is_in("shut")]
    wires.push(Wires { solved_when: box.is_in("open"), clues: [], moves: [box.state("open")] })
  }

  for edit wire in wires {
    wire.clues = List.filled_by(rng.below(3), _ => conditions[rng.below(conditions.size)])
  }

  story = add_random_chain(edit rng, edit design, settings, wires)
  var team = Team {
    groups: 1 + rng.below(3),
    saving: 1s * rng.below(9),
    patience: if rng.chance(0.5) { 1s * (1 + rng.below(12)) } else { none },
  }

  // The team lists its puzzles backward, which mustn't matter.
  for at, task in reverse story.tasks {
    if rng.chance(0.05) { continue }
    var steps = List.filled_by(rng.below(5), _ => any_step(edit rng, sensors))
    if rng.chance(0.9) { steps.push(:set(sensors[at], 1)) }
    if rng.chance(0.3) { steps.push(any_step(edit rng, sensors)) }
    team.steps[task.puzzle] = steps
  }

  Trial { room: Room.compile(design, settings), sensors, story, wires, team }
}

fn any_step(edit rng: random.Rng, sensors: [Sensor]) -> Step {
  match rng.below(5) {
    0 | 1 => :think(1s * rng.below(15))
    2 => :wait(1s * rng.below(5))
    3 => :set(sensors[rng.below(sensors.size)], u8(rng.below(level_count)))
    else => :look
  }
}

fn any_cue(edit rng: random.Rng, sensors: [Sensor]) -> Cue {
  sensor = sensors[rng.below(sensors.size)]
  level = u8(rng.below(level_count))
  faults: List<Fault> = [:stuck(level), :frozen, :chatter(level, 1s * (1 + rng.below(3)))]
  action: Action = match rng.below(20) {
    0 => :emergency
    1 => :power_loss
    2..=5 => :ask_for_hint
    6..=10 => :fault(sensor, faults[rng.below(3)])
    11..=14 => :repair(sensor)
    else => :set(sensor, level)
  }

  Cue { at: any_time(edit rng), action }
}

// The game master names each puzzle that has a shortcut up to three times.
fn any_skips(edit rng: random.Rng, story: Story) -> List<Cue> {
  story.tasks.filter(task => task.kind is not :required).flat_map(task => {
    List.filled_by(rng.below(4), _ => Cue { at: any_time(edit rng), action: :skip(task.puzzle) })
  })
}

// A cue may be from before the start or after the end.
fn any_time(edit rng: random.Rng) -> Duration {
  1s * (rng.below(if rng.chance(0.5) { 20 } else { time_limit + 10 }) - 3)
}

type PlainTeam {
  trial: Trial,
  game: Game,
  // The steps that remain for each puzzle, with the time that each has left.
  steps: List<List<Step>>,
  // The puzzle that each group is working on.
  groups: List<Int?>,
  taken: List<Int> = [],
  requests: List<Duration> = [],
  script: List<Cue> = [],
  heard: Int = 0,
}

fn PlainTeam.play(trial: Trial, script: [Cue]) -> PlainTeam {
  var plain = PlainTeam {
    trial,
    game: Game.new(trial.room),
    steps: trial.story.tasks.map(task => trial.team.steps.get(task.puzzle) else []),
    groups: List<Int?>.filled(trial.team.groups, none),
  }

  for second in -3..time_limit + 10 {
    if second > 0 { plain.tick() }
    for cue in script.filter(cue => cue.at == 1s * second) {
      plain.game.apply(cue.action)
      plain.script.push(cue)
    }

    if second >= 0 { plain.act() }
  }

  plain
}

fn PlainTeam.tick(edit self) {
  @game.run_until(@game.now + 1s)
  if @game.ending is not none { return }
  for at in @groups.filter_map(group => group) {
    match copy @steps[at][0] {
      :think(time) => @steps[at][0] = :think(time - 1s)
      :wait(time) => @steps[at][0] = :wait(time - 1s)
      :set(_, _) | :look => {}
    }
  }
}

fn PlainTeam.act(edit self) {
  while @game.ending is none {
    @use_hints()
    @drop_and_take()
    if @trial.story.all().find_where(at => @groups.has(at) and @can_end_step(at)) is some(at) {
      if @steps[at].remove(0) is :set(sensor, level) { @apply(:set(sensor, level)) }
    } else if @trial.team.patience == @game.now - @last_news() {
      @requests.push(@game.now)
      @apply(:ask_for_hint)
    } else {
      return
    }
  }
}

fn PlainTeam.apply(edit self, action: Action) {
  @game.apply(action)
  @script.push(Cue { at: @game.now, action })
}

fn PlainTeam.use_hints(edit self) {
  for event in @game.events[@heard..] {
    :hint(hint) = event.what else continue
    at = @trial.story.tasks.find_where(task => task.puzzle == hint.puzzle) else panic("it's listed")
    var saving = @trial.team.saving
    for edit step in @steps[at] {
      :think(time) = copy step else continue
      step = :think(max(time - saving, 0s))
      saving = max(saving - time, 0s)
    }
  }

  @heard = @game.events.size
}

fn PlainTeam.drop_and_take(edit self) {
  for group in 0..@groups.size {
    if @groups[group] is some(at) and @is_ready(at) and not @steps[at].is_empty() { continue }
    @groups[group] = @trial.story.all()
      .find_where(at => @is_ready(at) and not @steps[at].is_empty() and not @taken.has(at))
    if @groups[group] is some(at) { @taken.push(at) }
  }
}

fn PlainTeam.can_end_step(self, at: Int) -> Bool {
  match @steps[at][0] {
    :think(time) | :wait(time) => time == 0s
    :set(_, _) => true
    :look => @trial.wires[at].clues.all(clue => @game.sees(clue))
  }
}

fn PlainTeam.last_news(self) -> Duration {
  news = @game.events.filter(event => event.what is :solved(_) | :skipped(_) | :hint(_))
  (news.map(event => event.at) + @requests).max() else 0s
}

fn PlainTeam.has_heard(self, what: Happening) -> Bool {
  @game.events.any(event => event.what == what)
}

fn PlainTeam.is_finished(self, at: Int) -> Bool {
  puzzle = @trial.story.tasks[at].puzzle
  @has_heard(:solved(puzzle)) or @has_heard(:skipped(puzzle))
}

fn PlainTeam.is_ready(self, at: Int) -> Bool {
  task = @trial.story.tasks[at]
  not @is_finished(at)
    and task.follows.all(earlier => @is_finished(earlier))
    and not task.needs.any(object => @has_heard(:removed(object)))
    and (task.kind is not :bonus or @has_heard(:offered(task.puzzle)))
}

test "a team plays as a plain one does, and its script plays the same without it" (seed: u32) {
  has_skips = each(false, true)
  for round in 0..10 {
    var rng = random.new(Int(seed) * 10 + round)
    trial = Trial.new(edit rng)
    var script = List.filled_by(rng.below(8), _ => any_cue(edit rng, trial.sensors))
    if has_skips { script += any_skips(edit rng, trial.story) }
    played = Playthrough.play(trial.room, trial.team, script)
    plain = PlainTeam.play(trial, script)
    expect played.script == plain.script
    expect played.rehearsal.events == plain.game.events
    expect played.rehearsal.checklist == plain.game.checklist()
    expect played.unsolved
      == trial.story.tasks
        .filter(task => task.kind is :required and not plain.has_heard(:solved(task.puzzle)))
        .map(task => task.puzzle)

    expect Rehearsal.play(trial.room, played.script) == played.rehearsal
  }
}

test "a team's game is the same without a skip that isn't taken" (seed: u32) {
  var rng = random.new(seed)
  trial = Trial.new(edit rng)
  cues = List.filled_by(rng.below(8), _ => any_cue(edit rng, trial.sensors))
  script = cues + any_skips(edit rng, trial.story)
  played = Playthrough.play(trial.room, trial.team, script)
  for place, cue in script {
    :skip(puzzle) = cue.action else continue
    if played.rehearsal.events.has(Event { at: max(cue.at, 0s), what: :skipped(puzzle) }) {
      continue
    }

    without = Playthrough.play(trial.room, trial.team, script[..place] + script[place + 1..])
    expect without.rehearsal == played.rehearsal
    expect without.script.filter(other => other != cue)
      == played.script.filter(other => other != cue)
  }
}
