// The designer's description of a team, which reacts to the room as a script can't.
import ./events { Puzzle }
import ./design { Design }
import ./room { is_valid_in }
import ./signals { Sensor }

pub type Step =
  // Hints shorten this, but never a wait.
  | think(Duration)
  | wait(Duration)
  | set(Sensor, u8)
  // Look until all of the puzzle's clues hold, which may be at once.
  | look

pub data Team {
  // How many puzzles it can work on at once.
  groups: Int = 1,
  // What each hint takes off its puzzle's thinking.
  saving: Duration = 0s,
  // It asks for a hint whenever this long passes with no solve, skip, hint or request of its own.
  patience: Duration? = none,
  // What it does for each puzzle that it tries, in order.
  steps: Map<Puzzle, List<Step>> = Map(),
}

// A problem with a step has the name of its puzzle, and its position in that puzzle's steps.
pub type BadTeam =
  | no_groups
  | negative_saving
  | patience_not_positive
  | foreign_puzzle
  | bad_step(Text, Int, BadStep)

pub type BadStep = negative_time | foreign_sensor | no_such_level(Text)

pub BadTeam is Shown {
  fn text(self) -> Text {
    match self {
      :no_groups => "a team needs at least one group"
      :negative_saving => "a team's saving can't be negative"
      :patience_not_positive => "a team's patience has to be more than zero"
      :foreign_puzzle => "a team has steps for a puzzle from another design"
      :bad_step(puzzle, step, problem) => "step {step} for {puzzle}: {problem}"
    }
  }
}

pub BadStep is Shown {
  fn text(self) -> Text {
    match self {
      :negative_time => "its time is negative"
      :foreign_sensor => "its sensor is from another design"
      :no_such_level(name) => "it gives {name} a level that it doesn't have"
    }
  }
}

internal fn Team.check(self, design: Design) fails BadTeam {
  claim succeeds == @suits(design)
  claim never panics

  if @groups <= 0 { fail :no_groups }
  if @saving < 0s { fail :negative_saving }
  if @patience is some(time) and time <= 0s { fail :patience_not_positive }
  for puzzle, steps in @steps {
    link = design.chain.links.get(puzzle.index) else fail :foreign_puzzle
    for at, step in steps {
      if step.problem(design) is some(problem) { fail :bad_step(link.plan.name, at, problem) }
    }
  }
}

fn Step.problem(self, design: Design) -> BadStep? {
  match self {
    :think(time) | :wait(time) => if time < 0s { :negative_time } else { none }
    :set(sensor, level) => {
      signal = design.signals.get(sensor.signal) else return :foreign_sensor
      if signal.is_prop() { return :foreign_sensor }
      if level >= signal.value_count { :no_such_level(signal.name) } else { none }
    }
    :look => none
  }
}

// Whether a team has what it needs to play, and names only things that the design has.
internal spec fn Team.suits(self, design: Design) -> Bool {
  @groups > 0
    and @saving >= 0s
    and (if @patience is some(time) { time > 0s })
    and every puzzle, steps in @steps {
      puzzle.index < design.chain.links.size and every step in steps { step.suits(design) }
    }
}

spec fn Step.suits(self, design: Design) -> Bool {
  match self {
    :think(time) | :wait(time) => time >= 0s
    :set(sensor, level) => is_valid_in(design, :set(sensor, level))
    :look => true
  }
}
