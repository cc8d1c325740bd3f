// Simulates an escape room, so that its designer can rehearse it before wiring the props.
// README.md has an example, and each type is described where it's declared.

pub module

import ./src/chain
import ./src/checklist
import ./src/design
import ./src/director
import ./src/events
import ./src/fault_survey
import ./src/game
import ./src/playthrough
import ./src/rehearsal
import ./src/room
import ./src/signals
import ./src/team

// Describing a room.
pub type Design = design.Design
pub type DesignError = signals.DesignError
pub type Sensor = signals.Sensor
pub type Prop = signals.Prop
pub type State = signals.State
pub type Condition = signals.Condition
pub type Lamp = events.Lamp
pub type Sound = events.Sound
pub type Latch = events.Latch
pub type Object = events.Object
pub type Puzzle = events.Puzzle
pub type PuzzlePlan = chain.PuzzlePlan
pub type Role = chain.Role
pub type Shortcut = chain.Shortcut
pub type Bonus = chain.Bonus

// Compiling it.
pub type Room = room.Room
pub type Settings = room.Settings

// Playing it.
pub type Game = game.Game
pub type Action = events.Action
pub type Fault = events.Fault
pub type BadAction = events.BadAction
pub type Event = events.Event
pub type Happening = events.Happening
pub type Ending = events.Ending
pub type Hint = events.Hint
pub type Status = director.Status
pub type Whereabouts = director.Whereabouts
pub type Chore = checklist.Chore

// Playing it from a script.
pub type Cue = rehearsal.Cue
pub type BadCue = rehearsal.BadCue
pub type Rehearsal = rehearsal.Rehearsal

// Letting a team play it.
pub type Team = team.Team
pub type Step = team.Step
pub type BadTeam = team.BadTeam
pub type BadStep = team.BadStep
pub type Playthrough = playthrough.Playthrough

// Finding the faults that matter to a team.
pub type FaultSurvey = fault_survey.FaultSurvey
pub type Finding = fault_survey.Finding
pub type Outcome = fault_survey.Outcome
