// Simulates an escape room, so that its designer can rehearse it before wiring the props.

pub module

import ./src/design
import ./src/signals

pub type Design = design.Design
pub type DesignError = signals.DesignError
pub type Sensor = signals.Sensor
pub type Prop = signals.Prop
pub type State = signals.State
pub type Condition = signals.Condition
