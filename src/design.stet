// The designer's description of a room. Each call checks what it's given, and changes nothing if it
// fails, so a Design is always consistent.
import ./chain { Chain, PuzzlePlan }
import ./events { Lamp, Latch, Object, Puzzle, Sound }
import ./signals { Condition, DesignError, Prop, Sensor, State, max_values }

internal data Rule { from: u8, to: u8, when: List<Condition> }

internal data Timeout { after: Duration, to: u8 }

// A sensor is a signal with no states and no rules.
internal data Signal {
  name: Text,
  value_count: Int,
  start: u8,
  states: List<Text> = [],
  rules: List<Rule> = [],
  // One for each state, or empty if no state has a timeout.
  timeouts: List<Timeout?> = [],
}

internal data Output { name: Text, when: Condition }

pub type Design {
  internal readonly signals: List<Signal> = [],
  internal readonly lamps: List<Output> = [],
  internal readonly sounds: List<Output> = [],
  internal readonly latches: List<Output> = [],
  // A compiled room and the directors of all its games share this.
  internal readonly chain: Frozen<Chain> = Frozen.of(Chain.new()),
}
  claim are_sound(@signals)
  claim every link in @chain.links { is_wired_to(@signals, link.plan) }

internal fn Signal.is_prop(self) -> Bool { not @states.is_empty() }

pub fn Design.new() -> Design { Design {} }

// Adds a sensor whose levels are 0..levels. A reset room has it at `rest`.
pub fn Design.sensor(edit self, name: Str, levels: Int = 2, rest: u8 = 0) -> Sensor
    fails DesignError {
  if not 1 <= levels <= max_values { fail :value_count(name) }
  if rest >= levels { fail :bad_levels(name) }
  @signals.push(Signal { name, value_count: levels, start: rest })
  Sensor { signal: u32(@signals.size) - 1 }
}

// Adds a state machine, which starts in the first of its states.
pub fn Design.prop(edit self, name: Str, states: List<Text>) -> Prop fails DesignError {
  if not 1 <= states.size <= max_values { fail :value_count(name) }
  for at, state in states {
    if states[..at].has(state) { fail :repeated_state(state) }
  }

  @signals.push(Signal { name, value_count: states.size, start: 0, states })
  Prop { signal: u32(@signals.size) - 1, states }
}

// Moves a prop from one state to another whenever all the conditions hold. If several rules match,
// the one that was added first wins.
pub fn Design.rule(edit self, prop: Prop, from: Str, to: Str, when: [Condition]) fails DesignError {
  rule = Rule { from: @value_of(prop, from), to: @value_of(prop, to), when: copy when }
  for condition in when { @check_condition(condition) }
  @signals[prop.signal].rules.push(rule)
}

// Moves a prop on once it has stayed in a state for a time. The wait starts again each time that
// the prop enters the state.
pub fn Design.timeout(edit self, prop: Prop, from: Str, to: Str, after: Duration)
    fails DesignError {
  state = @value_of(prop, from)
  timeout = Timeout { after, to: @value_of(prop, to) }
  if after <= 0s { fail :not_positive("a timeout") }
  edit signal = @signals[prop.signal]
  signal.timeouts.grow_to(signal.states.size, none)
  if signal.timeouts[state] is not none { fail :second_timeout(from) }
  signal.timeouts[state] = timeout
}

// Adds a lamp that's lit while a condition holds.
pub fn Design.lamp(edit self, name: Str, lit_when: Condition) -> Lamp fails DesignError {
  @check_condition(lit_when)
  @lamps.push(Output { name, when: lit_when })
  Lamp { index: u32(@lamps.size - 1) }
}

// Adds a sound that plays each time a condition begins to hold.
pub fn Design.sound(edit self, name: Str, plays_when: Condition) -> Sound fails DesignError {
  @check_condition(plays_when)
  @sounds.push(Output { name, when: plays_when })
  Sound { index: u32(@sounds.size - 1) }
}

// Adds a latch that's released while a condition holds. The exit isn't one of these, so no mistake
// in a design can hold it shut.
pub fn Design.latch(edit self, name: Str, released_when: Condition) -> Latch fails DesignError {
  @check_condition(released_when)
  @latches.push(Output { name, when: released_when })
  Latch { index: u32(@latches.size - 1) }
}

// Adds something that players carry, such as a key. `home` says where it belongs in a reset room.
// The team has it from the start, unless a puzzle gives it.
pub fn Design.object(edit self, name: Str, home: Str) -> Object {
  @chain.edit_value(chain => chain.add_object(name, home))
}

// Add puzzles in an order in which they could be solved.
pub fn Design.puzzle(edit self, plan: PuzzlePlan) -> Puzzle fails DesignError {
  @check_condition(plan.solved_when)
  for clue in plan.clues { @check_condition(clue) }
  if plan.role.shortcut() is some(shortcut) { @check_states(shortcut.moves) }
  if plan.role is :bonus(bonus) { @check_states(bonus.opens) }
  @chain.edit_value(chain => chain.add_puzzle(plan))
}

fn Design.value_of(self, prop: Prop, name: Str) -> u8 fails DesignError {
  state = prop.state(name)
  @check_states([state])
  state.value
}

internal fn Design.has_state(self, state: State) -> Bool {
  @signals.get(state.signal) is some(signal) and state.value < signal.states.size
}

fn Design.check_states(self, states: [State]) fails DesignError {
  if not states.all(state => @has_state(state)) { fail :foreign_handle }
}

fn Design.check_condition(self, condition: Condition) fails DesignError {
  signal = @signals.get(condition.signal) else fail :foreign_handle
  if not condition.low <= condition.high < signal.value_count { fail :bad_levels(signal.name) }
}

// Every rule and timeout stays among its prop's states, and reads signals that exist.
internal spec fn are_sound(signals: [Signal]) -> Bool {
  signals.size <= u32.max_value() and every signal in signals { signal.is_sound(signals.size) }
}

internal spec fn Signal.is_sound(self, signal_count: Int) -> Bool {
  @start < @value_count <= max_values
    and (@states.size == 0 or @states.size == @value_count)
    and (@timeouts.size == 0 or @timeouts.size == @states.size)
    and (every rule in @rules {
      rule.from < @states.size
        and rule.to < @states.size
        and every condition in rule.when { condition.signal < signal_count }
    })
    and every slot in @timeouts {
      if slot is some(timeout) { timeout.after > 0s and timeout.to < @states.size }
    }
}

// A puzzle's conditions and moves name signals and states that exist.
internal spec fn is_wired_to(signals: [Signal], plan: PuzzlePlan) -> Bool {
  plan.solved_when.signal < signals.size
    and (every clue in plan.clues { clue.signal < signals.size })
    and match plan.role {
      :required => true
      :optional(shortcut) => are_states(signals, shortcut.moves)
      :bonus(bonus) =>
        are_states(signals, bonus.shortcut.moves) and are_states(signals, bonus.opens)
    }
}

internal spec fn are_states(signals: [Signal], states: [State]) -> Bool {
  every state in states {
    state.signal < signals.size and state.value < signals[state.signal].states.size
  }
}

// Whether there's a value for every signal, and it's one that the signal can have.
internal spec fn are_possible(values: [u8], signals: [Signal]) -> Bool {
  values.size == signals.size and every at, value in values { value < signals[at].value_count }
}

// What the rules mean: the first that matches wins, and a prop with no match stays put.
internal spec fn next_by_rules(rules: [Rule], state: u8, values: [u8]) -> u8 {
  claim result == state or any rule in rules { result == rule.to }

  rule = rules.first() else return state
  if rule.from == state and every condition in rule.when { condition.holds(values) } {
    rule.to
  } else {
    next_by_rules(rules[1..], state, values)
  }
}
