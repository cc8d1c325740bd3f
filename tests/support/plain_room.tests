// A plain model of a room, for tests to compare with a real game. It reads every rule of every prop
// in every scan, and goes through time a second at a time. If the room has puzzles, the plain
// director follows its props, and moves them too.
import puzzleroom { Chore, Condition, Event, Fault, Happening, Lamp, Latch, Prop, Sensor, Settings }
import puzzleroom { Sound, State }
import ./plain_director { Story }

pub const time_limit = 50
const max_scans = 6

pub const settings = Settings {
  time_limit: 1s * time_limit,
  review_every: 4s,
  hint_gap: 5s,
  bonus_margin: 2s,
  max_table_bytes: 256 << 15,  // A prop can have 256 states, and 15 conditions.
  max_scans,
}

pub data Check { part: Int, low: u8, high: u8, is_negated: Bool }
pub data Rule { from: u8, to: u8, when: List<Check> }
pub type Kind = sensor(Sensor) | prop(Prop)
pub type Device = lamp(Lamp) | sound(Sound) | latch(Latch) | puzzle(Int)
pub data Output { device: Device, when: Check, is_on: Bool = false }

// A sensor or a prop. `since` is when it entered its state, or got its fault.
pub data Part {
  kind: Kind,
  size: Int,
  start: u8,
  value: u8,
  position: u8,
  since: Int = 0,
  fault: Fault? = none,
  rules: List<Rule> = [],
  timeouts: Map<u8, (Int, u8)> = Map(),
}

// The model's side of a puzzle's wires. A move is a prop and the state to put it in.
pub data Hookup { clues: List<Check>, moves: List<(Int, u8)>, opens: List<(Int, u8)> }

pub data Model {
  parts: List<Part> = [],
  outputs: List<Output> = [],
  story: Story = Story { settings },
  hookups: List<Hookup> = [],
  // Puzzles whose conditions have begun to hold since the props last settled.
  solves: List<Int> = [],
  now: Int = 0,
  is_over: Bool = false,
  has_power: Bool = true,
  is_emergency_button_in: Bool = false,
  events: List<Event> = [],
}

pub fn Model.holds(self, check: Check) -> Bool {
  value = @parts[check.part].value
  if check.is_negated {
    value < check.low or value > check.high
  } else {
    check.low <= value <= check.high
  }
}

pub fn Model.condition(self, check: Check) -> Condition {
  condition = match @parts[check.part].kind {
    :prop(prop) => prop.is_in("{check.low}")
    :sensor(sensor) => sensor.between(check.low, check.high)
  }

  if check.is_negated { condition.negated() } else { condition }
}

pub fn Model.state(self, at: Int, value: u8) -> State {
  :prop(prop) = @parts[at].kind else panic("only a prop has states")
  prop.state("{value}")
}

fn Model.emit(edit self, what: Happening) { @events.push(Event { at: 1s * @now, what }) }

pub fn Model.drive_outputs(edit self) {
  for at in 0..@outputs.size {
    is_on = @holds(@outputs[at].when)
    if replace(edit @outputs[at].is_on, is_on) == is_on { continue }
    match @outputs[at].device {
      :lamp(lamp) => @emit(if is_on { :lamp_on(lamp) } else { :lamp_off(lamp) })
      :sound(sound) => if is_on { @emit(:sound(sound)) }
      :latch(latch) => @emit(if is_on { :latch_released(latch) } else { :latch_locked(latch) })
      :puzzle(puzzle) => {
        @story.tasks[puzzle].is_met = is_on
        if is_on { @solves.push(puzzle) }
      }
    }
  }
}

fn Model.set(edit self, at: Int, value: u8) {
  if @parts[at].value == value { return }
  @parts[at].value = value
  if @parts[at].kind is :prop(_) { @parts[at].since = @now }
  @drive_outputs()
}

pub fn Model.settle(edit self) {
  runaway = @scan()
  for puzzle in replace(edit @solves, []) {
    for what in @story.solve(puzzle) { @emit(what) }
  }

  if @story.is_won() { @end(:exit_released(:escaped)) }
  if runaway is some(state) { @end(:exit_released(:runaway(state))) }
}

fn Model.scan(edit self) -> State? {
  for scan in 0..=max_scans {
    var has_moved = false
    for at in 0..@parts.size {
      value = @parts[at].value
      next = @parts[at].rules.first_where(
        rule => rule.from == value and rule.when.all(check => @holds(check))
      )?.to else value
      if next == value { continue }
      if scan == max_scans { return @state(at, value) }
      @set(at, next)
      has_moved = true
    }

    if not has_moved { break }
  }

  none
}

// A prop can still be moved once the game is over, but nothing reacts.
pub fn Model.force(edit self, moves: [(Int, u8)]) {
  for (at, value) in moves {
    if @is_over { @parts[at].value = value } else { @set(at, value) }
  }

  if not @is_over { @settle() }
}

// Announces a puzzle's shortcut, if it was taken, and moves its props.
pub fn Model.carry_out(edit self, at: Int, decisions: [Happening]) {
  for what in decisions { @emit(what) }
  if not decisions.is_empty() { @force(@hookups[at].moves) }
}

pub fn Model.review(edit self) {
  while @story.next_shortcut() is some(at) {
    @carry_out(at, @story.skip(at))
    if @is_over { return }
  }

  if @story.offer_bonus() is some(at) {
    @emit(:offered(@story.tasks[at].puzzle))
    @force(@hookups[at].opens)
  }

  @hint(@story.due_for_hint())
}

pub fn Model.hint(edit self, candidates: [Int]) {
  if @is_over { return }
  for at in @story.all() {
    @story.tasks[at].is_clue_shown = @hookups[at].clues.all(clue => @holds(clue))
  }

  for what in @story.hint(candidates) { @emit(what) }
}

pub fn Model.end(edit self, release: Happening) {
  if @is_over { return }
  @emit(release)
  @stop()
}

fn Model.stop(edit self) {
  @is_over = true
  for at, output in copy @outputs {
    :latch(latch) = output.device else continue
    if not replace(edit @outputs[at].is_on, true) { @emit(:latch_released(latch)) }
  }
}

pub fn Model.lose_power(edit self) {
  @end(:exit_released(:power_loss))
  @has_power = false
  for at, output in copy @outputs {
    :lamp(lamp) = output.device else continue
    if replace(edit @outputs[at].is_on, false) { @emit(:lamp_off(lamp)) }
  }
}

pub fn Model.read(edit self, at: Int) {
  if @is_over { return }
  part = @parts[at]
  reading = match part.fault {
    none => part.position
    some(:stuck(level)) => level
    some(:frozen) => part.value
    some(:chatter(level, period)) => if (@now - part.since) / period.seconds() % 2 == 0 {
      level
    } else {
      part.position
    }
  }

  @set(at, reading)
  @settle()
}

pub fn Model.tick(edit self) {
  @now += 1
  @story.now += 1s
  if @now == time_limit { @end(:exit_released(:time_up)) }
  for at in 0..@parts.size {
    if @is_over { return }
    part = @parts[at]
    if part.kind is :sensor(_) {
      @read(at)
    } else if part.timeouts.get(part.value) is some((after, to)) and @now - part.since == after {
      @force([(at, to)])
    }
  }

  if not @is_over and @story.now % settings.review_every == 0s { @review() }
}

// Does a chore by hand. Until the game is over, the props react to it as they would to a player.
pub fn Model.do_chore(edit self, chore: Chore) {
  match chore {
    :stop_game => @stop()
    :restore_power => @has_power = true
    :reset_emergency_button => @is_emergency_button_in = false
    :repair(sensor) => {
      at = @place_of(sensor)
      @parts[at].fault = none
      @read(at)
    }
    :move(sensor, level) => {
      at = @place_of(sensor)
      @parts[at].position = level
      @read(at)
    }
    :reset(state) => {
      at = @parts.find_where(part => part.kind is :prop(prop) and prop.state("0") == state)
        else panic("a prop is reset to its first state")
      @force([(at, 0)])
    }
    :switch_off(lamp) => @turn_off(:lamp(lamp))
    :lock(latch) => @turn_off(:latch(latch))
    :put_back(_) | :check(_) | :lock_exit => {}
  }
}

fn Model.place_of(self, sensor: Sensor) -> Int {
  @parts.find_where(part => part.kind is :sensor(own) and own == sensor) else panic("it's listed")
}

fn Model.turn_off(edit self, device: Device) {
  for edit output in @outputs {
    if output.device == device { output.is_on = false }
  }
}

// Whether the room is as every new game takes it to be, and will stay so until one starts.
pub fn Model.is_reset(self) -> Bool {
  @is_over
    and @has_power
    and not @is_emergency_button_in
    and @parts.all(part => match part.kind {
      :sensor(_) => part.fault is none and part.position == part.start
      :prop(_) => part.value == part.start
    })
    and @outputs.all(output => output.device is :sound(_) | :puzzle(_) or not output.is_on)
}
