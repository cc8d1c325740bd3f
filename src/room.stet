// A design that has been compiled. It never changes, so any number of games can share it.
import ./checklist { Chore }
import ./design { Design, Signal, Timeout, are_sound }
import ./events { Action, BadAction, Event, Hint, Lamp, Latch, Puzzle, Sound }
import ./fault_survey { Finding, Outcome }
import ./signals { Condition, DesignError }
import ./tables { Span, Tables, flatten, is_pooled, share }
import ./wording

pub data Settings {
  time_limit: Duration = 1h,
  // How often the director looks at the team's progress.
  review_every: Duration = 30s,
  // A hint that wasn't asked for comes at least this long after the last, and after the team has
  // come to its puzzle.
  hint_gap: Duration = 3m,
  // A bonus is only offered if it would still leave the team this much time to spare.
  bonus_margin: Duration = 5m,
  // A prop's table doubles with each on/off input. This allows 19 of them, for two states.
  max_table_bytes: Int = 1 << 20,
  // The watchdog ends a game whose props are still moving after this many scans in one instant.
  max_scans: Int = 1000,
}

internal type Effect = lamp(Lamp) | sound(Sound) | latch(Latch) | solve(Puzzle)

// Something that has to be told when a condition begins or ceases to hold.
internal data Tap { when: Condition, effect: Effect }

// What a game needs to know about a signal, in one place so that it costs one cache miss. The spans
// are of the wiring's lists, and `levels` is 0 for a prop.
internal data Node { taps: Span, timeouts: Span, levels: u16 }

internal data Wiring {
  design: Design,
  settings: Settings,
  tables: Tables,
  taps: List<Tap>,
  timeouts: List<Timeout?>,
  nodes: List<Node>,
}

pub type Room { internal readonly wiring: Frozen<Wiring> }
  claim @wiring.is_sound()

pub fn Room.compile(design: Design, settings: Settings = Settings {}) -> Room fails DesignError {
  claim if succeeds {
    identical(result.wiring.design, design) and result.wiring.settings == settings
  }

  settings.check()
  tables = Tables.compile(design.signals, settings.max_table_bytes)

  var taps = List<Tap>()
  by_signal = taps_by_signal(design)
  taps_on = flatten(by_signal, edit taps)

  var nodes = List<Node>(), timeouts = List<Timeout?>(), known = Map<List<Timeout?>, u32>()
  for at, signal in design.signals {
    invariant nodes.size == at and is_pooled(timeouts, known)
    invariant every done, node in nodes {
      node.taps == taps_on[done] and node.describes(design.signals[done], timeouts)
    }

    start = share(signal.timeouts, edit timeouts, edit known)
    nodes.push(Node {
      taps: taps_on[at],
      timeouts: Span { start, end: start + u32(signal.timeouts.size) },
      levels: if signal.is_prop() { 0 } else { u16(signal.value_count) },
    })
  }

  wiring = Wiring { design, settings, tables, taps, timeouts, nodes }
  prove wiring.has_right_taps()
  Room { wiring: Frozen.of(wiring) }
}

// These five are for what came from a game in this room.
pub fn Room.event_text(self, event: Event) -> Text { wording.event_text(@wiring.design, event) }

pub fn Room.chore_text(self, chore: Chore) -> Text { wording.chore_text(@wiring.design, chore) }

pub fn Room.outcome_text(self, outcome: Outcome) -> Text {
  wording.outcome_text(@wiring.design, outcome)
}

pub fn Room.finding_text(self, finding: Finding) -> Text {
  wording.finding_text(@wiring.design, finding)
}

pub fn Room.hint_text(self, hint: Hint) -> Str {
  @wiring.design.chain.links[hint.puzzle.index].plan.hints[hint.number - 1]
}

fn Settings.check(self) fails DesignError {
  if @time_limit <= 0s { fail :not_positive("time_limit") }
  if @review_every <= 0s { fail :not_positive("review_every") }
  if @hint_gap <= 0s { fail :not_positive("hint_gap") }
  if @bonus_margin <= 0s { fail :not_positive("bonus_margin") }
  if @max_table_bytes <= 0 { fail :not_positive("max_table_bytes") }
  if @max_scans <= 0 { fail :not_positive("max_scans") }
}

fn taps_by_signal(design: Design) -> List<List<Tap>> {
  claim result.size == design.signals.size
  claim max(design.lamps.size, max(design.latches.size, design.chain.links.size)) <= 1 << 32
  claim every signal, taps in result {
    every tap in taps {
      tap.when.signal == signal and condition_of(design, tap.effect) == tap.when
    }
  }

  claim every effect: Effect {
    if condition_of(design, effect) is some(when) {
      when.signal < result.size and result[when.signal].has(Tap { when, effect })
    }
  }

  var by_signal = List.filled(design.signals.size, List<Tap>())
  all = taps_of(design)
  for done, tap in all {
    invariant every other in all[..done] {
      other.when.signal < by_signal.size and by_signal[other.when.signal].has(other)
    }

    by_signal[tap.when.signal].push(tap)
  }

  by_signal
}

fn taps_of(design: Design) -> List<Tap> {
  claim max(design.lamps.size, max(design.latches.size, design.chain.links.size)) <= 1 << 32
  claim every tap in result { condition_of(design, tap.effect) == tap.when }
  claim every effect: Effect {
    if condition_of(design, effect) is some(when) { result.has(Tap { when, effect }) }
  }

  lamps = List.filled_by(design.lamps.size, at => {
    Tap { when: design.lamps[at].when, effect: :lamp(Lamp { index: u32(at) }) }
  })

  sounds = List.filled_by(design.sounds.size, at => {
    Tap { when: design.sounds[at].when, effect: :sound(Sound { index: u32(at) }) }
  })

  latches = List.filled_by(design.latches.size, at => {
    Tap { when: design.latches[at].when, effect: :latch(Latch { index: u32(at) }) }
  })

  solves = List.filled_by(design.chain.links.size, at => {
    Tap { when: design.chain.links[at].plan.solved_when, effect: :solve(Puzzle { index: u32(at) }) }
  })

  lamps + sounds + latches + solves
}

internal fn Wiring.check(self, action: Action) fails BadAction {
  proved require @is_sound()
  claim succeeds == is_valid_in(@design, action)
  claim never panics

  match action {
    :set(sensor, level) | :fault(sensor, :stuck(level)) => @check_level(sensor.signal, level)
    :fault(sensor, :chatter(level, period)) => {
      @check_level(sensor.signal, level)
      if period <= 0s { fail :period_not_positive }
    }
    // Every sensor has a level 0.
    :fault(sensor, :frozen) | :repair(sensor) => @check_level(sensor.signal, 0)
    :force(state) => if not @design.has_state(state) { fail :foreign_handle }
    :skip(puzzle) => {
      link = @design.chain.links.get(puzzle.index) else fail :foreign_handle
      if link.plan.role is :required { fail :no_shortcut(link.plan.name) }
    }
    :ask_for_hint | :emergency | :power_loss => {}
  }
}

fn Wiring.check_level(self, sensor: u32, level: u8) fails BadAction {
  node = @nodes.get(sensor) else fail :foreign_handle
  if node.levels == 0 { fail :foreign_handle }
  if level >= node.levels { fail :no_such_level(@design.signals[sensor].name) }
}

// Whether an action names things that the design has, and skips nothing that's required.
internal spec fn is_valid_in(design: Design, action: Action) -> Bool {
  match action {
    :set(sensor, level) | :fault(sensor, :stuck(level)) => has_level(design, sensor.signal, level)
    :fault(sensor, :chatter(level, period)) =>
      has_level(design, sensor.signal, level) and period > 0s
    :fault(sensor, :frozen) | :repair(sensor) => has_level(design, sensor.signal, 0)
    :force(state) =>
      design.signals.get(state.signal) is some(prop) and state.value < prop.states.size
    :skip(puzzle) =>
      design.chain.links.get(puzzle.index) is some(link) and link.plan.role is not :required
    :ask_for_hint | :emergency | :power_loss => true
  }
}

spec fn has_level(design: Design, sensor: u32, level: u8) -> Bool {
  design.signals.get(sensor) is some(signal)
    and signal.states.is_empty()
    and level < signal.value_count
}

// The condition that the designer gave for an effect.
internal spec fn condition_of(design: Design, effect: Effect) -> Condition? {
  match effect {
    :lamp(lamp) => design.lamps.get(lamp.index)?.when
    :sound(sound) => design.sounds.get(sound.index)?.when
    :latch(latch) => design.latches.get(latch.index)?.when
    :solve(puzzle) => design.chain.links.get(puzzle.index)?.plan.solved_when
  }
}

internal spec fn Wiring.is_sound(self) -> Bool {
  are_sound(@design.signals)
    and @tables.are_compiled_from(@design.signals)
    and @settings.time_limit > 0s
    and @settings.review_every > 0s
    and @settings.bonus_margin > 0s
    and @settings.max_scans > 0
    and max(@design.lamps.size, max(@design.latches.size, @design.chain.links.size)) <= 1 << 32
    and @nodes.size == @design.signals.size
    and (every at, node in @nodes { node.describes(@design.signals[at], @timeouts) })
    and @has_right_taps()
}

spec fn Node.describes(self, signal: Signal, timeouts: [Timeout?]) -> Bool {
  @levels == (if signal.is_prop() { 0 } else { signal.value_count })
    and @timeouts.end == @timeouts.start + signal.timeouts.size
    and @timeouts.end <= timeouts.size
    and every state, timeout in signal.timeouts { timeouts[@timeouts.start + state] == timeout }
}

internal spec fn Wiring.taps_on(self, signal: Int) -> [Tap] {
  span = @nodes.get(signal)?.taps else return []
  if span.start <= span.end <= @taps.size { @taps[span.start..span.end] } else { [] }
}

// Each output and puzzle has a tap on its condition's signal, and there are no others.
internal spec fn Wiring.has_right_taps(self) -> Bool {
  opaque
  (every tap in @taps {
    tap.when.signal < @nodes.size and condition_of(@design, tap.effect) == tap.when
  })
    and (every signal, node in @nodes {
      node.taps.start <= node.taps.end <= @taps.size
        and every tap in @taps_on(signal) { tap.when.signal == signal }
    })
    and every effect: Effect {
      if condition_of(@design, effect) is some(when) {
        @taps_on(when.signal).has(Tap { when, effect })
      }
    }
}
