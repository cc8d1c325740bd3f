// A design that has been compiled. It never changes, so any number of games can share it.
import ./chain { Chain }
import ./checklist { Chore }
import ./design { Design, Timeout }
import ./events { Action, BadAction, Event, Hint, Lamp, Latch, Puzzle, Sound }
import ./signals { Condition, DesignError }
import ./tables { Span, Tables, flatten, share }
import ./wording

pub data Settings {
  time_limit: Duration = 1h,
  // How often the director looks at the team's progress.
  review_every: Duration = 30s,
  // A hint that wasn't asked for comes at least this long after the last, and after the team has
  // come to its puzzle.
  hint_gap: Duration = 3m,
  // A bonus is only offered if it would still leave the team this much time to spare.
  bonus_margin: Duration = 5m,
  // A prop's table doubles with each on/off input. This allows 19 of them, for two states.
  max_table_bytes: Int = 1 << 20,
  // The watchdog ends a game whose props are still moving after this many scans in one instant.
  max_scans: Int = 1000,
}

internal type Effect = lamp(Lamp) | sound(Sound) | latch(Latch) | solve(Puzzle)

// Something that has to be told when a condition begins or ceases to hold.
internal data Tap { when: Condition, effect: Effect }

// What a game needs to know about a signal, in one place so that it costs one cache miss. The spans
// are of the wiring's lists, and `levels` is 0 for a prop.
internal data Node { taps: Span, timeouts: Span, levels: u16 }

internal data Wiring {
  design: Design,
  settings: Settings,
  tables: Tables,
  taps: List<Tap>,
  timeouts: List<Timeout?>,
  nodes: List<Node>,
}

pub type Room { internal readonly wiring: Frozen<Wiring>, internal readonly chain: Frozen<Chain> }

pub fn Room.compile(design: Design, settings: Settings = Settings {}) -> Room fails DesignError {
  settings.check()
  tables = Tables.compile(design.signals, settings.max_table_bytes)

  var by_signal = List.filled(design.signals.size, List<Tap>()), taps = List<Tap>()
  for tap in taps_of(design) { by_signal[tap.when.signal].push(tap) }
  taps_on = flatten(by_signal, edit taps)

  var nodes = List<Node>(), timeouts = List<Timeout?>(), known = Map<List<Timeout?>, u32>()
  for at, signal in design.signals {
    start = share(signal.timeouts, edit timeouts, edit known)
    nodes.push(Node {
      taps: taps_on[at],
      timeouts: Span { start, end: start + u32(signal.timeouts.size) },
      levels: if signal.is_prop() { 0 } else { u16(signal.value_count) },
    })
  }

  wiring = Wiring { design, settings, tables, taps, timeouts, nodes }
  Room { wiring: Frozen.of(wiring), chain: Frozen.of(design.chain) }
}

// These three are for what came from a game in this room.
pub fn Room.event_text(self, event: Event) -> Text { wording.event_text(@wiring.design, event) }

pub fn Room.chore_text(self, chore: Chore) -> Text { wording.chore_text(@wiring.design, chore) }

pub fn Room.hint_text(self, hint: Hint) -> Str {
  @wiring.design.chain.links[hint.puzzle.index].plan.hints[hint.number - 1]
}

fn Settings.check(self) fails DesignError {
  if @time_limit <= 0s { fail :not_positive("time_limit") }
  if @review_every <= 0s { fail :not_positive("review_every") }
  if @hint_gap <= 0s { fail :not_positive("hint_gap") }
  if @bonus_margin <= 0s { fail :not_positive("bonus_margin") }
  if @max_table_bytes <= 0 { fail :not_positive("max_table_bytes") }
  if @max_scans <= 0 { fail :not_positive("max_scans") }
}

fn taps_of(design: Design) -> List<Tap> {
  var taps = List<Tap>()
  for at, lamp in design.lamps {
    taps.push(Tap { when: lamp.when, effect: :lamp(Lamp { index: u32(at) }) })
  }

  for at, sound in design.sounds {
    taps.push(Tap { when: sound.when, effect: :sound(Sound { index: u32(at) }) })
  }

  for at, latch in design.latches {
    taps.push(Tap { when: latch.when, effect: :latch(Latch { index: u32(at) }) })
  }

  for at, link in design.chain.links {
    taps.push(Tap { when: link.plan.solved_when, effect: :solve(Puzzle { index: u32(at) }) })
  }

  taps
}

internal fn Wiring.check(self, action: Action) fails BadAction {
  match action {
    :set(sensor, level) | :fault(sensor, :stuck(level)) => @check_level(sensor.signal, level)
    :fault(sensor, :chatter(level, period)) => {
      @check_level(sensor.signal, level)
      if period <= 0s { fail :period_not_positive }
    }
    // Every sensor has a level 0.
    :fault(sensor, :frozen) | :repair(sensor) => @check_level(sensor.signal, 0)
    :force(state) => if not @design.has_state(state) { fail :foreign_handle }
    :ask_for_hint | :emergency | :power_loss => {}
  }
}

fn Wiring.check_level(self, sensor: u32, level: u8) fails BadAction {
  node = @nodes.get(sensor) else fail :foreign_handle
  if node.levels == 0 { fail :foreign_handle }
  if level >= node.levels { fail :no_such_level(@design.signals[sensor].name) }
}
