import puzzleroom { Design, Game, Room, Settings }
import ./support/random_room { Pair, Shape }
import ./support/shorthand { news }

test "lamps and latches follow their conditions, and a sound plays as its condition begins" {
  var design = Design.new()
  magnet = design.sensor("magnet")
  drawer = design.prop("drawer", ["shut", "open"])
  design.rule(drawer, "shut", "open", [magnet.at(1)])
  design.rule(drawer, "open", "shut", [magnet.at(0)])
  lamp = design.lamp("red lamp", drawer.is_in("shut"))
  click = design.sound("click", drawer.is_in("open"))
  latch = design.latch("drawer", drawer.is_in("open"))

  var game = Game.new(Room.compile(design))
  expect news(edit game) == [:lamp_on(lamp)]
  game.apply(:set(magnet, 1))
  expect news(edit game) == [:lamp_off(lamp), :sound(click), :latch_released(latch)]
  game.apply(:set(magnet, 1))
  expect news(edit game) == []
  game.apply(:set(magnet, 0))
  expect news(edit game) == [:lamp_on(lamp), :latch_locked(latch)]
}

test "a state that's left at once still plays its sound" {
  var design = Design.new()
  keypad = design.prop("keypad", ["ready", "wrong"])
  design.rule(keypad, "wrong", "ready", [])
  buzz = design.sound("buzz", keypad.is_in("wrong"))
  var game = Game.new(Room.compile(design))
  game.apply(:force(keypad.state("wrong")))
  expect news(edit game) == [:sound(buzz)] and game.sees(keypad.is_in("ready"))
}

test "an action that doesn't fit the room is refused" {
  var design = Design.new(), other = Design.new()
  dial = design.sensor("dial", 10)
  _ = design.prop("safe", ["shut"])
  foreign_prop = other.prop("safe", ["shut"])
  foreign_sensors = [other.sensor("lever"), other.sensor("lever")]

  var game = Game.new(Room.compile(design))
  expect game.apply(:set(dial, 10)) fails :no_such_level("dial")
  expect game.apply(:set(foreign_sensors[each(0, 1)], 0)) fails :foreign_handle
  expect game.apply(:force(foreign_prop.state("shut"))) fails :foreign_handle
  expect game.sees(dial.at(0))
}

test "a handle from another design means whatever has its place" {
  var design = Design.new(), other = Design.new()
  dial = design.sensor("dial", 10)
  var game = Game.new(Room.compile(design))
  game.apply(:set(other.sensor("lever"), 1))
  expect game.sees(dial.at(1))
}

test "settings have to be positive" {
  design = Design.new()
  expect Room.compile(design, Settings { time_limit: 0s }) fails :not_positive("time_limit")
  expect Room.compile(design, Settings { review_every: 0s }) fails :not_positive("review_every")
  expect Room.compile(design, Settings { hint_gap: -1s }) fails :not_positive("hint_gap")
  expect Room.compile(design, Settings { bonus_margin: 0s }) fails :not_positive("bonus_margin")
  expect Room.compile(design, Settings { max_table_bytes: 0 }) fails :not_positive(_)
  expect Room.compile(design, Settings { max_scans: 0 }) fails :not_positive("max_scans")
}

test "packed props do just what their rules say" (seed: u32) {
  var pair = Pair.new(seed)
  _ = pair.play()
}

test "many props, of up to 256 values each, do just what their rules say" (seed: u32) {
  var pair = Pair.new(seed, Shape { parts: 150, values: 256, puzzles: 0 })
  _ = pair.play()
}
