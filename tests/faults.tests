import puzzleroom { Design, Event, Fault, Game, Lamp, Room, Sensor }
import ./support/shorthand { news }

type Plate { game: Game, sensor: Sensor, lamp: Lamp }

// A pressure plate, with a lamp that shows what it reports.
fn Plate.new() -> Plate {
  var design = Design.new()
  sensor = design.sensor("plate")
  lamp = design.lamp("lamp", sensor.at(1))
  Plate { game: Game.new(Room.compile(design)), sensor, lamp }
}

test "a stuck or frozen sensor hides the players' moves until it's repaired" {
  var plate = Plate.new()
  plate.game.apply(:set(plate.sensor, 1))
  plate.game.apply(:fault(plate.sensor, each(Fault.stuck(1), :frozen)))
  expect news(edit plate.game) == [:lamp_on(plate.lamp)]
  plate.game.apply(:set(plate.sensor, 0))
  expect news(edit plate.game) == []
  plate.game.apply(:repair(plate.sensor))
  expect news(edit plate.game) == [:lamp_off(plate.lamp)]
}

test "a sensor chatters until it's repaired, or fails in another way" {
  var plate = Plate.new()
  plate.game.apply(:fault(plate.sensor, :chatter(1, 20ms)))
  plate.game.run_until(50ms)
  plate.game.apply(each(:repair(plate.sensor), :fault(plate.sensor, :stuck(0))))
  plate.game.run_until(1s)
  expect plate.game.take_events() == [
    Event { at: 0ms, what: :lamp_on(plate.lamp) },
    Event { at: 20ms, what: :lamp_off(plate.lamp) },
    Event { at: 40ms, what: :lamp_on(plate.lamp) },
    Event { at: 50ms, what: :lamp_off(plate.lamp) },
  ]
}

test "no fault keeps the exit shut" {
  var plate = Plate.new()
  plate.game.apply(:fault(plate.sensor, each(Fault.stuck(1), :frozen, :chatter(1, 1ms))))
  plate.game.run_until(1s)
  _ = plate.game.take_events()
  plate.game.apply(:emergency)
  plate.game.run_until(2s)
  expect plate.game.take_events() == [Event { at: 1s, what: :exit_released(:emergency) }]
}

test "an impossible fault is refused" {
  var plate = Plate.new()
  bad_level = each(Fault.stuck(2), :chatter(2, 1s))
  expect plate.game.apply(:fault(plate.sensor, bad_level)) fails :no_such_level("plate")
  expect plate.game.apply(:fault(plate.sensor, :chatter(1, 0s))) fails :period_not_positive
}
