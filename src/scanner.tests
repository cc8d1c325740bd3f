import ./design { Design }
import ./signals { Condition, Prop }

type Bench { tables: Tables, scanner: Scanner }

fn Bench.new(design: Design) -> Bench {
  tables = Tables.compile(design.signals, 1 << 20)
  var scanner = Scanner.new(design.signals, tables)
  expect scanner.settle(tables, 10) is none
  Bench { tables, scanner }
}

fn Bench.set(edit self, sensor: u32, level: u8, max_scans: Int = 10) -> u32? {
  @scanner.set_reading(@tables, sensor, level)
  @scanner.settle(@tables, max_scans)
}

fn follow(edit design: Design, relay: Prop, input: Condition) {
  design.rule(relay, "off", "on", [input])
  design.rule(relay, "on", "off", [input.negated()])
}

test "a change reaches later props in one scan, and earlier ones in the next" {
  var design = Design.new()
  button = design.sensor("button")
  relays = List.filled_by(3, _ => design.prop("relay", ["off", "on"]))
  follow(edit design, relays[1], button.at(1))
  follow(edit design, relays[0], relays[1].is_in("on"))
  follow(edit design, relays[2], relays[1].is_in("on"))

  var bench = Bench.new(design)
  expect bench.set(button.signal, 1, max_scans: 2) is none
  expect bench.scanner.changes.map(change => change.signal) == [0, 2, 3, 1]
  expect bench.set(button.signal, 0, max_scans: 1) == relays[0].signal
}

test "only props whose inputs changed are looked at" {
  var design = Design.new()
  dials = List.filled_by(200, _ => design.sensor("dial", 40))
  for dial in dials {
    relay = design.prop("relay", ["off", "on"])
    follow(edit design, relay, dial.at(17))
  }

  var bench = Bench.new(design)
  before = bench.scanner.lookups
  expect bench.set(dials[150].signal, 16) is none
  expect bench.scanner.lookups == before

  // One lookup moves the relay, and one finds that it will stay there.
  expect bench.set(dials[150].signal, 17) is none
  expect bench.scanner.lookups == before + 2 and bench.scanner.values[350] == 1
}

test "a prop that never settles is reported" {
  var design = Design.new()
  button = design.sensor("button")
  buzzer = design.prop("buzzer", ["off", "on"])
  design.rule(buzzer, "off", "on", [button.at(1)])
  design.rule(buzzer, "on", "off", [])
  var bench = Bench.new(design)
  expect bench.set(button.signal, 1) == buzzer.signal
}
