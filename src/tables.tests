import ./design { Design }

const plenty = 1 << 20

// Works out a prop's row from nothing, given the value of every signal.
fn Tables.lookup(self, signals: [Signal], prop: u32, values: [u8]) -> u8 {
  var row = Int(@start_rows[prop])
  for signal, span in @readers {
    for edge in @edges[span.start..span.end] {
      if edge.reader != prop { continue }
      row += Int(@terms[edge.first_term + values[signal]])
      row -= Int(@terms[edge.first_term + signals[signal].start])
    }
  }

  @next[row + values[prop]]
}

test "the first rule that matches wins, and a prop with no match stays put" {
  var design = Design.new()
  dial = design.sensor("dial", 10, rest: 4)
  lever = design.sensor("lever")
  safe = design.prop("safe", ["shut", "open", "alarm"])
  design.rule(safe, "shut", "open", [dial.between(3, 5), dial.at(4).negated(), lever.at(1)])
  design.rule(safe, "shut", "alarm", [lever.at(1)])
  design.rule(safe, "alarm", "shut", [lever.at(0)])
  tables = Tables.compile(design.signals, plenty)

  level = u8(each(0..10))
  expect tables.lookup(design.signals, 2, [level, 0, 0]) == 0
  expect tables.lookup(design.signals, 2, [level, 1, 0]) == if level is 3 | 5 { 1 } else { 2 }
  expect tables.lookup(design.signals, 2, [level, 1, 1]) == 1
  expect tables.lookup(design.signals, 2, [level, 0, 2]) == 0
}

test "levels that no rule tells apart share a row, and equal props share a table" {
  var design = Design.new()
  for _ in 0..5 {
    dials = List.filled_by(4, _ => design.sensor("dial", 256))
    safe = design.prop("safe", ["shut", "open"])
    design.rule(safe, "shut", "open", dials.map(dial => dial.at(17)))
  }

  expect Tables.compile(design.signals, plenty).next.size == 2 * 16
}

fn altar(magnet_count: Size) -> Design {
  var design = Design.new()
  magnets = List.filled_by(magnet_count, _ => design.sensor("magnet"))
  prop = design.prop("altar", ["dark", "lit"])
  design.rule(prop, "dark", "lit", magnets.map(magnet => magnet.at(1)))
  design
}

test "a table over the limit is refused before it's built" {
  expect Tables.compile(altar(5).signals, 64).next.size == 64
  expect Tables.compile(altar(5).signals, 63) fails :table_too_large("altar")
  expect Tables.compile(altar(100).signals, Int.max_value()) fails :table_too_large("altar")
}
