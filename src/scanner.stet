// Runs the props' tables until the room is steady.
//
// It behaves like a PLC, which scans the props in the order that they were added, lets each take
// one step, and scans again until nothing moves. But it only visits a prop whose row or state has
// changed, since any other would stay where it is.
import ./design { Signal }
import ./pending { Pending }
import ./tables { Tables }

internal data Change { signal: u32, from: u8, to: u8 }

internal type Scanner {
  internal readonly values: List<u8>,
  rows: List<u32>,
  pending: Pending,
  // What has changed, oldest first, since the owner last cleared this.
  internal changes: List<Change> = [],
  // How many times a table has been looked at.
  internal readonly lookups: Int = 0,
}

// Every prop is due for a look, since a rule may already match in a reset room.
internal fn Scanner.new(signals: [Signal], tables: Tables) -> Scanner {
  var pending = Pending.new(signals.size)
  for at, signal in signals {
    if signal.is_prop() { pending.add(u32(at)) }
  }

  Scanner { values: signals.map(signal => signal.start), rows: tables.start_rows, pending }
}

internal fn Scanner.set_reading(edit self, tables: Tables, sensor: u32, level: u8) {
  if @values[sensor] != level { @change(tables, sensor, level) }
}

// Puts a prop in a state, whatever its rules say. They apply again from there.
internal fn Scanner.set_state(edit self, tables: Tables, prop: u32, state: u8) {
  if @values[prop] != state { @enter(tables, prop, state) }
}

// Returns none once the room is steady, or a prop that's still moving after `max_scans` scans.
internal fn Scanner.settle(edit self, tables: Tables, max_scans: Int) -> u32? {
  var scans = 0, position = u32(0)
  while not @pending.is_empty() {
    prop = @pending.take_from(position) else {
      scans += 1
      position = 0
      continue
    }

    position = prop + 1
    state = @next_state(tables, prop)
    if state == @values[prop] { continue }
    if scans >= max_scans { return prop }
    @enter(tables, prop, state)
  }

  none
}

fn Scanner.next_state(edit self, tables: Tables, prop: u32) -> u8 {
  @lookups += 1
  tables.next[Int(@rows[prop]) + @values[prop]]
}

inline fn Scanner.enter(edit self, tables: Tables, prop: u32, state: u8) {
  @change(tables, prop, state)
  if @next_state(tables, prop) != state { @pending.add(prop) }
}

inline fn Scanner.change(edit self, tables: Tables, signal: u32, to: u8) {
  from = replace(edit @values[signal], to)
  @changes.push(Change { signal, from, to })
  span = tables.readers[signal]
  for edge in tables.edges[span.start..span.end] {
    old_term = tables.terms[Int(edge.first_term) + from]
    new_term = tables.terms[Int(edge.first_term) + to]
    if new_term != old_term {
      @rows[edge.reader] = @rows[edge.reader] - old_term + new_term
      @pending.add(edge.reader)
    }
  }
}
