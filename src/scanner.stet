// Runs the props' tables until the room is steady.
//
// It behaves like a PLC, which scans the props in the order that they were added, lets each take
// one step, and scans again until nothing moves. But it only visits a prop whose row or state has
// changed, since any other would stay where it is.
part proofs/scanner

import ./design { Signal, are_possible, are_sound, next_by_rules }
import ./pending { Pending }
import ./tables { Tables, edges_track_rows, lookup_follows_rules, start_rows_are_right, starts }

internal data Change { signal: u32, from: u8, to: u8 }

internal type Scanner {
  internal readonly values: List<u8>,
  rows: List<u32>,
  pending: Pending,
  // What has changed, oldest first, since the owner last cleared this.
  internal readonly changes: List<Change> = [],
  // How many times a table has been looked at. Only tests read it, so it may wrap.
  internal readonly lookups: Int = 0,
  internal readonly signals: ProofOnly<List<Signal>>,
  // The values before each of the changes, and after the last.
  internal readonly trail: ProofOnly<List<List<u8>>>,
}

// Every prop is due for a look, since a rule may already match in a reset room.
internal fn Scanner.new(signals: [Signal], tables: Tables) -> Scanner {
  proved require tables.are_compiled_from(signals)
  claim result.is_running(tables) and identical(result.signals, signals)
  claim result.changes.is_empty() and result.values == starts(signals)
  claim never panics

  proof start_rows_are_right(tables, signals)
  var pending = Pending.new(signals.size)
  for at, signal in signals {
    invariant pending.flags.size == signals.size
    invariant every other, flag in pending.flags {
      flag == (other < at and signals[other].is_prop())
    }

    if signal.is_prop() { pending.add(u32(at)) }
  }

  values = signals.map(signal => signal.start)
  Scanner {
    values,
    rows: tables.start_rows,
    pending,
    signals: proof_only(signals),
    trail: proof_only([values]),
  }
}

internal fn Scanner.set_reading(edit self, tables: Tables, sensor: u32, level: u8) {
  proved require @is_running(tables) and sensor < @signals.size
  proved require not @signals[sensor].is_prop() and level < @signals[sensor].value_count
  claim @is_running(tables) and @follows(old self)
  claim @values == (old @values).with_item_at(sensor, level)
  claim never panics
  claim terminates

  if @values[sensor] != level { @change(tables, sensor, level) }
}

// Puts a prop in a state, whatever its rules say. They apply again from there.
internal fn Scanner.set_state(edit self, tables: Tables, prop: u32, state: u8) {
  proved require @is_running(tables) and prop < @signals.size and state < @signals[prop].states.size
  claim @is_running(tables) and @follows(old self)
  claim @values == (old @values).with_item_at(prop, state)
  claim never panics
  claim terminates

  if @values[prop] != state { @enter(tables, prop, state) }
}

// Only records a prop's state, so the scanner can't be run afterward.
internal fn Scanner.set_while_stopped(edit self, prop: u32, state: u8) {
  proved require prop < @values.size
  claim @values == (old @values).with_item_at(prop, state)

  @values[prop] = state
}

// Returns none once the room is steady, or a prop that's still moving after `max_scans` scans.
internal fn Scanner.settle(edit self, tables: Tables, max_scans: Int) -> u32? {
  proved require @is_running(tables) and max_scans >= 0

  // The props make just the moves that they would if every rule were read in every scan.
  spec plain = plain_scan(old @signals, old @values, old @changes, 0, max_scans)
  claim @values == plain.values and @changes == plain.changes and result == plain.runaway

  claim if result is some(prop) { prop < @signals.size } else { are_steady(@signals, @values) }
  claim @is_running(tables) and @follows(old self)
  claim never panics
  claim terminates

  var scans = 0, position = u32(0)
  while not @pending.is_empty() {
    invariant @is_running(tables) and @follows(old self)
    invariant scans < max_scans or every at in 0..position { not @pending.flags[at] }
    invariant plain_scan(@signals, @values, @changes, position, max_scans - scans) == plain
    decreases (max_scans - scans, @values.size - position)

    prop = @pending.take_from(position) else {
      proof skip_steady(
        @signals,
        @values,
        @changes,
        position,
        u32(@signals.size),
        max_scans - scans,
      )
      scans += 1
      position = 0
      continue
    }

    proof skip_steady(@signals, @values, @changes, position, prop, max_scans - scans)
    position = prop + 1
    state = @next_state(tables, prop)
    if state == @values[prop] { continue }
    if scans >= max_scans {
      @pending.add(prop)
      return prop
    }

    @enter(tables, prop, state)
  }

  proof stop_when_steady(@signals, @values, @changes, position, max_scans - scans)
  none
}

internal fn Scanner.clear_changes(edit self, tables: ProofOnly<Tables>) {
  proved require @is_running(tables)
  claim @is_running(tables) and @changes.is_empty()

  @changes.clear()
  @trail = proof_only([@values])
}

fn Scanner.next_state(edit self, tables: Tables, prop: u32) -> u8 {
  proved require @has_right_rows(tables) and prop < @signals.size and @signals[prop].is_prop()
  claim result == next_by_rules(@signals[prop].rules, @values[prop], @values)
  claim result < @signals[prop].states.size
  claim never panics

  proof lookup_follows_rules(tables, @signals, @values, prop)  // This is why one load is enough.
  @lookups +%= 1
  tables.next[Int(@rows[prop]) + @values[prop]]
}

inline fn Scanner.enter(edit self, tables: Tables, prop: u32, state: u8) {
  proved require @is_running_but(tables, prop)
    and prop < @signals.size
    and state < @signals[prop].states.size
  claim @is_running(tables) and @has_made(old self, prop, state)
  claim never panics

  @change(tables, prop, state)
  if @next_state(tables, prop) != state { @pending.add(prop) }
}

inline fn Scanner.change(edit self, tables: Tables, signal: u32, to: u8) {
  proved require @is_running_but(tables, signal)
    and signal < @signals.size
    and to < @signals[signal].value_count
  claim @is_running_but(tables, signal) and @has_made(old self, signal, to)
  claim never panics

  proof edges_track_rows(tables, @signals, @values, signal, to)
  from = replace(edit @values[signal], to)
  @changes.push(Change { signal, from, to })
  @trail = proof_only(@trail + [@values])
  span = tables.readers[signal]
  edges = tables.edges[span.start..span.end]
  prove every prop in 0..@signals.size {
    if @signals[prop].is_prop() { tables.row(prop, @values) <= u32.max_value() }
  } by {
    lookup_follows_rules(tables, @signals, @values, prop)
  }

  for done, edge in edges {
    invariant @rows.size == @signals.size and @pending.flags.size == @signals.size
    invariant every prop, row in @rows {
      row == tables.row(
        prop,
        if done == edges.size or prop < edges[done].reader { @values } else { old @values },
      )
    }

    invariant every prop, flag in @pending.flags {
      if flag {
        @signals[prop].is_prop()
      } else {
        not (old @pending.flags)[prop] and @rows[prop] == (old @rows)[prop]
      }
    }

    old_term = tables.terms[Int(edge.first_term) + from]
    new_term = tables.terms[Int(edge.first_term) + to]
    if new_term != old_term {
      @rows[edge.reader] = @rows[edge.reader] - old_term + new_term
      @pending.add(edge.reader)
    }
  }

  // A prop whose row and state are the same would look up the same byte.
  prove every prop, flag in @pending.flags {
    if not flag and prop != signal and @signals[prop].is_prop() {
      is_steady(@signals, @values, prop)
    }
  } by {
    lookup_follows_rules(tables, @signals, old @values, prop)
    lookup_follows_rules(tables, @signals, @values, prop)
  }
}

spec data ScanResult { values: List<u8>, changes: List<Change>, runaway: u32? }

// A PLC with no tables and no short cuts, part of the way through a scan.
spec fn plain_scan(
  signals: [Signal],
  values: [u8],
  changes: [Change],
  at: u32,
  scans_left: Int,
) -> ScanResult {
  decreases (max(scans_left, 0), u32.max_value() - at)

  if at >= signals.size or at >= values.size or at == u32.max_value() {
    if scans_left <= 0 or are_steady(signals, values) {
      return ScanResult { values, changes, runaway: none }
    }

    return plain_scan(signals, values, changes, 0, scans_left - 1)
  }

  to = next_by_rules(signals[at].rules, values[at], values)
  if to == values[at] {
    return plain_scan(signals, values, changes, at + 1, scans_left)
  }

  if scans_left <= 0 { return ScanResult { values, changes, runaway: at } }
  change = Change { signal: at, from: values[at], to }
  plain_scan(signals, values.with_item_at(at, to), changes + [change], at + 1, scans_left)
}

spec fn is_steady(signals: [Signal], values: [u8], at: Int) -> Bool {
  0 <= at < min(signals.size, values.size)
    and next_by_rules(signals[at].rules, values[at], values) == values[at]
}

// Whether no prop has a rule that would move it.
internal spec fn are_steady(signals: [Signal], values: [u8]) -> Bool {
  every at in 0..signals.size { is_steady(signals, values, at) }
}

spec fn Scanner.has_right_rows(self, tables: Tables) -> Bool {
  tables.are_compiled_from(@signals)
    and are_sound(@signals)
    and are_possible(@values, @signals)
    and @rows.size == @signals.size
    and every prop, row in @rows { row == tables.row(prop, @values) }
}

// Every prop that would move is pending, though `excused` needn't be.
spec fn Scanner.is_running_but(self, tables: Tables, excused: Int) -> Bool {
  @has_right_rows(tables)
    and @has_true_trail()
    and @pending.flags.size == @signals.size
    and every at, flag in @pending.flags {
      if @signals[at].is_prop() {
        flag or at == excused or is_steady(@signals, @values, at)
      } else {
        not flag
      }
    }
}

internal spec fn Scanner.is_running(self, tables: Tables) -> Bool { @is_running_but(tables, -1) }

// The changes tell the whole story of how the values came to be what they are.
internal spec fn Scanner.has_true_trail(self) -> Bool {
  @trail.size == @changes.size + 1
    and @trail[@changes.size] == @values
    and (every values in @trail { values.size == @signals.size })
    and every at, change in @changes {
      change.signal < @signals.size
        and change.to < @signals[change.signal].value_count
        and change.from == @trail[at][change.signal]
        and @trail[at + 1] == @trail[at].with_item_at(change.signal, change.to)
    }
}

// Whether it has only added to an earlier scanner's changes.
internal spec fn Scanner.follows(self, earlier: Scanner) -> Bool {
  identical(@signals, earlier.signals) and earlier.trail.is_prefix_of(@trail)
}

spec fn Scanner.has_made(self, earlier: Scanner, signal: u32, to: u8) -> Bool {
  @follows(earlier)
    and signal < earlier.values.size
    and @values == earlier.values.with_item_at(signal, to)
    and @changes == earlier.changes + [Change { signal, from: earlier.values[signal], to }]
}
