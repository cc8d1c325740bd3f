// Why skipping the idle props changes nothing.
part of scanner

proof fn skip_steady(
  signals: [Signal],
  values: [u8],
  changes: [Change],
  from: u32,
  to: u32,
  scans_left: Int,
) {
  require from <= to <= signals.size, every at in from..to { is_steady(signals, values, at) }
  claim plain_scan(signals, values, changes, from, scans_left)
    == plain_scan(signals, values, changes, to, scans_left)
  decreases to - from

  if from < to {
    skip_steady(signals, values, changes, from + 1, to, scans_left)
  }
}

proof fn stop_when_steady(
  signals: [Signal],
  values: [u8],
  changes: [Change],
  at: u32,
  scans_left: Int,
) {
  require at <= signals.size <= u32.max_value()
  claim if are_steady(signals, values) {
    plain_scan(signals, values, changes, at, scans_left)
      == ScanResult { values, changes, runaway: none }
  }
}
