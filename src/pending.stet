// The set of props that need another look, as a bit for each. A second level has a bit for each
// word that isn't zero, so that a search passes over 4,096 idle props in one step.

internal type Pending { words: List<u64>, summary: List<u64>, count: Int = 0 }

// Holds the numbers 0..size. There's a spare word at each level, so a search may start at `size`.
internal fn Pending.new(size: Size) -> Pending {
  Pending {
    words: List.filled(size / 64 + 1, u64(0)),
    summary: List.filled(size / 4096 + 2, u64(0)),
  }
}

internal fn Pending.is_empty(self) -> Bool { @count == 0 }

internal fn Pending.add(edit self, item: u32) {
  word = item / 64
  @count += Int(@words[word] & bit(item) == 0)
  @words[word] |= bit(item)
  @summary[word / 64] |= bit(word)
}

// Removes and returns the least item that's at least `start`.
internal fn Pending.take_from(edit self, start: u32) -> u32? {
  var word = start / 64
  var bits = @words[word] & bits_from(start)
  if bits == 0 {
    word = try @first_busy_word(word + 1)
    bits = @words[word]
  }

  item = word * 64 + u32(bits.trailing_zeros())
  @words[word] &= ~bit(item)
  if @words[word] == 0 { @summary[word / 64] &= ~bit(word) }
  @count -= 1
  item
}

fn Pending.first_busy_word(self, start: u32) -> u32? {
  var at = start / 64
  var bits = @summary[at] & bits_from(start)
  while bits == 0 {
    at += 1
    bits = try @summary.get(at)
  }

  at * 64 + u32(bits.trailing_zeros())
}

fn bit(n: u32) -> u64 { u64(1) << (n % 64) }

fn bits_from(n: u32) -> u64 { u64.max_value() <<% (n % 64) }
