// The set of props that need another look, as a bit for each. A second level has a bit for each
// word that isn't zero, so that a search passes over 4,096 idle props in one step.

internal type Pending {
  words: List<u64>,
  summary: List<u64>,
  count: Int = 0,
  // Whether each number is in the set.
  internal readonly flags: ProofOnly<List<Bool>>,
}
  claim @flags.size <= u32.max_value()
    and @words.size == @flags.size / 64 + 1
    and @summary.size == @flags.size / 4096 + 2
  claim every item in 0..64 * @words.size {
    is_set(@words, item) == (item < @flags.size and @flags[item])
  }
  claim every word in 0..64 * @summary.size {
    is_set(@summary, word) == (word < @words.size and @words[word] != 0)
  }
  claim @count == @flags.count(flag => flag)

// Holds the numbers 0..size. There's a spare word at each level, so a search may start at `size`.
internal fn Pending.new(size: Size) -> Pending {
  proved require size <= u32.max_value()
  claim result.flags.size == size and every flag in result.flags { not flag }

  Pending {
    words: List.filled(size / 64 + 1, u64(0)),
    summary: List.filled(size / 4096 + 2, u64(0)),
    flags: proof_only(range_list(0, size).map(_ => false)),
  }
}

internal fn Pending.is_empty(self) -> Bool {
  claim result == every flag in @flags { not flag }

  @count == 0
}

internal fn Pending.add(edit self, item: u32) {
  proved require item < @flags.size
  claim @flags == (old @flags).with_item_at(item, true)
  claim never panics

  word = item / 64
  @count += Int(@words[word] & bit(item) == 0)
  set_bit(edit @words, item)
  set_bit(edit @summary, word)
  @flags = proof_only(@flags.with_item_at(item, true))
}

// Removes and returns the least item that's at least `start`.
internal fn Pending.take_from(edit self, start: u32) -> u32? {
  proved require start <= @flags.size
  claim match result {
    some(item) => start <= item < @flags.size
      and (old @flags)[item]
      and @flags == (old @flags).with_item_at(item, false)
    none => @flags == old @flags
  }

  claim every item in start..@flags.size {
    if result is none or (result is some(found) and item < found) { not (old @flags)[item] }
  }

  claim never panics
  claim terminates

  var word = start / 64
  var bits = bits_from(@words, start)
  if bits == 0 {
    word = try @first_busy_word(word + 1)
    bits = @words[word]
  }

  item = word * 64 + lowest_bit(bits)
  prove is_set(@words, item)
  clear_bit(edit @words, item)
  if @words[word] == 0 { clear_bit(edit @summary, word) }
  @count -= 1
  @flags = proof_only(@flags.with_item_at(item, false))
  item
}

fn Pending.first_busy_word(self, start: u32) -> u32? {
  proved require start <= @words.size
  claim if result is some(word) { start <= word < @words.size and @words[word] != 0 }
  claim every word in start..@words.size {
    if result is none or (result is some(found) and word < found) { @words[word] == 0 }
  }

  claim never panics
  claim terminates

  var at = start / 64
  var bits = bits_from(@summary, start)
  while bits == 0 {
    invariant start / 64 <= at < @summary.size
    invariant every k in 0..64 {
      has_bit(bits, k) == (has_bit(@summary[at], k) and 64 * at + k >= start)
    }

    invariant every word in start..64 * at { not is_set(@summary, word) }
    decreases @summary.size - at

    at += 1
    bits = try @summary.get(at)
  }

  found = at * 64 + lowest_bit(bits)
  prove is_set(@summary, found)
  found
}

spec fn is_set(words: [u64], n: Int) -> Bool {
  0 <= n < 64 * words.size and has_bit(words[n / 64], n % 64)
}

fn bit(n: u32) -> u64 { u64(1) << (n % 64) }

inline fn set_bit(edit words: [u64], n: u32) {
  proved require n / 64 < words.size
  claim every other in 0..64 * words.size {
    is_set(words, other) == (other == n or is_set(old words, other))
  }

  claim every at, word in words {
    if at == n / 64 { word != 0 } else { word == (old words)[at] }
  }

  words[n / 64] |= bit(n)
}

inline fn clear_bit(edit words: [u64], n: u32) {
  proved require n / 64 < words.size
  claim every other in 0..64 * words.size {
    is_set(words, other) == (other != n and is_set(old words, other))
  }

  claim every at, word in words { at == n / 64 or word == (old words)[at] }

  words[n / 64] &= ~bit(n)
}

// The word that holds bit `n`, without the bits before that one.
inline fn bits_from(words: [u64], n: u32) -> u64 {
  proved require n / 64 < words.size
  claim every k in 0..64 {
    has_bit(result, k) == (has_bit(words[n / 64], k) and k >= n % 64)
  }

  words[n / 64] & (u64.max_value() <<% (n % 64))
}

inline fn lowest_bit(bits: u64) -> u32 {
  proved require bits != 0
  claim result < 64 and has_bit(bits, result)
  claim every k in 0..64 { k >= result or not has_bit(bits, k) }

  u32(bits.trailing_zeros())
}
