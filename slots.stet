// Which of the islands' slots are free. The bottom level has a bit for each slot, and each level
// above has a bit for each word below that isn't zero. So a search reads at most two words on each
// level, however many full islands it passes.
import ./bits { clear_bit, has_bit_at, set_bit }
import ./span { Span }

pub type Slots { levels: List<List<u64>> }
  claim @levels.size > 0
  claim every level in 1..@levels.size { sums_up(@levels[level], @levels[level - 1]) }

pub spec fn Slots.is_free(self, slot: Int) -> Bool { has_bit_at(@levels[0], slot) }

// Returns slots that are numbered from 0, and are all free.
pub fn Slots.new(count: Size) -> Slots {
  claim every slot: Int { result.is_free(slot) == (0 <= slot < count) }

  var levels: List<List<u64>> = [ones(count)]
  while levels[levels.size - 1].size > 1 {
    invariant levels.size > 0 and every word in levels[levels.size - 1] { word != 0 }

    levels.push(ones(levels[levels.size - 1].size))
  }

  Slots { levels }
}

// Returns the lowest free slot in a span of existing slots.
pub fn Slots.first_free(self, span: Span) -> Int? {
  claim if result is some(slot) { span.has(slot) and @is_free(slot) }

  var level = 0, low = span.low, high = span.high
  loop {
    invariant level >= 0 and low >= bit_for(span.low, level) + Int(level > 0)

    if low > high { return none }
    word = @levels[level][low >> 6] >> (low & 63)
    if word != 0 {
      low += word.trailing_zeros()
      break
    }

    (level, low, high) = (level + 1, (low >> 6) + 1, high >> 6)
  }

  for below in reverse 0..level {
    invariant has_bit_at(@levels[below], low) and low >= bit_for(span.low, below) + Int(below > 0)

    low = 64 * low + @levels[below][low].trailing_zeros()
  }

  if low <= span.high { low } else { none }
}

// Returns the highest free slot in a span of existing slots.
pub fn Slots.last_free(self, span: Span) -> Int? {
  claim if result is some(slot) { span.has(slot) and @is_free(slot) }

  var level = 0, low = span.low, high = span.high
  loop {
    invariant level >= 0 and high <= bit_for(span.high, level) - Int(level > 0)

    if low > high { return none }
    word = @levels[level][high >> 6] <<% (63 - (high & 63))
    if word != 0 {
      proof finds_highest_bit(@levels[level][high >> 6], high & 63)
      high -= word.leading_zeros()
      break
    }

    (level, low, high) = (level + 1, low >> 6, (high >> 6) - 1)
  }

  for below in reverse 0..level {
    invariant has_bit_at(@levels[below], high)
      and high <= bit_for(span.high, below) - Int(below > 0)

    high = 64 * high + 63 - @levels[below][high].leading_zeros()
  }

  if high >= span.low { high } else { none }
}

// Returns the nth lowest free slot in a span of existing slots, counting from 1.
pub fn Slots.nth_free(self, span: Span, n: Size) -> Int? {
  var rest = span, left: Int = n
  loop {
    first = try @first_free(rest)
    word = @levels[0][first >> 6] >> (first & 63)
    if left <= word.count_ones() {
      slot = first + nth_bit(word, left)
      return if span.has(slot) { slot } else { none }
    }

    (rest, left) = (rest.after(first | 63), left - word.count_ones())
  }
}

// Returns the nth highest free slot in a span of existing slots, counting from 1.
pub fn Slots.nth_last_free(self, span: Span, n: Size) -> Int? {
  var rest = span, left: Int = n
  loop {
    last = try @last_free(rest)
    word = @levels[0][last >> 6] <<% (63 - (last & 63))
    if left <= word.count_ones() {
      slot = last - 63 + nth_bit(word, word.count_ones() + 1 - left)
      return if span.has(slot) { slot } else { none }
    }

    (rest, left) = (rest.up_to((last & -64) - 1), left - word.count_ones())
  }
}

pub fn Slots.occupy(edit self, slot: Size) {
  claim every other: Int {
    @is_free(other) == ((old self).is_free(other) and other != slot)
  }

  var bit = slot
  for level in 0..@levels.size {
    invariant @levels.size == old @levels.size and bit == bit_for(slot, level)

    // The levels from here up haven't been touched yet.
    invariant every above in level..@levels.size { @levels[above] == (old @levels)[above] }

    // The first pass takes the slot, and no pass changes another.
    invariant every other: Int {
      has_bit_at(@levels[0], other) == ((old self).is_free(other) and (other != slot or level == 0))
    }

    // Only this level may be out of date, and only in one bit.
    invariant every at in 1..@levels.size { at == level or sums_up(@levels[at], @levels[at - 1]) }
    invariant if 0 < level < @levels.size {
      every index: Int {
        index == bit
          or not has_bit_at(@levels[level], index)
          or (@levels[level - 1].get(index) else 0) != 0
      }
    }

    clear_bit(edit @levels[level], bit)
    if @levels[level][bit >> 6] != 0 { return }
    bit >>= 6
  }
}

pub fn Slots.release(edit self, slot: Size) {
  claim every other: Int {
    @is_free(other) == ((old self).is_free(other) or other == slot)
  }

  var bit = slot
  for level in 0..@levels.size {
    invariant @levels.size == old @levels.size and bit == bit_for(slot, level)
    invariant every other: Int {
      has_bit_at(@levels[0], other) == ((old self).is_free(other) or (other == slot and level > 0))
    }

    invariant level == 0 or (@levels[level - 1].get(bit) else 0) != 0

    set_bit(edit @levels[level], bit)
    bit >>= 6
  }
}

// Returns the position of a word's nth lowest bit that's set, counting from 1.
fn nth_bit(word: u64, n: Int) -> Int {
  var rest = word
  for _ in 1..n { rest &= rest - 1 }
  rest.trailing_zeros()
}

// Returns words in which the first `count` bits are set.
fn ones(count: Size) -> List<u64> {
  claim every bit: Int { has_bit_at(result, bit) == (0 <= bit < count) }
  claim every word in result { word != 0 }

  var words = List.filled(count / 64, u64.max_value())
  if count % 64 > 0 { words.push((u64(1) << (count % 64)) - 1) }
  words
}

// Whether each bit of a level stands for a word of the level below that isn't zero.
spec fn sums_up(upper: [u64], lower: [u64]) -> Bool {
  every index: Int {
    not has_bit_at(upper, index) or (lower.get(index) else 0) != 0
  }
}

// The bit that a slot is under, on some level.
spec fn bit_for(slot: Int, level: Int) -> Int {
  if level <= 0 { slot } else { bit_for(slot, level - 1) >> 6 }
}

proof fn finds_highest_bit(word: u64, limit: Int) {
  require 0 <= limit < 64 and word <<% (63 - limit) != 0
  claim has_bit(word, limit - (word <<% (63 - limit)).leading_zeros()) by bits
}
