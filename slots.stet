// Which of the islands' slots are free. The bottom level has a bit for each slot, and each level
// above has a bit for each word below that isn't zero. So a search reads at most two words on each
// level, however many full islands it passes.
import ./span { Span }

pub type Slots { levels: List<List<u64>> }

// Returns slots that are numbered from 0, and are all free.
pub fn Slots.new(count: Size) -> Slots {
  var levels: List<List<u64>> = [ones(count)]
  while levels[levels.size - 1].size > 1 { levels.push(ones(levels[levels.size - 1].size)) }
  Slots { levels }
}

// Returns the lowest free slot in a span of existing slots.
pub fn Slots.first_free(self, span: Span) -> Int? {
  var level = 0, low = span.low, high = span.high
  loop {
    if low > high { return none }
    word = @levels[level][low >> 6] >> (low & 63)
    if word != 0 {
      low += word.trailing_zeros()
      break
    }

    (level, low, high) = (level + 1, (low >> 6) + 1, high >> 6)
  }

  for below in reverse 0..level { low = 64 * low + @levels[below][low].trailing_zeros() }
  if low <= span.high { low } else { none }
}

// Returns the highest free slot in a span of existing slots.
pub fn Slots.last_free(self, span: Span) -> Int? {
  var level = 0, low = span.low, high = span.high
  loop {
    if low > high { return none }
    word = @levels[level][high >> 6] <<% (63 - (high & 63))
    if word != 0 {
      high -= word.leading_zeros()
      break
    }

    (level, low, high) = (level + 1, low >> 6, (high >> 6) - 1)
  }

  for below in reverse 0..level { high = 64 * high + 63 - @levels[below][high].leading_zeros() }
  if high >= span.low { high } else { none }
}

pub fn Slots.occupy(edit self, slot: Size) {
  var bit = slot
  for edit words in @levels {
    words[bit >> 6] &= ~(u64(1) << (bit & 63))
    if words[bit >> 6] != 0 { return }
    bit >>= 6
  }
}

pub fn Slots.release(edit self, slot: Size) {
  var bit = slot
  for edit words in @levels {
    words[bit >> 6] |= u64(1) << (bit & 63)
    bit >>= 6
  }
}

// Returns words in which the first `count` bits are set.
fn ones(count: Size) -> List<u64> {
  var words = List.filled(count / 64, u64.max_value())
  if count % 64 > 0 { words.push((u64(1) << (count % 64)) - 1) }
  words
}
