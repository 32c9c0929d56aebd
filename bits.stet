// A list of words that has a bit for each number from 0.

// Numbers outside the list have no bit.
pub spec fn has_bit_at(words: [u64], number: Int) -> Bool {
  0 <= number < 64 * words.size and has_bit(words[number / 64], number % 64)
}

// It takes a condition so that the caller needn't branch.
pub inline fn set_bit(edit words: List<u64>, number: Int, should_set: Bool = true) {
  claim words == (old words).with_item_at(number >> 6, words[number >> 6]),
    words[number >> 6] != 0 or not should_set
  claim every other: Int {
    has_bit_at(words, other) == (has_bit_at(old words, other) or (other == number and should_set))
  }

  words[number >> 6] |= u64(Int(should_set)) << (number & 63)
}

pub inline fn clear_bit(edit words: List<u64>, number: Int) {
  claim words == (old words).with_item_at(number >> 6, words[number >> 6])
  claim every other: Int {
    has_bit_at(words, other) == (has_bit_at(old words, other) and other != number)
  }

  words[number >> 6] &= ~(u64(1) << (number & 63))
}
