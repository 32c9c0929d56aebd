import random

test "with no slots, none is free" {
  expect Slots.new(0).first_free(Span { low: 0, high: -1 }) is none
  expect Slots.new(0).last_free(Span { low: 0, high: -1 }) is none
}

test "every slot can be taken in order, from either end" {
  count = each(1, 63, 64, 65, 4096, 4097)
  all = Span { low: 0, high: count - 1 }
  var upward = Slots.new(count), downward = Slots.new(count)
  for slot in 0..count {
    expect upward.first_free(all) == slot and downward.last_free(all) == count - 1 - slot
    upward.occupy(slot)
    downward.occupy(count - 1 - slot)
  }

  expect upward.first_free(all) is none and downward.last_free(all) is none
}

test "a few free slots among many are found as a plain list finds them" {
  count = 9000
  var rng = random.new(1), slots = Slots.new(count), free = List<Int>()
  for slot in 0..count { slots.occupy(slot) }
  for _ in 0..3000 {
    if rng.below(8) < free.size {
      slots.occupy(free.swap_remove(rng.below(free.size)))
    } else {
      slot = rng.below(count)
      slots.release(slot)
      _ = free.push_unique(slot)
    }

    span = Span { low: rng.below(count), high: rng.below(count) }
    inside = free.filter(slot => span.low <= slot <= span.high)
    expect slots.first_free(span) == inside.min() and slots.last_free(span) == inside.max()
  }
}

test "the nth free slot from either end is the one that a plain list has there" (seed: u32) {
  var rng = random.new(seed), slots = Slots.new(600), free = List<Int>()
  one_in = 1 << rng.below(8)
  for slot in 0..600 {
    if rng.below(one_in) == 0 { free.push(slot) } else { slots.occupy(slot) }
  }

  span = Span { low: rng.below(600), high: rng.below(600) }
  inside = free.filter(slot => span.has(slot))
  for n in 1..inside.size + 3 {
    expect slots.nth_free(span, n) == inside.get(n - 1)
    expect slots.nth_last_free(span, n) == inside.get(inside.size - n)
  }
}
