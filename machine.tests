const small = Machine {
  region_size: 100,
  short_reach: Reach { back: 32, forward: 28 },
  stub_size: 4,
  island_spacing: 40,
  stubs_per_island: 2,
  alignment: 4,
}

fn gaps(machine: Machine) -> List<(Int, Int)> {
  layout = Layout.new(machine)
  spans = List.filled_by(layout.gap_count(), number => layout.gap(number))
  spans.filter(span => not span.is_empty()).map(span => (span.low, span.size()))
}

test "a reach includes both its limits, and not a byte more" {
  reach = small.short_reach
  expect reach.covers(50, 18) and not reach.covers(50, 17)
  expect reach.covers(50, 78) and not reach.covers(50, 79)
}

test "blocks get what the islands leave" {
  expect gaps(small) == [(8, 32), (48, 32), (88, 12)]
  expect gaps(Machine { ..small, region_size: 88 }) == [(8, 32), (48, 32)]
  expect gaps(Machine { ..small, stubs_per_island: 0 }) == [(0, 100)]
}

test "there's no island where only part of one would fit" {
  expect gaps(Machine { ..small, region_size: 84 }) == [(8, 32), (48, 36)]
  expect gaps(Machine { ..small, region_size: 4 }) == [(0, 4)]
}

test "a machine that makes no sense is refused" {
  expect Layout.new(Machine { ..small, region_size: 0 }) fails :zero_size
  expect Layout.new(Machine { ..small, jump_size: 0 }) fails :zero_size
  expect Layout.new(Machine { ..small, stub_size: 0 }) fails :zero_size
  expect Layout.new(Machine { ..small, alignment: each(0, 3) }) fails :bad_alignment
  expect Layout.new(Machine { ..small, region_size: 101 }) fails :misaligned
  expect Layout.new(Machine { ..small, stub_size: 6 }) fails :misaligned
  expect Layout.new(Machine { ..small, island_spacing: 42 }) fails :misaligned
  expect Layout.new(Machine { ..small, island_spacing: each(0, 8) }) fails :islands_too_wide
  expect Layout.new(Machine {
    ..small,
    stub_size: 1 << 40,
    stubs_per_island: 1 << 40,
  }) fails :islands_too_wide
}

test "aligning a span keeps exactly the region's aligned addresses" (low: i8, high: i8) {
  span = Layout.new(small).aligned(Span { low, high })
  expect span.low % 4 == 0 and span.high % 4 == 0
  for address in -128..128 by 4 {
    expect span.has(address) == (low <= address <= high and 0 <= address < 100)
  }
}

test "a span has the slots that start in it" (low: i8, high: i8) {
  layout = Layout.new(small)
  addresses = [0, 4, 40, 44, 80, 84]
  slots = layout.slots_in(Span { low, high })
  expect layout.slot_count() == 6 and slots.low >= 0 and slots.high < 6
  for slot, address in addresses {
    expect layout.slot_address(slot) == address and slots.has(slot) == (low <= address <= high)
  }
}
