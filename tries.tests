import random

test "each target's stubs are found as a plain list finds them" (seed: u32) {
  var rng = random.new(seed), plain = List.filled(3, List<(Int, Int)>()), most = 0
  region = Span { low: 0, high: rng.below(1 << rng.between(1, 56)) }
  var tries = Tries.new(region)

  // Addresses are bunched around one, so that the tries get deep.
  center = rng.below(region.size())
  for step in 0..400 {
    target = rng.below(3)
    [at, low, high] = List.filled_by(3, _ => {
      spread = 1 << rng.below(if rng.chance(0.7) { 7 } else { 57 })
      center + rng.between(-spread, spread)
    }) else panic("there are three")

    edit stubs = plain[target]
    if stubs.find_where(stub => stub.0 == at) is some(index) {
      tries.remove(target, stubs.swap_remove(index).1)
    } else if region.has(at) {
      stubs.push((at, tries.add(target, at, step)))
    }

    span = Span { low, high }
    inside = stubs.filter(stub => span.has(stub.0))
    expect tries.first_in(target, span) == inside.min().map(stub => stub.1)
    expect tries.last_in(target, span) == inside.max().map(stub => stub.1)
    expect tries.count == plain.sum(list => list.size)
    most = max(most, tries.count)
  }

  expect tries.stubs.count() == most + 1  // Spare rows are reused.
}

test "a target's nodes go with its stubs, and are reused by another" {
  region = Span { low: 0, high: 9999 }
  var tries = Tries.new(region), node_counts = List<Int>()
  for target in 0..3 {
    for at in 0..10_000 by 7 { _ = tries.add(target, at, 0) }
    for at in 0..10_000 by 7 {
      stub = tries.first_in(target, region) else panic("a stub is left")
      expect tries.address(stub) == at
      tries.remove(target, stub)
    }

    expect tries.roots.get(target, 0) == 0
    node_counts.push(tries.nodes.count())
  }

  expect node_counts[0] > 100 and node_counts[2] == node_counts[0]
}
