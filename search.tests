import random
import ./advice { Outlook }
import ./machine { Machine, Reach }

const wide = Machine {
  region_size: 1 << 30,
  short_reach: Reach { back: 0, forward: 0 },
  stub_size: 4,
  island_spacing: 0,
  stubs_per_island: 0,
  alignment: 4,
}

const unreachable = Partner { window: Span { low: -9, high: -1 }, weight: 1 }

// No search here gets through this many stubs.
const endless_budget = 1 << 56

// Returns what a search offers if every byte is free, and every address is rejected.
fn offers(
  machine: Machine,
  wish: Wish,
  stubs_per_call: Int = 0,
  stub_budget: Size = endless_budget,
) -> List<Int> {
  layout = Layout.new(machine)
  var holes = Holes.new(), search = Search.new(layout, wish, stub_budget), offered = List<Int>()
  holes.release(0, machine.region_size)
  calls = wish.partners.size
  while search.best(holes) is some(address) {
    offered.push(address)
    setback = Setback.only_at(layout, address, calls)
    search.reject(layout, Setback { ..setback, stubs_made: calls * stubs_per_call })
  }

  offered
}

// Its calls can't all be direct.
fn random_wish(edit rng: random.Rng, region_size: Int, calls: Int) -> Wish {
  partners = List.filled_by(calls, _ => {
    low = rng.below(region_size)
    Partner { window: Span { low, high: low + rng.below(region_size / 8) }, weight: rng.below(9) }
  })

  Wish { size: 4, anchor: rng.below(region_size), partners: partners + [unreachable] }
}

test "however large the region, a search that's always rejected soon ends, at its far end" {
  bits = each(10, 30, 56)
  wish = Wish { size: 4, anchor: 0, partners: [unreachable] }
  offered = offers(Machine { ..wide, region_size: 1 << bits }, wish)
  expect offered.size <= 100 + 2 * bits and offered.is_sorted() and offered.all(at => at % 4 == 0)
  expect offered[..3] == [0, 4, 8] and offered.last() == (1 << bits) - 4
}

// How many slots a block has in reach can depend on where it is between two islands.
test "a search tries every part of the region, at varied distances from the islands" (seed: u32) {
  var rng = random.new(seed)
  spacing = 64 << rng.below(30)
  region_size = spacing
    * if rng.chance(0.5) { 1000 * rng.between(1, 9) } else { 1024 << rng.below(9) }
  machine = Machine { ..wide, region_size, island_spacing: spacing, stubs_per_island: 1 }
  offered = offers(machine, random_wish(edit rng, region_size, rng.below(1 << rng.below(12))))
  expect Set.of(offered.map(at => at * 80 / region_size)).size == 80
  expect Set.of(offered.map(at => (at * 10 / region_size, at % spacing * 3 / spacing))).size == 30
}

// A try may plan every jump of every route, so the tries mustn't multiply with those.
test "a search's work only grows in proportion to the block's jumps" (seed: u32) {
  var rng = random.new(seed)
  region_size = 1 << rng.between(10, 56)
  calls = rng.below(1 << rng.below(13))
  jumps_per_call = if rng.chance(0.5) { 1 } else { 1 << rng.below(14) }
  wish = random_wish(edit rng, region_size, calls)
  tries = offers(Machine { ..wide, region_size }, wish, jumps_per_call - 1).size
  expect tries * calls * jumps_per_call <= 150_000 + 400 * calls * jumps_per_call
}

test "only hopeless addresses are ever passed over by more than the longest stride" (seed: u32) {
  var rng = random.new(seed)
  region_size = 1 << rng.between(10, 40)
  layout = Layout.new(Machine { ..wide, region_size })
  wish = random_wish(edit rng, region_size, rng.below(1 << rng.below(10)))
  var holes = Holes.new(), search = Search.new(layout, wish, endless_budget), known = List<Span>()
  holes.release(0, region_size)
  jumps = 1 << rng.below(14)
  while search.best(holes) is some(address) {
    (sure, guessed) = (rng.below(region_size >> 8), rng.below(region_size >> rng.below(8)))
    hopeless = Span { low: address - sure, high: address + sure }
    unpromising = Span { low: hopeless.low - guessed, high: hopeless.high + guessed }
    known.push(hopeless)
    outlook = Outlook { hopeless, unpromising }
    search.reject(layout, Setback { passable: layout.region(), outlook, calls: jumps })
  }

  var covered = 0
  for span in known.sorted_by(span => span.low) + [Span { low: region_size, high: region_size }] {
    expect span.low - covered <= layout.padded(region_size / 100)
    covered = max(covered, span.high + 1)
  }
}

test "a search that wastes many stubs sweeps the region once, from the middle of its targets" {
  partners =
    [100, 700, 800].map(at => Partner { window: Span { low: at << 20, high: at << 20 }, weight: 1 })
  offered = offers(wide, Wish { size: 4, anchor: 0, partners }, stubs_per_call: 4, stub_budget: 6)
  expect offered[..2] == [100 << 20, 700 << 20] and offered.size <= 103
  expect Set.of(offered.map(at => at * 80 / wide.region_size)).size == 80
}
