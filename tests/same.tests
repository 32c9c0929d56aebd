// Gives the same requests to the package and to the plain allocator, and compares every answer.
import random { Rng }
import reach { BlockId, Call, Machine, Reach }
import ./pair { Pair, outcome }

fn Pair.free_at_random(edit self, edit rng: Rng) -> Bool {
  index = rng.below(@live.size)
  is_freed = @free(@live[index])
  if is_freed { @gone.push(@live.remove(index)) }
  is_freed
}

// Links, unlinks, redirects or frees a group, at random.
fn Pair.edit_calls(edit self, edit rng: Rng, unit: Int, frees_groups: Bool = true) {
  [a, b] = List.filled_by(2, _ => {
    if rng.chance(0.05) {
      @doubtful_id(edit rng)
    } else {
      rng.choice(@live.last_items(12)) else @doubtful_id(edit rng)
    }
  }) else panic("there are two")

  match rng.below(if frees_groups { 8 } else { 7 }) {
    0..=3 => {
      offset = if rng.chance(0.7) { some(rng.below(10 * unit)) } else { none }
      expect outcome(() => @fast.link(a, b, offset)) == outcome(() => @plain.link(a, b, offset))
    }
    4..=5 => {
      number = rng.below(6)
      expect outcome(() => @fast.unlink(a, number)) == outcome(() => @plain.unlink(a, number))
    }
    6 => {
      expect outcome(() => @fast.redirect(a, b)) == outcome(() => @plain.redirect(a, b))
    }
    else => {
      group = [a][..] + (@plain.callers_of(a) else []).map(call => call.caller)
      expect outcome(() => @fast.free_group(group)) == outcome(() => @plain.free_group(group))
      @gone.append(@live.filter(id => @plain.address_of(id) is none))
      @live.retain(id => @plain.address_of(id) is not none)
    }
  }

  expect @fast.callers_of(b) == @plain.callers_of(b) and @fast.stub_count() == @plain.stub_count()
}

fn Pair.resize(edit self, id: BlockId, size: Int) {
  expect refusal_of(() => @fast.resize(id, size)) == refusal_of(() => @plain.resize(id, size))
}

fn refusal_of<E: Owned>(operation: fn() fails E) -> E? {
  operation() catch refusal { return refusal }
  none
}

// An id that was freed, or one that's made up and may never have been given out.
fn Pair.doubtful_id(self, edit rng: Rng) -> BlockId {
  if rng.chance(0.5) and rng.choice(@gone) is some(id) { return id }
  if rng.chance(0.1) { return BlockId.from_number(rng.next()) }
  BlockId.from_number(u64((rng.below(4) << 32) + rng.below(@live.size + 3)))
}

// Every length is a multiple of `unit`, so a large one gives addresses that need over 32 bits.
fn random_machine(edit rng: Rng, unit: Int) -> Machine {
  alignment = 1 << rng.below(3)
  step = unit * alignment
  stub_reach = Reach { back: unit * rng.below(900), forward: unit * rng.below(900) }
  Machine {
    region_size: step * ((200 + rng.below(4000)) / alignment),
    short_reach: Reach { back: unit * rng.below(200), forward: unit * rng.below(200) },
    jump_size: 1 + rng.below(3),
    stub_reach: if rng.chance(0.5) { stub_reach } else { none },
    stub_size: step * (1 + rng.below(2)),
    island_spacing: step * ((100 + rng.below(100)) / alignment),
    stubs_per_island: rng.below(12),
    alignment,
  }
}

// Gives both allocators a random machine and requests, with `edits` changes to the calls and
// `resizes` to the sizes before each.
fn random_pair(seed: u32, edits: Int, resizes: Int = 0) -> Pair {
  var rng = random.new(seed)
  unit = if rng.chance(0.3) { 1 << rng.below(44) } else { 1 }
  machine = random_machine(edit rng, unit)
  most_calls = if rng.chance(0.2) { 40 } else { 9 }
  var pair = Pair.new(machine)
  for _ in 0..300 {
    for _ in 0..edits { pair.edit_calls(edit rng, unit) }
    for _ in 0..resizes {
      id = rng.choice(pair.live.last_items(12)) else pair.doubtful_id(edit rng)
      pair.resize(id, rng.below(unit * [4, 20, 120][rng.below(3)]))
    }

    if rng.chance(0.4) and not pair.live.is_empty() {
      _ = pair.free_at_random(edit rng)
      continue
    }

    size = rng.below(unit * if rng.chance(0.1) { 120 } else { 20 })
    var calls = List<Call>()
    for _ in 0..rng.below(1 + rng.below(most_calls)) {
      live = rng.choice(pair.live.first_items(if rng.chance(0.4) { 3 } else { 300 })) else break
      calls.push(Call {
        target: if rng.chance(0.02) { pair.doubtful_id(edit rng) } else { live },
        weight: if rng.chance(0.1) { 1 << 56 } else { rng.below(4) },
        offset: if rng.chance(0.7) { some(rng.below(max(size - 2, 1))) } else { none },
      })
    }

    near = rng.below(machine.region_size + 40) - 20
    pair.allocate(size, calls, if rng.chance(0.5) { near } else { none })
    doubtful = pair.doubtful_id(edit rng)
    if not pair.live.has(doubtful) { _ = pair.free(doubtful) }
  }

  pair
}

test "random machines give the plain allocator's answers" (seed: u32) {
  var pair = random_pair(seed, edits: 0)
  for id in reverse copy pair.live { expect pair.free(id) }
}

test "calls that are changed after placement get the plain allocator's answers" (seed: u32) {
  var pair = random_pair(seed, edits: 2)
  expect pair.fast.free_group(pair.live) == pair.plain.free_group(pair.live)
  expect pair.fast.stub_count() == 0
}

test "blocks that are resized get the plain allocator's answers" (seed: u32) {
  var pair = random_pair(seed, edits: 2, resizes: 2)
  expect pair.fast.free_group(pair.live) == pair.plain.free_group(pair.live)
}

// Only a block with many calls has its marks indexed, so here a few blocks get all the calls.
test "busy blocks that are resized get the plain allocator's answers" (seed: u32) {
  var rng = random.new(seed)
  var pair = Pair.new(Machine {
    region_size: 2048,
    short_reach: Reach { back: 100, forward: 100 },
    jump_size: 2,
    stub_size: 4,
    island_spacing: 128,
    stubs_per_island: 4,
    alignment: 2,
  })

  for _ in 0..600 {
    if pair.live.size < 3 {
      calls = List.filled_by(rng.below(10) * pair.live.size, index => Call {
        target: pair.live[index % pair.live.size],
        offset: if rng.chance(0.7) { some(rng.below(9)) } else { none },
      })

      pair.allocate(10, calls, near: rng.below(2048))
    }

    id = rng.choice(pair.live) else panic("a block with no calls always fits")
    if rng.chance(0.5) {
      pair.resize(id, rng.below(if rng.chance(0.5) { 12 } else { 100 }))
    }

    pair.edit_calls(edit rng, 1, frees_groups: rng.chance(0.05))
  }
}

fn Pair.place_routine(edit self, edit rng: Rng, helper_count: Int) {
  size = 4 * rng.between(4, if rng.below(50) == 0 { 1024 } else { 64 })
  var calls = List<Call>()
  for _ in 0..rng.below(7) {
    kind = rng.below(10)
    among = if kind < 3 { @live.first_items(helper_count) } else { @live.last_items(50) }
    target = rng.choice(if kind < 9 { among } else { @live[..] }) else break
    calls.push(Call { target, weight: 1 << rng.below(10), offset: 4 * rng.below(size / 4) })
  }

  @allocate(size, calls)
}

test "a translator's code cache gets the plain allocator's answers" {
  set_time_limit(120s)
  var rng = random.new(1)
  var pair = Pair.new(Machine {
    region_size: 2 << 20,
    short_reach: Reach { back: 32 << 10, forward: 32 << 10 },
    jump_size: 4,
    stub_reach: each(none, some(Reach { back: 256 << 10, forward: 256 << 10 })),
    stub_size: 8,
    island_spacing: 16 << 10,
    stubs_per_island: 256,
    alignment: 4,
  })

  for _ in 0..8000 { pair.place_routine(edit rng, 20) }
  for _ in 0..2000 {
    while not pair.free_at_random(edit rng) {}
    pair.place_routine(edit rng, 20)
  }

  expect pair.fast.stub_count() > 2000
}
