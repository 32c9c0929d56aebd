import random
import ./machine { Machine, Reach, Sites }

// There are slots at 0, 4, 100, 104, 200, 204 and so on.
// A target's row is the same as its address.
type Rig { layout: Layout, stubs: Stubs, created: List<Jump> = [] }

fn Rig.new(stub_reach: Reach?) -> Rig {
  layout = Layout.new(Machine {
    region_size: 1000,
    short_reach: Reach { back: 60, forward: 60 },
    stub_reach,
    stub_size: 4,
    island_spacing: 100,
    stubs_per_island: 2,
  })

  Rig { layout, stubs: Stubs.new(layout) }
}

fn branch_to(target: Size) -> Branch {
  Branch { sites: Sites { first: 0, last: 0 }, target, target_row: target }
}

fn Rig.connect(edit self, from: Size, target: Size) -> List<Size>? {
  var path = List<Size>()
  _ = try @stubs.connect(@layout, from, branch_to(target), :nearest, edit path, edit @created)
  path
}

fn Rig.disconnect(edit self, first_hop: Size, target: Size) -> List<Size> {
  stub = @stubs.live.first_in(target, Span { low: first_hop, high: first_hop })
  var freed = List<Size>()
  expect @stubs.disconnect(@layout, hop_to_stub(stub else panic("no such stub")), edit freed)
    == target
  freed
}

test "a call takes a stub only when its target is out of reach" {
  var rig = Rig(none)
  expect rig.connect(120, 180) == [] and rig.connect(120, 60) == []
  expect rig.connect(120, 181) == [104] and rig.connect(120, 59) == [100]
  expect rig.created == [Jump { from: 104, to: 181 }, Jump { from: 100, to: 59 }]
}

test "calls to one target share a stub that's in reach, and it's freed with the last of them" {
  var rig = Rig(none)
  expect rig.connect(120, 950) == [104] and rig.connect(164, 950) == [104]
  expect rig.connect(165, 950) == [200]
  expect rig.disconnect(104, 950) == [] and rig.disconnect(104, 950) == [104]
  expect rig.stubs.count() == 1 and rig.connect(120, 850) == [104]
}

test "there's no route from beside a full island, except to a target that it serves" {
  var rig = Rig(none)
  expect rig.connect(120, 950) == [104] and rig.connect(120, 850) == [100]
  expect rig.connect(120, 750) is none and rig.connect(120, 850) == [100]
}

test "stubs of limited reach are chained in either direction, with the longest hops" {
  var rig = Rig(Reach { back: 300, forward: 200 })
  expect rig.connect(120, 850) == [104, 304, 504, 700]
  expect rig.connect(920, 50) == [900, 600, 300]
}

test "a chain joins another, and only its own part is freed with it" {
  var rig = Rig(Reach { back: 200, forward: 200 })
  expect rig.connect(320, 850) == [304, 504, 700]
  expect rig.connect(120, 850) == [104, 304, 504, 700]
  expect rig.created.last() == Jump { from: 104, to: 304 }
  expect rig.disconnect(304, 850) == []
  expect rig.disconnect(104, 850) == [104, 304, 504, 700]
}

test "a chain that can't get past a full island takes no slots" {
  var rig = Rig(Reach { back: 110, forward: 110 })
  expect rig.connect(480, 560) == [500] and rig.connect(480, 570) == [504]
  expect rig.connect(120, 850) is none and rig.stubs.count() == 2 and rig.created.size == 2
}

test "a block that's refused says how many stubs were made in vain" {
  var rig = Rig(Reach { back: 200, forward: 200 }), hops = List<Hop>()
  branches = [850, 350, 950].map(target => branch_to(target))
  expect rig.stubs.connect_all(rig.layout, 120, branches, edit hops) fails Blocked {
    stubs_made: 6,
    ..,
  }

  expect rig.stubs.count() == 0
}

test "chains with the longest hops don't take each other's last slots" {
  var rig = Rig(Reach { back: 100, forward: 100 }), hops = List<Hop>()
  branches = [390, 395].map(target => branch_to(target))
  expect rig.stubs.connect_all(rig.layout, 120, branches, edit hops) fails Blocked { .. }
  routing = rig.stubs.connect_all(rig.layout, 120, branches, edit hops, [:furthest, :furthest])
  expect routing.routes.map(route => route.stubs) == [[104, 204, 304], [100, 200, 300]]
}

test "a dead end rules out the addresses behind it, and no others" {
  var rig = Rig(Reach { back: 110, forward: 110 })
  expect rig.connect(480, 560) == [500] and rig.connect(480, 570) == [504]

  // A stub at 404 gets as far as 514, and one at 600 as far as 490.
  upward = rig.stubs.past_dead_end(rig.layout, 120, branch_to(850))
  downward = rig.stubs.past_dead_end(rig.layout, 920, branch_to(50))
  expect upward == Span { low: 515 - 60, high: 999 } and downward == Span { low: 0, high: 489 + 60 }
  for (block, target) in [(120, 350), (500, 850)] {
    expect rig.stubs.past_dead_end(rig.layout, block, branch_to(target)) == rig.layout.region()
  }
}

test "a bottleneck rules out the addresses from which too many chains would cross it" {
  // A stub reaches two islands, so four chains can go each way.
  var rig = Rig(Reach { back: 200, forward: 200 })
  branches = [50, 150, 250, 450, 550, 750, 850, 950].map(target => branch_to(target))
  expect rig.stubs.past_bottlenecks(rig.layout, branches) == Span { low: 450 - 60, high: 550 + 60 }

  // Calls to one target only need one chain.
  expect rig.stubs.past_bottlenecks(rig.layout, branches + branches) == Span { low: 390, high: 610 }
}

// Other calls have taken some slots, and left stubs that can be shared.
test "an address is only ruled out unbuilt if the block's stubs don't fit there" (seed: u32) {
  var rng = random.new(seed), hops = List<Hop>()
  var rig = Rig(Reach { back: rng.below(450), forward: rng.below(450) })
  targets = List.filled_by(rng.between(1, 9), _ => 10 + 100 * rng.below(10) + rng.below(90))
  for _ in 0..rng.below(4) {
    _ = rig.connect(rng.below(1000), targets[rng.below(targets.size)])
  }

  branches = List.filled_by(rng.between(1, 6), _ => {
    (target, site) = (targets[rng.below(targets.size)], rng.below(40))
    Branch { ..branch_to(target), sites: Sites { first: site, last: site + rng.below(20) } }
  })

  passable = rig.stubs.past_bottlenecks(rig.layout, branches)
  for block in 0..1000 {
    if passable.has(block) { continue }
    expect rig.stubs.connect_somehow(rig.layout, block, branches, edit hops, true) fails Blocked {
      ..,
    }
  }
}

// Most chains are far longer than a rehearsal, and run through islands that are partly taken.
test "a rehearsal only gets stuck if the real attempt does, and leaves its slots as they were" {
  set_time_limit(120s)
  var rng = random.new(1), hops = List<Hop>(), foreseen = 0, granted = 0
  for _ in 0..300 {
    layout = Layout.new(Machine {
      region_size: 10_000,
      short_reach: Reach { back: rng.between(60, 300), forward: rng.between(60, 300) },
      stub_reach: Reach { back: rng.between(100, 220), forward: rng.between(100, 220) },
      stub_size: 4,
      island_spacing: 100,
      stubs_per_island: rng.between(1, 6),
    })

    var rig = Rig { layout, stubs: Stubs.new(layout) }
    targets = List.filled_by(rng.between(2, 16), _ => 100 * rng.below(100) + rng.between(24, 99))
    for _ in 0..rng.below(4) {
      _ = rig.connect(rng.below(10_000), targets[rng.below(targets.size)])
    }

    branches = List.filled_by(rng.between(2, 20), _ => {
      (target, site) = (targets[rng.below(targets.size)], rng.below(70))
      Branch { ..branch_to(target), sites: Sites { first: site, last: site } }
    })

    var rehearsal = rig.stubs.rehearsal()
    for _ in 0..20 {
      (block, usual) =
        (rng.below(10_000), if rng.chance(0.5) { SlotChoice.furthest } else { :nearest })
      var choices = List.filled(branches.size, usual)
      if rng.chance(0.3) and share_out(rig.stubs, layout, block, branches) is some(shares) {
        choices = shares.map(share => if share is :nearest { usual } else { share })
      }

      sticks = rehearsal.sticks(rig.stubs, layout, block, branches, choices)
      foreseen += Int(sticks)
      _ = rig.stubs.connect_all(layout, block, branches, edit hops, choices) catch _ { continue }

      expect not sticks
      rig.stubs.disconnect_all(layout, hops)
      granted += 1
    }

    for slot in 0..layout.slot_count() {
      only = Span { low: slot, high: slot }
      expect rehearsal.slots.first_free(only) == rig.stubs.slots.first_free(only)
    }
  }

  expect min(foreseen, granted) >= 1000
}
