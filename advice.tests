import random
import ./attempts { Attempt, connect_somehow }
import ./hops { Hop }
import ./machine { Reach, Sites }
import ./stubs { Blocked, Rig, branch_to }

test "a dead end rules out the addresses behind it, and no others" {
  var rig = Rig(Reach { back: 110, forward: 110 })
  expect rig.connect(480, 560) == [500] and rig.connect(480, 570) == [504]

  // A stub at 404 gets as far as 514, and one at 600 as far as 490.
  upward = past_dead_end(rig.stubs, rig.layout, 120, branch_to(850))
  downward = past_dead_end(rig.stubs, rig.layout, 920, branch_to(50))
  expect upward == Span { low: 515 - 60, high: 999 } and downward == Span { low: 0, high: 489 + 60 }
  for (block, target) in [(120, 350), (500, 850)] {
    expect past_dead_end(rig.stubs, rig.layout, block, branch_to(target)) == rig.layout.region()
  }
}

test "a bottleneck rules out the addresses from which too many chains would cross it" {
  // A stub reaches two islands, so four chains can go each way.
  var rig = Rig(Reach { back: 200, forward: 200 })
  branches = [50, 150, 250, 450, 550, 750, 850, 950].map(target => branch_to(target))
  expect past_bottlenecks(rig.stubs, rig.layout, branches) == Span { low: 450 - 60, high: 550 + 60 }

  // Calls to one target only need one chain.
  expect past_bottlenecks(rig.stubs, rig.layout, branches + branches)
    == Span { low: 390, high: 610 }
}

// Other calls have taken some slots, and left stubs that can be shared.
test "an address is only ruled out unbuilt if the block's stubs don't fit there" (seed: u32) {
  var rng = random.new(seed), hops = List<Hop>()
  var rig = Rig(Reach { back: rng.below(450), forward: rng.below(450) })
  targets = List.filled_by(rng.between(1, 9), _ => 10 + 100 * rng.below(10) + rng.below(90))
  for _ in 0..rng.below(4) {
    _ = rig.connect(rng.below(1000), targets[rng.below(targets.size)])
  }

  branches = List.filled_by(rng.between(1, 6), _ => {
    (target, site) = (targets[rng.below(targets.size)], rng.below(40))
    Branch { ..branch_to(target), sites: Sites { first: site, last: site + rng.below(20) } }
  })

  passable = past_bottlenecks(rig.stubs, rig.layout, branches)
  for block in 0..1000 {
    if passable.has(block) { continue }
    expect connect_somehow(
      edit rig.stubs,
      rig.layout,
      block,
      branches,
      edit hops,
      Attempt.all,
    ) fails Blocked { .. }
  }
}
