import random
import ./hops { Hop }
import ./machine { Machine, Reach, Sites }
import ./sharing { share_out }
import ./stubs { Rig, branch_to }

// Most chains are far longer than a rehearsal, and run through islands that are partly taken.
test "a rehearsal only gets stuck if the real attempt does, and leaves its slots as they were" {
  set_time_limit(120s)
  var rng = random.new(1), hops = List<Hop>(), foreseen = 0, granted = 0
  for _ in 0..300 {
    layout = Layout.new(Machine {
      region_size: 10_000,
      short_reach: Reach { back: rng.between(60, 300), forward: rng.between(60, 300) },
      stub_reach: Reach { back: rng.between(100, 220), forward: rng.between(100, 220) },
      stub_size: 4,
      island_spacing: 100,
      stubs_per_island: rng.between(1, 6),
    })

    var rig = Rig { layout, stubs: Stubs.new(layout) }
    targets = List.filled_by(rng.between(2, 16), _ => 100 * rng.below(100) + rng.between(24, 99))
    for _ in 0..rng.below(4) {
      _ = rig.connect(rng.below(10_000), targets[rng.below(targets.size)])
    }

    branches = List.filled_by(rng.between(2, 20), _ => {
      (target, site) = (targets[rng.below(targets.size)], rng.below(70))
      Branch { ..branch_to(target), sites: Sites { first: site, last: site } }
    })

    var rehearsal = Rehearsal.new(rig.stubs)
    for _ in 0..20 {
      (block, usual) =
        (rng.below(10_000), if rng.chance(0.5) { SlotChoice.furthest } else { :nearest })
      var choices = List.filled(branches.size, usual)
      if rng.chance(0.3) and share_out(rig.stubs, layout, block, branches) is some(shares) {
        choices = shares.map(share => if share is :nearest { usual } else { share })
      }

      sticks = rehearsal.sticks(rig.stubs, layout, block, branches, choices)
      foreseen += Int(sticks)
      _ = rig.stubs.connect_all(layout, block, branches, edit hops, choices) catch _ { continue }

      expect not sticks
      rig.disconnect_all(hops)
      granted += 1
    }

    for slot in 0..layout.slot_count() {
      only = Span { low: slot, high: slot }
      expect rehearsal.slots.first_free(only) == rig.stubs.slots.first_free(only)
    }
  }

  expect min(foreseen, granted) >= 1000
}
