test "a call takes a stub only when its target is out of reach" {
  var rig = Rig(none)
  expect rig.connect(120, 180) == [] and rig.connect(120, 60) == []
  expect rig.connect(120, 181) == [104] and rig.connect(120, 59) == [100]
  expect rig.created == [Jump { from: 104, to: 181 }, Jump { from: 100, to: 59 }]
}

test "calls to one target share a stub that's in reach, and it's freed with the last of them" {
  var rig = Rig(none)
  expect rig.connect(120, 950) == [104] and rig.connect(164, 950) == [104]
  expect rig.connect(165, 950) == [200]
  expect rig.disconnect(104, 950) == [] and rig.disconnect(104, 950) == [104]
  expect rig.stubs.count() == 1 and rig.connect(120, 850) == [104]
}

test "there's no route from beside a full island, except to a target that it serves" {
  var rig = Rig(none)
  expect rig.connect(120, 950) == [104] and rig.connect(120, 850) == [100]
  expect rig.connect(120, 750) is none and rig.connect(120, 850) == [100]
}

test "stubs of limited reach are chained in either direction, with the longest hops" {
  var rig = Rig(Reach { back: 300, forward: 200 })
  expect rig.connect(120, 850) == [104, 304, 504, 700]
  expect rig.connect(920, 50) == [900, 600, 300]
}

test "a chain joins another, and only its own part is freed with it" {
  var rig = Rig(Reach { back: 200, forward: 200 })
  expect rig.connect(320, 850) == [304, 504, 700]
  expect rig.connect(120, 850) == [104, 304, 504, 700]
  expect rig.created.last() == Jump { from: 104, to: 304 }
  expect rig.disconnect(304, 850) == []
  expect rig.disconnect(104, 850) == [104, 304, 504, 700]
}

test "a chain that can't get past a full island takes no slots" {
  var rig = Rig(Reach { back: 110, forward: 110 })
  expect rig.connect(480, 560) == [500] and rig.connect(480, 570) == [504]
  expect rig.connect(120, 850) is none and rig.stubs.count() == 2 and rig.created.size == 2
}

test "a block that's refused says how many stubs were made in vain" {
  var rig = Rig(Reach { back: 200, forward: 200 }), hops = List<Hop>()
  branches = [850, 350, 950].map(target => branch_to(target))
  expect rig.stubs.connect_all(rig.layout, 120, branches, edit hops) fails Blocked {
    stubs_made: 6,
    ..,
  }

  expect rig.stubs.count() == 0
}

test "chains with the longest hops don't take each other's last slots" {
  var rig = Rig(Reach { back: 100, forward: 100 }), hops = List<Hop>()
  branches = [390, 395].map(target => branch_to(target))
  expect rig.stubs.connect_all(rig.layout, 120, branches, edit hops) fails Blocked { .. }
  routing = rig.stubs.connect_all(rig.layout, 120, branches, edit hops, [:furthest, :furthest])
  expect routing.routes.map(route => route.stubs) == [[104, 204, 304], [100, 200, 300]]
}
