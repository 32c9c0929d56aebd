// Calls that are added, removed and moved after their blocks have been placed.
import reach { Allocator, Call, Jump, Linked, ListedCall, Machine, Reach, Redirection, Route }
import ./four_blocks { by_new_stub, direct, machine, place_four }
import ./helpers { place_at }

test "links are numbered in order, and are direct or inside their block to the byte" {
  var code = Allocator.new(machine)
  (p, q, r, _) = place_four(edit code)
  expect code.link(p, q, 8) == direct(0, 140)
  expect code.link(p, q, 7) == by_new_stub(1, 0, 140)
  expect code.link(p, q) == Linked { ..by_new_stub(2, 0, 140), new_stubs: [] }
  expect code.link(p, q, 35) fails :jump_outside_block
  expect code.link(p, r, 0) fails :no_stub_room
  expect code.incoming_calls(q) == 3

  expect code.unlink(p, 1) == [] and code.unlink(p, 2) == [0]
  expect code.unlink(p, 2) fails :unknown_call
  expect code.link(p, r, 34) == by_new_stub(3, 0, 1032)
}

test "a link is refused for a freed block, or an offset that can't be right" {
  var code = Allocator.new(machine)
  (p, q, r, _) = place_four(edit code)
  code.free(r)
  expect code.link(r, each(p, r), -1) fails :unknown_caller
  expect code.link(p, r, -1) fails :unknown_target
  expect code.link(p, q, each(-1, Int.min_value(), Int.max_value())) fails :jump_outside_block
  expect code.link(place_at(edit code, 48, 3), q) fails :jump_outside_block
  expect code.link(p, q, 34) == direct(0, 140)
}

test "a block's calls to itself are listed, but aren't counted and don't stop a free" {
  var code = Allocator.new(machine)
  _ = place_four(edit code)
  t = place_at(edit code, 264, 240)
  expect code.link(t, t, 128) == direct(0, 264)
  expect code.link(t, t, 132) == by_new_stub(1, 512, 264)
  expect code.link(t, t) fails :jump_trapped
  expect code.callers_of(t) == [
    ListedCall { caller: t, number: 0, offset: 128, route: Route { target: 264 } },
    ListedCall { caller: t, number: 1, offset: 132, route: Route { stubs: [512], target: 264 } },
  ]

  expect code.incoming_calls(t) == 0 and code.free(t) == [512] and code.callers_of(t) is none
}

test "a jump that can't leave its block can still call the block's own start" {
  var code = Allocator.new(Machine { ..machine, stubs_per_island: 0 })
  (other, large) = (place_at(edit code, 0), place_at(edit code, 40, 1000))
  expect code.link(large, other, 128) fails :jump_trapped
  expect code.link(large, large, 128) == direct(0, 40)
  expect code.link(large, large, 129) fails :jump_trapped
}

test "a block that takes a freed one's place numbers its calls from 0 again" {
  var code = Allocator.new(machine)
  (p, q, _, _) = place_four(edit code)
  for number in 0..3 { expect code.link(p, q, 8).number == number }
  code.free(p)
  expect code.link(code.allocate(40, [Call { target: q }]).block, q).number == 1
}

test "a link works from the last byte of the largest region" {
  most = 1 << 56
  short_reach = Reach { back: most, forward: 0 }
  var code = Allocator.new(Machine {
    ..machine,
    region_size: most,
    short_reach,
    jump_size: 1,
    stubs_per_island: 0,
  })

  whole = place_at(edit code, 0, most)
  expect code.link(whole, whole, most - 1) == direct(0, 0)
  expect code.callers_of(whole)?.map(call => call.offset) == [some(most - 1)]
}

test "only a call that's there can be unlinked, and the others keep their numbers" {
  var code = Allocator.new(machine)
  (p, q, _, _) = place_four(edit code)
  t = code.allocate(8, [Call { target: q }, Call { target: q }]).block
  expect code.link(t, q).number == 2 and code.unlink(t, 0) == []
  expect code.unlink(t, each(0, 3, -1, Int.min_value(), Int.max_value())) fails :unknown_call
  expect code.unlink(p, 0) fails :unknown_call
  expect code.callers_of(q)?.map(call => call.number) == [1, 2]
  code.free(t)
  expect code.unlink(t, 1) fails :unknown_block
}

test "links share a chain, whose stubs each go with their last user" {
  var code = Allocator.new(Machine { ..machine, stub_reach: Reach { back: 256, forward: 256 } })
  (p, _, r, _) = place_four(edit code)
  t = place_at(edit code, 520)
  whole = code.link(p, r, 0)
  expect whole.route.stubs == [0, 256, 512, 768, 1024]
  expect whole.new_stubs.map(stub => stub.from) == whole.route.stubs
  joined = code.link(t, r, 0)
  expect joined.route.stubs == [512, 768, 1024] and joined.new_stubs == []
  expect code.unlink(p, whole.number) == [0, 256] and code.free(t) == [512, 768, 1024]
}

test "a redirect moves every call or none" {
  var code = Allocator.new(machine)
  (p, q, r, s) = place_four(edit code)
  t = place_at(edit code, 1100)
  expect code.link(r, q, 0) == by_new_stub(0, 1024, 140) and code.link(p, q, 8) == direct(0, 140)
  from_p = ListedCall { caller: p, number: 0, offset: 8, route: Route { target: 140 } }
  from_r = ListedCall {
    caller: r,
    number: 0,
    offset: 0,
    route: Route { stubs: [1024], target: 140 },
  }

  expect code.callers_of(q) == [from_p, from_r]

  expect code.redirect(q, s) fails :no_stub_room(caller, 0) and caller == r
  expect code.callers_of(q) == [from_p, from_r] and code.stub_count() == 1

  moved = code.redirect(q, t)
  expect moved == Redirection {
    calls: [
      ListedCall { ..from_p, route: Route { stubs: [0], target: 1100 } },
      ListedCall { ..from_r, route: Route { target: 1100 } },
    ],
    new_stubs: [Jump { from: 0, to: 1100 }],
    freed_stubs: [1024],
  }

  expect code.incoming_calls(t) == 2 and code.callers_of(t) == moved.calls
  expect code.callers_of(q) == [] and code.free(q) == []
}

test "the calls that a block was placed with can be unlinked and redirected, even to itself" {
  var code = Allocator.new(machine)
  (_, _, _, s) = place_four(edit code)
  placed = code.allocate(40, [Call { target: s, offset: 0 }, Call { target: s, offset: 12 }])
  t = placed.block
  expect placed.address == 2096 and code.link(t, s, 20) == direct(2, 2056)
  code.unlink(t, 0)
  expect code.redirect(s, s) == Redirection {}

  route = Route { target: 2096 }
  expect code.redirect(s, t) == Redirection {
    calls: [
      ListedCall { caller: t, number: 1, offset: 12, route },
      ListedCall { caller: t, number: 2, offset: 20, route },
    ],
  }

  expect code.incoming_calls(s) == 0 and code.incoming_calls(t) == 0
  for id in each([s, t], [t, s]) { code.free(id) }
}

test "a redirect names a call that's trapped, and needs both of its blocks" {
  var code = Allocator.new(Machine { ..machine, stubs_per_island: 0 })
  (other, large, freed) =
    (place_at(edit code, 0), place_at(edit code, 40, 1000), place_at(edit code, 2000))
  for offset in [0, 128] { _ = code.link(large, large, offset) }
  expect code.redirect(large, other) fails :jump_trapped(caller, 1) and caller == large
  code.unlink(large, 1)
  expect code.redirect(large, other).calls.size == 1 and code.incoming_calls(other) == 1

  code.free(freed)
  expect code.redirect(freed, each(other, freed)) fails :unknown_source
  expect code.redirect(other, freed) fails :unknown_target
}

test "a cycle is freed as a group, once nothing outside calls it" {
  var code = Allocator.new(machine)
  (p, q, r, s) = place_four(edit code)
  expect code.link(p, r, 0) == by_new_stub(0, 0, 1032)
  expect code.link(r, p, 0) == by_new_stub(0, 1024, 8)
  expect code.link(s, r, 0) == by_new_stub(0, 2048, 1032)
  expect code.free(p) fails :still_called(1)
  expect code.free_group([p, r]) fails :still_called(1, 1)
  expect code.free_group([s, p, r, p]) == [2048, 0, 1024]
  expect code.free_group([q, p]) fails :unknown_block(1)
  expect code.free_group([]) == [] and code.address_of(q) == 140
}

test "a group's repeats have positions, but neither they nor its calls to itself hide a caller" {
  var code = Allocator.new(machine)
  (p, q, r, s) = place_four(edit code)
  for (caller, target) in [(p, q), (q, q), (r, q), (r, q)] { _ = code.link(caller, target, 8) }
  expect code.free_group([p, p, p, q]) fails :still_called(3, 2)
  code.free(s)
  expect code.free_group([q, s]) fails :unknown_block(1)
}

test "a block's stubs go in the order of their calls' numbers" {
  var code = Allocator.new(Machine { ..machine, stubs_per_island: 4 })
  [n, e, f, g, h] = [1056, 2080, 2336, 2592, 2848].map(address => place_at(edit code, address))
    else panic("there are five")
  var calls = List.filled(200, Call { target: n, offset: 0 })
  (calls[10].target, calls[70].target, calls[199].target) = (e, f, g)
  placed = code.allocate(40, calls)
  expect placed.address == 1096
  expect placed.new_stubs.map(stub => (stub.from, stub.to))
    == [(1048, 2080), (1040, 2336), (1032, 2592)]

  t = placed.block
  expect code.link(t, h, 0) == by_new_stub(200, 1024, 2848)
  for number in 0..=198 {
    if number == 70 { continue }
    freed: List<Size> = if number == 10 { [1048] } else { [] }
    expect code.unlink(t, number) == freed
  }

  expect code.link(t, e, 0) == by_new_stub(201, 1048, 2080)
  expect code.free(t) == [1040, 1032, 1024, 1048]
}

test "a wall of full islands comes down with its chain" {
  var code = Allocator.new(Machine { ..machine, stub_reach: Reach { back: 256, forward: 256 } })
  [p, q, r, s] =
    [8, 140, 1032, 2056].map(address => place_at(edit code, address)) else panic("there are four")
  expect code.link(p, r, 0).route.stubs == [0, 256, 512, 768, 1024]
  expect code.link(s, q, 0) fails :no_stub_room
  expect code.unlink(p, 0) == [0, 256, 512, 768, 1024]
  linked = code.link(s, q, 0)
  expect linked.number == 0 and linked.route.stubs == [2048, 1792, 1536, 1280, 1024, 768, 512, 256]
}
