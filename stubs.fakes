// Stubs without an allocator around them, for the tests of this module and of those that use it.
import ./machine { Machine, Reach, Sites }

// There are slots at 0, 4, 100, 104, 200, 204 and so on.
// A target's row is the same as its address.
pub data Rig { layout: Layout, stubs: Stubs, created: List<Jump> = [] }

pub fn Rig.new(stub_reach: Reach?) -> Rig {
  layout = Layout.new(Machine {
    region_size: 1000,
    short_reach: Reach { back: 60, forward: 60 },
    stub_reach,
    stub_size: 4,
    island_spacing: 100,
    stubs_per_island: 2,
  })

  Rig { layout, stubs: Stubs.new(layout) }
}

pub fn branch_to(target: Size) -> Branch {
  Branch { sites: Sites { first: 0, last: 0 }, target, target_row: target }
}

pub fn Rig.connect(edit self, from: Size, target: Size) -> List<Size>? {
  var path = List<Size>()
  _ = try @stubs.connect(@layout, from, branch_to(target), :nearest, edit path, edit @created)
  path
}

pub fn Rig.disconnect(edit self, first_hop: Size, target: Size) -> List<Size> {
  stub = @stubs.live.first_in(target, Span { low: first_hop, high: first_hop })
  var freed = List<Size>()
  expect @stubs.disconnect(@layout, hop_to_stub(stub else panic("no such stub")), edit freed)
    == target
  freed
}

pub fn Rig.disconnect_all(edit self, hops: [Hop]) { @stubs.disconnect_all(@layout, hops) }
