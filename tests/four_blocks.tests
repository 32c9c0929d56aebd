// The small machine and the four blocks with which the tests of linking and resizing start.
import reach { Allocator, BlockId, Jump, Linked, Machine, Reach, Route }
import ./helpers { place_at }

// There are slots at 0, 256, 512 and so on.
pub const machine = Machine {
  region_size: 4096,
  short_reach: Reach { back: 128, forward: 124 },
  jump_size: 4,
  stub_size: 8,
  island_spacing: 256,
  stubs_per_island: 1,
  alignment: 4,
}

// Places the blocks P, Q, R and S, with which most tests start.
pub fn place_four(edit code: Allocator) -> (BlockId, BlockId, BlockId, BlockId) {
  (
    place_at(edit code, 8, 38),
    place_at(edit code, 140),
    place_at(edit code, 1032),
    place_at(edit code, 2056),
  )
}

pub fn direct(number: Int, target: Size) -> Linked {
  Linked { number, route: Route { target }, new_stubs: [] }
}

pub fn by_new_stub(number: Int, stub: Size, target: Size) -> Linked {
  Linked {
    number,
    route: Route { stubs: [stub], target },
    new_stubs: [Jump { from: stub, to: target }],
  }
}
