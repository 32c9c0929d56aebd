// Where a machine's slots are, as a list that's made by stepping through the region.
import /reach { Machine, Reach }
import /span { Span }

pub type Layout { pub readonly machine: Machine, pub readonly slots: List<Int> }

// The machine has to make sense.
pub fn Layout.new(machine: Machine) -> Layout {
  var slots = List<Int>(), island = 0
  island_size = machine.stubs_per_island * machine.stub_size
  while island_size > 0 and island + island_size <= machine.region_size {
    for slot in island..island + island_size by machine.stub_size { slots.push(slot) }
    island += machine.island_spacing
  }

  Layout { machine, slots }
}

pub fn Layout.region(self) -> Span { Span { low: 0, high: @machine.region_size - 1 } }

pub fn Layout.padded(self, size: Int) -> Int { size + (-size).floor_mod(@machine.alignment) }

pub fn Layout.aligned(self, span: Span) -> Span {
  inside = span.intersection(@region())
  Span { low: @padded(inside.low), high: inside.high - inside.high.floor_mod(@machine.alignment) }
}

pub fn Layout.stub_reach(self) -> Reach {
  @machine.stub_reach else Reach { back: @machine.region_size, forward: @machine.region_size }
}
