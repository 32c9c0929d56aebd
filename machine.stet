// The processor's jumps and the region's layout, and the exact arithmetic of what reaches what.
import ./span { Span }

// How far a jump can go, in bytes from its own first byte. Both limits are included.
pub data Reach { back: Size, forward: Size }

pub data Machine {
  // Addresses run from 0 up to this.
  region_size: Size,
  // The reach of the jumps inside blocks, and the bytes that each takes.
  short_reach: Reach,
  jump_size: Size = 1,
  // A stub is one jump. If it has no reach, it can go anywhere.
  stub_reach: Reach? = none,
  stub_size: Size,
  // An island starts at each multiple of the spacing that leaves room for all of it.
  island_spacing: Size,
  stubs_per_island: Size,
  // Every block and stub starts at a multiple of this.
  alignment: Size = 1,
}

pub spec fn Machine.island_size(self) -> Int { @stubs_per_island * @stub_size }

pub spec fn Machine.is_in_island(self, byte: Int) -> Bool {
  opaque
  byte >= 0
    and @island_spacing > 0
    and byte % @island_spacing < @island_size()
    and byte - byte % @island_spacing + @island_size() <= @region_size
}

// Whether a stub may start at an address.
pub spec fn Machine.is_slot(self, address: Int) -> Bool {
  opaque
  @is_in_island(address)
    and @island_spacing > 0
    and @stub_size > 0
    and address % @island_spacing % @stub_size == 0
}

pub spec fn Machine.may_start_at(self, address: Int) -> Bool {
  0 <= address < @region_size and @alignment > 0 and address % @alignment == 0
}

pub spec fn Machine.padded(self, size: Int) -> Int {
  if @alignment > 0 { size.ceil_div(@alignment) * @alignment } else { size }
}

pub spec fn Machine.stub_reaches(self, from: Int, to: Int) -> Bool {
  limit = @stub_reach else return true
  -limit.back <= to - from <= limit.forward
}

pub table BadMachine | message: Str {
  zero_size          | "the region, a jump and a stub must each have at least one byte"
  bad_alignment      | "the alignment must be a power of two"
  misaligned         | "the region's size, a stub's size and the spacing must be aligned"
  islands_too_wide   | "an island must be smaller than the spacing, to leave room for blocks"
}

pub BadMachine is Shown {
  fn text(self) -> Text { @message }
}

// The offsets in a block at which a call's jump may start.
pub data Sites { first: Size, last: Size } where first <= last

// A stub's jump is at its first byte.
pub const stub_sites = Sites { first: 0, last: 0 }

// A call as the processor sees it: where its jump may be in the block, and the address it's for.
// The block at that address has this row in the table of blocks.
pub data Branch { sites: Sites, target: Size, target_row: Size }

// The rule that every jump has to meet.
pub fn Reach.covers(self, from: Size, to: Size) -> Bool {
  claim result == (from - @back <= to <= from + @forward)

  if to < from { from - to <= @back } else { to - from <= @forward }
}

// Returns the addresses that a block's jump can get to from all of these sites.
pub fn Sites.destinations(self, reach: Reach, block: Size) -> Span {
  claim every to: Size { result.has(to) == covers_from_all(reach, block, self, to) }

  Span { low: block + @last - reach.back, high: block + @first + reach.forward }
}

// Returns the addresses at which a block can start, for its jump to get to `to` from all the sites.
pub fn Sites.origins(self, reach: Reach, to: Size) -> Span {
  claim every block: Size { result.has(block) == covers_from_all(reach, block, self, to) }

  Span { low: to - reach.forward - @first, high: to + reach.back - @last }
}

pub spec fn covers_from_all(reach: Reach, block: Int, sites: Sites, to: Int) -> Bool {
  every offset in sites.first..=sites.last { -reach.back <= to - (block + offset) <= reach.forward }
}

// A machine that makes sense, and where its islands are.
pub type Layout { pub readonly machine: Machine, island_count: Size }
  claim @machine.region_size > 0, @machine.stub_size > 0, @machine.alignment.is_power_of_two()
  claim counts_islands(@machine, @island_count)

spec fn counts_islands(machine: Machine, count: Int) -> Bool {
  opaque
  if machine.stubs_per_island == 0 { return count == 0 }
  spacing = machine.island_spacing
  0 < machine.island_size() < spacing
    and (count - 1) * spacing + machine.island_size() <= machine.region_size
    and machine.region_size < count * spacing + machine.island_size()
}

pub fn Layout.new(machine: Machine) -> Layout fails BadMachine {
  claim if succeeds { result.machine == machine }

  if min(machine.region_size, min(machine.jump_size, machine.stub_size)) == 0 { fail :zero_size }
  if not machine.alignment.is_power_of_two() { fail :bad_alignment }
  sizes = [machine.region_size, machine.stub_size, machine.island_spacing]
  if sizes.any(size => size % machine.alignment != 0) { fail :misaligned }
  if machine.stubs_per_island == 0 { return Layout { machine, island_count: 0 } }

  island_size = machine.stubs_per_island.checked_mul(machine.stub_size) else fail :islands_too_wide
  if island_size >= machine.island_spacing { fail :islands_too_wide }
  last_start = machine.region_size - island_size
  Layout { machine, island_count: last_start.floor_div(machine.island_spacing) + 1 }
}

pub fn Layout.region(self) -> Span { Span { low: 0, high: @machine.region_size - 1 } }

// The stretches that are left for blocks are numbered from 0, and there's one before each island
// and one after the last. Any of them may be empty.
pub fn Layout.gap_count(self) -> Int { @island_count + 1 }

pub fn Layout.gap(self, number: Size) -> Span {
  proved require number < @gap_count()
  claim result.low == @gap_start(number),
    0 <= result.low <= @gap_start(number + 1) <= @machine.region_size
  claim every byte: Int {
    result.has(byte)
      == (result.low <= byte < @gap_start(number + 1) and not @machine.is_in_island(byte))
  }

  island = number * @machine.island_spacing
  island_size = @machine.stubs_per_island * @machine.stub_size
  Span {
    low: if number == 0 { 0 } else { island - @machine.island_spacing + island_size },
    high: (if number < @island_count { island } else { @machine.region_size }) - 1,
  }
}

pub spec fn Layout.gap_start(self, number: Int) -> Int {
  opaque

  claim number != 0 or result == 0, number != @island_count + 1 or result == @machine.region_size

  if number > @island_count { return @machine.region_size }
  if number == 0 {
    0
  } else {
    (number - 1) * @machine.island_spacing + @machine.island_size()
  }
}

// Returns the bytes that a block takes, with the padding that keeps the next one aligned.
pub fn Layout.padded(self, size: Size) -> Int {
  claim result == @machine.padded(size), result >= size

  size.round_up(@machine.alignment)
}

// Returns where a call's jump may start in a block of this size, or none if it doesn't fit inside.
pub inline fn Layout.sites(self, size: Size, offset: Int?) -> Sites? {
  last_site = size - @machine.jump_size
  (first, last) = if offset is some(given) { (given, given) } else { (0, last_site) }
  if 0 <= first <= last <= last_site { Sites { first, last } } else { none }
}

// Narrows a span until both its ends are aligned addresses in the region.
pub fn Layout.aligned(self, span: Span) -> Span {
  claim every address: Int {
    if result.has(address) {
      span.has(address)
    } else {
      not (span.has(address) and @machine.may_start_at(address))
    }
  }

  step = @machine.alignment
  inside = span.intersection(@region())
  Span { low: (inside.low + step - 1) & -step, high: inside.high & -step }
}

pub fn Layout.stub_reach(self) -> Reach {
  @machine.stub_reach else Reach { back: @machine.region_size, forward: @machine.region_size }
}

// Returns the addresses that a stub can jump to, on the side of its target.
pub inline fn Layout.onward_from(self, stub: Int, target: Size) -> Span {
  onward = stub_sites.destinations(@stub_reach(), stub)
  if target > stub { onward.after(stub) } else { onward.up_to(stub - 1) }
}

pub fn Layout.stubs_reach_anywhere(self) -> Bool {
  min(@stub_reach().back, @stub_reach().forward) >= @machine.region_size - 1
}

// A slot is room for one stub. The slots of all the islands are numbered in order of address.
pub fn Layout.slot_count(self) -> Size { @island_count * @machine.stubs_per_island }

pub spec fn Layout.has_slot(self, slot: Int) -> Bool {
  0 <= slot < @island_count * @machine.stubs_per_island
}

pub spec fn Layout.start_of(self, slot: Int) -> Int {
  opaque
  if @machine.stubs_per_island == 0 { return 0 }
  slot / @machine.stubs_per_island * @machine.island_spacing
    + slot % @machine.stubs_per_island * @machine.stub_size
}

// The inverse of `start_of`.
pub spec fn Layout.count_before(self, address: Int) -> Int {
  opaque
  if address <= 0 or @island_count == 0 or @machine.island_spacing == 0 { return 0 }
  island = address / @machine.island_spacing
  if island >= @island_count { return @island_count * @machine.stubs_per_island }
  in_island = (address % @machine.island_spacing).ceil_div(@machine.stub_size)
  island * @machine.stubs_per_island + min(in_island, @machine.stubs_per_island)
}

// Whether an address is that of one of the layout's slots.
pub spec fn is_numbered(layout: Layout, address: Int) -> Bool {
  layout.has_slot(layout.count_before(address))
    and layout.start_of(layout.count_before(address)) == address
}

pub proof fn slot_is_in_place(layout: Layout, slot: Int) {
  require layout.has_slot(slot)
  claim layout.machine.is_slot(layout.start_of(slot)),
    0 <= layout.start_of(slot) < layout.machine.region_size
  claim layout.count_before(layout.start_of(slot)) == slot
}

pub proof fn slots_are_numbered(layout: Layout) {
  claim every slot: Int {
    if layout.has_slot(slot) {
      layout.count_before(layout.start_of(slot)) == slot and 0 <= layout.start_of(slot) < 1 << 56
    }
  }
}

pub proof fn slots_are_in_order(layout: Layout, slot: Int, address: Int) {
  require layout.has_slot(slot)
  claim (slot < layout.count_before(address)) == (layout.start_of(slot) < address)
}

// A stub is all inside an island, and so inside the region.
pub proof fn slot_is_in_island(layout: Layout, address: Int, byte: Int) {
  require layout.machine.is_slot(address), address <= byte < address + layout.machine.stub_size
  claim layout.machine.is_in_island(byte), 0 <= byte < layout.machine.region_size
}

pub proof fn slots_are_apart(layout: Layout, low: Int, high: Int) {
  require layout.machine.is_slot(low), layout.machine.is_slot(high), low < high
  claim low + layout.machine.stub_size <= high
}

pub fn Layout.slot_address(self, slot: Size) -> Size {
  claim result == @start_of(slot)

  island = slot / @machine.stubs_per_island
  island * @machine.island_spacing + slot % @machine.stubs_per_island * @machine.stub_size
}

// Counts the slots that start before an address, which for a slot's own address is its number.
pub fn Layout.slots_before(self, address: Int) -> Size {
  claim result == @count_before(address), result <= @island_count * @machine.stubs_per_island

  if address <= 0 or @island_count == 0 { return 0 }
  island = address / @machine.island_spacing
  if island >= @island_count { return @slot_count() }
  in_island = (address % @machine.island_spacing).ceil_div(@machine.stub_size)
  island * @machine.stubs_per_island + min(in_island, @machine.stubs_per_island)
}

// Returns the numbers of the slots that start in a span of addresses.
pub fn Layout.slots_in(self, span: Span) -> Span {
  claim every slot: Int {
    result.has(slot) == (@has_slot(slot) and span.has(@start_of(slot)))
  } by {
    if @has_slot(slot) { slots_are_in_order(self, slot, span.low) }
  }

  Span { low: @slots_before(span.low), high: @slots_before(span.high + 1) - 1 }
}
