// What's known of each block that's allocated. A block has a row in a table, and its id is that
// row and its generation, which is the number of blocks that had the row before it.
import idmap { Id }
import ./rows { Rows }

// This only sets a block's id apart from other kinds.
pub type Block {}

// The columns. A row's stamp goes up by 1 when it gets a block and when it loses one, so it's odd
// while it has one. In a spare row, `first_byte` is the next spare row.
const stamp = 0
const extra_calls = 1
const first_byte = 2
const last_byte = 3
const links = 4

// An id has 32 bits for its row, and 32 for its generation.
const id_half = (1 << 32) - 1
const no_row = id_half

// A brief has 5 bits for a row's stamp and 3 for its extra calls. These mean "see the row".
const long_stamp = 31
const many_calls = 7

// A caller who's looking for a block to free may try a great many, so a refusal shouldn't wait for
// the table, which is too large for the processor's cache. It only reads two much smaller lists:
// - `uncalled` has a bit for each row, which is set if it has a block that nothing calls. Any other
//   block has one incoming call and its `extra_calls`.
// - `briefs` has a byte for each row, which is usually enough to say why the block has to stay.
// The functions that read them have no guards, so the compiler can drop any whose result is unused.
pub type Blocks {
  rows: Rows<5> = Rows.new(),
  uncalled: List<u64> = [],
  briefs: List<u8> = [],
  first_spare: Int = no_row,
}

pub fn Blocks.new() -> Blocks { Blocks {} }

pub inline fn row_of(id: Id<Block>) -> Size { Int(id.number() & id_half) }

pub inline fn Blocks.has(self, id: Id<Block>) -> Bool {
  row = row_of(id)
  if row >= @briefs.size or row >= @rows.count() { return false }
  brief = Int(@briefs[row] >> 3)
  (if brief < long_stamp { brief } else { @rows.get(row, stamp) }) == 2 * Int(id.number() >> 32) + 1
}

// Whether a row has a block that nothing calls.
pub inline fn Blocks.is_uncalled(self, row: Size) -> Bool {
  @uncalled.get(row >> 6) is some(word) and (word >> (row & 63)) & 1 == 1
}

pub inline fn Blocks.prefetch(self, row: Size) {
  @rows.prefetch(row)
  @briefs.prefetch(row)
}

pub inline fn Blocks.address(self, row: Int) -> Size { @rows.get(row, first_byte) }

// The size includes the block's padding.
pub inline fn Blocks.size(self, row: Int) -> Int { @rows.get(row, last_byte) + 1 - @address(row) }

pub inline fn Blocks.links(self, row: Int) -> Int { @rows.get(row, links) }

pub inline fn Blocks.incoming_calls(self, row: Size) -> Size {
  if @is_uncalled(row) { 0 } else { @calls_if_called(row) }
}

pub inline fn Blocks.calls_if_called(self, row: Size) -> Size {
  brief = Int(@briefs[row] & many_calls)
  1 + if brief < many_calls { brief } else { @rows.get(row, extra_calls) }
}

pub inline fn Blocks.add_call(edit self, row: Size) {
  @set_extra_calls(row, @rows.get(row, extra_calls) + Int(not @is_uncalled(row)))
  @uncalled[row >> 6] &= ~(u64(1) << (row & 63))
}

pub inline fn Blocks.remove_call(edit self, row: Size) {
  extra = @rows.get(row, extra_calls)
  @set_extra_calls(row, extra - Int(extra > 0))
  @uncalled[row >> 6] |= u64(Int(extra == 0)) << (row & 63)
}

pub fn Blocks.add(edit self, address: Int, size: Int, link_run: Int) -> Id<Block> {
  var row = @first_spare
  if row == no_row {
    row = @rows.add()
    if row == no_row { panic("there are fewer than 2^32 blocks") }
    @briefs.push(0)
    if row & 63 == 0 { @uncalled.push(0) }
  } else {
    @first_spare = @rows.get(row, first_byte)
  }

  @rows.set(row, first_byte, address)
  @rows.set(row, last_byte, address + size - 1)
  @rows.set(row, links, link_run)
  @uncalled[row >> 6] |= u64(1) << (row & 63)
  Id<Block>.from_number((u64(@restamp(row)) << 32) | u64(row))
}

// Removes a block that nothing calls.
pub fn Blocks.remove(edit self, row: Size) {
  @uncalled[row >> 6] &= ~(u64(1) << (row & 63))

  // A row that has had every generation is never used again, so that no id is given out twice.
  if @restamp(row) == id_half { return }
  @rows.set(row, first_byte, replace(edit @first_spare, row))
}

// Records that a row has got a block or lost one, which nothing calls. Returns its generation.
inline fn Blocks.restamp(edit self, row: Int) -> Int {
  before = @rows.get(row, stamp)
  @rows.set(row, stamp, before + 1)
  @briefs[row] = u8(min(before + 1, long_stamp) << 3)
  before >> 1
}

inline fn Blocks.set_extra_calls(edit self, row: Int, count: Int) {
  @rows.set(row, extra_calls, count)
  @briefs[row] = (@briefs[row] & ~u8(many_calls)) | u8(min(count, many_calls))
}
