// What's known of each block that's allocated. A block has a row in a table, and its id is that
// row and its generation, which is the number of blocks that had the row before it.
import idmap { Id }
import ./bits { clear_bit, has_bit_at, set_bit }
import ./rows { Rows }

// This only sets a block's id apart from other kinds.
pub type Block {}

// The columns. A row's stamp goes up by 1 when it gets a block and when it loses one, so it's odd
// while it has one. In a spare row, `first_byte` is the next spare row.
const stamp = 0
const extra_calls = 1
const first_byte = 2
const last_byte = 3

// An id has 32 bits for its row, and 32 for its generation.
const id_half = (1 << 32) - 1
const no_row = id_half

// A brief has 5 bits for a row's stamp and 3 for its extra calls. These mean "see the row".
const long_stamp = 31
const many_calls = 7

// A caller who's looking for a block to free may try a great many, so a refusal shouldn't wait for
// the table, which is too large for the processor's cache. It only reads two much smaller lists:
// - `uncalled` has a bit for each row, which is set if it has a block that nothing calls. Any other
//   block has one incoming call and its `extra_calls`.
// - `briefs` has a byte for each row, which is usually enough to say why the block has to stay.
// The functions that read them have no guards, so the compiler can drop any whose result is unused.
pub type Blocks {
  rows: Rows<4> = Rows.new(),
  uncalled: List<u64> = [],
  briefs: List<u8> = [],
  first_spare: Int = no_row,
  // The spare rows, ending with the first to be reused.
  spares: ProofOnly<List<Int>> = proof_only([]),
}
  claim @briefs.size == @rows.count() <= no_row, @uncalled.size == (@briefs.size + 63) / 64
  claim every row, brief in @briefs {
    brief == 8 * min(@rows.at(row, stamp), long_stamp) + min(@rows.at(row, extra_calls), many_calls)
  }
  claim every row: Int {
    @rows.at(row, extra_calls) == 0
      or (@rows.at(row, stamp) % 2 == 1 and not has_bit_at(@uncalled, row))
  }
  claim every row: Int { @rows.at(row, stamp) <= 2 * id_half + 2 }
  claim @rows.links_spares(@spares, @first_spare, first_byte, no_row)
  claim every row in @spares {
    @rows.at(row, stamp) % 2 == 0 and @rows.at(row, stamp) <= 2 * id_half
  }

// What a row says, however it's stored. A row with no block has only its stamp.
pub spec data Entry { stamp: Int, address: Int = 0, size: Int = 0, calls: Int = 0 }

pub spec fn Entry.is_live(self) -> Bool { @stamp % 2 == 1 }

pub spec fn Blocks.entry(self, row: Int) -> Entry {
  opaque
  if @rows.at(row, stamp) % 2 == 0 { return Entry { stamp: @rows.at(row, stamp) } }
  Entry {
    stamp: @rows.at(row, stamp),
    address: @rows.at(row, first_byte),
    size: @rows.at(row, last_byte) + 1 - @rows.at(row, first_byte),
    calls: if has_bit_at(@uncalled, row) { 0 } else { 1 + @rows.at(row, extra_calls) },
  }
}

// Whether one row now has this entry, and the others are as they were.
pub spec fn Blocks.is_update_of(self, before: Blocks, row: Int, entry: Entry) -> Bool {
  @entry(row) == entry and every other: Int { other == row or @entry(other) == before.entry(other) }
}

// Whether a row is as it was, apart from its count of calls.
pub spec fn Blocks.keeps_block(self, before: Blocks, row: Int) -> Bool {
  @entry(row) == Entry { ..before.entry(row), calls: @entry(row).calls }
}

// The stamp that a row has while this block is in it.
pub spec fn stamp_of(id: Id<Block>) -> Int { 2 * (Int(id.number()) / (1 << 32)) + 1 }

pub proof fn only_one_id_matches(id: Id<Block>) {
  claim every other: Id<Block> {
    if row_of(other) == row_of(id) and stamp_of(other) == stamp_of(id) { other == id }
  }
}

pub fn Blocks.new() -> Blocks {
  claim every row: Int { result.entry(row) == Entry { stamp: 0 } }

  Blocks {}
}

pub inline fn row_of(id: Id<Block>) -> Size {
  claim result == Int(id.number()) % (1 << 32)

  Int(id.number() & id_half)
}

pub inline fn Blocks.has(self, id: Id<Block>) -> Bool {
  claim result == (@entry(row_of(id)).stamp == stamp_of(id))

  row = row_of(id)
  if row >= @briefs.size or row >= @rows.count() { return false }
  brief = Int(@briefs[row] >> 3)
  (if brief < long_stamp { brief } else { @rows.get(row, stamp) }) == 2 * Int(id.number() >> 32) + 1
}

// The id of the block in a row.
pub inline fn Blocks.id_in(self, row: Size) -> Id<Block> {
  claim if @entry(row).is_live() { row_of(result) == row and @has(result) }

  Id<Block>.from_number((u64(@rows.get(row, stamp) >> 1) << 32) + u64(row))
}

// Whether a row has a block that nothing calls.
pub inline fn Blocks.is_uncalled(self, row: Size) -> Bool {
  claim result == has_bit_at(@uncalled, row)
  claim if @entry(row).is_live() { result == (@entry(row).calls == 0) }

  @uncalled.get(row >> 6) is some(word) and (word >> (row & 63)) & 1 == 1
}

pub inline fn Blocks.prefetch(self, row: Size) {
  @rows.prefetch(row)
  @briefs.prefetch(row)
}

pub inline fn Blocks.address(self, row: Int) -> Size {
  claim if @entry(row).is_live() { result == @entry(row).address }

  @rows.get(row, first_byte)
}

// This is the size that was asked for, without the block's padding.
pub inline fn Blocks.size(self, row: Int) -> Int {
  claim if @entry(row).is_live() { result == @entry(row).size }

  @rows.get(row, last_byte) + 1 - @address(row)
}

pub inline fn Blocks.incoming_calls(self, row: Size) -> Size {
  claim if @entry(row).is_live() { result == @entry(row).calls }

  if @is_uncalled(row) { 0 } else { @calls_if_called(row) }
}

pub inline fn Blocks.calls_if_called(self, row: Size) -> Size {
  claim if @entry(row).calls > 0 { result == @entry(row).calls }

  brief = Int(@briefs[row] & many_calls)
  1 + if brief < many_calls { brief } else { @rows.get(row, extra_calls) }
}

pub inline fn Blocks.add_call(edit self, row: Size) {
  spec was = (old self).entry(row)

  proved require was.is_live()
  claim @is_update_of(old self, row, Entry { ..was, calls: was.calls + 1 })

  @set_extra_calls(row, @rows.get(row, extra_calls) + Int(not @is_uncalled(row)))
  clear_bit(edit @uncalled, row)
}

pub inline fn Blocks.remove_call(edit self, row: Size) {
  spec was = (old self).entry(row)

  claim @is_update_of(old self, row, Entry { ..was, calls: max(was.calls - 1, 0) })

  extra = @rows.get(row, extra_calls)
  @set_extra_calls(row, extra - Int(extra > 0))
  set_bit(edit @uncalled, row, extra == 0)
}

pub fn Blocks.add(edit self, address: Int, size: Int) -> Id<Block> {
  claim (old self).entry(row_of(result)) == Entry { stamp: stamp_of(result) - 1 }
  claim @is_update_of(old self, row_of(result), Entry { stamp: stamp_of(result), address, size })

  var row = @first_spare
  if row == no_row {
    row = @rows.add()
    if row == no_row { panic("there are fewer than 2^32 blocks") }
    @briefs.push(0)
    if row & 63 == 0 { @uncalled.push(0) }
  } else {
    @first_spare = @rows.get(row, first_byte)
    @spares = proof_only(@spares[..@spares.size - 1])
  }

  @rows.set(row, first_byte, address)
  @rows.set(row, last_byte, address + size - 1)
  generation = @restamp(row)
  set_bit(edit @uncalled, row)
  Id<Block>.from_number((u64(generation) << 32) + u64(row))
}

pub inline fn Blocks.resize(edit self, row: Size, size: Int) {
  spec was = (old self).entry(row)

  proved require was.is_live()
  claim @is_update_of(old self, row, Entry { ..was, size })

  @rows.set(row, last_byte, @address(row) + size - 1)
}

// Removes a block that nothing calls.
pub fn Blocks.remove(edit self, row: Size) {
  spec was = (old self).entry(row)

  proved require was.is_live() and was.calls == 0
  claim @is_update_of(old self, row, Entry { stamp: was.stamp + 1 })

  clear_bit(edit @uncalled, row)

  // A row that has had every generation is never used again, so that no id is given out twice.
  if @restamp(row) == id_half { return }
  @rows.set(row, first_byte, replace(edit @first_spare, row))
  @spares = proof_only(@spares + [row])
}

// Records that a row has got a block or lost one, which nothing calls. Returns its generation.
inline fn Blocks.restamp(edit self, row: Int) -> Int {
  proved require not @spares.has(row)
  proved require @rows.at(row, extra_calls) == 0 and @rows.at(row, stamp) <= 2 * id_half + 1

  before = @rows.get(row, stamp)
  @rows.set(row, stamp, before + 1)
  @briefs[row] = u8(min(before + 1, long_stamp) << 3)
  before >> 1
}

inline fn Blocks.set_extra_calls(edit self, row: Int, count: Int) {
  proved require count == 0 or (@rows.at(row, stamp) % 2 == 1 and not has_bit_at(@uncalled, row))

  @rows.set(row, extra_calls, count)
  @briefs[row] = with_calls(@briefs[row], u8(min(count, many_calls)))
}

inline fn with_calls(brief: u8, calls: u8) -> u8 {
  claim if calls <= many_calls { result == brief / 8 * 8 + calls } by bits

  (brief & ~u8(many_calls)) | calls
}
