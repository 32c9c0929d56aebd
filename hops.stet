// What a jump lands on, which is a block or a stub. Only this file knows how a hop is packed.

// It's one number, so that it fits in a table: twice the row of what it lands on, plus 1 for a
// stub.
pub type Hop = Int

// Claims use these four, which take numbers of any size. Code uses the four that follow.
pub spec fn block_hop(row: Int) -> Hop { 2 * row }

pub spec fn stub_hop(row: Int) -> Hop { 2 * row + 1 }

pub spec fn is_stub_hop(hop: Hop) -> Bool { hop % 2 == 1 }

pub spec fn hop_row(hop: Hop) -> Int { hop / 2 }

pub fn hop_to_block(row: Int) -> Hop {
  claim result == block_hop(row)

  2 * row
}

pub fn hop_to_stub(row: Int) -> Hop {
  claim result == stub_hop(row)

  2 * row + 1
}

pub fn is_to_stub(hop: Hop) -> Bool {
  claim hop < 0 or result == is_stub_hop(hop)

  hop & 1 == 1
}

pub fn row_at(hop: Hop) -> Int {
  claim hop < 0 or result == hop_row(hop)

  hop >> 1
}
