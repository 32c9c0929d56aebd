// What tests of the allocator share, whatever their machine.
import reach { Allocator, BlockId }

// Places a block with no calls at just this address.
pub fn place_at(edit code: Allocator, address: Int, size: Int = 40) -> BlockId {
  placed = code.allocate(size, near: address)
  expect placed.address == address
  placed.block
}
