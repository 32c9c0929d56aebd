// The words in which each failure is shown.
import reach {
  BadMachine, BlockId, FreeRefusal, GroupRefusal, LinkRefusal, RedirectRefusal, Refusal,
  ResizeRefusal, UnlinkRefusal,
}

fn shown<T: Shown>(failure: T) -> Text { "{failure}" }

test "a bad machine says what's wrong with it" {
  expect BadMachine.all.map(problem => shown(problem)) == [
    "the region, a jump and a stub must each have at least one byte",
    "the alignment must be a power of two",
    "the region's size, a stub's size and the spacing must be aligned",
    "an island must be smaller than the spacing, to leave room for blocks",
  ]
}

test "a refused block says why" {
  expect shown(Refusal.bad_size) == "a block must have at least one byte"
  expect shown(Refusal.unknown_target(2)) == "call 2 is to a block that isn't allocated"
  expect shown(Refusal.jump_outside_block(3)) == "the jump of call 3 doesn't fit inside its block"
  expect shown(Refusal.jump_trapped(4))
    == "the jump of call 4 may be too far inside its block to leave it"
  expect shown(Refusal.no_hole) == "no hole is large enough for the block"
  expect shown(Refusal.no_stub_room) == "no hole was found with room nearby for the block's stubs"
}

test "a refused free says why, and counts the calls" {
  expect shown(FreeRefusal.unknown_block) == "the block isn't allocated"
  expect shown(FreeRefusal.still_called(1)) == "the block is still the target of 1 call"
  expect shown(FreeRefusal.still_called(2)) == "the block is still the target of 2 calls"
  expect shown(GroupRefusal.unknown_block(3)) == "block 3 of the group isn't allocated"
  expect shown(GroupRefusal.still_called(0, 1))
    == "block 0 is still the target of 1 call from outside"
  expect shown(GroupRefusal.still_called(0, 2))
    == "block 0 is still the target of 2 calls from outside"
}

test "a refused link or unlink says why" {
  expect LinkRefusal.all.map(refusal => shown(refusal)) == [
    "the calling block isn't allocated",
    "the call is to a block that isn't allocated",
    "the jump doesn't fit inside its block",
    "the jump may be too far inside its block to leave it",
    "every way to the target needs a stub where there's no room for one",
  ]

  expect UnlinkRefusal.all.map(refusal => shown(refusal))
    == ["the block isn't allocated", "the block has no call with that number"]
}

test "a refused redirect says why" {
  caller = BlockId.from_number(7)
  expect shown(RedirectRefusal.unknown_source) == "the block that the calls lead to isn't allocated"
  expect shown(RedirectRefusal.unknown_target)
    == "the block that the calls would move to isn't allocated"
  expect shown(RedirectRefusal.jump_trapped(caller, 2))
    == "call 2 of a caller may be too far inside its block to leave it"
  expect shown(RedirectRefusal.no_stub_room(caller, 3))
    == "call 3 of a caller needs a stub where there's no room for one"
}

test "a refused resize says why" {
  expect shown(ResizeRefusal.unknown_block) == "the block isn't allocated"
  expect shown(ResizeRefusal.bad_size) == "a block must have at least one byte"
  expect shown(ResizeRefusal.no_room)
    == "the block would run into another block, an island or the region's end"
  expect shown(ResizeRefusal.jump_outside_block(5))
    == "the jump of call 5 would no longer fit inside its block"
  expect shown(ResizeRefusal.jump_out_of_range(1))
    == "call 1 has no offset, and its jump would be out of range from the block's end"
}
