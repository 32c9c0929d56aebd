// Chooses among the holes that a block could go in.
import ./holes { Holes }
import ./machine { Layout }
import ./span { Span }

// What a block asks of its address. Of two that are equally good, it takes the one that's nearer
// to the anchor, and then the lower.
pub data Wish {
  // The block's size, with its padding.
  size: Size,
  anchor: Size,
  partners: List<Partner>,
}

// A call is direct exactly if the block starts in its window.
pub data Partner { window: Span, weight: Size }

// Returns the best free address from which every call is direct.
pub fn direct_address(holes: Holes, layout: Layout, wish: Wish) -> Int? {
  var common = layout.region()
  for partner in wish.partners { common = common.intersection(partner.window) }

  below = holes.last_fit(layout.aligned(common.up_to(wish.anchor)), wish.size)
  if below is some(address) {
    common = common.up_to(wish.anchor + (wish.anchor - address) - 1)
  }

  holes.first_fit(layout.aligned(common.after(wish.anchor)), wish.size) else below
}
