// Chooses among the holes that a block could go in.
import ./holes { Holes }
import ./layout { Layout }
import /span { Span }

// What a block asks of its address. Of two that are equally good, it takes the one that's nearer
// to the anchor, and then the lower.
pub data Wish {
  // The block's size, with its padding.
  size: Size,
  anchor: Size,
  partners: List<Partner>,
}

// A call is direct exactly if the block starts in its window.
pub data Partner { window: Span, weight: Size }

// Returns the best free address from which every call is direct.
pub fn direct_address(holes: Holes, layout: Layout, wish: Wish) -> Int? {
  var common = layout.region()
  for partner in wish.partners { common = common.intersection(partner.window) }

  below = holes.last_fit(layout.aligned(common.up_to(wish.anchor)), wish.size)
  if below is some(address) {
    common = common.up_to(wish.anchor + (wish.anchor - address) - 1)
  }

  holes.first_fit(layout.aligned(common.after(wish.anchor)), wish.size) else below
}

// Offers the addresses from which only some calls are direct, best first. The ends of the windows
// cut the region into stretches, in each of which the same calls are direct. A stretch's holes are
// only searched once no other stretch can beat it.
//
// A block with n calls has about 2n stretches, and each try may route all n. So once a ranking has
// cost too much, a search turns to the next, which has less to try.
pub type Search {
  size: Size,
  anchor: Size,
  allowed: Span,
  stretches: Heap<Stretch>,
  ranking: Ranking = :by_weight,
  // The tries that have been rejected under this ranking, and the jumps that they planned.
  tries: Int = 0,
  jumps: Int = 0,
}

// After the most direct weight, it looks for the most direct calls, and then for any room at all.
type Ranking = by_weight | by_calls | by_distance

// A ranking is kept until it has cost both this many tries and this many jumps.
const least_tries = 32
const least_jumps = 1 << 16

// A stretch is all on one side of the anchor.
type Stretch {
  span: Span,
  direct_weight: i128,
  direct_calls: Int,
  // The end of the span that's nearer to the anchor, which is the best that it could offer.
  address: Int = 0,
  distance: Int = 0,
  // How far to move on if that address is rejected.
  stride: Int = 1,
  // A sweep comes after all else, and takes the longest strides that can't miss much room.
  is_sweep: Bool = false,
}

// Two spans around an address that had no room for a block's stubs. Those that are hopeless are
// sure to have none either. Those that are unpromising only bring no new slot or stub into reach.
pub data Outlook { hopeless: Span, unpromising: Span }

// Where a window opens or closes, and what that adds to the totals of the direct calls.
type Edge { address: Int, weight: Int, calls: Int }

pub fn Search.new(layout: Layout, wish: Wish) -> Search {
  var edges = List<Edge>()
  edges.reserve(2 * wish.partners.size + 1)
  for partner in wish.partners {
    window = partner.window.intersection(layout.region())
    if window.is_empty() { continue }
    edges.push(Edge { address: window.low, weight: partner.weight, calls: 1 })
    edges.push(Edge { address: window.high + 1, weight: -partner.weight, calls: -1 })
  }

  edges.push(Edge { address: layout.machine.region_size, weight: 0, calls: 0 })
  edges.sort_by(edge => edge.address)

  var search = Search {
    size: wish.size,
    anchor: wish.anchor,
    allowed: layout.aligned(layout.region()),
    stretches: Heap(),
  }

  var low = 0, direct_weight: i128 = 0, direct_calls = 0
  for edge in edges {
    if direct_calls < wish.partners.size {
      span = Span { low, high: edge.address - 1 }
      search.add_sides(layout, Stretch { span, direct_weight, direct_calls })
    }

    low = edge.address
    direct_weight += edge.weight
    direct_calls += edge.calls
  }

  search
}

// Returns the free address that ranks highest.
pub fn Search.best(edit self, holes: Holes) -> Int? {
  while @stretches.peek() is some(best) {
    span = best.span.intersection(@allowed)
    fit = if best.address > @anchor {
      holes.first_fit(span, @size)
    } else {
      holes.last_fit(span, @size)
    }

    if fit == best.address { return fit }
    stretch = @pop()
    if fit is some(address) { @add_rest(stretch, (address - stretch.address).abs()) }
  }

  none
}

// Rules out every address that's outside a span.
pub fn Search.restrict(edit self, layout: Layout, span: Span) {
  @allowed = @allowed.intersection(layout.aligned(span))
}

// Moves on from the address that `best` returned, which had no room for stubs, and past the
// unpromising addresses around it. `jumps` is how many the try planned.
//
// Trying every other hole could walk the whole region, so a stretch's stride doubles with each
// rejection, up to a limit. It never takes more than half of what's left, so that room at the far
// end is found. A stretch of n bytes thus gets about 2 log n tries, and the limit adds about a
// hundred to the whole search. If it passes over more than that limit, and not all of it is
// hopeless, it leaves a sweep there.
pub fn Search.reject(edit self, layout: Layout, outlook: Outlook, jumps: Int) {
  best = @pop()
  safe_step = layout.padded(max(@way_out(best, outlook.hopeless), longest_stride(layout)))
  if best.is_sweep { return @add_rest(best, safe_step) }

  stride = min(best.stride, best.span.intersection(@allowed).size() / 2)
  step = layout.padded(max(@way_out(best, outlook.unpromising), stride))
  @add_rest(Stretch { ..best, stride: min(2 * stride, longest_stride(layout)) }, step)
  if step > safe_step {
    passed = layout.aligned(Span { low: best.address - step + 1, high: best.address + step - 1 })
    @add_rest(Stretch { ..best, span: best.span.intersection(passed), is_sweep: true }, safe_step)
  }

  @charge(layout, jumps)
}

// Returns how far a stretch has to move on, to get out of a span that's around its address.
fn Search.way_out(self, stretch: Stretch, span: Span) -> Int {
  end = if stretch.address > @anchor { span.high } else { span.low }
  (end - stretch.address).abs() + 1
}

// Counts a rejected try, and turns to the next ranking if this one has cost enough.
fn Search.charge(edit self, layout: Layout, jumps: Int) {
  @tries += 1
  @jumps += jumps
  if @tries < least_tries or @jumps < least_jumps or @ranking is :by_distance { return }

  (@tries, @jumps) = (0, 0)
  untried = replace(edit @stretches, Heap())
  if @ranking is :by_weight {
    @ranking = :by_calls
    for stretch in untried.unordered() { @add(Stretch { ..stretch, direct_weight: 0 }) }
  } else {
    @ranking = :by_distance
    @add_sides(layout, Stretch { span: @allowed, direct_weight: 0, direct_calls: 0 })
  }
}

// It's about a hundredth of the region, so no larger part is passed over. It isn't a whole number
// of spacings, or every try would be at the same distance from an island, and see as few slots.
fn longest_stride(layout: Layout) -> Int {
  spacing = max(layout.machine.island_spacing, 1)
  layout.machine.region_size / 100 / spacing * spacing + spacing * 8 / 13
}

fn Search.pop(edit self) -> Stretch {
  @stretches.pop(is_better) else panic("an address came from some stretch")
}

// Adds what's left of a stretch without this many bytes at its near end.
fn Search.add_rest(edit self, stretch: Stretch, skipped: Int) {
  span = if stretch.address > @anchor {
    Span { ..stretch.span, low: stretch.address + skipped }
  } else {
    Span { ..stretch.span, high: stretch.address - skipped }
  }

  @add(Stretch { ..stretch, span })
}

// Adds the parts of a span that are on each side of the anchor.
fn Search.add_sides(edit self, layout: Layout, whole: Stretch) {
  for side in [whole.span.up_to(@anchor), whole.span.after(@anchor)] {
    @add(Stretch { ..whole, span: layout.aligned(side) })
  }
}

fn Search.add(edit self, stretch: Stretch) {
  if stretch.span.is_empty() { return }
  address = if stretch.span.low > @anchor { stretch.span.low } else { stretch.span.high }
  @stretches.push(Stretch { ..stretch, address, distance: (address - @anchor).abs() }, is_better)
}

fn is_better(a: Stretch, b: Stretch) -> Bool {
  (a.is_sweep, b.direct_weight, b.direct_calls, a.distance, a.address)
    < (b.is_sweep, a.direct_weight, a.direct_calls, b.distance, b.address)
}
