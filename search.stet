// Chooses among the holes that a block could go in.
import masks
import ./advice { Setback, chain_lengths, past_bottlenecks }
import ./attempts { Attempt, ordinary_attempts }
import ./holes { Holes }
import ./machine { Branch, Layout }
import ./rehearsal { Rehearsal }
import ./span { Span }
import ./stubs { Stubs }

// What a block asks of its address. Of two that are equally good, it takes the one that's nearer
// to the anchor, and then the lower.
pub data Wish {
  // The block's size, with its padding.
  size: Size,
  anchor: Size,
  partners: List<Partner>,
}

// A call is direct exactly if the block starts in its window.
pub data Partner { window: Span, weight: Size }

pub spec fn Wish.is_direct_at(self, address: Int) -> Bool {
  every partner in @partners { partner.window.has(address) }
}

// Whether the block could go at an address, with every call direct.
pub spec fn Wish.is_met_at(self, holes: Holes, layout: Layout, address: Int) -> Bool {
  layout.machine.may_start_at(address) and holes.fits(address, @size) and @is_direct_at(address)
}

pub spec fn Wish.can_be_met(self, holes: Holes, layout: Layout) -> Bool {
  any address: Int { @is_met_at(holes, layout, address) }
}

// With this many calls, both ends of every window have a lane, and a score fits in an Int.
const most_calls_in_lanes = 7
const lane_count = 16

// Returns the best free address, without the sorting and the heap that a Search needs. For a block
// with more than a few calls, it only looks where all of them are direct.
pub inline fn quick_address(holes: Holes, layout: Layout, wish: Wish) -> Int? {
  proved require holes.is_valid()
  claim if result is some(address) { holes.fits(address, wish.size) }
  claim if wish.can_be_met(holes, layout) { result is some(address) and wish.is_direct_at(address) }

  if wish.partners.size <= most_calls_in_lanes { return best_for_few(holes, layout, wish) }

  var common = layout.region()
  for done, partner in wish.partners {
    invariant is_common(common, layout, wish.partners[..done])

    common = common.intersection(partner.window)
  }

  nearest_fit(holes, layout, wish, common)
}

// The set of direct calls only changes at the end of a window. So each end gets a lane, with the
// score of the calls that are direct just after it, and the span in which they all are. The spans
// are searched from the highest score down.
simd fn best_for_few(holes: Holes, layout: Layout, wish: Wish) -> Int? {
  require wish.partners.size <= most_calls_in_lanes
  proved require holes.is_valid()
  claim if result is some(address) { holes.fits(address, wish.size) }
  claim if wish.can_be_met(holes, layout) { result is some(address) and wish.is_direct_at(address) }

  region = layout.region()
  var ends = [Int.max_value(); lane_count], scores = [0; lane_count]
  var lows = [region.low; lane_count], highs = [region.high; lane_count]
  for index, partner in wish.partners {
    invariant every done in 0..index { ends[2 * done] == wish.partners[done].window.low }

    (low, past) = (partner.window.low, partner.window.high + 1)
    for lane in 0..lane_count {
      ends[lane] = if lane >> 1 != index { ends[lane] } else if lane & 1 == 0 { low } else { past }
    }
  }

  // Only a lane where every call is direct gets the full score, and its span is the common one.
  spec var full = 0
  spec var common = region
  for done, partner in wish.partners {
    invariant is_common(common, layout, wish.partners[..done]),
      full >= 0,
      (full == 0) == (done == 0)
    invariant every lane in 0..lane_count {
      0 <= scores[lane] <= full
        and (scores[lane] == full)
          == (every index in 0..done { wish.partners[index].window.has(ends[lane]) })
        and if scores[lane] == full { lows[lane] == common.low and highs[lane] == common.high }
    }

    (low, high) = (partner.window.low, partner.window.high)
    score = partner.weight * (most_calls_in_lanes + 1) + 1
    spec full += score
    spec common = common.intersection(partner.window)
    for lane in 0..lane_count {
      is_direct = (low <= ends[lane]) & (ends[lane] <= high)
      scores[lane] += if is_direct { score } else { 0 }
      lows[lane] = if is_direct { max(lows[lane], low) } else { lows[lane] }
      highs[lane] = if is_direct { min(highs[lane], high) } else { highs[lane] }
    }
  }

  // If the windows have an address in common, they all have the start of the one that starts last.
  spec last = 2 * (wish.partners.find_max_by(partner => partner.window.low) else 0)

  // So that lane has the full score, and is tried before any that needs a stub.
  prove if wish.can_be_met(holes, layout) { scores[last] == full }

  var best: Int? = none, best_score = 0
  loop {
    invariant every lane in 0..lane_count {
      0 <= scores[lane] <= full
        and if scores[lane] == full > 0 { lows[lane] == common.low and highs[lane] == common.high }
    }

    invariant if wish.can_be_met(holes, layout) {
      if best is some(address) {
        best_score == full > 0 and common.has(address)
      } else {
        best_score == 0 and scores[last] == full
      }
    }

    top = highest(scores)
    if top < best_score { return best }
    if top == 0 { return nearest_fit(holes, layout, wish, region) }

    chosen = lane_with(scores, top)
    (low, high) = (lows[chosen], highs[chosen])
    for lane in 0..lane_count {
      scores[lane] = if (lows[lane] == low) & (highs[lane] == high) { 0 } else { scores[lane] }
    }

    address = nearest_fit(holes, layout, wish, Span { low, high }) else continue
    if best is some(rival) and wish.rank(rival) < wish.rank(address) { continue }
    (best, best_score) = (address, top)
  }
}

inline fn highest(scores: [Int; lane_count]) -> Int {
  claim every score in scores { score <= result }
  claim result == 0 or scores.has(result), result >= 0

  var top = 0
  for lane in 0..lane_count { top = max(top, scores[lane]) }
  top
}

inline fn lane_with(scores: [Int; lane_count], score: Int) -> Int {
  claim if scores.has(score) { 0 <= result < lane_count and scores[result] == score }

  masks.bitmask_x16(lane => scores[lane] == score).trailing_zeros()
}

// Returns the free address in a span that's nearest to the anchor.
inline fn nearest_fit(holes: Holes, layout: Layout, wish: Wish, span: Span) -> Int? {
  proved require holes.is_valid()
  claim if result is some(address) { span.has(address) and holes.fits(address, wish.size) }
  claim if result is none {
    every address: Int {
      not (span.has(address)
        and layout.machine.may_start_at(address)
        and holes.fits(address, wish.size))
    }
  }

  below = holes.last_fit(layout.aligned(span.up_to(wish.anchor)), wish.size)
  nearer = if below is some(address) { span.up_to(2 * wish.anchor - address - 1) } else { span }
  holes.first_fit(layout.aligned(nearer.after(wish.anchor)), wish.size) else below
}

// Whether a span has just the region's addresses that are in all of these windows.
spec fn is_common(span: Span, layout: Layout, partners: [Partner]) -> Bool {
  every address: Int {
    span.has(address)
      == (0 <= address < layout.machine.region_size
        and every partner in partners { partner.window.has(address) })
  }
}

fn Wish.rank(self, address: Int) -> (Int, Int) { ((address - @anchor).abs(), address) }

// Offers the addresses from which only some calls are direct, best first. The ends of the windows
// cut the region into stretches, in each of which the same calls are direct. A stretch's holes are
// only searched once no other stretch can beat it.
//
// A block with n calls has about 2n stretches, and each try may route all n. So once a ranking has
// cost too much, a search turns to the next, which has less to try.
pub type Search {
  pub readonly size: Size,
  anchor: Size,
  middle: Size,
  allowed: Span,
  stretches: Heap<Stretch>,
  ranking: Ranking = :by_weight,
  // The tries that have been rejected under this ranking, and the jumps that they planned.
  tries: Int = 0,
  jumps: Int = 0,
  // The stubs that all the rejected tries made in vain.
  wasted: Int = 0,
  stub_budget: Size,
  effort: Effort = :ordinary,
}

// How many stubs a search may make in vain before it's costly. These take about a second.
pub const usual_stub_budget = 1 << 23

// A costly search rehearses its attempts at each hole before it makes any stub there.
type Effort = ordinary | costly(Rehearsal)

// After the most direct weight, it looks for the most direct calls, and then for any room at all.
// If its tries cost too much for that, it sweeps outward from the middle of the block's targets,
// where the fewest chains go the same way.
type Ranking = by_weight | by_calls | by_distance | from_middle

// A ranking is kept until it has cost both this many tries and this many jumps.
const least_tries = 32
const least_jumps = 1 << 16

// A stretch is all on one side of the anchor.
type Stretch {
  span: Span,
  direct_weight: i128,
  direct_calls: Int,
  // The end of the span that's nearer to the anchor, which is the best that it could offer.
  address: Int = 0,
  distance: Int = 0,
  // How far to move on if that address is rejected.
  stride: Int = 1,
  // A sweep comes after all else, and takes the longest strides that can't miss much room.
  is_sweep: Bool = false,
}

// Where a window opens or closes, and what that adds to the totals of the direct calls.
type Edge { address: Int, weight: Int, calls: Int }

pub fn Search.new(layout: Layout, wish: Wish, stub_budget: Size) -> Search {
  claim result.size == wish.size

  var edges = List<Edge>()
  edges.reserve(2 * wish.partners.size + 1)
  for partner in wish.partners {
    window = partner.window.intersection(layout.region())
    if window.is_empty() { continue }
    edges.push(Edge { address: window.low, weight: partner.weight, calls: 1 })
    edges.push(Edge { address: window.high + 1, weight: -partner.weight, calls: -1 })
  }

  edges.push(Edge { address: layout.machine.region_size, weight: 0, calls: 0 })
  edges.sort_by(edge => edge.address)

  var search = Search {
    size: wish.size,
    anchor: wish.anchor,
    middle: edges[edges.size / 2].address,
    allowed: layout.aligned(layout.region()),
    stretches: Heap(),
    stub_budget,
  }

  var low = 0, direct_weight: i128 = 0, direct_calls = 0
  for edge in edges {
    if direct_calls < wish.partners.size {
      span = Span { low, high: edge.address - 1 }
      search.add_sides(layout, Stretch { span, direct_weight, direct_calls })
    }

    low = edge.address
    direct_weight += edge.weight
    direct_calls += edge.calls
  }

  search
}

// Returns the free address that ranks highest.
pub fn Search.best(edit self, holes: Holes) -> Int? {
  proved require holes.is_valid()
  claim @size == old @size, if result is some(address) { holes.fits(address, @size) }

  while @stretches.peek() is some(best) {
    span = best.span.intersection(@allowed)
    fit = if best.address > @anchor {
      holes.first_fit(span, @size)
    } else {
      holes.last_fit(span, @size)
    }

    if fit == best.address { return fit }
    stretch = @pop()
    if fit is some(address) { @add_rest(stretch, (address - stretch.address).abs()) }
  }

  none
}

// Returns the attempts that are worth making at the address that `best` returned. If it returns
// none, the search has moved on, and `best` has to be asked again.
pub fn Search.attempts_at(
  edit self,
  relays: Stubs,
  layout: Layout,
  address: Size,
  branches: [Branch],
) -> [Attempt]? {
  from constants
  claim @size == old @size

  if edit @effort is :costly(rehearsal) {
    if not rehearsal.always_sticks(relays, layout, address, branches, Attempt.all) {
      return Attempt.all
    }

    @reject(layout, Setback.only_at(layout, address, branches.size))
    return none
  }

  if @wasted + chain_lengths(layout, address, branches) < @stub_budget { return ordinary_attempts }

  @effort = :costly(Rehearsal.new(relays))
  @restrict(layout, past_bottlenecks(relays, layout, branches))
  none
}

// Takes in that the address which `best` returned had no room for the block's stubs.
pub fn Search.reject(edit self, layout: Layout, setback: Setback) {
  claim @size == old @size

  @restrict(layout, setback.passable)
  @move_on(layout, setback)
  @count_waste(layout, setback.stubs_made)
}

// Moves on from the best address, and past the unpromising addresses around it.
//
// Trying every other hole could walk the whole region, so a stretch's stride doubles with each
// rejection, up to a limit. It never takes more than half of what's left, so that room at the far
// end is found. A stretch of n bytes thus gets about 2 log n tries, and the limit adds about a
// hundred to the whole search. If it passes over more than that limit, and not all of it is
// hopeless, it leaves a sweep there.
fn Search.move_on(edit self, layout: Layout, setback: Setback) {
  best = @pop()
  safe_step = layout.padded(max(@way_out(best, setback.outlook.hopeless), longest_stride(layout)))
  if best.is_sweep { return @add_rest(best, safe_step) }

  stride = min(best.stride, best.span.intersection(@allowed).size() / 2)
  step = layout.padded(max(@way_out(best, setback.outlook.unpromising), stride))
  @add_rest(Stretch { ..best, stride: min(2 * stride, longest_stride(layout)) }, step)
  if step > safe_step {
    passed = layout.aligned(Span { low: best.address - step + 1, high: best.address + step - 1 })
    @add_rest(Stretch { ..best, span: best.span.intersection(passed), is_sweep: true }, safe_step)
  }

  @charge(layout, setback.calls + setback.stubs_made)
}

// Rules out every address that's outside a span.
fn Search.restrict(edit self, layout: Layout, span: Span) {
  @allowed = @allowed.intersection(layout.aligned(span))
}

// Counts stubs that were made in vain, and turns to the last ranking once they come to twice the
// budget.
fn Search.count_waste(edit self, layout: Layout, stubs_made: Size) {
  @wasted += stubs_made
  if @wasted < 2 * @stub_budget or @ranking is :from_middle { return }

  (@ranking, @anchor, @stretches) = (:from_middle, @middle, Heap())
  @add_sides(layout, Stretch { span: @allowed, direct_weight: 0, direct_calls: 0, is_sweep: true })
}

// Returns how far a stretch has to move on, to get out of a span that's around its address.
fn Search.way_out(self, stretch: Stretch, span: Span) -> Int {
  end = if stretch.address > @anchor { span.high } else { span.low }
  (end - stretch.address).abs() + 1
}

// Counts a rejected try, and turns to the next ranking if this one has cost enough.
fn Search.charge(edit self, layout: Layout, jumps: Int) {
  @tries += 1
  @jumps += jumps
  if @tries < least_tries or @jumps < least_jumps or @ranking is :by_distance { return }

  (@tries, @jumps) = (0, 0)
  untried = replace(edit @stretches, Heap())
  if @ranking is :by_weight {
    @ranking = :by_calls
    for stretch in untried.unordered() { @add(Stretch { ..stretch, direct_weight: 0 }) }
  } else {
    @ranking = :by_distance
    @add_sides(layout, Stretch { span: @allowed, direct_weight: 0, direct_calls: 0 })
  }
}

// It's about a hundredth of the region, so no larger part is passed over. It isn't a whole number
// of spacings, or every try would be at the same distance from an island, and see as few slots.
fn longest_stride(layout: Layout) -> Int {
  spacing = max(layout.machine.island_spacing, 1)
  layout.machine.region_size / 100 / spacing * spacing + spacing * 8 / 13
}

fn Search.pop(edit self) -> Stretch {
  @stretches.pop(is_better) else panic("an address came from some stretch")
}

// Adds what's left of a stretch without this many bytes at its near end.
fn Search.add_rest(edit self, stretch: Stretch, skipped: Int) {
  span = if stretch.address > @anchor {
    Span { ..stretch.span, low: stretch.address + skipped }
  } else {
    Span { ..stretch.span, high: stretch.address - skipped }
  }

  @add(Stretch { ..stretch, span })
}

// Adds the parts of a span that are on each side of the anchor.
fn Search.add_sides(edit self, layout: Layout, whole: Stretch) {
  for side in [whole.span.up_to(@anchor), whole.span.after(@anchor)] {
    @add(Stretch { ..whole, span: layout.aligned(side) })
  }
}

fn Search.add(edit self, stretch: Stretch) {
  if stretch.span.is_empty() { return }
  address = if stretch.span.low > @anchor { stretch.span.low } else { stretch.span.high }
  @stretches.push(Stretch { ..stretch, address, distance: (address - @anchor).abs() }, is_better)
}

fn is_better(a: Stretch, b: Stretch) -> Bool {
  (a.is_sweep, b.direct_weight, b.direct_calls, a.distance, a.address)
    < (b.is_sweep, a.direct_weight, a.direct_calls, b.distance, b.address)
}
