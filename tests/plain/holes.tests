// The free bytes of a region, as a sorted list that's searched from one end.
import /span { Span }

pub type Holes { spans: List<Span> = [] }

pub fn Holes.new() -> Holes { Holes {} }

pub fn Holes.first_fit(self, span: Span, size: Int) -> Int? {
  for hole in @spans {
    address = max(hole.low, span.low)
    if address <= min(hole.high + 1 - size, span.high) { return address }
  }

  none
}

pub fn Holes.last_fit(self, span: Span, size: Int) -> Int? {
  for hole in reverse @spans {
    address = min(hole.high + 1 - size, span.high)
    if address >= max(hole.low, span.low) { return address }
  }

  none
}

pub fn Holes.occupy(edit self, start: Int, size: Int) {
  index = @spans.partition_point(hole => hole.high < start)
  hole = @spans.remove(index)
  for rest in [hole.after(start + size - 1), hole.up_to(start - 1)] {
    if not rest.is_empty() { @spans.insert(index, rest) }
  }
}

pub fn Holes.release(edit self, start: Int, size: Int) {
  var index = @spans.partition_point(hole => hole.low < start)
  var low = start, high = start + size - 1
  if @spans.get(index)?.low == high + 1 { high = @spans.remove(index).high }
  if @spans.get(index - 1)?.high == low - 1 {
    index -= 1
    low = @spans.remove(index).low
  }

  @spans.insert(index, Span { low, high })
}
