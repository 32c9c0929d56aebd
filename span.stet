// The numbers from low to high, including both. It's empty if high is less than low.
pub data Span { low: Int, high: Int }

pub fn Span.is_empty(self) -> Bool { @high < @low }

pub fn Span.size(self) -> Int { max(@high - @low + 1, 0) }

pub fn Span.has(self, number: Int) -> Bool { @low <= number <= @high }

pub fn Span.contains(self, other: Span) -> Bool { @low <= other.low and other.high <= @high }

pub fn Span.intersection(self, other: Span) -> Span {
  claim every number: Int { result.has(number) == (@has(number) and other.has(number)) }

  Span { low: max(@low, other.low), high: min(@high, other.high) }
}

pub fn Span.up_to(self, number: Int) -> Span { Span { low: @low, high: min(@high, number) } }

pub fn Span.after(self, number: Int) -> Span { Span { low: max(@low, number + 1), high: @high } }
