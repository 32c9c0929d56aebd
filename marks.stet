// Finds the calls that limit a block's size, without walking all those of a busy block.
part of links

// How a call limits its block's size. The block can't shrink past a call's offset, or grow out of
// reach of where a jump with no offset lands. A block's marks are ordered with the second kind
// first, so only its least and its greatest matter to a resize.
pub data Mark {
  row: Int,
  offset: Int = no_offset,
  // The address where the jump lands. It limits nothing if the call has an offset, so it's then 0.
  landing: Int = 0,
  number: Int,
}

pub Mark is Ordered

// This stands for none, since an optional can't be ordered.
const no_offset = -1

pub fn Mark.has_offset(self) -> Bool { @offset != no_offset }

// A block that has used no more numbers than this has its calls walked each time that it's resized.
const most_calls_walked = 16

pub spec fn mark_of(key: (Int, Int), call: LiveCall) -> Mark {
  (row, number) = key
  offset = call.offset else return Mark { row, landing: call.route.first_hop(), number }
  Mark { row, offset, number }
}

// Whether a mark is that of one of these calls.
pub spec fn is_mark(calls: LiveCalls, mark: Mark) -> Bool {
  calls.get((mark.row, mark.number)) is some(call)
    and mark == mark_of((mark.row, mark.number), call)
}

// Whether these are the least and the greatest mark of a block's calls, or else it has none.
pub spec fn are_outer_marks(calls: LiveCalls, row: Int, marks: (Mark, Mark)?) -> Bool {
  (least, greatest) = marks else return every key, _ in calls { key.0 != row }
  is_mark(calls, least)
    and is_mark(calls, greatest)
    and least.row == row
    and greatest.row == row
    and every key, call in calls { key.0 != row or least <= mark_of(key, call) <= greatest }
}

// Returns the least and the greatest mark of a block's calls, if it has any.
pub fn Links.outer_marks(edit self, row: Size) -> (Mark, Mark)? {
  proved require @is_valid()
  claim @is_valid(), identical(@calls, old @calls), @keeps_numbers(old self)
  claim are_outer_marks(@calls, row, result)

  if not @indexed.has(row) {
    walked = @marks_of(row)
    prove every key, call in @calls { key.0 != row or walked.has(mark_of(key, call)) }
    if @next_number(row) <= most_calls_walked { return (try walked.min(), try walked.max()) }
    add_marks(edit @marks, walked)
    @indexed.add(row)
    proof keeps_cells(old self, self)
  }

  found = ends_of_row(@marks, row)
  prove every key, call in @calls { key.0 != row or @marks.has(mark_of(key, call)) }
  found
}

// Call this once a new call's cell has been filled.
inline fn Links.add_mark(edit self, row: Size, number: Int, cell: Int) {
  if @indexed.has(row) { _ = @marks.put(@mark_in(cell, number), ()) }
}

// Call this while the call is still in its cell.
inline fn Links.remove_mark(edit self, link: Link) {
  if @indexed.has(link.caller_row) { _ = @marks.remove(@mark_in(link.cell, link.number)) }
}

fn add_marks(edit marks: SortedMap<Mark, ()>, more: [Mark]) {
  proved require marks.is_valid()
  claim marks.is_valid(),
    every mark: Mark { marks.has(mark) == ((old marks).has(mark) or more.has(mark)) }

  for next in more { _ = marks.put(next, ()) }
}

fn ends_of_row(marks: SortedMap<Mark, ()>, row: Size) -> (Mark, Mark)? {
  proved require marks.is_valid()
  claim if result is some((least, greatest)) {
    marks.has(least) and marks.has(greatest) and least.row == row and greatest.row == row
  }

  claim every mark: Mark {
    if marks.has(mark) and mark.row == row {
      result is some((least, greatest)) and least <= mark <= greatest
    }
  }

  start = Mark { row, offset: Int.min_value(), landing: Int.min_value(), number: Int.min_value() }
  own = marks.iter().at_least(start).less_than(Mark { ..start, row: row + 1 })
  ((try own.first()).key, (try own.descending().first()).key)
}

fn Links.marks_of(self, row: Size) -> List<Mark> {
  proved require @is_valid()
  claim every mark: Mark {
    result.has(mark) == (mark.row == row and is_mark(@calls, mark))
  }

  var marks = List<Mark>(), lowest = 0
  while @first_from(row, lowest) is some(link) {
    invariant lowest >= 0 and every mark: Mark {
      marks.has(mark) == (mark.row == row and mark.number < lowest and is_mark(@calls, mark))
    }

    proof key_has_cell(self, link.key())
    marks.push(@mark_in(link.cell, link.number))
    lowest = link.number + 1
  }

  marks
}
