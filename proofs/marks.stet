// How the index of marks in marks.stet agrees with its calls.
part of links

// The index has just the marks of the calls whose rows are indexed.
spec fn indexes(marks: SortedMap<Mark, ()>, indexed: Set<Int>, calls: LiveCalls) -> Bool {
  opaque

  claim not result or marks.is_valid()

  marks.is_valid() and every mark: Mark {
    marks.has(mark) == (indexed.has(mark.row) and is_mark(calls, mark))
  }
}

// Adding or removing a call only changes its own mark.
proof fn indexes_call(before: Links, after: Links, key: (Int, Int)) {
  require is_key(key), indexes(before.marks, before.indexed, before.calls), after.marks.is_valid()
  require identical(after.indexed, before.indexed)
  require every other: (Int, Int) {
    other == key or after.calls.get(other) == before.calls.get(other)
  }

  require before.calls.has(key) != after.calls.has(key)
  require every mark: Mark {
    call = after.calls.get(key) else before.calls[key]
    after.marks.has(mark)
      == if before.indexed.has(key.0) and mark == mark_of(key, call) {
        after.calls.has(key)
      } else {
        before.marks.has(mark)
      }
  }

  claim indexes(after.marks, after.indexed, after.calls)
}

// The cells have nothing to do with the index.
proof fn keeps_cells(before: Links, after: Links) {
  require before.is_valid()
  require identical(after, Links { ..before, marks: after.marks, indexed: after.indexed })
  claim after.is_sound(), after.keeps_numbers(before)

  prove every row: Int { after.is_sound_row(row) == before.is_sound_row(row) }
  prove every cell: Int { after.is_sound_cell(cell) == before.is_sound_cell(cell) }
}
