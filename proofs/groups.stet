// Why a group's count of calls from outside is right.
part of reach

// Counts the calls that lead to a row from others, apart from these.
spec fn calls_from_outside(calls: LiveCalls, row: Int, rows: [Int]) -> Int {
  calls.entry_list()
    .count(entry => is_incoming(entry.key.0, entry.value, row) and not rows.has(entry.key.0))
}

// Counts the calls from one row to another that have at least this number.
spec fn calls_between(calls: LiveCalls, from: Int, to: Int, lowest: Int) -> Int {
  opaque
  calls.entry_list().count(
    entry => is_incoming(entry.key.0, entry.value, to)
      and entry.key.0 == from
      and entry.key.1 >= lowest
  )
}

proof fn passes_next_call(calls: LiveCalls, next: (Int, Int), lowest: Int) {
  require calls.has(next), lowest <= next.1
  require every key, _ in calls { not (key.0 == next.0 and lowest <= key.1 < next.1) }
  claim every to: Int {
    calls_between(calls, next.0, to, lowest)
      == calls_between(calls, next.0, to, next.1 + 1) + Int(is_incoming(next.0, calls[next], to))
  }
}

proof fn passes_last_call(calls: LiveCalls, from: Int, lowest: Int) {
  require every key, _ in calls { not (key.0 == from and key.1 >= lowest) }
  claim every to: Int { calls_between(calls, from, to, lowest) == 0 }
}

proof fn discounts_member(calls: LiveCalls, rows: [Int], done: Int) {
  require are_distinct(rows), 0 <= done < rows.size, every key, _ in calls { key.1 >= 0 }
  claim every row: Int {
    calls_from_outside(calls, row, rows[..done])
      == calls_from_outside(calls, row, rows[..done + 1]) + calls_between(calls, rows[done], row, 0)
  }
}

proof fn rows_name_group(code: Allocator, group: [BlockId], rows: [Size]) {
  require every id in group { code.blocks.has(id) }
  require every row: Size {
    rows.has(row) == any id in group { row_of(id) == row }
  }

  claim every id: BlockId {
    group.has(id) == (code.blocks.has(id) and rows.has(row_of(id)))
  }

  claim every id in group {
    code.outside_calls(id, group) == calls_from_outside(code.links.calls, row_of(id), rows)
  } by {
    prove every key, call in code.links.calls {
      (call.target == id and not group.has(call.caller))
        == (is_incoming(key.0, call, row_of(id)) and not rows.has(key.0))
    } by {
      call_is_counted(code.layout, code.blocks, code.stubs, code.links.calls, key)
    }
  }
}

proof fn member_is_uncalled(
  layout: Layout,
  table: Blocks,
  old_calls: LiveCalls,
  calls: LiveCalls,
  rows: [Int],
  row: Size,
) {
  require counts_calls(layout, table, calls), lacks_calls_of(calls, old_calls, rows)
  require calls_from_outside(old_calls, row, rows) == 0
  claim table.entry(row).calls == 0

  prove every key, call in calls { not is_incoming(key.0, call, row) }
}
