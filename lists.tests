test "each list keeps its own items, as they come and go" (steps: List<(u8, u8)>) {
  var lists = Lists.new(), plain = List.filled(5, List<Int>())
  for (pick, number) in steps {
    item = 1 + Int(number) % 20
    if plain.find_where(items => items.has(item)) is some(list) {
      lists.remove(list, item)
      plain[list].retain(other => other != item)
    } else {
      lists.add(pick % 5, item)
      plain[pick % 5].insert(0, item)
    }

    for list, items in plain { expect lists.items_of(list) == items }
  }
}
