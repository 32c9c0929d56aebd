// The words in which the tries' helpers say what they do to the hooks.
part of tries

// What a hook leads to, which is 0 if it's empty or isn't in use.
spec fn Tries.trie_on(self, hook: Hook) -> Int {
  opaque
  if @owner(hook) is none { return 0 }
  match hook {
    :root(target) => @roots.at(target, 0)
    :child(node, digit) => @nodes.at(node, digit)
    :after(stub) => 2 * @stubs.at(stub, sibling)
  }
}

// The target whose trie a hook is in.
spec fn Tries.owner(self, hook: Hook) -> Int? {
  match hook {
    :root(target) => target
    :child(node, _) => @targets.get(2 * node + 1)
    :after(stub) => @targets.get(2 * stub)
  }
}

spec fn Tries.is_for(self, trie: Int, target: Int?) -> Bool {
  target is not none and @targets.get(trie) == target
}

// Whether a stub or a node is in use for a target, and no hook leads to it.
spec fn Tries.is_loose(self, trie: Int, target: Int?) -> Bool {
  @is_for(trie, target) and @is_unhooked(trie)
}

spec fn Tries.is_unhooked(self, trie: Int) -> Bool {
  every hook: Hook { @trie_on(hook) != trie }
}

spec fn Tries.has_same_stubs(self, before: Tries) -> Bool {
  @count == before.count and every row: Int { @stub(row) == before.stub(row) }
}

// Whether two loose tries became `made`, with no change to a stub or to anything else that's loose.
spec fn Tries.is_rearranged(self, before: Tries, first: Int, second: Int, made: Int) -> Bool {
  @has_same_stubs(before) and every trie, target in before.targets {
    if trie != first and trie != second and before.is_unhooked(trie) {
      @is_loose(trie, target) and trie != made
    }
  }
}
