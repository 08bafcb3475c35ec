// Why sorting a policy's settings forgets their order, and nothing else.
part of policy

proof fn texts_sort_the_same(first: [Text], second: [Text]) {
  require is_permutation(first, second)
  claim first.sorted() == second.sorted()
}

proof fn keys_sort_the_same(first: [Text], second: [Text]) {
  require first.all_distinct(key => key), second.all_distinct(key => key)
  require every key: Text { first.has(key) == second.has(key) }
  claim first.sorted() == second.sorted()

  texts_sort_the_same(first, second)
}

proof fn pairs_sort_the_same(first: Map<Text, Text>, second: Map<Text, Text>) {
  require first == second
  claim sorted_pairs(first) == sorted_pairs(second)

  keys_sort_the_same(first.keys(), second.keys())
}

proof fn groups_sort_the_same(first: Map<Text, List<Text>>, second: Map<Text, List<Text>>) {
  require are_same_groups(first, second)
  claim sorted_groups(first) == sorted_groups(second)

  keys_sort_the_same(first.keys(), second.keys())
  prove every name, items in first { items.sorted() == second[name].sorted() } by {
    texts_sort_the_same(items, second[name])
  }
}

proof fn sorting_keeps_groups(groups: Map<Text, List<Text>>) {
  spec sorted = Map.of_pairs(sorted_groups(groups))
  claim every name, _ in sorted { groups.has(name) }
  claim every name, items in groups { sorted.get(name) == items.sorted() }

  prove every name, items in groups { sorted_groups(groups).has((name, items.sorted())) }
}

proof fn sorting_keeps_mergers(written: Map<Text, List<Text>>, policy: Policy) {
  require are_same_mergers(Map.of_pairs(sorted_groups(written)), policy.domain, policy.mergers)
  claim are_same_mergers(written, policy.domain, policy.mergers)

  sorting_keeps_groups(written)
  prove every name, texts in written {
    has_merger(policy.mergers, policy.domain.address(name), texts)
  } by {
    prove has_merger(policy.mergers, policy.domain.address(name), texts.sorted())
  }
}
