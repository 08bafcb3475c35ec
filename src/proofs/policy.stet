// Why sorting a policy's settings forgets their order.
part of policy

proof fn texts_sort_the_same(first: [Text], second: [Text]) {
  require is_permutation(first, second)
  claim first.sorted() == second.sorted()
}

proof fn keys_sort_the_same(first: [Text], second: [Text]) {
  require first.all_distinct(key => key), second.all_distinct(key => key)
  require every key: Text { first.has(key) == second.has(key) }
  claim first.sorted() == second.sorted()

  texts_sort_the_same(first, second)
}

proof fn pairs_sort_the_same(first: Map<Text, Text>, second: Map<Text, Text>) {
  require first == second
  claim sorted_pairs(first) == sorted_pairs(second)

  keys_sort_the_same(first.keys(), second.keys())
}

proof fn groups_sort_the_same(first: Map<Text, List<Text>>, second: Map<Text, List<Text>>) {
  require are_same_groups(first, second)
  claim sorted_groups(first) == sorted_groups(second)

  keys_sort_the_same(first.keys(), second.keys())
  prove every name, items in first { items.sorted() == second[name].sorted() } by {
    texts_sort_the_same(items, second[name])
  }
}
