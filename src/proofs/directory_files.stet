// Why the order of a list's rows decides nothing.
part of directory_files

proof fn distinct_items_permute(first: [Entry], second: [Entry]) {
  require first.all_distinct(entry => entry.address), second.all_distinct(entry => entry.address)
  require every entry in first { second.has(entry) }
  require every entry in second { first.has(entry) }
  claim is_permutation(first, second)
}

spec fn alias_count(row: Entry, main: Address, address: Address) -> Int {
  if row.address == main { row.aliases.count_of(address) } else { 0 }
}

spec fn target_count(row: Entry, main: Address, address: Address) -> Int {
  if row.address == main { row.targets().count_of(address) } else { 0 }
}

// How often an entry has an address is a sum over the rows, and a sum has no order.
proof fn counts_add_up(rows: [Entry], main: Address, address: Address) {
  claim rows_of(rows, main).flat_map(row => row.aliases).count_of(address)
    == rows.map(row => row.sorted()).sum(row => alias_count(row, main, address))
  claim rows_of(rows, main).flat_map(row => row.targets()).count_of(address)
    == rows.map(row => row.sorted()).sum(row => target_count(row, main, address))

  if rows.last() is some(last) {
    counts_add_up(rows[..rows.size - 1], main, address)
    permutation_count_of(last.sorted().aliases, last.aliases, address)
    permutation_count_of(last.sorted().targets(), last.targets(), address)
  }
}

proof fn joined_entries_are_alike(
  first: [Entry],
  second: [Entry],
  one: Entry,
  other: Entry,
  kind: Kind,
) {
  require are_reordered(first, second), one.address == other.address
  require is_joined(one, first, kind), is_joined(other, second, kind)
  claim one.sorted() == other.sorted()

  prove every address: Address {
    one.aliases.count_of(address) == other.aliases.count_of(address)
      and one.targets().count_of(address) == other.targets().count_of(address)
  } by {
    counts_add_up(first, one.address, address)
    counts_add_up(second, one.address, address)
  }

  directory.alike_entries_sort_the_same(one, other)
}

proof fn joined_entries_recur(
  first: [Entry],
  second: [Entry],
  ones: [Entry],
  others: [Entry],
  kind: Kind,
) {
  require are_reordered(first, second)
  require every one in ones {
    is_joined(one, first, kind) and first.any(row => row.address == one.address)
  }

  require every other in others { is_joined(other, second, kind) }
  require every row in second { others.any(other => other.address == row.address) }
  claim every one in ones.map(entry => entry.sorted()) {
    others.map(entry => entry.sorted()).has(one)
  }

  prove every one in ones { others.map(entry => entry.sorted()).has(one.sorted()) } by {
    if others.first_where(other => other.address == one.address) is some(other) {
      joined_entries_are_alike(first, second, one, other, kind)
    }
  }
}
