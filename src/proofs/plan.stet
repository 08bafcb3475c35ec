// Why a plan has just the input's entries, but for what it skips.
part of plan

// Whether the directory has just these entries, but for the order within each.
spec fn has_just(directory: Directory, entries: [Entry]) -> Bool {
  (every entry in entries {
    directory.entries.get(entry.address) is some(kept) and are_alike(kept, entry)
  })
    and every _, kept in directory.entries {
      any entry in entries { are_alike(kept, entry) }
    }
}

proof fn leavers_are_called_for(
  entries: [Entry],
  whole: Directory,
  policy: Policy,
  previous: [Row],
  sorted: [Row],
) {
  require has_just(whole, entries), is_permutation(sorted, previous)
  claim every skip: Skip {
    skipping.is_called_for(skip, whole, policy, history.announced_addresses(whole, sorted))
      == names_leaver(entries, policy, previous, skip)
  }

  prove every address: Address {
    whole.owners.has(address)
      == any entry in entries { entry.address == address or entry.aliases.has(address) }
  }

  prove every row: Row {
    (history.owner(whole, row) is not none) == has_owner(entries, row)
  }
}

proof fn only_skips_are_dropped(
  entries: [Entry],
  whole: Directory,
  rest: Directory,
  skips: [Skip],
) {
  require has_just(whole, entries)
  require every main: Address { rest.entries.has(main) == whole.entries.has(main) }
  require every main, entry in whole.entries { is_rest_of(entry, skips, rest.entries[main]) }
  claim every entry in entries {
    rest.entries.get(entry.address) is some(kept) and is_rest_of(entry, skips, kept)
  }

  claim every _, kept in rest.entries {
    any entry in entries { is_rest_of(entry, skips, kept) }
  }

  claim every address, main in rest.owners {
    any entry in entries {
      entry.address == main and (address == main or entry.aliases.has(address))
    }
  }

  prove every entry in entries { is_rest_of(entry, skips, rest.entries[entry.address]) } by {
    alike_entries_have_the_same_rest(
      entry,
      whole.entries[entry.address],
      skips,
      rest.entries[entry.address],
    )
  }
}

proof fn alike_entries_have_the_same_rest(entry: Entry, sorted: Entry, skips: [Skip], rest: Entry) {
  require are_alike(sorted, entry), is_rest_of(sorted, skips, rest)
  claim is_rest_of(entry, skips, rest)

  permutation_filter(sorted.targets(), entry.targets(), target => not skips.has(Skip {
    main: entry.address,
    target,
  }))
}
