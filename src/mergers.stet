// Matches the mergers that a policy declares with the lists in the directory.
import ./address { Address }
import ./directory { Directory }
import ./problems { Problems }

// From the main address of each list that's merged to the new address of its merger.
pub type Mergers = Map<Address, Address>

// Whether only lists are merged, and each only by a merger that names one of its addresses.
pub spec fn are_declared(
  mergers: Mergers,
  declared: Map<Address, List<Address>>,
  directory: Directory,
) -> Bool {
  every main, merger in mergers {
    directory.entries.get(main) is some(entry)
      and entry.role is :list(_)
      and declared.get(merger) is some(lists)
      and any list in lists { directory.owners.get(list) == main }
  }
}

// Whether every list that a merger names is in that merger.
pub spec fn are_carried_out(
  mergers: Mergers,
  declared: Map<Address, List<Address>>,
  directory: Directory,
) -> Bool {
  every merger, lists in declared { are_merged_into(merger, lists, mergers, directory) }
}

spec fn are_merged_into(
  merger: Address,
  lists: [Address],
  mergers: Mergers,
  directory: Directory,
) -> Bool {
  every list in lists {
    directory.owners.get(list) is some(main) and mergers.get(main) == merger
  }
}

// Whether the mergers name only lists, and no two of them name the same one.
pub spec fn are_possible(declared: Map<Address, List<Address>>, directory: Directory) -> Bool {
  every merger, lists in declared {
    every list in lists {
      directory.owners.get(list) is some(main)
        and directory.entries.get(main)?.role is some(:list(_))
        and every other, other_lists in declared {
          other == merger or every named in other_lists { directory.owners.get(named) != main }
        }
    }
  }
}

pub fn resolve(
  declared: Map<Address, List<Address>>,
  directory: Directory,
  edit problems: Problems,
) -> Mergers {
  claim are_declared(result, declared, directory)
  claim if problems.messages.is_empty() { are_carried_out(result, declared, directory) }

  // No sound merger is refused.
  claim if are_possible(declared, directory) { problems == old problems }

  var mergers = Map<Address, Address>()
  for merger, lists in declared {
    invariant are_declared(mergers, declared, directory)
    invariant if are_possible(declared, directory) { problems == old problems }
    invariant if problems.messages.is_empty() {
      every name, named in declared {
        _rest.has(name) or are_merged_into(name, named, mergers, directory)
      }
    }

    spec earlier = mergers
    spec was_sound = problems.messages.is_empty()
    for at, list in lists {
      invariant are_declared(mergers, declared, directory)
      invariant if are_possible(declared, directory) { problems == old problems }
      invariant if problems.messages.is_empty() {
        was_sound
          and are_merged_into(merger, lists[..at], mergers, directory)
          and every main, name in earlier { mergers.get(main) == name }
      }

      if directory.find(list) is some(entry) and entry.role is :list(_) {
        if mergers.put(entry.address, merger) is some(other) and other != merger {
          problems.add("the list {entry.address} is in two mergers: {other} and {merger}")
        }
      } else {
        problems.add("the merger {merger} names {list}, which isn't a list")
      }
    }
  }

  mergers
}
