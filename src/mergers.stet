// Matches the mergers that a policy declares with the lists in the directory.
import ./address { Address }
import ./directory { Directory }
import ./problems { Problems }

// From the main address of each list that's merged to the new address of its merger.
pub type Mergers = Map<Address, Address>

// Whether only lists are merged, and each only by a merger that names one of its addresses.
pub spec fn are_declared(
  mergers: Mergers,
  declared: Map<Address, List<Address>>,
  directory: Directory,
) -> Bool {
  every main, merger in mergers {
    directory.entries.get(main) is some(entry)
      and entry.role is :list(_)
      and declared.get(merger) is some(lists)
      and any list in lists { directory.owners.get(list) == main }
  }
}

pub fn resolve(
  declared: Map<Address, List<Address>>,
  directory: Directory,
  edit problems: Problems,
) -> Mergers {
  claim are_declared(result, declared, directory)

  var mergers = Map<Address, Address>()
  for merger, lists in declared {
    for list in lists {
      if directory.find(list) is some(entry) and entry.role is :list(_) {
        if mergers.put(entry.address, merger) is some(other) and other != merger {
          problems.add("the list {entry.address} is in two mergers: {other} and {merger}")
        }
      } else {
        problems.add("the merger {merger} names {list}, which isn't a list")
      }
    }
  }

  mergers
}
