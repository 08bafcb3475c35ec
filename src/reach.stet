// Flattening: whom mail to an old address reached, through any nest of lists and forwards.
import graph
import ./address { Address }
import ./directory { Directory }

// Where mail goes next, by main addresses. A target outside the directory stays as it is.
fn next_hops(directory: Directory, main: Address) -> List<Address> {
  claim match directory.entries.get(main)?.role {
    some(:list(targets)) | some(:forward(targets)) =>
      result == targets.map(target => directory.find(target)?.address else target)
    else => result.is_empty()
  }

  entry = directory.entries.get(main) else return []
  entry.targets().map(target => directory.owners.get(target) else target)
}

// Whether mail stops here, at a person or outside both companies.
pub fn is_recipient(directory: Directory, main: Address) -> Bool {
  claim result == (directory.entries.get(main)?.role is not some(:list(_) | :forward(_)))

  entry = directory.entries.get(main) else return true
  entry.role is :person(_)
}

// Whether mail that's sent to one of `addresses` can never leave them.
spec fn is_closed(directory: Directory, addresses: Set<Address>) -> Bool {
  every address in addresses {
    every hop in next_hops(directory, address) { addresses.has(hop) }
  }
}

// Whether this is an entry's main address, or a target that's in neither directory.
pub spec fn is_listed(directory: Directory, address: Address) -> Bool {
  directory.entries.has(address)
    or (not directory.owners.has(address)
      and any _, entry in directory.entries { entry.targets().has(address) })
}

// Everywhere that mail to `main` goes. That's the smallest closed set that has `main` in it.
fn visited(directory: Directory, main: Address) -> Set<Address> {
  claim result.has(main) and is_closed(directory, result)
  claim every other: Set<Address> {
    if other.has(main) and is_closed(directory, other) { other.has_all(result) }
  }

  claim every address in result { address == main or is_listed(directory, address) }

  found = graph.reachable([main], address => next_hops(directory, address))

  // The search found each address from an earlier one, so no closed set can leave it out.
  prove is_trail(directory, main, found.keys())
  prove every other: Set<Address> {
    if other.has(main) and is_closed(directory, other) { other.has_all(found) }
  } by {
    trail_stays_inside(directory, main, found.keys(), found.size, other)
  }

  found
}

// Whether each address is `main`, or is one hop from an earlier address.
spec fn is_trail(directory: Directory, main: Address, trail: [Address]) -> Bool {
  every i in 0..trail.size {
    trail[i] == main or any j in 0..i { next_hops(directory, trail[j]).has(trail[i]) }
  }
}

proof fn trail_stays_inside(
  directory: Directory,
  main: Address,
  trail: [Address],
  count: Int,
  closed: Set<Address>,
) {
  require 0 <= count <= trail.size, is_trail(directory, main, trail)
  require closed.has(main), is_closed(directory, closed)
  claim every i in 0..count { closed.has(trail[i]) }

  if count > 0 {
    trail_stays_inside(directory, main, trail, count - 1, closed)
  }
}

// The people, by their main addresses, and the outside addresses that mail to `main` reached.
pub fn recipients(directory: Directory, main: Address) -> Set<Address> {
  claim every address: Address {
    result.has(address)
      == (visited(directory, main).has(address) and is_recipient(directory, address))
  }

  claim every address in result { address == main or is_listed(directory, address) }

  // A person's mail reached nobody else.
  claim if is_recipient(directory, main) {
    every address: Address { result.has(address) == (address == main) }
  }

  visited(directory, main).filter(address => is_recipient(directory, address))
}
