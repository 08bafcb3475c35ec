// Both companies' people, lists and forwards, as they were before the merger.
import time
import unicode
import ./address { Address }
import ./problems { Problems }

part proofs/directory

// A name is copied into notices and sheets as it stands.
pub type Name = Text where not it.chars.any(char => unicode.category(char) is :control)

// Each run of white space, even of tabs and line breaks, becomes one space.
pub fn read_name(text: Str) -> Name? { Name.of(unicode.words(text).join(" ")) }

// Any part of the name may be empty.
pub data Person { given: Name, middle: Name, family: Name, started: time.Date? }

pub fn Person.full_name(self) -> Text {
  [@given, @middle, @family].filter(name => name != "").join(" ")
}

// A list and a forward both pass mail on, but only a list gets a new address.
pub type Role = person(Person) | list(members: List<Address>) | forward(targets: List<Address>)

// `address` is the entry's main address, by which the rest of the program knows it.
pub data Entry { address: Address, aliases: List<Address> = [], role: Role }

pub fn Entry.addresses(self) -> List<Address> { [@address] + @aliases }

pub fn Entry.targets(self) -> [Address] {
  match @role {
    :person(_) => []
    :list(targets) | :forward(targets) => targets
  }
}

// A list or a forward, by its main address, and an address that it names but doesn't go to.
pub data Skip { main: Address, target: Address }

// Whether `rest` differs from the entry only in order, and in lacking the targets that it skips.
pub spec fn is_rest_of(entry: Entry, skips: [Skip], rest: Entry) -> Bool {
  rest.address == entry.address
    and is_permutation(rest.aliases, entry.aliases)
    and match (entry.role, rest.role) {
      (:list(named), :list(kept)) | (:forward(named), :forward(kept)) => is_permutation(
        kept,
        named.filter(target => not skips.has(Skip { main: entry.address, target })),
      )
      else => rest.role == entry.role
    }
}

fn Entry.drop_targets(edit self, skips: Set<Skip>) {
  claim @address == old @address and @aliases == old @aliases
  claim is_rest_of(old self, skips.keys(), self)

  main = @address
  if edit @role is :list(targets) | :forward(targets) {
    targets.retain(target => not skips.has(Skip { main, target }))
  }
}

// Whether two entries differ only in the order of their aliases, members or targets.
pub spec fn are_alike(first: Entry, second: Entry) -> Bool {
  first.address == second.address
    and is_permutation(first.aliases, second.aliases)
    and match (first.role, second.role) {
      (:list(one), :list(other)) | (:forward(one), :forward(other)) => is_permutation(one, other)
      else => first.role == second.role
    }
}

pub fn Entry.sorted(self) -> Entry {
  claim are_alike(result, self)

  role: Role = match @role {
    :person(person) => :person(person)
    :list(members) => :list(members.sorted())
    :forward(targets) => :forward(targets.sorted())
  }

  Entry { address: @address, aliases: @aliases.sorted(), role }
}

pub proof fn alike_entries_sort_the_same(first: Entry, second: Entry) {
  require are_alike(first, second)
  claim first.sorted() == second.sorted()

  sorting_forgets_order(first.aliases, second.aliases)
  sorting_forgets_order(first.targets(), second.targets())
}

// Whether these are the same entries, but for their order and the order within each.
pub spec fn are_reordered(first: [Entry], second: [Entry]) -> Bool {
  is_permutation(first.map(entry => entry.sorted()), second.map(entry => entry.sorted()))
}

// Shuffling within each entry, and then shuffling the entries, counts as reordering them.
pub proof fn shuffles_are_reorderings(first: [Entry], between: [Entry], second: [Entry]) {
  require first.size == between.size, every i in 0..first.size { are_alike(first[i], between[i]) }
  require is_permutation(between, second)
  claim are_reordered(first, second)

  prove every i in 0..first.size { first[i].sorted() == between[i].sorted() } by {
    alike_entries_sort_the_same(first[i], between[i])
  }

  prove first.map(entry => entry.sorted()) == between.map(entry => entry.sorted())

  permutation_map(between, second, entry => entry.sorted())
}

pub fn Entry.description(self) -> Text {
  match @role {
    :person(person) => "{person.full_name()} <{@address}>"
    :list(_) => "the list {@address}"
    :forward(_) => "the forward {@address}"
  }
}

pub type Directory {
  pub readonly entries: Map<Address, Entry> = Map(),   // By main address, in that order.
  pub readonly owners: Map<Address, Address> = Map(),  // From any old address to its main one.
}
  claim every main, entry in @entries { entry.address == main and @owners.get(main) == main }
  claim every main, entry in @entries {
    every alias in entry.aliases { @owners.get(alias) == main }
  }

  // Every old address is one that its entry lists.
  claim every address, main in @owners {
    @entries.get(main) is some(entry) and (address == main or entry.aliases.has(address))
  }

// Fails if two entries have an address in common. The order of the input is forgotten here.
pub fn Directory.new(entries: [Entry]) -> Directory {
  claim if succeeds {
    every entry in entries {
      result.entries.get(entry.address) is some(kept) and are_alike(kept, entry)
    }
  }

  claim if succeeds {
    every _, kept in result.entries {
      any entry in entries { are_alike(kept, entry) }
    }
  }

  Directory.of_unsorted(entries.map(entry => entry.sorted()))
}

fn Directory.of_unsorted(take entries: List<Entry>) -> Directory {
  entries.sort_by(entry => entry.address)
  Directory.of_sorted(entries)
}

fn Directory.of_sorted(entries: [Entry]) -> Directory {
  claim if succeeds {
    every entry in entries { result.entries.get(entry.address) == entry }
  }

  claim if succeeds {
    every _, entry in result.entries { entries.has(entry) }
  }

  var directory = Directory {}, problems = Problems {}
  for at, entry in entries {
    invariant if problems.messages.is_empty() {
      every done in entries[..at] { directory.entries.get(done.address) == done }
    }

    if entry.addresses().first_where(address => directory.owners.has(address)) is some(used) {
      other = directory.entries[directory.owners[used]]
      problems.add("{used} is listed twice: for {other.description()} and {entry.description()}")
    } else {
      directory.add(entry)
    }
  }

  problems.fail_if_any()
  directory
}

fn Directory.add(edit self, entry: Entry) {
  proved require every address in entry.addresses() { not @owners.has(address) }
  claim @entries.get(entry.address) == entry
  claim every main, other in old @entries { @entries.get(main) == other }
  claim every main, _ in @entries { main == entry.address or (old @entries).has(main) }

  addresses = entry.addresses()
  for at, address in addresses {
    invariant every key: Address {
      @owners.get(key)
        == if addresses[..at].has(key) { entry.address } else { (old @owners).get(key) }
    }

    @owners[address] = entry.address
  }

  @entries[entry.address] = entry
}

pub fn Directory.drop_targets(edit self, skips: [Skip]) {
  claim every main: Address { @entries.has(main) == (old @entries).has(main) }
  claim every main, entry in old @entries { is_rest_of(entry, skips, @entries[main]) }

  dropped = Set.of(skips)
  for _, edit entry in @entries { entry.drop_targets(dropped) }
}

// The same entries in another order are refused too, or give the very same directory.
pub proof fn order_is_forgotten(first: [Entry], second: [Entry]) {
  require are_reordered(first, second)
  claim identical(some(Directory(first)) catch _ { none }, some(Directory(second)) catch _ { none })

  sorted_directories_agree(first.map(entry => entry.sorted()), second.map(entry => entry.sorted()))
}

// Finds an entry by its main address or by an alias.
pub fn Directory.find(self, address: Address) -> read Entry? {
  @entries.get(try @owners.get(address))
}

pub fn Directory.staff(self) -> List<Entry> {
  @entries.values().filter(entry => entry.role is :person(_))
}

pub fn Directory.lists(self) -> List<Entry> {
  @entries.values().filter(entry => entry.role is :list(_))
}
