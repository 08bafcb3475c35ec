// Where mail to each old and new address goes after the merger.
import ./address { Address }
import ./address_book { Holder, holder_of }
import ./address_rows { Row }
import ./directory { Entry, Skip }
import ./history
import ./plan { Plan, is_outside }
import ./reach

part proofs/routing

// The main addresses of the entries that a holder stands for.
fn sources(plan: Plan, holder: Holder) -> List<Address> {
  claim every main: Address {
    result.has(main) == match holder {
      :entry(own) => main == own
      :merger(name) => plan.book.mergers.get(main) == name
    }
  }

  match holder {
    :entry(main) => [main]
    :merger(name) => plan.book.mergers.filter((_, merger) => merger == name).keys()
  }
}

// Whom a holder's mail goes to, by their old addresses. Each list is flattened before it's merged,
// so a merger adds nobody to the lists and forwards that lead to it.
pub fn audience(plan: Plan, holder: Holder) -> Set<Address> {
  claim every address: Address {
    result.has(address) == any source in sources(plan, holder) {
      reach.recipients(plan.book.directory, source).has(address)
    }
  }

  claim if holder is :entry(main) and reach.is_recipient(plan.book.directory, main) {
    every address: Address { result.has(address) == (address == main) }
  }

  claim every address in result {
    reach.is_recipient(plan.book.directory, address)
      and (sources(plan, holder).has(address) or reach.is_listed(plan.book.directory, address))
  }

  mains = sources(plan, holder)
  var found = Set<Address>()
  for at, main in mains {
    invariant every address: Address {
      found.has(address)
        == any source in mains[..at] { reach.recipients(plan.book.directory, source).has(address) }
    }

    found.add_all(reach.recipients(plan.book.directory, main))
  }

  found
}

// Where a recipient's mail is delivered. An outside address stays as it is.
pub fn mailbox(plan: Plan, recipient: Address) -> Address {
  claim match plan.book.directory.entries.get(recipient)?.role {
    some(:person(_)) => plan.book.new_addresses.get(:entry(recipient)) == result
    none => result == recipient
    else => true
  }

  plan.new_address(recipient) else recipient
}

// The mailboxes that mail to an address is delivered to, in order.
pub fn route(plan: Plan, address: Address) -> List<Address> {
  // Nobody is reached twice.
  claim result.all_distinct(each => each)
  claim if plan.book.holder(address) is some(holder) {
    every box: Address {
      result.has(box) == any recipient in audience(plan, holder) { mailbox(plan, recipient) == box }
    }
  }

  claim if plan.book.holder(address) is none { result.is_empty() }

  holder = plan.book.holder(address) else return []
  mailboxes = audience(plan, holder).keys().map(recipient => mailbox(plan, recipient))
  sorted_without_repeats(mailboxes)
}

fn sorted_without_repeats(addresses: [Address]) -> List<Address> {
  claim result.all_distinct(each => each)
  claim every address: Address { result.has(address) == addresses.has(address) }

  Set.of(addresses).keys().sorted()
}

// Whether this is one of the entry's old addresses, its new one, or one from an earlier run.
spec fn answers_to(plan: Plan, entry: Entry, address: Address) -> Bool {
  plan.book.directory.entries.get(entry.address) == entry
    and (address == entry.address
      or entry.aliases.has(address)
      or plan.new_address(entry.address) == address
      or plan.book.announced.get(address) == holder_of(plan.book.mergers, entry.address))
}

// Whether two entries are the same one, or are lists in the same merger.
spec fn are_combined(plan: Plan, first: Address, second: Address) -> Bool {
  first == second
    or (plan.book.mergers.get(first) is some(name) and plan.book.mergers.get(second) == name)
}

// Whether the row has this as its new address, and has an owner.
spec fn is_owned(plan: Plan, row: Row, address: Address) -> Bool {
  row.new_address == address and history.owner(plan.book.directory, row) is not none
}

// No stray address is routed, so the rules below cover all mail.
pub proof fn only_entries_are_routed(plan: Plan, address: Address) {
  require not route(plan, address).is_empty()
  claim any _, entry in plan.book.directory.entries { answers_to(plan, entry, address) }

  if plan.book.directory.owners.get(address) is some(main) {
    prove answers_to(plan, plan.book.directory.entries[main], address)
  } else if plan.book.new_holders.get(address) is some(holder) {
    prove route(plan, address).has(route(plan, address)[0])
    prove not sources(plan, holder).is_empty()
    spec main = sources(plan, holder)[0]
    prove sources(plan, holder).has(main)
    prove answers_to(plan, plan.book.directory.entries[main], address)
  } else if plan.previous.first_where(row => is_owned(plan, row, address)) is some(row)
      and history.owner(plan.book.directory, row) is some(main) {
    prove answers_to(plan, plan.book.directory.entries[main], address)
  }
}

pub proof fn personal_mail_reaches_just_that_person(plan: Plan, person: Entry, address: Address) {
  require person.role is :person(_), answers_to(plan, person, address)
  claim plan.new_address(person.address) is some(own) and route(plan, address) == [own]

  entry_holds_its_addresses(plan, person, address)
  prove plan.book.holder(address) == :entry(person.address)
  prove every other: Address {
    audience(plan, :entry(person.address)).has(other) == (other == person.address)
  }

  prove every box in route(plan, address) { box == mailbox(plan, person.address) }
  prove route(plan, address).has(mailbox(plan, person.address))
}

// This and the next hold for forwards as well as lists.
pub proof fn no_member_is_lost(plan: Plan, list: Entry, address: Address, source: Address) {
  require answers_to(plan, list, address), are_combined(plan, list.address, source)
  claim every member in reach.recipients(plan.book.directory, source) {
    route(plan, address).has(mailbox(plan, member))
  }

  entry_holds_its_addresses(plan, list, address)
  prove sources(plan, holder_of(plan.book.mergers, list.address)).has(source)
}

// Mail only goes to the audience, which by its own claim is those whom the sources already reached.
// The only sources are this list and those that are merged with it.
pub proof fn only_a_merger_adds_members(plan: Plan, list: Entry, address: Address) {
  require answers_to(plan, list, address)

  spec holder = holder_of(plan.book.mergers, list.address)
  claim every box in route(plan, address) {
    any member in audience(plan, holder) { mailbox(plan, member) == box }
  }

  claim every source in sources(plan, holder) { are_combined(plan, list.address, source) }

  entry_holds_its_addresses(plan, list, address)
}

// Postfix looks each result up again, so a mailbox that led anywhere else would leak mail.
pub proof fn no_mailbox_is_forwarded_further(
  plan: Plan,
  entry: Entry,
  address: Address,
  box: Address,
) {
  require answers_to(plan, entry, address), route(plan, address).has(box)
  claim route(plan, box) == [box]
    or (route(plan, box).is_empty() and is_outside(plan.book.policy, box))

  entry_holds_its_addresses(plan, entry, address)
  prove every member in audience(plan, holder_of(plan.book.mergers, entry.address)) {
    if mailbox(plan, member) == box {
      route(plan, box) == [box]
        or (route(plan, box).is_empty() and is_outside(plan.book.policy, box))
    }
  } by {
    members_mailbox_is_final(plan, entry.address, member, box)
  }
}

// Whether a merger in the policy names both lists, by any of their old addresses.
spec fn are_named_together(plan: Plan, first: Address, second: Address) -> Bool {
  any _, named in plan.book.policy.mergers {
    (any address in named { plan.book.directory.owners.get(address) == first })
      and any address in named { plan.book.directory.owners.get(address) == second }
  }
}

pub proof fn lists_combine_just_as_declared(plan: Plan, first: Address, second: Address) {
  require first != second
  claim are_combined(plan, first, second) == are_named_together(plan, first, second)
}

// Nobody gets mail because their new mailbox has the address of some other member.
pub proof fn staff_get_mail_only_as_members(
  plan: Plan,
  list: Entry,
  address: Address,
  person: Address,
) {
  require answers_to(plan, list, address)
  require plan.book.directory.entries.get(person)?.role is some(:person(_))

  spec members = audience(plan, holder_of(plan.book.mergers, list.address))
  claim route(plan, address).has(mailbox(plan, person)) == members.has(person)

  entry_holds_its_addresses(plan, list, address)
  prove every member in members {
    member == person or mailbox(plan, member) != mailbox(plan, person)
  } by {
    member_is_staff_or_outside(plan, list.address, member)
  }
}

// Private mail stays private: unless the policy merges a list, it has just the staff that it had.
pub proof fn unmerged_list_keeps_its_staff(
  plan: Plan,
  list: Entry,
  address: Address,
  person: Address,
) {
  require answers_to(plan, list, address), not are_named_together(plan, list.address, list.address)
  require plan.book.directory.entries.get(person)?.role is some(:person(_))
  claim route(plan, address).has(mailbox(plan, person))
    == reach.recipients(plan.book.directory, list.address).has(person)

  staff_get_mail_only_as_members(plan, list, address, person)
  prove holder_of(plan.book.mergers, list.address) == :entry(list.address)
  prove sources(plan, :entry(list.address)).has(list.address)
}

// What an earlier run gave out goes just where the row's old address goes.
pub proof fn announced_address_follows_its_owner(plan: Plan, row: Row, owner: Entry) {
  require plan.previous.has(row), plan.book.directory.entries.get(owner.address) == owner
  require owner.role is not :forward(_), owner.addresses().has(row.old_address)
  claim answers_to(plan, owner, row.new_address)
  claim route(plan, row.new_address) == route(plan, row.old_address)

  entry_holds_its_addresses(plan, owner, row.new_address)
  entry_holds_its_addresses(plan, owner, row.old_address)
}

// A leaver's mail never goes to a newcomer. Only a declared forward can pass it on.
pub proof fn address_with_no_owner_is_retired(plan: Plan, row: Row, address: Address) {
  require plan.previous.has(row), history.owner(plan.book.directory, row) is none
  require address == row.old_address or address == row.new_address
  require every other in plan.previous { not is_owned(plan, other, address) }
  claim not plan.book.new_holders.has(address)
  claim route(plan, address).is_empty()
    or plan.book.directory.find(address)?.role is some(:forward(_))

  prove not plan.book.announced.has(address)
  prove plan.book.retired.has(address)
}

// Nor does it if the leaver is known only from a list or a forward that skips them.
pub proof fn skipped_address_reaches_nobody(plan: Plan, skip: Skip) {
  require plan.skips.has(skip)
  claim every main: Address { plan.new_address(main) != skip.target }
  claim route(plan, skip.target).is_empty()
}
