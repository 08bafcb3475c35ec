// The finished assignment, in which every person and every list has a new address.
import ./address { Address }
import ./address_book { AddressBook, Holder, holder_of }
import ./address_rows { Row }
import ./directory { Directory, Entry, Skip, are_alike, is_rest_of }
import ./history
import ./mergers
import ./naming { Collision }
import ./policy { Policy }
import ./problems { Problems }
import ./skipping

part proofs/plan

pub type Plan {
  pub readonly book: AddressBook,
  pub readonly collisions: Map<Holder, Collision>,
  pub readonly previous: List<Row>,  // The last run's sheet, sorted.
  pub readonly skips: List<Skip>,
}
  claim everyone_has_an_address(@book)
  claim history.are_carried_over(@book, @previous)
  claim mergers.are_carried_out(@book.mergers, @book.policy.mergers, @book.directory)
  claim every _, entry in @book.directory.entries {
    are_known_or_outside(entry.targets(), @book.directory, @book.policy)
  }

  // No forward's address is given out.
  claim every main, entry in @book.directory.entries {
    entry.role is not :forward(_) or not @book.new_holders.has(main)
  }

  // No outside member's address is given out.
  claim every _, entry in @book.directory.entries {
    every target in entry.targets() {
      @book.directory.owners.has(target) or not @book.new_holders.has(target)
    }
  }

  // Nobody who's still here is skipped, whether they're named by an old address or an announced
  // one.
  claim every skip in @skips {
    not @book.directory.owners.has(skip.target) and not @book.announced.has(skip.target)
  }

  // No skipped address is given out.
  claim every skip in @skips { not @book.new_holders.has(skip.target) }

spec fn everyone_has_an_address(book: AddressBook) -> Bool {
  every main, entry in book.directory.entries {
    entry.role is :forward(_) or book.new_addresses.has(holder_of(book.mergers, main))
  }
}

// Whether an address is in neither an old domain nor the new one.
pub spec fn is_outside(policy: Policy, address: Address) -> Bool {
  not policy.companies.has(address.domain()) and address.domain() != policy.domain
}

spec fn are_known_or_outside(targets: [Address], directory: Directory, policy: Policy) -> Bool {
  every target in targets { directory.owners.has(target) or is_outside(policy, target) }
}

// Every old address has to be in a company's domain, though a forward's may be in the new one.
fn check_domains(directory: Directory, policy: Policy, edit problems: Problems) {
  for address, main in directory.owners {
    if address.domain() == policy.domain and directory.entries[main].role is :forward(_) {
      continue
    }

    if not policy.companies.has(address.domain()) {
      problems.add("{address} is in a domain that the policy's companies don't have")
    }
  }
}

fn unknown_target_message(entry: Entry, target: Address, announced: Set<Address>) -> Text {
  message = "{entry.description()} goes to {target}, which is in neither directory"
  if not announced.has(target) { return message }
  "{message}: an earlier run gave it out, and members go by their old addresses"
}

// Refuses a member or a target that's in a company's domain or the new one, but in neither
// directory. Its address could be given out, and whoever got it would join a list that nobody had
// put them on. Those that are skipped have already been dropped from `directory`.
fn check_targets(
  directory: Directory,
  policy: Policy,
  announced: Set<Address>,
  edit problems: Problems,
) {
  claim if problems.messages.is_empty() {
    every _, entry in directory.entries { are_known_or_outside(entry.targets(), directory, policy) }
  }

  for _, entry in directory.entries {
    spec was_sound = problems.messages.is_empty()
    for at, target in entry.targets() {
      invariant if problems.messages.is_empty() {
        was_sound and are_known_or_outside(entry.targets()[..at], directory, policy)
      }

      if directory.owners.has(target) { continue }
      if policy.companies.has(target.domain()) or target.domain() == policy.domain {
        problems.add(unknown_target_message(entry, target, announced))
      }
    }
  }
}

fn check_addresses(book: AddressBook, edit problems: Problems) {
  claim if problems.messages.is_empty() { everyone_has_an_address(book) }

  for main, entry in book.directory.entries {
    if entry.role is not :forward(_) and not book.new_addresses.has(holder_of(book.mergers, main)) {
      problems.add("no pattern gives {entry.description()} a free address")
    }
  }
}

spec fn has_owner(entries: [Entry], row: Row) -> Bool {
  any entry in entries {
    entry.role is not :forward(_)
      and (entry.address == row.old_address or entry.aliases.has(row.old_address))
  }
}

// Whether the skip's list or forward names its target, which is in a company's domain but is no
// entry's address or alias, and isn't the new address in any person's or list's row.
spec fn names_leaver(entries: [Entry], policy: Policy, previous: [Row], skip: Skip) -> Bool {
  policy.companies.has(skip.target.domain())
    and (any entry in entries {
      entry.address == skip.main and entry.targets().has(skip.target)
    })
    and (every entry in entries {
      entry.address != skip.target and not entry.aliases.has(skip.target)
    })
    and every row in previous {
      row.new_address != skip.target or not has_owner(entries, row)
    }
}

pub fn Plan.new(
  entries: [Entry],
  take policy: Policy,
  previous: [Row] = [],
  skip_unknown: Bool = false,
) -> Plan {
  claim if succeeds { identical(result.book.policy, old policy) }

  claim if succeeds { is_permutation(result.previous, previous) }

  // Each list or forward has one skip for each leaver that it names, and only with the option.
  claim if succeeds { result.skips.all_distinct(skip => skip) }
  claim if succeeds {
    every skip: Skip {
      result.skips.has(skip) == (skip_unknown and names_leaver(entries, old policy, previous, skip))
    }
  }

  // Nobody is left out, and no list or forward loses anyone without a skip of its own.
  claim if succeeds {
    every entry in entries {
      result.book.directory.entries.get(entry.address) is some(kept)
        and is_rest_of(entry, result.skips, kept)
    }
  }

  // No entry or old address is made up.
  claim if succeeds {
    every _, kept in result.book.directory.entries {
      any entry in entries { is_rest_of(entry, result.skips, kept) }
    }
  }

  claim if succeeds {
    every address, main in result.book.directory.owners {
      any entry in entries {
        entry.address == main and (address == main or entry.aliases.has(address))
      }
    }
  }

  var directory = Directory(entries)
  spec whole = directory
  rows = address_rows.in_order(previous)
  announced = history.announced_addresses(directory, rows)
  proof leavers_are_called_for(entries, whole, policy, previous, rows)
  skips = if skip_unknown { skipping.find(directory, policy, announced) } else { [] }
  if not skips.is_empty() { directory.drop_targets(skips) }
  proof only_skips_are_dropped(entries, whole, directory, skips)
  Plan.for_directory(directory, policy, rows, announced, skips)
}

fn plan_unless_refused(
  entries: [Entry],
  policy: Policy,
  previous: [Row],
  skip_unknown: Bool,
) -> Plan? {
  some(Plan(entries, policy, previous, skip_unknown)) catch Problems(_) { none }
}

// The same entries and rows in another order are refused too, or give the very same plan.
pub proof fn input_order_decides_nothing(
  first: [Entry],
  second: [Entry],
  policy: Policy,
  first_rows: [Row],
  second_rows: [Row],
  skip_unknown: Bool,
) {
  require directory.are_reordered(first, second), is_permutation(first_rows, second_rows)
  claim if plan_unless_refused(first, policy, first_rows, skip_unknown) returns one
      and plan_unless_refused(second, policy, second_rows, skip_unknown) returns other {
    identical(one, other)
  }

  directory.order_is_forgotten(first, second)
  address_rows.order_is_forgotten(first_rows, second_rows)
}

// If nobody has left, the option changes neither the plan nor whether there is one.
pub proof fn skipping_nobody_changes_nothing(entries: [Entry], policy: Policy, previous: [Row]) {
  require every skip: Skip { not names_leaver(entries, policy, previous, skip) }
  claim if plan_unless_refused(entries, policy, previous, true) returns one
      and plan_unless_refused(entries, policy, previous, false) returns other {
    identical(one, other)
  }

  if (some(Directory(entries)) catch _ { none }) is some(whole) {
    spec rows = address_rows.in_order(previous)
    leavers_are_called_for(entries, whole, policy, previous, rows)
    prove skipping.find(whole, policy, history.announced_addresses(whole, rows)).first() is none
  }
}

fn Plan.for_directory(
  take directory: Directory,
  take policy: Policy,
  take previous: List<Row>,
  announced: Set<Address>,
  take skips: List<Skip>,
) -> Plan {
  proved require every skip in skips {
    not directory.owners.has(skip.target)
      and not history.is_announced(directory, previous, skip.target)
  }

  claim if succeeds {
    identical(result.book.directory, old directory) and identical(result.book.policy, old policy)
  }

  claim if succeeds {
    result.previous == old previous and result.skips == old skips
  }

  var problems = Problems {}
  check_domains(directory, policy, edit problems)
  check_targets(directory, policy, announced, edit problems)
  var book = AddressBook(directory, policy, edit problems, skips)
  collisions = naming.give_out_addresses(edit book, edit problems, previous)
  problems.fail_if_any()

  check_addresses(book, edit problems)
  problems.fail_if_any()
  Plan { book, collisions, previous, skips }
}

// The new address of a person or a list, by its main old one. Forwards and outsiders have none.
pub fn Plan.new_address(self, main: Address) -> Address? {
  if not @book.directory.entries.has(main) { return none }
  @book.new_addresses.get(holder_of(@book.mergers, main))
}

// The addresses that earlier runs gave to each holder. They serve as its aliases do.
pub fn Plan.announced_by_holder(self) -> Map<Holder, List<Address>> {
  @book.announced.keys().group_by(address => @book.announced[address])
}
