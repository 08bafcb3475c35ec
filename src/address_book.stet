// Who holds each address, old or new. Every new address is given out here, so the rules about them
// hold however the addresses are chosen.
import ./address { Address }
import ./directory { Directory, Skip }
import ./mergers { Mergers }
import ./policy { Policy }
import ./problems { Problems }

// An entry of the directory, by its main address, or merged lists, by their merger's address.
pub type Holder = entry(Address) | merger(Address)

// Why an address can't be given to someone.
pub type Obstacle =
  | reserved
  | taken
  | old_address_of(Holder)
  | announced_for(Holder)
  | retired
  | skipped

pub type AddressBook {
  pub readonly directory: Directory,
  pub readonly policy: Policy,
  pub readonly mergers: Mergers,
  pub readonly skipped: Set<Address>,  // The leavers whom a list or a forward still names.
  pub readonly new_addresses: Map<Holder, Address> = Map(),
  pub readonly new_holders: Map<Address, Holder> = Map(),

  // What earlier runs gave out: the addresses that still reach their owners, and those that don't.
  // `history.carry_over` fills both. Before that, `history.announced_addresses` stands in.
  pub readonly announced: Map<Address, Holder> = Map(),
  pub readonly retired: Set<Address> = Set(),
}
  claim mergers.are_declared(@mergers, @policy.mergers, @directory)
  claim every holder, address in @new_addresses { @new_holders.get(address) == holder }

  // An address is only given to a person, a list or a merger, and each of them gets one at most.
  claim every address, holder in @new_holders {
    @new_addresses.get(holder) == address and may_hold(holder, address, @directory, @mergers)
  }

  // Every new address is in the new domain, as the reserved ones are.
  claim every address, _ in @new_holders { address.domain() == @policy.domain }

  // A reserved word is never given out.
  claim every address, _ in @new_holders { not @policy.reserved.has(address) }

  // Nor is a skipped address, since whoever got it would get the leaver's mail.
  claim every address, _ in @new_holders { not @skipped.has(address) }

  // No new address is anyone else's old one.
  claim every address, holder in @new_holders {
    if @directory.owners.get(address) is some(main) { holder_of(@mergers, main) == holder }
  }

  // An announced address is in the new domain, and is nobody else's, old or new.
  claim every address, holder in @announced {
    address.domain() == @policy.domain
      and (not @new_holders.has(address) or @new_holders.get(address) == holder)
      and if @directory.owners.get(address) is some(main) { holder_of(@mergers, main) == holder }
  }

  // Only a forward may have a retired address.
  claim every address in @retired {
    not @new_holders.has(address)
      and not @announced.has(address)
      and if @directory.owners.get(address) is some(main) {
        @directory.entries.get(main)?.role is some(:forward(_))
      }
  }

pub spec fn may_hold(
  holder: Holder,
  address: Address,
  directory: Directory,
  merged: Mergers,
) -> Bool {
  match holder {
    :entry(main) => needs_own_address(main, directory, merged)
    :merger(name) => address == name
  }
}

pub spec fn needs_own_address(main: Address, directory: Directory, merged: Mergers) -> Bool {
  directory.entries.get(main)?.role is some(:person(_) | :list(_)) and not merged.has(main)
}

pub proof fn new_addresses_are_unique(book: AddressBook, first: Holder, second: Holder) {
  require book.new_addresses.has(first), book.new_addresses.has(second), first != second
  claim Text(book.new_addresses[first]).lower_ascii()
    != Text(book.new_addresses[second]).lower_ascii()
}

// Whether everyone who had a new address in `before` still has it.
pub spec fn keeps_addresses(book: AddressBook, before: AddressBook) -> Bool {
  every holder, address in before.new_addresses { book.new_addresses.get(holder) == address }
}

pub fn holder_of(merged: Mergers, main: Address) -> Holder {
  if merged.get(main) is some(merger) { :merger(merger) } else { :entry(main) }
}

pub fn AddressBook.new(
  take directory: Directory,
  take policy: Policy,
  edit problems: Problems,
  skips: [Skip] = [],
) -> AddressBook {
  claim identical(result.directory, old directory) and identical(result.policy, old policy)
  claim every skip in skips { result.skipped.has(skip.target) }
  claim result.announced.is_empty() and result.retired.is_empty()
  claim if problems.messages.is_empty() {
    mergers.are_carried_out(result.mergers, result.policy.mergers, result.directory)
  }

  merged = mergers.resolve(policy.mergers, directory, edit problems)
  skipped = Set.of(skips.map(skip => skip.target))
  AddressBook { directory, policy, mergers: merged, skipped }
}

fn AddressBook.old_holder(self, address: Address) -> Holder? {
  holder_of(@mergers, try @directory.owners.get(address))
}

pub fn AddressBook.holder(self, address: Address) -> Holder? {
  @new_holders.get(address) else @old_holder(address) else @announced.get(address)
}

fn AddressBook.is_forward(self, holder: Holder) -> Bool {
  holder is :entry(main) and @directory.entries.get(main)?.role is some(:forward(_))
}

pub fn AddressBook.describe(self, holder: Holder) -> Text {
  match holder {
    :entry(main) => @directory.entries[main].description()
    :merger(name) => "the merger {name}"
  }
}

fn AddressBook.obstacle(self, holder: Holder, address: Address) -> Obstacle? {
  if @policy.reserved.has(address) { return :reserved }
  if @old_holder(address) is some(other) and other != holder { return :old_address_of(other) }
  if @new_holders.has(address) { return :taken }
  if @announced.get(address) is some(other) and other != holder { return :announced_for(other) }
  if @retired.has(address) { return :retired }
  if @skipped.has(address) { :skipped } else { none }
}

// Gives the address out, or else returns why it can't be.
pub fn AddressBook.give(edit self, holder: Holder, address: Address) -> Obstacle? {
  require not @new_addresses.has(holder)
  proved require address.domain() == @policy.domain
  proved require may_hold(holder, address, @directory, @mergers)
  claim if result is none { @new_addresses.get(holder) == address }
  claim keeps_addresses(self, old self)

  if @obstacle(holder, address) is some(obstacle) { return obstacle }
  @new_addresses[holder] = address
  @new_holders[address] = holder
  none
}

// Has an address go on reaching the person or list `main`, or else returns who else has it.
pub fn AddressBook.set_aside(edit self, main: Address, address: Address) -> Holder? {
  require address.domain() == @policy.domain
  proved require not @retired.has(address)

  holder = holder_of(@mergers, main)
  if @holder(address) is some(other) and other != holder { return other }
  @announced[address] = holder
  none
}

// Keeps an address from ever being given out, or else returns who has it. A forward may have it.
pub fn AddressBook.retire(edit self, address: Address) -> Holder? {
  proved require not @announced.has(address)

  if @holder(address) is some(other) and not @is_forward(other) { return other }
  @retired.add(address)
  none
}
