// A slow model of who gets which address, and whom its mail reaches. It works on plain text, and
// calls none of the program's code. output.tests compares the program's files with it.
import ./worlds { World, every_slot, olds }

// A row of the last run's sheet. `slot` is that of its old address.
pub data SheetRow { slot: Int, address: Text, kind: Text }

fn row_owner(world: World, row: SheetRow) -> Int? {
  owner = try world.owner(row.slot)
  if world.use_of(owner) is :forward(_) { none } else { owner }
}

// The entry that has an address in the directories.
fn entry_with(world: World, address: Text) -> Int? { world.owner(try olds.find(address)) }

fn count_as_one(world: World, first: Int, second: Int) -> Bool {
  first == second or (world.merger(first) is some(name) and world.merger(second) == name)
}

fn owners_of(world: World, previous: [SheetRow], address: Text) -> List<Int> {
  previous.filter(row => row.address == address).filter_map(row => row_owner(world, row))
}

fn kept_address(world: World, previous: [SheetRow], slot: Int) -> Text? {
  if world.use_of(slot) is not :person(_, _) | :list(_, none) { return none }
  previous.first_where(row => row.slot == slot and row.kind != "earlier")?.address
}

fn retired_addresses(world: World, previous: [SheetRow]) -> List<Text> {
  previous
    .filter(row => row_owner(world, row) is none)
    .flat_map(row => [olds[row.slot], row.address].map(address => copy address))
    .filter(address => owners_of(world, previous, address).is_empty())
}

// The entry that has an address in the directories, and the lists whose merger is named so.
fn claimants(world: World, address: Text) -> List<Int> {
  every_slot().filter(slot => {
    entry_with(world, address) == slot
      or (world.merger(slot) is some(name) and "{name}@{world.domain()}" == address)
  })
}

// Whether a list or a forward names the address, though it's in neither directory.
fn lingers(world: World, address: Text) -> Bool {
  every_slot().any(slot => {
    world.use_of(slot) is :list(targets, _) | :forward(targets)
      and targets.any(target => olds[target] == address and world.has_left(target))
  })
}

fn sheet_is_refused(world: World, previous: [SheetRow]) -> Bool {
  for row in previous {
    if not row.address.ends_with("@{world.domain()}") { return true }
    if previous.count(other => other.slot == row.slot and other.kind != "earlier") > 1 {
      return true
    }

    owner = row_owner(world, row) else continue
    if lingers(world, row.address) { return true }
    rivals = owners_of(world, previous, row.address) + claimants(world, row.address)
    if rivals.any(rival => not count_as_one(world, owner, rival)) { return true }
    if world.reserves_bo and kept_address(world, previous, owner) == "bo@{world.domain()}" {
      return true
    }
  }

  retired_addresses(world, previous)
    .any(address => claimants(world, address).any(slot => world.use_of(slot) is not :forward(_)))
}

// Whether the sheet is refused, or a merger's name is reserved, is skipped, or is an old address of
// anything but its own lists.
pub fn is_refused(world: World, previous: [SheetRow] = []) -> Bool {
  sheet_is_refused(world, previous) or every_slot().any(slot => {
    merger = world.merger(slot) else return false
    if merger == :bo and world.reserves_bo { return true }
    if lingers(world, "{merger}@{world.domain()}") { return true }
    olds.find("{merger}@{world.domain()}") is some(at)
      and world.owner(at) is some(owner)
      and world.merger(owner) != merger
  })
}

// `given` has the new address of each person's and list's slot, and `collisions` says why that
// isn't its first choice.
pub data Model {
  world: World,
  previous: List<SheetRow>,
  given: Map<Int, Text>,
  collisions: Map<Int, Text>,
}

fn obstacle(
  world: World,
  previous: [SheetRow],
  given: Map<Int, Text>,
  slot: Int,
  address: Text,
) -> Text? {
  if world.reserves_bo and address.starts_with("bo@") { return "{address} is reserved" }
  if olds.find(address) is some(at) and world.owner(at) is some(owner) and owner != slot {
    return "{address} is the old address of another person, list or forward"
  }

  if given.values().has(address) { return "{address} went to another person or list" }
  if owners_of(world, previous, address).any(owner => owner != slot) {
    return "{address} went to another person or list in an earlier run"
  }

  if retired_addresses(world, previous).has(address) { return "{address} is a retired address" }
  if lingers(world, address) {
    return "{address} is a skipped address that a list or forward still names"
  }

  none
}

pub fn Model.new(world: World, previous: [SheetRow] = []) -> Model {
  // Each wish is a round, a year that ranks it in that round, a slot, and what it would accept.
  var given = Map<Int, Text>(), wishes = List<(Int, Int, Int, List<Text>)>()
  for slot in every_slot() {
    used = world.use_of(slot)
    if kept_address(world, previous, slot) is some(kept) {
      given[slot] = kept
    } else if used is :list(_, some(merger)) {
      given[slot] = "{merger}@{world.domain()}"
    } else if used is :list(_, none) {
      local = olds[slot].cut('@').0
      wishes.push((4, 0, slot, [local]))
      wishes.push((5, 0, slot, List.filled_by(50, i => "{local}{i + 2}")))
    } else if used is :person(person, started) {
      name = person.spelled
      year = started.map(known => Int(known)) else 9999
      wishes.push((1, year, slot, ["{name}"]))
      wishes.push(
        (2, year, slot, ["{name}.{if olds[slot].ends_with("a") { "ash" } else { "birch" }}"])
      )
      wishes.push((3, year, slot, List.filled_by(50, i => "{name}{i + 2}")))
    }
  }

  var collisions = Map<Int, Text>()
  for (_, _, slot, locals) in wishes.sorted() {
    is_numbered = locals.size > 1
    if world.numbers_everyone and not is_numbered { continue }
    for local in locals {
      if given.has(slot) { break }
      address = "{local}@{world.domain()}"
      match obstacle(world, previous, given, slot, address) {
        some(reason) => _ = collisions.get_or_insert(slot, reason)
        none => given[slot] = address
      }
    }
  }

  Model { world, previous, given, collisions }
}

// Follows a message as the old servers did, and notes each slot that it passes through.
fn Model.deliver(self, slot: Int, edit seen: Set<Int>) {
  if @world.has_left(slot) { return }
  main = @world.owner(slot) else slot
  if seen.add(main) and @world.use_of(main) is :list(targets, _) | :forward(targets) {
    for target in targets { @deliver(target, edit seen) }
  }
}

// The slots of the people and outsiders whom an entry's mail reached before the merger.
pub fn Model.old_readers(self, main: Int) -> List<Int> {
  var seen = Set<Int>()
  @deliver(main, edit seen)
  seen.keys().filter(slot => @world.use_of(slot) is not :list(_, _) | :forward(_))
}

// Each list or forward, with each leaver that it names itself.
pub fn Model.skips(self) -> List<(Int, Int)> {
  every_slot().flat_map(slot => {
    :list(targets, _) | :forward(targets) = @world.use_of(slot) else return []
    every_slot()
      .filter(other => @world.has_left(other) and targets.any(target => target == other))
      .map(leaver => (slot, leaver))
  })
}

// The entry itself, and any lists that it's merged with.
pub fn Model.combined(self, main: Int) -> List<Int> {
  merger = @world.merger(main) else return [main]
  every_slot().filter(slot => @world.merger(slot) == merger)
}

pub fn Model.new_readers(self, main: Int) -> List<Int> {
  Set.of(@combined(main).flat_map(source => @old_readers(source))).keys()
}

pub fn Model.mailbox(self, reader: Int) -> Text { @given.get(reader) else @world.target(reader) }

pub fn Model.people(self) -> List<Int> {
  every_slot().filter(slot => @world.use_of(slot) is :person(_, _))
}

pub fn Model.lists(self) -> List<Int> {
  every_slot().filter(slot => @world.use_of(slot) is :list(_, _))
}

pub fn Model.forwards(self) -> List<Int> {
  every_slot().filter(slot => @world.use_of(slot) is :forward(_))
}

pub fn Model.name(self, slot: Int) -> Text {
  if @world.use_of(slot) is :person(name, _) { name.written } else { "" }
}

pub fn Model.company(self, slot: Int) -> Text {
  if @world.owner(slot) is none { return "(outside)" }
  if olds[slot].ends_with("@a") { "Ash" } else { "Birch" }
}

// An entry's old addresses, and the new ones in its rows of the last sheet.
pub fn Model.known_addresses(self, main: Int) -> List<Text> {
  announced = @previous.filter(row => row_owner(@world, row) == main).map(row => row.address)
  Set.of(@world.old_addresses(main) + announced).keys().sorted()
}

// The rows that come after today's in the new sheet.
pub fn Model.carried(self) -> List<SheetRow> {
  pairs = Set.of(@previous.map(row => (row.slot, row.address))).keys().sorted()
  pairs.filter(((slot, address)) => @given.get(slot) != address).map(((slot, address)) => {
    is_retired = @previous.any(row => {
      row.slot == slot
        and row.address == address
        and row.kind != "earlier"
        and row_owner(@world, row) is none
    })

    SheetRow { slot, address, kind: if is_retired { "retired" } else { "earlier" } }
  })
}

// Each new address of a `person` row whose owner is now a person with another, and that other.
pub fn Model.replaced_mailboxes(self) -> List<(Text, Text)> {
  pairs = @people().flat_map(person => {
    @previous
      .filter(row => row.kind == "person" and row_owner(@world, row) == person)
      .map(row => (row.address, @given[person]))
  })

  Set.of(pairs).keys().filter(((before, after)) => before != after).sorted()
}

pub fn Model.changes(self) -> List<Text> {
  every_slot().filter_map(slot => {
    row = @previous.first_where(row => row.slot == slot and row.kind is "person" | "list")
    (before, after) = (row?.address else "none", @given.get(slot) else "none")
    if before == after { none } else { some("{olds[slot]}: {before} -> {after}") }
  })
}
