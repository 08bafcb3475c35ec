// A slow model of who gets which address, and whom its mail reaches. It works on plain text, and
// calls none of the program's code. output.tests compares the program's files with it.
import ./worlds { World, every_slot, olds }

// Whether a merger's name is reserved, or is an old address of anything but its own lists.
pub fn is_refused(world: World) -> Bool {
  every_slot().any(slot => {
    merger = world.merger(slot) else return false
    if merger == :bo and world.reserves_bo { return true }
    olds.find("{merger}@{world.domain()}") is some(at)
      and world.owner(at) is some(owner)
      and world.merger(owner) != merger
  })
}

// `given` has the new address of each person's and list's slot, and `collisions` says why that
// isn't its first choice.
pub data Model { world: World, given: Map<Int, Text>, collisions: Map<Int, Text> }

fn obstacle(world: World, given: Map<Int, Text>, slot: Int, address: Text) -> Text? {
  if world.reserves_bo and address.starts_with("bo@") { return "{address} is reserved" }
  if olds.find(address) is some(at) and world.owner(at) is some(owner) and owner != slot {
    return "{address} is the old address of another person, list or forward"
  }

  if given.values().has(address) { "{address} went to another person or list" } else { none }
}

pub fn Model.new(world: World) -> Model {
  // Each wish is a round, a year that ranks it in that round, a slot, and what it would accept.
  var given = Map<Int, Text>(), wishes = List<(Int, Int, Int, List<Text>)>()
  for slot in every_slot() {
    used = world.use_of(slot)
    if used is :list(_, some(merger)) {
      given[slot] = "{merger}@{world.domain()}"
    } else if used is :list(_, none) {
      local = olds[slot].cut('@').0
      wishes.push((4, 0, slot, [local]))
      wishes.push((5, 0, slot, List.filled_by(20, i => "{local}{i + 2}")))
    } else if used is :person(person, started) {
      name = person.spelled
      year = started.map(known => Int(known)) else 9999
      wishes.push((1, year, slot, ["{name}"]))
      wishes.push(
        (2, year, slot, ["{name}.{if olds[slot].ends_with("a") { "ash" } else { "birch" }}"])
      )
      wishes.push((3, year, slot, List.filled_by(20, i => "{name}{i + 2}")))
    }
  }

  var collisions = Map<Int, Text>()
  for (_, _, slot, locals) in wishes.sorted() {
    is_numbered = locals.size > 1
    if world.numbers_everyone and not is_numbered { continue }
    for local in locals {
      if given.has(slot) { break }
      address = "{local}@{world.domain()}"
      match obstacle(world, given, slot, address) {
        some(reason) => _ = collisions.get_or_insert(slot, reason)
        none => given[slot] = address
      }
    }
  }

  Model { world, given, collisions }
}

// Follows a message as the old servers did, and notes each slot that it passes through.
fn Model.deliver(self, slot: Int, edit seen: Set<Int>) {
  main = @world.owner(slot) else slot
  if seen.add(main) and @world.use_of(main) is :list(targets, _) | :forward(targets) {
    for target in targets { @deliver(target, edit seen) }
  }
}

// The slots of the people and outsiders whom an entry's mail reached before the merger.
pub fn Model.old_readers(self, main: Int) -> List<Int> {
  var seen = Set<Int>()
  @deliver(main, edit seen)
  seen.keys().filter(slot => @world.use_of(slot) is not :list(_, _) | :forward(_))
}

// The entry itself, and any lists that it's merged with.
pub fn Model.combined(self, main: Int) -> List<Int> {
  merger = @world.merger(main) else return [main]
  every_slot().filter(slot => @world.merger(slot) == merger)
}

pub fn Model.new_readers(self, main: Int) -> List<Int> {
  Set.of(@combined(main).flat_map(source => @old_readers(source))).keys()
}

pub fn Model.mailbox(self, reader: Int) -> Text { @given.get(reader) else @world.target(reader) }

pub fn Model.people(self) -> List<Int> {
  every_slot().filter(slot => @world.use_of(slot) is :person(_, _))
}

pub fn Model.lists(self) -> List<Int> {
  every_slot().filter(slot => @world.use_of(slot) is :list(_, _))
}

pub fn Model.forwards(self) -> List<Int> {
  every_slot().filter(slot => @world.use_of(slot) is :forward(_))
}

pub fn Model.name(self, slot: Int) -> Text {
  if @world.use_of(slot) is :person(name, _) { name.written } else { "" }
}

pub fn Model.company(self, slot: Int) -> Text {
  if @world.owner(slot) is none { return "(outside)" }
  if olds[slot].ends_with("@a") { "Ash" } else { "Birch" }
}
