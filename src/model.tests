// Takes generated companies from their files to the alias table, and compares that with a slow
// model. The model works on plain text, and calls none of the program's code.
import ./postfix
import ./problems { Problems }
import ./worlds { World, every_slot, olds }

// Whether a merger's name is reserved, or is an old address of anything but its own lists.
fn World.is_refused(self) -> Bool {
  every_slot().any(slot => {
    merger = @merger(slot) else return false
    if merger == :bo and @reserves_bo { return true }
    olds.find("{merger}@{@domain()}") is some(at)
      and @owner(at) is some(owner)
      and @merger(owner) != merger
  })
}

fn World.new_addresses(self) -> Map<Int, Text> {
  // Each wish is a round, a year that ranks it in that round, a slot, and what it would accept.
  var given = Map<Int, Text>(), wishes = List<(Int, Int, Int, List<Text>)>()
  for slot, used in @slots {
    if used is :list(_, some(merger)) {
      given[slot] = "{merger}@{@domain()}"
    } else if used is :list(_, none) {
      local = olds[slot].cut('@').0
      wishes.push((4, 0, slot, [local]))
      wishes.push((5, 0, slot, List.filled_by(20, i => "{local}{i + 2}")))
    } else if used is :person(person, started) {
      name = person.spelled
      year = started.map(known => Int(known)) else 9999
      wishes.push((1, year, slot, ["{name}"]))
      wishes.push(
        (2, year, slot, ["{name}.{if olds[slot].ends_with("a") { "ash" } else { "birch" }}"])
      )
      wishes.push((3, year, slot, List.filled_by(20, i => "{name}{i + 2}")))
    }
  }

  for (_, _, slot, locals) in wishes.sorted() {
    for local in locals {
      address = "{local}@{@domain()}"
      if given.has(slot) or given.values().has(address) or (@reserves_bo and local == "bo") {
        continue
      }

      if olds.find(address) is some(at) and @owner(at) is some(owner) and owner != slot { continue }
      given[slot] = address
    }
  }

  given
}

// Follows a message as the old servers did, and notes the mailbox of everyone whom it reaches.
fn World.deliver(
  self,
  slot: Int,
  given: Map<Int, Text>,
  edit seen: Set<Int>,
  edit boxes: Set<Text>,
) {
  main = @owner(slot) else {
    boxes.add(@target(slot))
    return
  }

  if not seen.add(main) { return }
  match @slots[main] {
    :list(targets, _) | :forward(targets) => for target in targets {
      @deliver(target, given, edit seen, edit boxes)
    }
    else => boxes.add(given[main])
  }
}

fn World.expected_table(self) -> List<Text> {
  given = @new_addresses()
  var lines = Set<Text>()
  for slot in every_slot() {
    main = @owner(slot) else continue
    var seen = Set<Int>(), boxes = Set<Text>()
    for source in every_slot() {
      if source == main or (@merger(main) is not none and @merger(source) == @merger(main)) {
        @deliver(source, given, edit seen, edit boxes)
      }
    }

    if boxes.is_empty() { continue }
    route = boxes.keys().sorted().join(", ")
    lines.add("{olds[slot]}\t{route}")
    if given.get(main) is some(address) { lines.add("{address}\t{route}") }
  }

  lines.keys().sorted()
}

fn table_lines(text: Str) -> List<Text> { text.lines()[1..].map(line => copy line) }

test "the alias table matches the model, in any order of the input" (world: World, seed: Int) {
  if world.is_refused() {
    expect world.plan(seed) fails Problems { .. }
    return
  }

  expect table_lines(postfix.aliases(world.plan(seed))) == world.expected_table()
}

// Postfix looks each result up again, so a mailbox that led anywhere else would leak mail.
test "no address has two lines, and no mailbox is forwarded further" (world: World) {
  if world.is_refused() { return }
  aliases = postfix.aliases(world.plan(0))
  var routes = Map<Text, Text>()
  for line in aliases.lines()[1..] {
    (address, some(route)) = line.cut('\t') else panic("a line has a tab")
    expect routes.put(address, route) is none
  }

  for _, route in routes {
    for box in route.split_text(", ") {
      if box.ends_with("@out") { expect not routes.has(box) } else { expect routes[box] == box }
    }
  }
}
