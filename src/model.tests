// Generates two small companies, takes them from CSV to the alias table, and compares that with a
// slow model. The model works on plain text, and calls none of the program's code.
import json
import ./directory_files { parse }
import ./plan { Plan }
import ./postfix
import ./samples { policy_with }

// The old addresses resemble the new ones, so that they often collide.
const olds: List<Text> = ["ann2@a", "ann3@a", "ann@a", "ann@b", "bo@a", "bo@b", "x@a", "x@b"]

type Slot = Int where 0 <= it < 8
type Year = Int where 2001 <= it <= 2003
type Name = ann | bo
type MergerName = sales | help

// What an old address is used for. A target whose slot is unused stands for an outside address.
type Use =
  | unused
  | person(Name, Year?)
  | alias(Slot)
  | list(List<Slot>, MergerName?)
  | forward(List<Slot>)

data World { slots: [Use; 8], keeps_domain: Bool, reserves_bo: Bool }

fn World.domain(self) -> Text {
  if @keeps_domain { "a" } else { "new" }
}

fn World.owner(self, slot: Int) -> Int? {
  match @slots[slot] {
    :unused => none
    :alias(main) => if @slots[main] is :person(_, _) | :list(_, _) { some(Int(main)) } else { none }
    else => slot
  }
}

fn World.target(self, slot: Int) -> Text {
  if @owner(slot) is none { "{slot}@out" } else { olds[slot] }
}

fn World.merger(self, slot: Int) -> MergerName? {
  if @slots[slot] is :list(_, merger) { merger } else { none }
}

fn every_slot() -> List<Int> { List.filled_by(8, slot => slot) }

// Runs the program, with the rows of each file in the given order.
fn World.alias_table(self, order: [Int]) -> List<Text> {
  var staff = "address,given,middle,family,started,aliases\n"
  var lists = "address,aliases,members\n", forwards = "address,targets\n"
  var mergers = Map<Text, List<Text>>()
  for slot in order {
    aliases = order
      .filter(other => other != slot and @owner(other) == slot)
      .map(other => olds[other])
      .join(" ")
    match @slots[slot] {
      :person(name, year) => {
        started = year.map(known => "{known}-01-01") else ""
        staff.add("{olds[slot]},{name.name.upper_ascii()},,,{started},{aliases}\n")
      }
      :list(targets, merger) => {
        lists.add("{olds[slot]},{aliases},\n")
        for target in targets { lists.add("{olds[slot]},,{@target(target).upper_ascii()}\n") }
        if merger is some(name) { mergers.get_or_insert(name.name, []).push(olds[slot]) }
      }
      :forward(targets) =>
        forwards.add("{olds[slot]},{targets.map(target => @target(target)).join(";")}\n")
      :unused | :alias(_) => {}
    }
  }

  reserved = if @reserves_bo { `["bo"]` } else { "[]" }
  more = `"list_patterns": ["{list}", "{list}{n}"], `
    + "\"reserved\": {reserved}, \"mergers\": {json.encode(mergers)}"
  policy = policy_with(`{given} {given}.{company} {given}{n}`, @domain(), more)
  plan = Plan(parse(:staff, staff) + parse(:lists, lists) + parse(:forwards, forwards), policy)
  text = postfix.aliases(plan)
  text.lines()[1..].map(line => copy line)
}

fn World.new_addresses(self) -> Map<Int, Text> {
  // Each wish is a round, a year that ranks it in that round, a slot, and what it would accept.
  var given = Map<Int, Text>(), wishes = List<(Int, Int, Int, List<Text>)>()
  for slot, used in @slots {
    if used is :list(_, some(merger)) {
      given[slot] = "{merger}@{@domain()}"
    } else if used is :list(_, none) {
      local = olds[slot].cut('@').0
      wishes.push((4, 0, slot, [local]))
      wishes.push((5, 0, slot, List.filled_by(20, i => "{local}{i + 2}")))
    } else if used is :person(name, started) {
      year = started.map(known => Int(known)) else 9999
      wishes.push((1, year, slot, ["{name}"]))
      wishes.push(
        (2, year, slot, ["{name}.{if olds[slot].ends_with("a") { "ash" } else { "birch" }}"])
      )
      wishes.push((3, year, slot, List.filled_by(20, i => "{name}{i + 2}")))
    }
  }

  for (_, _, slot, locals) in wishes.sorted() {
    for local in locals {
      address = "{local}@{@domain()}"
      if given.has(slot) or given.values().has(address) or (@reserves_bo and local == "bo") {
        continue
      }

      if olds.find(address) is some(at) and @owner(at) is some(owner) and owner != slot { continue }
      given[slot] = address
    }
  }

  given
}

// Follows a message as the old servers did, and notes the mailbox of everyone whom it reaches.
fn World.deliver(
  self,
  slot: Int,
  given: Map<Int, Text>,
  edit seen: Set<Int>,
  edit boxes: Set<Text>,
) {
  main = @owner(slot) else {
    boxes.add(@target(slot))
    return
  }

  if not seen.add(main) { return }
  match @slots[main] {
    :list(targets, _) | :forward(targets) => for target in targets {
      @deliver(target, given, edit seen, edit boxes)
    }
    else => boxes.add(given[main])
  }
}

fn World.expected_table(self) -> List<Text> {
  given = @new_addresses()
  var lines = Set<Text>()
  for slot in every_slot() {
    main = @owner(slot) else continue
    var seen = Set<Int>(), boxes = Set<Text>()
    for source in every_slot() {
      if source == main or (@merger(main) is not none and @merger(source) == @merger(main)) {
        @deliver(source, given, edit seen, edit boxes)
      }
    }

    if boxes.is_empty() { continue }
    route = boxes.keys().sorted().join(", ")
    lines.add("{olds[slot]}\t{route}")
    if given.get(main) is some(address) { lines.add("{address}\t{route}") }
  }

  lines.keys().sorted()
}

test "the alias table matches the model, in any order of the rows" (world: World, ranks: [u8; 8]) {
  expect world.alias_table(every_slot().sorted_by(slot => ranks[slot])) == world.expected_table()
}

// Postfix looks each result up again, so a mailbox that led anywhere else would leak mail.
test "no address has two lines, and no mailbox is forwarded further" (world: World) {
  var routes = Map<Text, Text>()
  for line in world.alias_table(every_slot()) {
    (address, some(route)) = line.cut('\t') else panic("a line has a tab")
    expect routes.put(address, route) is none
  }

  for _, route in routes {
    for box in route.split_text(", ") {
      if box.ends_with("@out") { expect not routes.has(box) } else { expect routes[box] == box }
    }
  }
}
