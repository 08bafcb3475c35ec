// Takes generated companies from their files, in any order, to the program's output, and compares
// that with the model.
import ./model { Model }
import ./problems { Problems }
import ./worlds { World, every_slot, olds }

fn file_text(plan: Plan, name: Str) -> Text {
  [(_, text)] = documents(plan).filter(file => file.0 == name) else panic("one file has each name")
  text
}

fn table_lines(plan: Plan, name: Str) -> List<Text> {
  text = file_text(plan, "postfix/{name}")
  text.lines().filter(line => not line.starts_with("#")).map(line => copy line)
}

fn expected_aliases(expected: Model) -> List<Text> {
  var lines = Set<Text>()
  for slot in every_slot() {
    main = expected.world.owner(slot) else continue
    boxes = expected.new_readers(main).map(reader => expected.mailbox(reader))
    if boxes.is_empty() { continue }
    route = boxes.sorted().join(", ")
    lines.add("{olds[slot]}\t{route}")
    if expected.given.get(main) is some(address) { lines.add("{address}\t{route}") }
  }

  lines.keys().sorted()
}

fn expected_mailboxes(expected: Model) -> List<Text> {
  boxes = expected.people().map(person => expected.given[person])
  boxes.map(box => "{box}\t{expected.world.domain()}/{box.cut('@').0}/").sorted()
}

fn expected_senders(expected: Model) -> List<Text> {
  var lines = List<Text>()
  for person in expected.people() {
    for address in expected.world.old_addresses(person) {
      if address != expected.given[person] { lines.push("{address}\t{expected.given[person]}") }
    }
  }

  lines.sorted()
}

fn expected_domains(world: World) -> List<Text> {
  old_domains: List<Text> = ["a\tOK", "b\tOK", "c\tOK"]
  if world.keeps_domain { old_domains } else { old_domains + ["new\tOK"] }
}

test "companies are refused just when the model refuses them" (world: World, seed: Int) {
  if model.is_refused(world) {
    expect world.plan(seed) fails Problems { .. }
  } else {
    expect world.plan(seed) succeeds
  }
}

test "the four tables match the model" (world: World, seed: Int) {
  if model.is_refused(world) { return }
  (plan, expected) = (world.plan(seed), Model(world))
  expect table_lines(plan, "virtual") == expected_aliases(expected)
  expect table_lines(plan, "mailboxes") == expected_mailboxes(expected)
  expect table_lines(plan, "sender_canonical") == expected_senders(expected)
  expect table_lines(plan, "domains") == expected_domains(world)
}

// Postfix looks each result up again, so a mailbox that led anywhere else would leak mail.
test "no address has two lines, and no mailbox is forwarded further" (world: World, seed: Int) {
  if model.is_refused(world) { return }
  var routes = Map<Text, Text>()
  for line in table_lines(world.plan(seed), "virtual") {
    (address, some(route)) = line.cut('\t') else panic("a line has a tab")
    expect routes.put(address, route) is none
  }

  for _, route in routes {
    for box in route.split_text(", ") {
      if box.ends_with("@out") { expect not routes.has(box) } else { expect routes[box] == box }
    }
  }
}

test "just the lists and forwards that reach nobody get a warning" (world: World, seed: Int) {
  if model.is_refused(world) { return }
  expected = Model(world)
  var warnings = List<Text>()
  for slot in (expected.lists() + expected.forwards()).sorted() {
    if not expected.new_readers(slot).is_empty() { continue }
    kind = if expected.lists().has(slot) { "list" } else { "forward" }
    warnings.push("the {kind} {olds[slot]} reaches nobody, so its mail will be refused")
  }

  expect postfix.warnings(world.plan(seed)) == warnings
}
