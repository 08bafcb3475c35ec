// Takes generated companies from their files, in any order, to the program's output, and compares
// that with the model.
import csv
import json
import ./changes
import ./directory_files { parse }
import ./model { Model, SheetRow }
import ./problems { Problems }
import ./samples { policy_with, sheet_rows }
import ./warnings
import ./worlds { Name, Slot, Use, World, every_slot, olds, sheet_header }

fn file_text(plan: Plan, name: Str) -> Text {
  [(_, text)] = documents(plan).filter(file => file.0 == name) else panic("one file has each name")
  text
}

fn table_lines(plan: Plan, name: Str) -> List<Text> {
  text = file_text(plan, "postfix/{name}")
  text.lines().filter(line => not line.starts_with("#")).map(line => copy line)
}

fn route_text(plan: Plan, address: Str) -> Text {
  lines = table_lines(plan, "virtual")
  line = lines.first_where(line => line.starts_with("{address}\t")) else panic("it's routed")
  line.trim_prefix("{address}\t")
}

fn expected_aliases(expected: Model) -> List<Text> {
  var lines = Set<Text>()
  for slot in every_slot() {
    main = expected.world.owner(slot) else continue
    boxes = expected.new_readers(main).map(reader => expected.mailbox(reader))
    if boxes.is_empty() { continue }
    route = boxes.sorted().join(", ")
    for address in expected.known_addresses(main) { lines.add("{address}\t{route}") }
    if expected.given.get(main) is some(address) { lines.add("{address}\t{route}") }
  }

  lines.keys().sorted()
}

fn expected_mailboxes(expected: Model) -> List<Text> {
  boxes = expected.people().map(person => expected.given[person])
  boxes.map(box => "{box}\t{expected.world.domain()}/{box.cut('@').0}/").sorted()
}

fn expected_senders(expected: Model) -> List<Text> {
  var lines = List<Text>()
  for person in expected.people() {
    for address in expected.known_addresses(person) {
      if address != expected.given[person] { lines.push("{address}\t{expected.given[person]}") }
    }
  }

  lines.sorted()
}

fn expected_domains(world: World) -> List<Text> {
  old_domains: List<Text> = ["a\tOK", "b\tOK", "c\tOK"]
  if world.keeps_domain { old_domains } else { old_domains + ["new\tOK"] }
}

fn expected_addresses(expected: Model) -> List<Text> {
  today = (expected.people() + expected.lists()).map(slot => {
    kind = if expected.people().has(slot) { "person" } else { "list" }
    "{olds[slot]}|{expected.given[slot]}|{kind}|{expected.name(slot)}|{expected.company(slot)}|"
      + (expected.collisions.get(slot) else "")
  })

  today + expected.carried().map(row => "{olds[row.slot]}|{row.address}|{row.kind}|||")
}

fn expected_reach(expected: Model) -> List<Text> {
  var rows = List<Text>()
  for list in expected.lists() {
    names = "{olds[list]}|{expected.given[list]}"
    readers = expected.new_readers(list).sorted_by(reader => expected.world.target(reader))
    if readers.is_empty() { rows.push("{names}||||reaches nobody") }
    for reader in readers {
      who = "{expected.mailbox(reader)}|{expected.name(reader)}|{expected.company(reader)}"
      status = if expected.old_readers(list).has(reader) { "as before" } else { "added by merger" }
      rows.push("{names}|{who}|{status}")
    }
  }

  rows
}

// How a notice describes a list or a forward.
fn expected_membership(expected: Model, slot: Int) -> Text {
  address = expected.given.get(slot) else return "{olds[slot]} (a forward)"
  origins = expected.combined(slot).map(list => olds[list])
  if origins.size > 1 { return "{address} (combines {origins.join(" and ")})" }
  if address == olds[slot] { address } else { "{address} (was {olds[slot]})" }
}

// A notice's lines, without the blank ones or any indentation.
fn expected_notice(expected: Model, person: Int) -> List<Text> {
  mailbox = expected.given[person]
  var lines: List<Text> = ["Dear {expected.name(person)},", "Your new mail address is:", mailbox]
  if mailbox == olds[person] { lines[1] = "Your mail address stays the same:" }
  if expected.collisions.get(person) is some(reason) { lines.push("Please note that {reason}.") }

  former = expected.known_addresses(person).filter(address => address != mailbox)
  if not former.is_empty() { lines.push("You will still get mail that is sent to:") }
  lines.append(former)

  memberships = (expected.lists() + expected.forwards())
    .filter(slot => expected.new_readers(slot).has(person))
    .map(slot => expected_membership(expected, slot))
  if not memberships.is_empty() { lines.push("These lists and forwards will reach you:") }
  lines + Set.of(memberships).keys().sorted()
}

test "companies are refused just when the model refuses them" (world: World, seed: Int) {
  if model.is_refused(world) {
    expect world.plan(seed) fails Problems { .. }
  } else {
    expect world.plan(seed) succeeds
  }
}

test "the four tables match the model" (world: World, seed: Int) {
  if model.is_refused(world) { return }
  (plan, expected) = (world.plan(seed), Model(world))
  expect table_lines(plan, "virtual") == expected_aliases(expected)
  expect table_lines(plan, "mailboxes") == expected_mailboxes(expected)
  expect table_lines(plan, "sender_canonical") == expected_senders(expected)
  expect table_lines(plan, "domains") == expected_domains(world)
}

// Postfix looks each result up again, so a mailbox that led anywhere else would leak mail.
test "no address has two lines, and no mailbox is forwarded further" (world: World, seed: Int) {
  if model.is_refused(world) { return }
  var routes = Map<Text, Text>()
  for line in table_lines(world.plan(seed), "virtual") {
    (address, some(route)) = line.cut('\t') else panic("a line has a tab")
    expect routes.put(address, route) is none
  }

  for _, route in routes {
    for box in route.split_text(", ") {
      if box.ends_with("@out") { expect not routes.has(box) } else { expect routes[box] == box }
    }
  }
}

fn expected_description(expected: Model, slot: Int) -> Text {
  "the {if expected.lists().has(slot) { "list" } else { "forward" }} {olds[slot]}"
}

fn expected_warnings(expected: Model) -> List<Text> {
  var lines = expected.skips().map(((slot, leaver)) => {
    "{expected_description(expected, slot)} skips {olds[leaver]}, which is in neither directory"
  })

  required = ["postmaster@{expected.world.domain()}", "abuse@{expected.world.domain()}"]
  harm = "reaches nobody, so its mail will be refused"
  for slot in (expected.lists() + expected.forwards()).sorted() {
    if not expected.new_readers(slot).is_empty() or required.has(olds[slot]) { continue }
    lines.push("{expected_description(expected, slot)} {harm}")
  }

  for address in required {
    if expected_aliases(expected).any(line => line.starts_with("{address}\t")) { continue }
    lines.push("{address} {harm}: add a forward from it to someone")
  }

  for (before, after) in expected.replaced_mailboxes() {
    lines.push("the mailbox {before} is replaced by {after}, and its stored mail isn't moved")
  }

  lines
}

test "there's one warning for each skip, and each address that reaches nobody" (
  world: World,
  seed: Int,
) {
  if model.is_refused(world) { return }
  expect warnings.for_plan(world.plan(seed)) == expected_warnings(Model(world))
}

test "a leaver is refused without the option, and otherwise it changes nothing" (
  world: World,
  seed: Int,
) {
  if model.is_refused(world) or not Model(world).skips().is_empty() {
    expect world.plan_with_option(seed, sheet_header, skip_unknown: false) fails Problems { .. }
    return
  }

  plain = world.plan_with_option(seed, sheet_header, skip_unknown: false)
  skipping = world.plan_with_option(seed, sheet_header, skip_unknown: true)
  expect documents(skipping) == documents(plain)
  expect warnings.for_plan(skipping) == warnings.for_plan(plain)
}

test "a skipped address is nowhere in the four tables" (drawn: World, seed: Int) {
  world = World { ..drawn, keeps_domain: true, leavers_linger: true }
  plan = world.plan(seed) catch Problems(_) { return }
  for name in ["virtual", "mailboxes", "sender_canonical", "domains"] {
    text = table_lines(plan, name).join(" ").replace(",", "")
    for (_, leaver) in Model(world).skips() { expect not text.words().has(olds[leaver]) }
  }
}

test "both sheets match the model" (world: World, seed: Int) {
  if model.is_refused(world) { return }
  (plan, expected) = (world.plan(seed), Model(world))
  expect sheet_rows(file_text(plan, "addresses.csv")) == expected_addresses(expected)
  expect sheet_rows(file_text(plan, "list_reach.csv")) == expected_reach(expected)
}

fn expect_notices(plan: Plan, expected: Model) {
  expect documents(plan).count(file => file.0.starts_with("notices/")) == expected.people().size
  for person in expected.people() {
    text = file_text(plan, "notices/{expected.given[person].cut('@').0}.txt")
    lines = text.lines().filter(line => line != "").map(line => copy line.trim())
    expect lines == expected_notice(expected, person)
  }
}

test "each employee has one notice, which matches the model" (world: World, seed: Int) {
  if model.is_refused(world) { return }
  expect_notices(world.plan(seed), Model(world))
}

// Compares a run that's given `sheet` with the model, and then reruns it on its own sheet. Returns
// none if it's refused.
fn checked_run(world: World, seed: Int, sheet: Str) -> Plan? {
  previous = csv.rows(sheet, ',')[1..].map(cells => SheetRow {
    slot: olds.find(cells[0]) else panic("every old address has a slot"),
    address: cells[1],
    kind: cells[2],
  })

  if model.is_refused(world, previous) {
    expect world.plan(seed, sheet) fails Problems { .. }
    return none
  }

  (plan, expected) = (world.plan(seed, sheet), Model(world, previous))
  expect table_lines(plan, "virtual") == expected_aliases(expected)
  expect table_lines(plan, "mailboxes") == expected_mailboxes(expected)
  expect table_lines(plan, "sender_canonical") == expected_senders(expected)
  expect sheet_rows(file_text(plan, "addresses.csv")) == expected_addresses(expected)
  expect sheet_rows(file_text(plan, "list_reach.csv")) == expected_reach(expected)
  expect changes.since_last_run(plan) == expected.changes()
  expect warnings.for_plan(plan) == expected_warnings(expected)
  expect_notices(plan, expected)

  rerun = world.plan(seed +% 1, file_text(plan, "addresses.csv"))
  expect changes.since_last_run(rerun).is_empty()
  expect not warnings.for_plan(rerun).any(warning => warning.starts_with("the mailbox "))
  for name in ["virtual", "mailboxes", "sender_canonical", "domains"] {
    expect table_lines(rerun, name) == table_lines(plan, name)
  }

  plan
}

type Word = ann | ann2 | ann3 | bo | x | sales
type Kind = person | list | retired | earlier
type EditedRows = List<(Slot, Word, Kind)> where it.size <= 5

test "a run that's given any sheet matches the model" (world: World, rows: EditedRows, seed: Int) {
  // Every shorter sheet is tried too, since a long one is often refused.
  var sheet: Text = sheet_header
  for (slot, word, kind) in rows {
    sheet.add("\n{olds[slot]},{word}@{world.domain()},{kind}")
    _ = checked_run(world, seed, sheet)
  }
}

// What changes between two runs: the uses of two old addresses, and two of the policy's settings.
data Turnover { uses: [(Slot, Use); 2], reserves_bo: Bool, numbers_everyone: Bool }

// Fails if an address that was ever given out reaches any but its owner or a forward's targets.
fn expect_no_stray_mail(world: World, plan: Plan, ever_given: Set<(Text, Text)>) {
  lines = table_lines(plan, "virtual")
  routes = Map.of(lines, line => (copy line.cut('\t').0, copy line))
  for (_, address) in ever_given {
    (_, some(route)) = (routes.get(address) else continue).cut('\t') else panic("it has a tab")
    if olds.find(address) is some(slot) and world.use_of(slot) is :forward(_) { continue }
    expect ever_given.any(((first, given)) => given == address and lines.has("{first}\t{route}"))
  }
}

test "through a series of runs, no address strays and each run matches the model" (
  first: World,
  series: [Turnover; 5],
  seed: Int,
) {
  var world = first, sheet: Text = sheet_header, ever_given = Set<(Text, Text)>()
  for turnover in series {
    for (slot, used) in turnover.uses { world.slots[slot] = used }
    world.reserves_bo = turnover.reserves_bo
    world.numbers_everyone = turnover.numbers_everyone
    plan = checked_run(world, seed, sheet) else continue
    sheet = file_text(plan, "addresses.csv")
    for cells in csv.rows(sheet, ',')[1..] { ever_given.add((cells[0], cells[1])) }
    expect_no_stray_mail(world, plan, ever_given)
  }
}

test "whoever's mail goes to another mailbox than in the last run gets a warning" (
  first: World,
  moves: [(Slot, Name); 3],
  seed: Int,
) {
  before = checked_run(first, seed, sheet_header) else return
  people = Model(first).people()

  // Some people take a new name and main address, and keep the former address as an alias.
  var second = first
  for at, (slot, name) in moves {
    second.slots[people.get(at) else break] = :alias(slot)
    second.slots[slot] = :person(name, none)
  }

  after = checked_run(second, seed, file_text(before, "addresses.csv")) else return
  for person in people {
    if second.use_of(second.owner(person) else continue) is not :person(_, _) { continue }
    (was, now) = (route_text(before, olds[person]), route_text(after, olds[person]))
    warning = "the mailbox {was} is replaced by {now}, and its stored mail isn't moved"
    expect warnings.for_plan(after).has(warning) == (was != now)
  }
}

// One employee and their company, with `name` as the name or the part of one that `place` says.
fn plan_with_name(place: Str, name: Str, pattern: Str) -> Plan {
  names =
    ["given", "middle", "family", "company"].map(other => if other == place { name } else { "x" })
  var staff = csv.Writer.for_programs(',')
  staff.write_row(["address", "given", "middle", "family", "started", "aliases"])
  staff.write_row(["p@a", names[0], names[1], names[2], "", ""])
  spelling = "\"substitutions\": \{{json.quote(name)}: \"y\"}"  // So that it can always be spelled.
  Plan(parse(:staff, staff.take_text()), policy_with(pattern, more: spelling, company: names[3]))
}

test "any name is refused just if it has a control character that isn't white space" {
  place = each("given", "middle", "family", "company")
  pattern = each("x", "\{{place}}")
  for code in List.filled_by(0xb0, code => code) + [0x200c, 0x200f, 0x2028, 0x3000] {
    char = Char.of(u32(code)) else panic("it's below the surrogates")
    name = "A{char}{char}B"
    if code is 0..=8 | 0xe..=0x1f | 0x7f..=0x84 | 0x86..=0x9f {
      expect plan_with_name(place, name, pattern) fails Problems { .. }
    } else {
      shown = if char.is_space() and place != "company" { "A B" } else { name }
      plan = plan_with_name(place, name, pattern)
      expect sheet_rows(file_text(plan, "addresses.csv"))[0].contains(shown)
    }
  }
}
