// Two small generated companies, and the files that describe them to the program.
import json
import random { Rng }
import ./address_rows
import ./directory_files { parse }
import ./plan { Plan }
import ./policy { Policy }

// The old addresses resemble the new ones, so that they often collide.
pub const olds: List<Text> = [
  "abuse@a", "ann2@a", "ann2@new", "ann3@a", "ann@a", "ann@b", "ann@new", "bo@a", "bo@b", "bo@new",
  "postmaster@new", "x@a", "x@b",
]

const slot_count = 13

pub const sheet_header = "old address,new address,kind"

pub type Slot = Int where 0 <= it < slot_count
pub type Year = Int where 2001 <= it <= 2003

// Änn is only a namesake of Ann if the longer of two substitutions wins.
pub table Name | written: Str | spelled: Str {
  ann          | "ANN"        | "ann"
  bo           | "BO"         | "bo"
  accented     | "Änn"        | "ann"
}

// The last may be reserved, someone's old address, or a person's first choice.
pub type MergerName = sales | help | bo

// What an old address is used for. A target whose slot is unused stands for an outside address, or
// for someone who has left.
pub type Use =
  | unused
  | person(Name, Year?)
  | alias(Slot)
  | list(List<Slot>, MergerName?)
  | forward(List<Slot>)

// With `numbers_everyone`, the policy has only its numbered patterns. With `leavers_linger`, a
// target may have left, and the run is given --skip-unknown.
pub data World {
  slots: [Use; slot_count],
  keeps_domain: Bool,
  reserves_bo: Bool,
  numbers_everyone: Bool,
  leavers_linger: Bool,
}

pub fn World.domain(self) -> Text {
  if @keeps_domain { "a" } else { "new" }
}

// No company has the domain "new", so only forwards are there, and only if it's the new domain.
pub fn World.use_of(self, slot: Int) -> Use {
  if not olds[slot].ends_with("@new") { return @slots[slot] }
  match @slots[slot] {
    :list(targets, _) | :forward(targets) if not @keeps_domain => :forward(targets)
    else => :unused
  }
}

pub fn World.owner(self, slot: Int) -> Int? {
  match @use_of(slot) {
    :unused => none
    :alias(main) => if @use_of(main) is :person(_, _) | :list(_, _) {
      some(Int(main))
    } else {
      none
    }
    else => slot
  }
}

// Whether a target with this slot is in a company's domain, but in neither directory.
pub fn World.has_left(self, slot: Int) -> Bool {
  @leavers_linger and @owner(slot) is none and not olds[slot].ends_with("@new")
}

pub fn World.target(self, slot: Int) -> Text {
  if @owner(slot) is none and not @has_left(slot) { "{slot}@out" } else { olds[slot] }
}

pub fn World.merger(self, slot: Int) -> MergerName? {
  if @use_of(slot) is :list(_, merger) { merger } else { none }
}

pub fn every_slot() -> List<Int> { List.filled_by(slot_count, slot => slot) }

// An entry's main address and its aliases, in order.
pub fn World.old_addresses(self, main: Int) -> List<Text> {
  every_slot().filter(slot => @owner(slot) == main).map(slot => olds[slot])
}

fn shuffled<T>(take items: List<T>, edit rng: Rng) -> List<T> {
  rng.shuffle(edit items)
  items
}

// Deals the addresses out at random, to the cells of three rows.
fn three_cells(take addresses: List<Text>, edit rng: Rng) -> List<Text> {
  var cells = List.filled(3, List<Text>())
  for address in shuffled(addresses, edit rng) { cells[rng.below(3)].push(address) }
  [cells[0].join(" "), cells[1].join(";"), cells[2].join(" ").upper_ascii()]
}

fn csv_text(header: Str, take rows: List<Text>, edit rng: Rng) -> Text {
  "{header}\n{shuffled(rows, edit rng).join("\n")}"
}

fn json_object(take members: List<Text>, edit rng: Rng) -> Text {
  "\{{shuffled(members, edit rng).join(", ")}}"
}

fn World.patterns(self, usual: List<Text>) -> Text {
  json.encode(usual.filter(pattern => pattern.contains(`{n}`) or not @numbers_everyone))
}

fn World.policy_text(self, edit rng: Rng) -> Text {
  var mergers = Map<Text, List<Text>>()
  for slot in shuffled(every_slot(), edit rng) {
    merger = @merger(slot) else continue
    mergers.get_or_insert(merger.name, []).push(shuffled(@old_addresses(slot), edit rng)[0])
  }

  birch_domains = json.encode(shuffled<Text>(["b", "c"], edit rng))
  companies = json_object([`"Ash": ["a"]`, "\"Birch\": {birch_domains}"], edit rng)
  substitutions = json_object([`"ä": "ae"`, `"än": "an"`], edit rng)
  settings: List<Text> = [
    "\"domain\": \"{@domain()}\"",
    "\"companies\": {companies}",
    "\"substitutions\": {substitutions}",
    "\"reserved\": {if @reserves_bo { `["bo"]` } else { "[]" }}",
    "\"mergers\": {json.encode(mergers)}",
    `"person_patterns": ` + @patterns([`{given}`, `{given}.{company}`, `{given}{n}`]),
    `"list_patterns": ` + @patterns([`{list}`, `{list}{n}`]),
  ]
  json_object(settings, edit rng)
}

// Has the program read the world from CSV and JSON. The seed decides every order in those files
// that mustn't matter. `sheet` is the text of an earlier run's addresses.csv.
pub fn World.plan(self, seed: Int, sheet: Str = sheet_header) -> Plan {
  @plan_with_option(seed, sheet, skip_unknown: @leavers_linger)
}

pub fn World.plan_with_option(self, seed: Int, sheet: Str, skip_unknown: Bool) -> Plan {
  var rng = random.new(seed), staff = List<Text>(), lists = List<Text>(), forwards = List<Text>()
  for slot in every_slot() {
    aliases = @old_addresses(slot).filter(address => address != olds[slot])
    match @use_of(slot) {
      :person(name, year) => {
        started = year.map(known => "{known}-01-01") else ""
        alias_cell = shuffled(aliases, edit rng).join(" ")
        staff.push("{olds[slot]},{name.written},,,{started},{alias_cell}")
      }
      :list(targets, _) => {
        alias_cells = three_cells(aliases, edit rng)
        for row, cell in three_cells(targets.map(target => @target(target)), edit rng) {
          lists.push("{olds[slot]},{alias_cells[row]},{cell}")
        }
      }
      :forward(targets) => {
        cells = three_cells(targets.map(target => @target(target)), edit rng)
        for cell in cells { forwards.push("{olds[slot]},{cell}") }
      }
      :unused | :alias(_) => {}
    }
  }

  entries = parse(:staff, csv_text("address,given,middle,family,started,aliases", staff, edit rng))
    + parse(:lists, csv_text("address,aliases,members", lists, edit rng))
    + parse(:forwards, csv_text("address,targets", forwards, edit rng))
  policy = Policy.read(@policy_text(edit rng))
  lines = sheet.lines().map(line => copy line)
  previous = address_rows.parse(csv_text(lines[0], lines[1..], edit rng), policy.domain)
  Plan(entries, policy, previous, skip_unknown)
}
