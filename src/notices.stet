// The notice that tells each employee what changes for them.
import ./address { Address }
import ./address_book { Holder }
import ./directory { Entry, Person }
import ./plan { Plan }
import ./routing

pub data Notice { mailbox: Address, text: Text }

// `origins` has the old lists that now have this address.
fn describe_list(address: Address, origins: [Address]) -> Text {
  match origins {
    [only] if only == address => "{address}"
    [only] => "{address} (was {only})"
    else => "{address} (combines {origins.map(list => Text(list)).join(" and ")})"
  }
}

// Each list and forward, with the line that describes it to its members.
fn shared_addresses(plan: Plan) -> List<(Holder, Text)> {
  var found = List<(Holder, Text)>()
  for name, lists in plan.book.mergers.keys().sorted().group_by(list => plan.book.mergers[list]) {
    found.push((:merger(name), describe_list(name, lists)))
  }

  for main, entry in plan.book.directory.entries {
    if entry.role is :person(_) or plan.book.mergers.has(main) { continue }
    line = match plan.new_address(main) {
      none => "{main} (a forward)"
      some(address) => describe_list(address, [main])
    }

    found.push((:entry(main), line))
  }

  found.sorted_by(((_, line)) => line)
}

// The lines about the lists and forwards that reach each person, by their main old address.
fn memberships(plan: Plan) -> Map<Address, List<Text>> {
  var lines = Map<Address, List<Text>>()
  for (holder, line) in shared_addresses(plan) {
    for member in routing.audience(plan, holder) { lines.get_or_insert(member, []).push(line) }
  }

  lines
}

fn section(heading: Str, items: [Text]) -> Text {
  "{heading}\n\n{items.map(item => "    {item}").join("\n")}"
}

fn Notice.new(
  plan: Plan,
  entry: Entry,
  person: Person,
  announced: [Address],
  lists: [Text],
) -> Notice {
  mailbox = routing.mailbox(plan, entry.address)
  heading = if mailbox == entry.address {
    "Your mail address stays the same:"
  } else {
    "Your new mail address is:"
  }

  var paragraphs: List<Text> = ["Dear {person.full_name()},", section(heading, [Text(mailbox)])]
  if plan.collisions.get(:entry(entry.address)) is some(collision) {
    paragraphs.push("Please note that {collision.explanation()}.")
  }

  former =
    Set.of(entry.addresses() + announced).keys().filter(address => address != mailbox).sorted()
  if not former.is_empty() {
    paragraphs.push(
      section("You will still get mail that is sent to:", former.map(address => Text(address)))
    )
  }

  if not lists.is_empty() {
    paragraphs.push(section("These lists and forwards will reach you:", lists))
  }

  Notice { mailbox, text: "{paragraphs.join("\n\n")}\n" }
}

pub fn for_everyone(plan: Plan) -> List<Notice> {
  lists = memberships(plan)
  announced = plan.announced_by_holder()
  plan.book.directory.entries.filter_map((main, entry) => {
    :person(person) = entry.role else return none
    some(Notice(plan, entry, person, announced.get(:entry(main)) else [], lists.get(main) else []))
  })
}
