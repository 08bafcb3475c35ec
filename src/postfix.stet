// The mail server's tables, in Postfix's format.
import ./address { Address }
import ./plan { Plan }
import ./routing

// Postfix defers mail to an alias with more recipients than this, unless it's set to allow more.
const default_expansion_limit = 1000

fn heading(setting: Str) -> Text { "# For Postfix's {setting}. Written by mailmaps." }

// A row's line, without its ending.
spec fn line_of(row: (Text, Text)) -> [u8] { row.0 + "\t" + row.1 }

fn format_table(setting: Str, take rows: List<(Text, Text)>) -> Text {
  claim result == heading(setting) + "\n" + (old rows).sorted().flat_map(row => line_of(row) + "\n")

  rows.sort()
  var text = "{heading(setting)}\n"
  for at, (key, value) in rows {
    invariant text == heading(setting) + "\n" + rows[..at].flat_map(row => line_of(row) + "\n")

    text.add("{key}\t{value}\n")
  }

  text
}

pub fn domains(plan: Plan) -> Text {
  names = Set.of(plan.book.policy.companies.keys() + [plan.book.policy.domain])
  format_table("virtual_mailbox_domains", names.map(domain => (Text(domain), "OK")))
}

pub fn mailboxes(plan: Plan) -> Text {
  format_table("virtual_mailbox_maps", plan.book.directory.staff().map(entry => {
    mailbox = routing.mailbox(plan, entry.address)
    (Text(mailbox), "{mailbox.domain()}/{mailbox.local()}/")
  }))
}

fn alias_row(address: Address, route: [Address]) -> (Text, Text) {
  claim result.0 == Text(address) and result.1 == route.map(box => Text(box)).join(", ")

  (Text(address), route.map(box => Text(box)).join(", "))
}

// Every old and new address leads straight to its mailboxes. One that reaches nobody is left out,
// so that its mail is refused and doesn't vanish.
fn alias_rows(plan: Plan) -> List<(Text, Text)> {
  claim result.all_distinct(row => row.0)
  claim every address: Address {
    routing.route(plan, address).is_empty()
      or result.has(alias_row(address, routing.route(plan, address)))
  }

  claim every row in result {
    any address: Address {
      not routing.route(plan, address).is_empty()
        and row == alias_row(address, routing.route(plan, address))
    }
  }

  addresses = Set.of(plan.book.directory.owners.keys() + plan.book.new_holders.keys()).into_list()
  prove addresses.all_distinct(each => each)
  prove every address: Address { addresses.has(address) or plan.book.holder(address) is none }
  var rows = List<(Text, Text)>()
  for at, address in addresses {
    invariant rows.all_distinct(row => row.0)
    invariant every done in addresses[..at] {
      routing.route(plan, done).is_empty() or rows.has(alias_row(done, routing.route(plan, done)))
    }

    invariant every row in rows {
      any done in addresses[..at] {
        row.0 == Text(done)
          and not routing.route(plan, done).is_empty()
          and row == alias_row(done, routing.route(plan, done))
      }
    }

    route = routing.route(plan, address)
    if not route.is_empty() { rows.push(alias_row(address, route)) }
  }

  rows
}

pub fn aliases(plan: Plan) -> Text { format_table("virtual_alias_maps", alias_rows(plan)) }

// Mail that someone still sends from an old address leaves under their new one.
pub fn senders(plan: Plan) -> Text {
  var rows = List<(Text, Text)>()
  for entry in plan.book.directory.staff() {
    mailbox = routing.mailbox(plan, entry.address)
    for address in Set.of(entry.addresses()) {
      if address != mailbox { rows.push((Text(address), Text(mailbox))) }
    }
  }

  format_table("sender_canonical_maps", rows)
}

// What an administrator should know before installing the tables.
pub fn warnings(plan: Plan) -> List<Text> {
  var found = List<Text>()
  for main, entry in plan.book.directory.entries {
    size = routing.route(plan, main).size
    if size == 0 {
      found.push("{entry.description()} reaches nobody, so its mail will be refused")
    } else if size > default_expansion_limit {
      found.push("{entry.description()} needs a virtual_alias_expansion_limit of at least {size}")
    }
  }

  found
}
