// The mail server's tables, in Postfix's format.
import ./plan { Plan }
import ./routing

// Postfix defers mail to an alias with more recipients than this, unless it's set to allow more.
const default_expansion_limit = 1000

fn format_table(setting: Str, take rows: List<(Text, Text)>) -> Text {
  rows.sort()
  var text = "# For Postfix's {setting}. Written by mailmaps.\n"
  for (key, value) in rows { text.add("{key}\t{value}\n") }
  text
}

pub fn domains(plan: Plan) -> Text {
  names = Set.of(plan.book.policy.companies.keys() + [plan.book.policy.domain])
  format_table("virtual_mailbox_domains", names.map(domain => (Text(domain), "OK")))
}

pub fn mailboxes(plan: Plan) -> Text {
  format_table("virtual_mailbox_maps", plan.book.directory.staff().map(entry => {
    mailbox = routing.mailbox(plan, entry.address)
    (Text(mailbox), "{mailbox.domain()}/{mailbox.local()}/")
  }))
}

// Every old and new address leads straight to its mailboxes. One that reaches nobody is left out,
// so that its mail is refused and doesn't vanish.
pub fn aliases(plan: Plan) -> Text {
  addresses = Set.of(plan.book.directory.owners.keys() + plan.book.new_holders.keys())
  var rows = List<(Text, Text)>()
  for address in addresses {
    route = routing.route(plan, address)
    if not route.is_empty() {
      rows.push((Text(address), route.map(box => Text(box)).join(", ")))
    }
  }

  format_table("virtual_alias_maps", rows)
}

// Mail that someone still sends from an old address leaves under their new one.
pub fn senders(plan: Plan) -> Text {
  var rows = List<(Text, Text)>()
  for entry in plan.book.directory.staff() {
    mailbox = routing.mailbox(plan, entry.address)
    for address in Set.of(entry.addresses()) {
      if address != mailbox { rows.push((Text(address), Text(mailbox))) }
    }
  }

  format_table("sender_canonical_maps", rows)
}

// What an administrator should know before installing the tables.
pub fn warnings(plan: Plan) -> List<Text> {
  var found = List<Text>()
  for main, entry in plan.book.directory.entries {
    size = routing.route(plan, main).size
    if size == 0 {
      found.push("{entry.description()} reaches nobody, so its mail will be refused")
    } else if size > default_expansion_limit {
      found.push("{entry.description()} needs a virtual_alias_expansion_limit of at least {size}")
    }
  }

  found
}
