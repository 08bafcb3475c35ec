// The mail server's tables, in Postfix's format.
import ./address { Address }
import ./plan { Plan }
import ./routing

part proofs/postfix

// A row's line, without its ending.
spec fn line_of(row: (Text, Text)) -> [u8] { row.0 + "\t" + row.1 }

spec fn fits_on_a_line(row: (Text, Text)) -> Bool {
  not row.0.has('\t') and not row.0.has('\n') and not row.1.has('\n')
}

// A table's lines, after its heading.
spec fn lines_of(table: [u8]) -> List<List<u8>> {
  parts = table.parts('\n')[1..]
  if parts.size > 0 and parts[parts.size - 1].is_empty() { parts[..parts.size - 1] } else { parts }
}

fn format_table(setting: Str, take rows: List<(Text, Text)>) -> Text {
  proved require not setting.has('\n')
  spec fits = every row in old rows { fits_on_a_line(row) }
  claim if fits {
    lines_of(result) == (old rows).sorted().map(row => line_of(row))
  }

  rows.sort()
  heading = "# For Postfix's {setting}. Written by mailmaps."
  var text = "{heading}\n"
  for at, (key, value) in rows {
    invariant if fits { lines_of(text) == rows[..at].map(row => line_of(row)) }

    spec before = text
    text.add("{key}\t{value}\n")
    proof if fits { one_more_line(before, line_of(rows[at])) }
  }

  text
}

pub fn domains(plan: Plan) -> Text {
  names = Set.of(plan.book.policy.companies.keys() + [plan.book.policy.domain])
  format_table("virtual_mailbox_domains", names.map(domain => (Text(domain), "OK")))
}

pub fn mailboxes(plan: Plan) -> Text {
  format_table("virtual_mailbox_maps", plan.book.directory.staff().map(entry => {
    mailbox = routing.mailbox(plan, entry.address)
    (Text(mailbox), "{mailbox.domain()}/{mailbox.file_name()}/")
  }))
}

fn alias_row(address: Address, route: [Address]) -> (Text, Text) {
  claim result.0 == Text(address) and result.1 == route.map(box => Text(box)).join(", ")
  claim fits_on_a_line(result)

  proof joining_breaks_no_line(route.map(box => Text(box)))
  (Text(address), route.map(box => Text(box)).join(", "))
}

// Every old and new address leads straight to its mailboxes. One that reaches nobody is left out,
// so that its mail is refused and doesn't vanish.
fn alias_rows(plan: Plan) -> List<(Text, Text)> {
  claim result.all_distinct(row => row.0)
  claim every row in result { fits_on_a_line(row) }
  claim every address: Address {
    routing.route(plan, address).is_empty()
      or result.has(alias_row(address, routing.route(plan, address)))
  }

  claim every row in result {
    any address: Address {
      not routing.route(plan, address).is_empty()
        and row == alias_row(address, routing.route(plan, address))
    }
  }

  held =
    plan.book.directory.owners.keys() + plan.book.new_holders.keys() + plan.book.announced.keys()
  addresses = Set.of(held).into_list()
  prove addresses.all_distinct(each => each)
  prove every address: Address { addresses.has(address) or plan.book.holder(address) is none }
  var rows = List<(Text, Text)>()
  for at, address in addresses {
    invariant rows.all_distinct(row => row.0)
    invariant every row in rows { fits_on_a_line(row) }
    invariant every done in addresses[..at] {
      routing.route(plan, done).is_empty() or rows.has(alias_row(done, routing.route(plan, done)))
    }

    invariant every row in rows {
      any done in addresses[..at] {
        row.0 == Text(done)
          and not routing.route(plan, done).is_empty()
          and row == alias_row(done, routing.route(plan, done))
      }
    }

    route = routing.route(plan, address)
    if not route.is_empty() { rows.push(alias_row(address, route)) }
  }

  rows
}

pub fn aliases(plan: Plan) -> Text {
  // No address has two lines.
  claim lines_of(result).all_distinct(line => line.cut('\t').0)

  // Each address that reaches anyone has a line, with its route.
  claim every address: Address {
    routing.route(plan, address).is_empty()
      or lines_of(result).has(line_of(alias_row(address, routing.route(plan, address))))
  }

  // There are no other lines.
  claim every line in lines_of(result) {
    any address: Address {
      not routing.route(plan, address).is_empty()
        and line == line_of(alias_row(address, routing.route(plan, address)))
    }
  }

  rows = alias_rows(plan)
  spec unsorted = rows
  text = format_table("virtual_alias_maps", rows)
  prove every row in unsorted { lines_of(text).has(line_of(row)) }
  text
}

// Mail that someone still sends from an old address leaves under their new one.
pub fn senders(plan: Plan) -> Text {
  announced = plan.announced_by_holder()
  var rows = List<(Text, Text)>()
  for entry in plan.book.directory.staff() {
    mailbox = routing.mailbox(plan, entry.address)
    for address in Set.of(entry.addresses() + (announced.get(:entry(entry.address)) else [])) {
      if address != mailbox { rows.push((Text(address), Text(mailbox))) }
    }
  }

  format_table("sender_canonical_maps", rows)
}
