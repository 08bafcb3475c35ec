// The spreadsheets that administrators review before they install the tables.
import csv
import unicode
import ./address { Address }
import ./address_book { holder_of }
import ./directory_files
import ./plan { Plan }
import ./reach
import ./routing

// Excel needs the byte-order mark to show accents.
fn finish(take sheet: csv.Writer) -> Text { "\u{feff}{sheet.take_text()}" }

fn name_of(plan: Plan, address: Address) -> Text {
  if plan.book.directory.find(address) is some(entry) and entry.role is :person(person) {
    person.full_name()
  } else {
    ""
  }
}

fn company_of(plan: Plan, address: Address) -> Text {
  plan.book.policy.companies.get(address.domain()) else "(outside)"
}

// A later run would take some cells for a sign of stray quotes, and refuse the whole sheet.
fn safe_to_read_back(cell: Text) -> Text {
  if directory_files.may_hide_rows([cell], ',') { unicode.words(cell).join(" ") } else { cell }
}

// A row for each person and list, which says why it didn't get its first choice.
pub fn new_addresses(plan: Plan) -> Text {
  var sheet = csv.Writer.for_people(',')
  sheet.write_row(["old address", "new address", "kind", "name", "company", "collision"])
  for entry in plan.book.directory.staff() + plan.book.directory.lists() {
    sheet.write_row([
      Text(entry.address),
      Text(plan.new_address(entry.address) else panic("every person and list has a new address")),
      if entry.role is :person(_) { "person" } else { "list" },
      name_of(plan, entry.address),
      safe_to_read_back(company_of(plan, entry.address)),
      plan.collisions.get(:entry(entry.address))?.explanation() else "",
    ])
  }

  finish(sheet)
}

// A row for each old list and each mailbox that its mail will now reach.
pub fn list_reach(plan: Plan) -> Text {
  var sheet = csv.Writer.for_people(',')
  sheet.write_row(["old list", "new list", "reaches", "name", "company", "status"])
  for list in plan.book.directory.lists() {
    new_address = plan.new_address(list.address) else panic("every list has a new address")
    before = reach.recipients(plan.book.directory, list.address)
    after = routing.audience(plan, holder_of(plan.book.mergers, list.address))
    if after.is_empty() {
      sheet.write_row([Text(list.address), Text(new_address), "", "", "", "reaches nobody"])
    }

    for member in after.keys().sorted() {
      sheet.write_row([
        Text(list.address),
        Text(new_address),
        Text(routing.mailbox(plan, member)),
        name_of(plan, member),
        company_of(plan, member),
        if before.has(member) { "as before" } else { "added by merger" },
      ])
    }
  }

  finish(sheet)
}
