// The spreadsheets that administrators review before they install the tables.
import csv
import unicode
import ./address { Address }
import ./address_book { holder_of }
import ./address_rows { Row }
import ./csv_table
import ./history
import ./plan { Plan }
import ./reach
import ./routing

// Excel needs the byte-order mark to show accents.
fn finish(take sheet: csv.Writer) -> Text { "\u{feff}{sheet.take_text()}" }

fn name_of(plan: Plan, address: Address) -> Text {
  if plan.book.directory.find(address) is some(entry) and entry.role is :person(person) {
    person.full_name()
  } else {
    ""
  }
}

fn company_of(plan: Plan, address: Address) -> Text {
  plan.book.policy.companies.get(address.domain()) else "(outside)"
}

// A later run would take some cells for a sign of stray quotes, and refuse the whole sheet.
fn safe_to_read_back(cell: Text) -> Text {
  if csv_table.may_hide_rows([cell], ',') { unicode.words(cell).join(" ") } else { cell }
}

spec fn has_pair(rows: [Row], old_address: Address, new_address: Address) -> Bool {
  any row in rows {
    row.old_address == old_address and row.new_address == new_address
  }
}

pub fn todays_rows(plan: Plan) -> List<Row> {
  claim every row in result { plan.new_address(row.old_address) == row.new_address }
  claim every main: Address {
    if plan.new_address(main) is some(address) { has_pair(result, main, address) }
  }

  entries = plan.book.directory.staff() + plan.book.directory.lists()
  prove every main, entry in plan.book.directory.entries {
    plan.new_address(main) is none or entries.has(entry)
  }

  entries.map(entry => Row {
    old_address: entry.address,
    new_address: plan.new_address(entry.address)
      else panic("every person and list has a new address"),
    kind: if entry.role is :person(_) { :person } else { :list },
  })
}

// Each pair of addresses from the last sheet that isn't in today's rows, once.
fn carried_rows(plan: Plan) -> List<Row> {
  // No address that was ever given out is forgotten, and none is made up.
  claim every row in plan.previous {
    plan.new_address(row.old_address) == row.new_address
      or has_pair(result, row.old_address, row.new_address)
  }

  claim every row in result { has_pair(plan.previous, row.old_address, row.new_address) }

  var rows = plan.previous.filter(row => plan.new_address(row.old_address) != row.new_address)

  // A pair's first row is only `earlier` if all its rows are.
  rows.dedup_by(row => (row.old_address, row.new_address))
  rows.map(row => {
    is_retired = history.owner(plan.book.directory, row) is none and row.kind != :earlier
    Row { ..row, kind: if is_retired { :retired } else { :earlier } }
  })
}

// A row for each person and list, which says why it didn't get its first choice. The rows after
// those are for the next run, which is given no older sheet.
pub fn new_addresses(plan: Plan) -> Text {
  var sheet = csv.Writer.for_people(',')
  sheet.write_row(["old address", "new address", "kind", "name", "company", "collision"])
  for row in todays_rows(plan) {
    sheet.write_row([
      Text(row.old_address),
      Text(row.new_address),
      row.kind.name,
      name_of(plan, row.old_address),
      safe_to_read_back(company_of(plan, row.old_address)),
      plan.collisions.get(:entry(row.old_address))?.explanation() else "",
    ])
  }

  for row in carried_rows(plan) {
    sheet.write_row([Text(row.old_address), Text(row.new_address), row.kind.name, "", "", ""])
  }

  finish(sheet)
}

// A row for each old list and each mailbox that its mail will now reach.
pub fn list_reach(plan: Plan) -> Text {
  var sheet = csv.Writer.for_people(',')
  sheet.write_row(["old list", "new list", "reaches", "name", "company", "status"])
  for list in plan.book.directory.lists() {
    new_address = plan.new_address(list.address) else panic("every list has a new address")
    before = reach.recipients(plan.book.directory, list.address)
    after = routing.audience(plan, holder_of(plan.book.mergers, list.address))
    if after.is_empty() {
      sheet.write_row([Text(list.address), Text(new_address), "", "", "", "reaches nobody"])
    }

    for member in after.keys().sorted() {
      sheet.write_row([
        Text(list.address),
        Text(new_address),
        Text(routing.mailbox(plan, member)),
        name_of(plan, member),
        company_of(plan, member),
        if before.has(member) { "as before" } else { "added by merger" },
      ])
    }
  }

  finish(sheet)
}
