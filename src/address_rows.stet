// The rows of addresses.csv, by which one run tells the next what it gave out.
import csv
import unicode
import ./address { Address, Domain }
import ./csv_table { BadCell }

// Only an `earlier` row's new address can't be kept, so an old address may have many of those.
pub type RowKind = person | list | retired | earlier

pub data Row { old_address: Address, new_address: Address, kind: RowKind }

// By old address and then new. Of the rows for one pair, those that are `earlier` come last.
pub fn in_order(rows: [Row]) -> List<Row> {
  rows.sorted_by(row => (row.old_address, row.new_address, Int(row.kind)))
}

pub proof fn order_is_forgotten(first: [Row], second: [Row]) {
  require is_permutation(first, second)
  claim in_order(first) == in_order(second)
}

data Cells { old_address: Text, new_address: Text, kind: Text }

Cells is csv.Csv { old_address as "old address", new_address as "new address" }

// The sheet has a ' before an address that a spreadsheet would run as a formula.
fn read_address(cell: Str) -> Address {
  csv_table.read_address(csv.unescape_formula(unicode.trim(cell)))
}

fn Cells.row(self) -> Row {
  Row {
    old_address: read_address(@old_address),
    new_address: read_address(@new_address),
    kind: RowKind.from_name(unicode.trim(@kind).lower_ascii())
      else fail BadCell { reason: "the kind \"{@kind}\" isn't person, list, retired or earlier" },
  }
}

// `domain` is the policy's. If the policy was refused it's none, and the rest is still checked.
pub fn parse(text: Str, domain: Domain?) -> List<Row> {
  var lines = Map<Address, Int>()
  csv_table.read_table<Cells, Row>(text, (cells, line) => {
    row = cells.row()
    if domain is some(wanted) and row.new_address.domain() != wanted {
      fail BadCell { reason: "the new address {row.new_address} isn't in {wanted}" }
    }

    if row.kind != :earlier and lines.put(row.old_address, line) is some(other) {
      fail BadCell {
        reason: "{row.old_address} also has a row on line {other}, and neither's kind is earlier",
      }
    }

    row
  })
}
