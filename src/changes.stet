// What an administrator has to announce after a later run.
import ./address { Address }
import ./address_rows { Row }
import ./plan { Plan }
import ./sheets

// From the old address of each person and list in the rows to its new one.
fn in_use(rows: [Row]) -> Map<Address, Address> {
  Map.of(rows.filter(row => row.kind is :person | :list), row => (row.old_address, row.new_address))
}

fn shown(address: Address?) -> Text { address.map(known => Text(known)) else "none" }

// A line for each old address whose row has come, gone or changed its new address.
pub fn since_last_run(plan: Plan) -> List<Text> {
  (before, after) = (in_use(plan.previous), in_use(sheets.todays_rows(plan)))
  Set.of(before.keys() + after.keys())
    .keys()
    .filter(address => before.get(address) != after.get(address))
    .sorted()
    .map(address => "{address}: {shown(before.get(address))} -> {shown(after.get(address))}")
}
