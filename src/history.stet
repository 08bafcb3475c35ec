// Carries what earlier runs gave out over into this run's address book.
import ./address { Address }
import ./address_book { AddressBook }
import ./address_rows { Row }
import ./directory { Directory }
import ./problems { Problems }

// The main address of the person or list that now has the row's old address.
pub fn owner(directory: Directory, row: Row) -> Address? {
  entry = try directory.find(row.old_address)
  if entry.role is :forward(_) { none } else { entry.address }
}

// Whether the row is for the main address of a person or an unmerged list, and gives its new one.
fn is_kept(book: AddressBook, row: Row) -> Bool {
  row.kind != :earlier
    and owner(book.directory, row) == row.old_address
    and not book.mergers.has(row.old_address)
}

fn return_to_owner(edit book: AddressBook, row: Row, edit problems: Problems) {
  main = owner(book.directory, row) else return
  address = row.new_address
  if book.set_aside(main, address) is some(other) {
    problems.add(
      "{address} can't go on reaching {book.describe(:entry(main))}, "
        + "since it also belongs to {book.describe(other)}"
    )
  } else if is_kept(book, row) and book.give(:entry(main), address) is not none {
    // Nobody else has it, which leaves just one obstacle.
    problems.add("{book.describe(:entry(main))} can't keep {address}, which is now reserved")
  }
}

fn retire(edit book: AddressBook, address: Address, edit problems: Problems) {
  if book.announced.has(address) { return }
  if book.retire(address) is some(other) {
    problems.add("{address} is retired, so it can't belong to {book.describe(other)}")
  }
}

// The mergers must already have their names. `rows` are as `address_rows.parse` accepts them.
pub fn carry_over(edit book: AddressBook, rows: [Row], edit problems: Problems) {
  for row in rows { return_to_owner(edit book, row, edit problems) }

  // This comes second, since an address isn't retired if any row gives it an owner.
  for row in rows {
    if owner(book.directory, row) is not none { continue }
    retire(edit book, row.old_address, edit problems)
    retire(edit book, row.new_address, edit problems)
  }
}
