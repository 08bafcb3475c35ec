// Carries what earlier runs gave out over into this run's address book.
import ./address { Address }
import ./address_book { AddressBook, holder_of, keeps_addresses, needs_own_address }
import ./address_rows { Row }
import ./directory { Directory }
import ./problems { Problems }

// The main address of the person or list that now has the row's old address.
pub fn owner(directory: Directory, row: Row) -> Address? {
  claim every main, entry in directory.entries {
    (result == main) == (entry.role is not :forward(_) and entry.addresses().has(row.old_address))
  }

  claim if result is some(main) { directory.entries.has(main) }

  entry = try directory.find(row.old_address)
  if entry.role is :forward(_) { none } else { entry.address }
}

// Whether the address is the new one of a row that has an owner.
pub spec fn is_announced(directory: Directory, rows: [Row], address: Address) -> Bool {
  any row in rows {
    row.new_address == address and owner(directory, row) is not none
  }
}

// The addresses that earlier runs gave to anyone who's still here. Skipping and checking the
// targets need these before there's an address book, since that's made from the directory that
// skipping leaves. `carry_over` later puts the same addresses in `AddressBook.announced`, each with
// its one holder. This set names no holder, since rows that haven't been checked may give an
// address two.
pub fn announced_addresses(directory: Directory, rows: [Row]) -> Set<Address> {
  claim every address: Address {
    result.has(address) == is_announced(directory, rows, address)
  }

  var announced = Set<Address>()
  for row in rows {
    if owner(directory, row) is not none { announced.add(row.new_address) }
  }

  announced
}

// Whether the row's new address is its owner's, and is the very one that they have if they keep it.
spec fn is_returned(book: AddressBook, row: Row) -> Bool {
  if owner(book.directory, row) is some(main) {
    book.announced.get(row.new_address) == holder_of(book.mergers, main)
      and if row.kind != :earlier
          and needs_own_address(row.old_address, book.directory, book.mergers) {
            book.new_addresses.get(:entry(row.old_address)) == row.new_address
          }
  }
}

spec fn is_owned_or_retired(book: AddressBook, address: Address) -> Bool {
  book.announced.has(address) or book.retired.has(address)
}

// Whether each of the book's announced addresses is one that the rows announce.
spec fn are_from(book: AddressBook, rows: [Row]) -> Bool {
  every address, _ in book.announced { is_announced(book.directory, rows, address) }
}

// Whether the row has an owner, or else neither of its addresses is free.
spec fn is_accounted_for(book: AddressBook, row: Row) -> Bool {
  owner(book.directory, row) is not none
    or (is_owned_or_retired(book, row.old_address) and is_owned_or_retired(book, row.new_address))
}

pub spec fn are_carried_over(book: AddressBook, rows: [Row]) -> Bool {
  are_from(book, rows)
    and every row in rows { is_returned(book, row) and is_accounted_for(book, row) }
}

// Whether the row is for the main address of a person or an unmerged list, and gives its new one.
fn is_kept(book: AddressBook, row: Row) -> Bool {
  row.kind != :earlier
    and owner(book.directory, row) == row.old_address
    and not book.mergers.has(row.old_address)
}

fn return_to_owner(edit book: AddressBook, row: Row, edit problems: Problems) {
  proved require book.retired.is_empty()
  claim if problems.messages.is_empty() {
    (old problems).messages.is_empty() and is_returned(book, row)
  }

  claim keeps_addresses(book, old book)
  claim every address, holder in (old book).announced { book.announced.get(address) == holder }
  claim every address, _ in book.announced {
    (old book).announced.has(address)
      or (address == row.new_address and owner(book.directory, row) is not none)
  }

  main = owner(book.directory, row) else return
  address = row.new_address
  if book.set_aside(main, address) is some(other) {
    problems.add(
      "{address} can't go on reaching {book.describe(:entry(main))}, "
        + "since it also belongs to {book.describe(other)}"
    )
  } else if is_kept(book, row) and book.give(:entry(main), address) is not none {
    // Nobody else has it, which leaves just one obstacle.
    problems.add("{book.describe(:entry(main))} can't keep {address}, which is now reserved")
  }
}

fn retire(edit book: AddressBook, address: Address, edit problems: Problems) {
  if book.announced.has(address) { return }
  if book.retire(address) is some(other) {
    problems.add("{address} is retired, so it can't belong to {book.describe(other)}")
  }
}

// The mergers must already have their names. `rows` are as `address_rows.parse` accepts them.
pub fn carry_over(edit book: AddressBook, rows: [Row], edit problems: Problems) {
  proved require book.announced.is_empty() and book.retired.is_empty()
  claim if problems.messages.is_empty() {
    (old problems).messages.is_empty() and are_carried_over(book, rows)
  }

  for at, row in rows {
    invariant if problems.messages.is_empty() {
      (old problems).messages.is_empty() and every done in rows[..at] { is_returned(book, done) }
    }

    return_to_owner(edit book, row, edit problems)
  }

  // This comes second, since an address isn't retired if any row gives it an owner.
  spec was_sound = problems.messages.is_empty()
  for at, row in rows {
    invariant if problems.messages.is_empty() {
      was_sound and every done in rows[..at] { is_accounted_for(book, done) }
    }

    if owner(book.directory, row) is not none { continue }
    retire(edit book, row.old_address, edit problems)
    retire(edit book, row.new_address, edit problems)
  }
}
