// Reads the three CSV files that make up a company's directory.
import csv
import time
import unicode
import ./address { Address }
import ./csv_table { BadCell, read_address, read_table }
import ./directory { Entry, Name, Person, are_reordered }

part proofs/directory_files

pub type Kind = staff | lists | forwards

// Every column is required, so that a misspelled heading can't silently lose addresses.
data StaffRow {
  address: Text,
  given: Text,
  middle: Text,
  family: Text,
  started: Text,
  aliases: Text,
}

data ListRow { address: Text, aliases: Text, members: Text }
data ForwardRow { address: Text, targets: Text }

StaffRow is csv.Csv
ListRow is csv.Csv
ForwardRow is csv.Csv

fn read_addresses(cell: Str) -> List<Address> {
  words = unicode.split_where(cell, char => char.is_space() or char is ';' | ',')
  words.filter(word => word != "").map(word => read_address(word))
}

fn read_name(cell: Str) -> Name {
  directory.read_name(cell)
    else fail BadCell { reason: "the name \"{cell}\" has a control character" }
}

fn read_date(cell: Str) -> time.Date? {
  if cell == "" { return none }
  some(time.Date.read(cell) else fail BadCell { reason: "\"{cell}\" isn't a date like 2019-03-31" })
}

fn StaffRow.entry(self) -> Entry {
  person = Person {
    given: read_name(@given),
    middle: read_name(@middle),
    family: read_name(@family),
    started: read_date(@started),
  }

  if person.full_name() == "" { fail BadCell { reason: "the person has no name" } }
  Entry {
    address: read_address(@address),
    aliases: read_addresses(@aliases),
    role: :person(person),
  }
}

fn ListRow.entry(self) -> Entry {
  Entry {
    address: read_address(@address),
    aliases: read_addresses(@aliases),
    role: :list(read_addresses(@members)),
  }
}

fn ForwardRow.entry(self) -> Entry {
  Entry { address: read_address(@address), role: :forward(read_addresses(@targets)) }
}

spec fn rows_of(rows: [Entry], main: Address) -> [Entry] { rows.filter(row => row.address == main) }

// Whether the entry has just the aliases and targets of its rows.
spec fn is_joined(entry: Entry, rows: [Entry], kind: Kind) -> Bool {
  entry.aliases == rows_of(rows, entry.address).flat_map(row => row.aliases)
    and entry.targets() == rows_of(rows, entry.address).flat_map(row => row.targets())
    and if kind == :lists { entry.role is :list(_) } else { entry.role is :forward(_) }
}

// A list or a forward may take several rows of one file, as when there's a row for each member.
fn join_rows(rows: [Entry], kind: Kind) -> List<Entry> {
  claim result.all_distinct(entry => entry.address)
  claim every main: Address {
    result.any(entry => entry.address == main) == rows.any(row => row.address == main)
  }

  claim every entry in result { is_joined(entry, rows, kind) }

  groups = rows.group_by(row => row.address)
  prove every main, group in groups { group == rows_of(rows, main) }
  prove every main: Address { groups.has(main) == rows.any(row => row.address == main) }
  joined = groups.map((main, group) => join_group(main, group, kind))
  prove joined.map(entry => entry.address) == groups.keys()
  joined
}

fn join_group(main: Address, rows: [Entry], kind: Kind) -> Entry {
  claim result.address == main and result.aliases == rows.flat_map(row => row.aliases)
  claim result.targets() == rows.flat_map(row => row.targets())
  claim if kind == :lists { result.role is :list(_) } else { result.role is :forward(_) }

  targets = rows.flat_map(row => copy row.targets())
  Entry {
    address: main,
    aliases: rows.flat_map(row => row.aliases),
    role: if kind == :lists { :list(targets) } else { :forward(targets) },
  }
}

// Reordering the rows, or the addresses in a cell, only reorders the entries. A plan forgets that.
pub proof fn row_order_decides_nothing(first: [Entry], second: [Entry], kind: Kind) {
  require are_reordered(first, second)
  claim are_reordered(join_rows(first, kind), join_rows(second, kind))

  spec one = join_rows(first, kind)
  spec other = join_rows(second, kind)
  joined_entries_recur(first, second, one, other, kind)
  joined_entries_recur(second, first, other, one, kind)  // The same holds the other way round.
  distinct_items_permute(one.map(entry => entry.sorted()), other.map(entry => entry.sorted()))
}

pub fn parse(kind: Kind, text: Str) -> List<Entry> {
  match kind {
    :staff => read_table<StaffRow, Entry>(text, (row, _) => row.entry())
    :lists => join_rows(read_table<ListRow, Entry>(text, (row, _) => row.entry()), kind)
    :forwards => join_rows(read_table<ForwardRow, Entry>(text, (row, _) => row.entry()), kind)
  }
}
