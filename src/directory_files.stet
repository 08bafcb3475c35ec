// Reads the three CSV files that make up a company's directory, and other tables by the same rules.
import csv
import time
import unicode
import ./address { Address }
import ./directory { Entry, Name, Person, are_reordered }
import ./problems { Problems }

part proofs/directory_files

table Separator | byte: csv.Separator {
  comma         | ','
  semicolon     | ';'
  tab           | '\t'
  bar           | '|'
}

pub type Kind = staff | lists | forwards

// Every column is required, so that a misspelled heading can't silently lose addresses.
data StaffRow {
  address: Text,
  given: Text,
  middle: Text,
  family: Text,
  started: Text,
  aliases: Text,
}

data ListRow { address: Text, aliases: Text, members: Text }
data ForwardRow { address: Text, targets: Text }

StaffRow is csv.Csv
ListRow is csv.Csv
ForwardRow is csv.Csv

pub data BadCell { reason: Text }

pub fn read_address(cell: Str) -> Address {
  Address.read(unicode.trim(cell)) else fail BadCell { reason: "\"{cell}\" isn't a mail address" }
}

fn read_addresses(cell: Str) -> List<Address> {
  words = unicode.split_where(cell, char => char.is_space() or char is ';' | ',')
  words.filter(word => word != "").map(word => read_address(word))
}

fn read_name(cell: Str) -> Name {
  directory.read_name(cell)
    else fail BadCell { reason: "the name \"{cell}\" has a control character" }
}

fn read_date(cell: Str) -> time.Date? {
  if cell == "" { return none }
  some(time.Date.read(cell) else fail BadCell { reason: "\"{cell}\" isn't a date like 2019-03-31" })
}

fn StaffRow.entry(self) -> Entry {
  person = Person {
    given: read_name(@given),
    middle: read_name(@middle),
    family: read_name(@family),
    started: read_date(@started),
  }

  if person.full_name() == "" { fail BadCell { reason: "the person has no name" } }
  Entry {
    address: read_address(@address),
    aliases: read_addresses(@aliases),
    role: :person(person),
  }
}

fn ListRow.entry(self) -> Entry {
  Entry {
    address: read_address(@address),
    aliases: read_addresses(@aliases),
    role: :list(read_addresses(@members)),
  }
}

fn ForwardRow.entry(self) -> Entry {
  Entry { address: read_address(@address), role: :forward(read_addresses(@targets)) }
}

fn column_name(heading: Str) -> Text { heading.trim().lower_ascii() }

// The separator with which the header has the most of `columns`. Counting separators wouldn't do,
// since a cell of addresses or another column's heading may hold any number of them.
fn find_separator(text: Str, columns: [Text]) -> Separator {
  Separator.all.max_by(separator => {
    var reader = csv.reader(text, separator.byte)
    _ = reader.next() catch _ { return (0, false) }
    names = reader.row.map(heading => column_name(heading))
    first_row_fits = (reader.next() catch _ { false }) and reader.row.size == names.size
    (columns.count(column => names.has(column)), first_row_fits)
  }) else panic("there are separators to try")
}

// CSV reads all that's between two stray quotes, such as ditto marks, as one cell. A file can't
// show whether such a cell was meant, so this is true of some honest ones too.
pub fn may_hide_rows(cells: [Text], separator: u8) -> Bool {
  cells.any(cell => (cell.has('\n') or cell.has('\r')) and cell.has('@') and cell.has(separator))
}

fn hidden_rows_message(separator: Separator) -> Text {
  "a cell has a line break, an @ and a {separator}, so a stray quote mark may have joined rows. "
    + "If the cell was meant, take out its line breaks or its {separator}s"
}

// Why some of a row's addresses might never be read, if that's so.
fn misplaced_cells(reader: csv.Reader, separator: Separator) -> Text? {
  claim if result is none { not may_hide_rows(reader.row, separator.byte) }

  if may_hide_rows(reader.row, separator.byte) { return hidden_rows_message(separator) }
  for at, cell in reader.row {
    if reader.names[at] == "" and cell.has('@') {
      return "\"{cell}\" is in a column with no heading"
    }
  }

  none
}

// Nothing after broken CSV can be read, so that's the file's last problem.
fn next_row(edit reader: csv.Reader, separator: Separator, edit problems: Problems) -> Bool {
  proved require reader.separator_byte() == separator.byte and not reader.is_exact()
  claim reader.separator_byte() == separator.byte and not reader.is_exact()
  claim if problems.messages.is_empty() { (old problems).messages.is_empty() }

  // No joined row is passed over.
  claim if problems.messages.is_empty()
      and not are_separate((old reader).remaining(), separator.byte) {
    result
      and (may_hide_rows(reader.row, separator.byte)
        or not are_separate(reader.remaining(), separator.byte))
  }

  reader.next() catch e {
    // Stray quotes in different columns also give the row the wrong length.
    if e.kind is :wrong_cell_count and may_hide_rows(reader.row, separator.byte) {
      problems.add("line {reader.line}: {hidden_rows_message(separator)}")
    }

    problems.add("{e}")
    false
  }
}

// Whether no cell of these rows has all of a line break, an @ and the separator.
spec fn are_separate(rows: [u8], separator: u8) -> Bool {
  every row in csv.table_of(rows, separator) {
    every cell in row {
      not ((cell.has('\n') or cell.has('\r')) and cell.has('@') and cell.has(separator))
    }
  }
}

spec fn after_header(text: [u8], separator: u8) -> [u8] {
  csv.after_records(csv.without_bom(text, true), separator, false, 1)
}

fn read_rows<Row: csv.Csv + Owned, Item: Owned>(
  text: Str,
  to_item: fn(Row, Int) -> Item fails BadCell,
) -> List<Item> {
  spec used = find_separator(text, csv.column_names<Row>()).byte
  claim if succeeds { are_separate(after_header(text, used), used) }

  columns = csv.column_names<Row>()
  separator = find_separator(text, columns)
  var reader = csv.named_reader(text, separator.byte), problems = Problems {}
  if reader.names.any(heading => heading.has('\n') and heading.has('@')) {
    problems.add("a quote mark joins the header to a row")
  }

  reader.rename_columns(heading => column_name(heading))
  for column in columns {
    if not reader.names.has(column) { problems.add("there's no column named {column}") }
  }

  problems.fail_if_any()

  var items = List<Item>()
  while next_row(edit reader, separator, edit problems) {
    invariant if problems.messages.is_empty() and are_separate(reader.remaining(), used) {
      are_separate(after_header(text, used), used)
    }

    if misplaced_cells(reader, separator) is some(reason) {
      problems.add("line {reader.line}: {reason}")
      continue
    }

    if reader.row.all(cell => cell.is_blank()) { continue }
    row = reader.decode<Row>(csv.RecordOptions { trim_cells: true })
    items.push(to_item(row, reader.line)) catch e { problems.add("line {reader.line}: {e.reason}") }
  }

  problems.fail_if_any()
  items
}

// `to_item` gets each row and its line number. Every mistake is reported as one of the Problems.
pub fn read_table<Row: csv.Csv + Owned, Item: Owned>(
  text: Str,
  to_item: fn(Row, Int) -> Item fails BadCell,
) -> List<Item> {
  read_rows<Row, Item>(text, to_item) catch e {
    match e {
      Problems(problems) => fail problems
      else => fail Problems { messages: ["{e}"] }
    }
  }
}

spec fn rows_of(rows: [Entry], main: Address) -> [Entry] { rows.filter(row => row.address == main) }

// Whether the entry has just the aliases and targets of its rows.
spec fn is_joined(entry: Entry, rows: [Entry], kind: Kind) -> Bool {
  entry.aliases == rows_of(rows, entry.address).flat_map(row => row.aliases)
    and entry.targets() == rows_of(rows, entry.address).flat_map(row => row.targets())
    and if kind == :lists { entry.role is :list(_) } else { entry.role is :forward(_) }
}

// A list or a forward may take several rows of one file, as when there's a row for each member.
fn join_rows(rows: [Entry], kind: Kind) -> List<Entry> {
  claim result.all_distinct(entry => entry.address)
  claim every main: Address {
    result.any(entry => entry.address == main) == rows.any(row => row.address == main)
  }

  claim every entry in result { is_joined(entry, rows, kind) }

  groups = rows.group_by(row => row.address)
  prove every main, group in groups { group == rows_of(rows, main) }
  prove every main: Address { groups.has(main) == rows.any(row => row.address == main) }
  joined = groups.map((main, group) => join_group(main, group, kind))
  prove joined.map(entry => entry.address) == groups.keys()
  joined
}

fn join_group(main: Address, rows: [Entry], kind: Kind) -> Entry {
  claim result.address == main and result.aliases == rows.flat_map(row => row.aliases)
  claim result.targets() == rows.flat_map(row => row.targets())
  claim if kind == :lists { result.role is :list(_) } else { result.role is :forward(_) }

  targets = rows.flat_map(row => copy row.targets())
  Entry {
    address: main,
    aliases: rows.flat_map(row => row.aliases),
    role: if kind == :lists { :list(targets) } else { :forward(targets) },
  }
}

// Reordering the rows, or the addresses in a cell, only reorders the entries. A plan forgets that.
pub proof fn row_order_decides_nothing(first: [Entry], second: [Entry], kind: Kind) {
  require are_reordered(first, second)
  claim are_reordered(join_rows(first, kind), join_rows(second, kind))

  spec one = join_rows(first, kind)
  spec other = join_rows(second, kind)
  joined_entries_recur(first, second, one, other, kind)
  joined_entries_recur(second, first, other, one, kind)  // The same holds the other way round.
  distinct_items_permute(one.map(entry => entry.sorted()), other.map(entry => entry.sorted()))
}

pub fn parse(kind: Kind, text: Str) -> List<Entry> {
  match kind {
    :staff => read_table<StaffRow, Entry>(text, (row, _) => row.entry())
    :lists => join_rows(read_table<ListRow, Entry>(text, (row, _) => row.entry()), kind)
    :forwards => join_rows(read_table<ForwardRow, Entry>(text, (row, _) => row.entry()), kind)
  }
}
