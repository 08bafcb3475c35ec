// Reads the three CSV files that make up a company's directory.
import csv
import time
import unicode
import ./address { Address }
import ./directory { Entry, Person, Role }
import ./problems { Problems }

pub type Kind = staff | lists | forwards

// Every column is required, so that a misspelled heading can't silently lose addresses.
data StaffRow {
  address: Text,
  given: Text,
  middle: Text,
  family: Text,
  started: Text,
  aliases: Text,
}

data ListRow { address: Text, aliases: Text, members: Text }
data ForwardRow { address: Text, targets: Text }

StaffRow is csv.Csv
ListRow is csv.Csv
ForwardRow is csv.Csv

data BadCell { reason: Text }

fn read_address(cell: Str) -> Address {
  Address.read(unicode.trim(cell)) else fail BadCell { reason: "\"{cell}\" isn't a mail address" }
}

fn read_addresses(cell: Str) -> List<Address> {
  words = unicode.split_where(cell, char => char.is_space() or char is ';' | ',')
  words.filter(word => word != "").map(word => read_address(word))
}

fn read_name(cell: Str) -> Text { unicode.words(cell).join(" ") }

fn read_date(cell: Str) -> time.Date? {
  if cell == "" { return none }
  some(time.Date.read(cell) else fail BadCell { reason: "\"{cell}\" isn't a date like 2019-03-31" })
}

fn StaffRow.entry(self) -> Entry {
  person = Person {
    given: read_name(@given),
    middle: read_name(@middle),
    family: read_name(@family),
    started: read_date(@started),
  }

  if person.full_name() == "" { fail BadCell { reason: "the person has no name" } }
  Entry {
    address: read_address(@address),
    aliases: read_addresses(@aliases),
    role: :person(person),
  }
}

fn ListRow.entry(self) -> Entry {
  Entry {
    address: read_address(@address),
    aliases: read_addresses(@aliases),
    role: :list(read_addresses(@members)),
  }
}

fn ForwardRow.entry(self) -> Entry {
  Entry { address: read_address(@address), role: :forward(read_addresses(@targets)) }
}

fn read_rows<Row: csv.Csv + Owned>(
  text: Str,
  to_entry: fn(Row) -> Entry fails BadCell,
) -> List<Entry> {
  // Only the header tells which separator it is, since a cell of addresses may hold either.
  var reader = csv.named_reader(text, csv.guess_separator(text.trim_start().cut('\n').0))
  var problems = Problems {}
  reader.rename_columns(name => name.trim().lower_ascii())
  for column in csv.column_names<Row>() {
    if not reader.names.has(column) { problems.add("there's no column named {column}") }
  }

  problems.fail_if_any()

  var entries = List<Entry>()
  while reader.next() {
    if reader.row.all(cell => cell.is_blank()) { continue }
    row = reader.decode<Row>(csv.RecordOptions { trim_cells: true })
    entries.push(to_entry(row)) catch e { problems.add("line {reader.line}: {e.reason}") }
  }

  problems.fail_if_any()
  entries
}

// A list or a forward may take several rows of one file, as when there's a row for each member.
fn join_rows(rows: [Entry], role: fn(List<Address>) -> Role) -> List<Entry> {
  rows.group_by(row => row.address).map((main, group) => Entry {
    address: main,
    aliases: group.flat_map(row => row.aliases),
    role: role(group.flat_map(row => copy row.targets())),
  })
}

fn read_entries(kind: Kind, text: Str) -> List<Entry> {
  match kind {
    :staff => read_rows<StaffRow>(text, row => row.entry())
    :lists => join_rows(read_rows<ListRow>(text, row => row.entry()), members => :list(members))
    :forwards =>
      join_rows(read_rows<ForwardRow>(text, row => row.entry()), targets => :forward(targets))
  }
}

pub fn parse(kind: Kind, text: Str) -> List<Entry> {
  read_entries(kind, text) catch e {
    match e {
      Problems(problems) => fail problems
      else => fail Problems { messages: ["{e}"] }
    }
  }
}
