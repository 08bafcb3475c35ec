// Reads a CSV file by its headings. The directories' files and an earlier run's sheet all go
// through here, so the same mistakes are refused in each.
import csv
import unicode
import ./address { Address }
import ./problems { Problems }

table Separator | byte: csv.Separator {
  comma         | ','
  semicolon     | ';'
  tab           | '\t'
  bar           | '|'
}

pub data BadCell { reason: Text }

pub fn read_address(cell: Str) -> Address {
  Address.read(unicode.trim(cell)) else fail BadCell { reason: "\"{cell}\" isn't a mail address" }
}

fn column_name(heading: Str) -> Text { heading.trim().lower_ascii() }

// The separator with which the header has the most of `columns`. Counting separators wouldn't do,
// since a cell of addresses or another column's heading may hold any number of them.
fn find_separator(text: Str, columns: [Text]) -> Separator {
  Separator.all.max_by(separator => {
    var reader = csv.reader(text, separator.byte)
    _ = reader.next() catch _ { return (0, false) }
    names = reader.row.map(heading => column_name(heading))
    first_row_fits = (reader.next() catch _ { false }) and reader.row.size == names.size
    (columns.count(column => names.has(column)), first_row_fits)
  }) else panic("there are separators to try")
}

// CSV reads all that's between two stray quotes, such as ditto marks, as one cell. A file can't
// show whether such a cell was meant, so this is true of some honest ones too.
pub fn may_hide_rows(cells: [Text], separator: u8) -> Bool {
  cells.any(cell => (cell.has('\n') or cell.has('\r')) and cell.has('@') and cell.has(separator))
}

fn hidden_rows_message(separator: Separator) -> Text {
  "a cell has a line break, an @ and a {separator}, so a stray quote mark may have joined rows. "
    + "If the cell was meant, take out its line breaks or its {separator}s"
}

// Why some of a row's addresses might never be read, if that's so.
fn misplaced_cells(reader: csv.Reader, separator: Separator) -> Text? {
  claim if result is none { not may_hide_rows(reader.row, separator.byte) }

  if may_hide_rows(reader.row, separator.byte) { return hidden_rows_message(separator) }
  for at, cell in reader.row {
    if reader.names[at] == "" and cell.has('@') {
      return "\"{cell}\" is in a column with no heading"
    }
  }

  none
}

// Nothing after broken CSV can be read, so that's the file's last problem.
fn next_row(edit reader: csv.Reader, separator: Separator, edit problems: Problems) -> Bool {
  proved require reader.separator_byte() == separator.byte and not reader.is_exact()
  claim reader.separator_byte() == separator.byte and not reader.is_exact()
  claim if problems.messages.is_empty() { (old problems).messages.is_empty() }

  // No joined row is passed over.
  claim if problems.messages.is_empty()
      and not are_separate((old reader).remaining(), separator.byte) {
    result
      and (may_hide_rows(reader.row, separator.byte)
        or not are_separate(reader.remaining(), separator.byte))
  }

  reader.next() catch e {
    // Stray quotes in different columns also give the row the wrong length.
    if e.kind is :wrong_cell_count and may_hide_rows(reader.row, separator.byte) {
      problems.add("line {reader.line}: {hidden_rows_message(separator)}")
    }

    problems.add("{e}")
    false
  }
}

// Whether no cell of these rows has all of a line break, an @ and the separator.
spec fn are_separate(rows: [u8], separator: u8) -> Bool {
  every row in csv.table_of(rows, separator) {
    every cell in row {
      not ((cell.has('\n') or cell.has('\r')) and cell.has('@') and cell.has(separator))
    }
  }
}

spec fn after_header(text: [u8], separator: u8) -> [u8] {
  csv.after_records(csv.without_bom(text, true), separator, false, 1)
}

fn read_rows<Cells: csv.Csv + Owned, Item: Owned>(
  text: Str,
  to_item: fn(Cells, Int) -> Item fails BadCell,
) -> List<Item> {
  spec used = find_separator(text, csv.column_names<Cells>()).byte
  claim if succeeds { are_separate(after_header(text, used), used) }

  columns = csv.column_names<Cells>()
  separator = find_separator(text, columns)
  var reader = csv.named_reader(text, separator.byte), problems = Problems {}
  if reader.names.any(heading => heading.has('\n') and heading.has('@')) {
    problems.add("a quote mark joins the header to a row")
  }

  reader.rename_columns(heading => column_name(heading))
  for column in columns {
    if not reader.names.has(column) { problems.add("there's no column named {column}") }
  }

  problems.fail_if_any()

  var items = List<Item>()
  while next_row(edit reader, separator, edit problems) {
    invariant if problems.messages.is_empty() and are_separate(reader.remaining(), used) {
      are_separate(after_header(text, used), used)
    }

    if misplaced_cells(reader, separator) is some(reason) {
      problems.add("line {reader.line}: {reason}")
      continue
    }

    if reader.row.all(cell => cell.is_blank()) { continue }
    cells = reader.decode<Cells>(csv.RecordOptions { trim_cells: true })
    items.push(to_item(cells, reader.line)) catch e {
      problems.add("line {reader.line}: {e.reason}")
    }
  }

  problems.fail_if_any()
  items
}

// `Cells` has a field for each column that's required. `to_item` gets each row's cells and its line
// number. Every mistake is reported as one of the Problems.
pub fn read_table<Cells: csv.Csv + Owned, Item: Owned>(
  text: Str,
  to_item: fn(Cells, Int) -> Item fails BadCell,
) -> List<Item> {
  read_rows<Cells, Item>(text, to_item) catch e {
    match e {
      Problems(problems) => fail problems
      else => fail Problems { messages: ["{e}"] }
    }
  }
}
