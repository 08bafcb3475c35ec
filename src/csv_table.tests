// These tests try the reader on the three kinds of file that a directory has.
import ./directory_files { Kind, parse }
import ./samples { forward, list }

// Each has a column that's ignored.
table sample_file(kind: Kind) -> Str {
  :staff    => "address,given,middle,family,started,x,aliases\na@a,A,,L,,x,b@a\nc@a,C,,,,,\n"
  :lists    => "x;address;aliases;members\r\n;l@a;k@a;a@a\r\n\r\nx;l@a;;b@a,c@a\r\n;m@a;;\r\n"
  :forwards => "address,targets,x\nf@a,a@a,\ng@a,b@a,x\nf@a,c@a,"
}

fn first_mistake(kind: Kind, text: Str) -> Text? {
  _ = parse(kind, text) catch found { return found.messages.first() }
  none
}

test "a spreadsheet's export is read, with its semicolons and extra columns" {
  expect parse(:forwards, "\u{feff}Note;Targets;Address\r\nold;ann@a, x@out;desk@a\r\n")
    == [forward("desk@a", "ann@a x@out")]
}

test "a missing column, an empty file and broken CSV are refused" {
  expect parse(:lists, "address,alias,members\n") fails Problems {
    messages: ["there's no column named aliases"],
  }

  expect parse(
    :forwards,
    each("", "address,targets\n\"x@a", "address,targets\nx@a,y@a,z@a"),
  ) fails Problems { .. }
}

test "ditto marks don't make an employee vanish" {
  text = """
    address,given,middle,family,started,aliases,department
    al@a,Al,,Lee,,,Sales
    ann@a,Ann,,Kay,,,"
    bo@a,Bo,,Ek,,,"
    """
  expect parse(:staff, text) fails Problems {
    messages: [
      "line 3: a cell has a line break, an @ and a comma, so a stray quote mark may have "
        + "joined rows. If the cell was meant, take out its line breaks or its commas",
    ],
  }
}

test "ditto marks don't turn the rows between them into members" {
  text = """
    address;aliases;members
    all@a;;cy@a
    board@a;;ann@a
    pay@a;;"
    all@a;;ann@a;bo@a
    board@a;;"
    """
  expect first_mistake(:lists, text) is some(message)
    and message.starts_with("line 4: ")
    and message.contains("quote")
}

test "ditto marks in different columns are blamed for their row's length" {
  rows = each("f@a,,\",\ng@a,,,\"", "f@a,,,\"\ng@a,,\",", "f@a,,,\"\ng@a,\",,")
  expect parse(:forwards, "address,targets,x,y\n{rows}\n") fails Problems {
    messages: [
      "line 2: {hidden_rows_message(:comma)}",
      "a row has a different number of cells than the header, on line 2",
    ],
  }
}

test "ditto marks aren't blamed for the next row's length" {
  expect parse(:forwards, "address,targets,x\nf@a,,\"\ng@a,,\"\nh@a\n") fails Problems {
    messages: [
      "line 2: {hidden_rows_message(:comma)}",
      "a row has a different number of cells than the header, on line 4",
    ],
  }
}

test "wherever two stray quotes fall, a file is refused or means what it did" {
  kind = each(Kind.all)
  text = sample_file(kind)
  entries = parse(kind, text)
  for second in 0..=text.size {
    for first in 0..=second {
      damaged = [text[..first], text[first..second], text[second..]].join("\"")
      found = parse(kind, damaged) catch Problems(_) { continue }
      expect (damaged, found) == (damaged, entries)
    }
  }
}

table CellPiece   | text: Str {
  word            | "x"
  address         | " z@a "
  quote           | "\""
  line_feed       | "\n"
  carriage_return | "\r"
  comma           | ","
  semicolon       | ";"
  tab             | "\t"
  bar             | "|"
}

test "in any column, just a line break, an @ and the separator together are refused" (
  pieces: List<CellPiece>,
  kind: Kind,
) {
  rows = csv.rows(sample_file(kind), if kind == :lists { ';' } else { ',' })
  has_break = pieces.has(:line_feed) or pieces.has(:carriage_return)
  for separator in [CellPiece.comma, :semicolon, :tab, :bar] {
    for column in 0..rows[0].size {
      var sheet = csv.Writer.for_programs(csv.Separator(separator.text[0])), changed = copy rows[2]
      changed[column] = pieces.map(piece => piece.text).join("")
      for row in [rows[0], rows[1], changed] { sheet.write_row(row) }
      is_refused = first_mistake(kind, sheet.take_text()) is some(message)
        and message.starts_with("line 3: ")
        and message.contains("quote")
      expect is_refused == (has_break and pieces.has(:address) and pieces.has(separator))
    }
  }
}

test "a cell of addresses, or a note, may take several lines without the separator" {
  targets = each("a@a\nb@a\nc@a", "a@a,\nb@a,\nc@a", "a@a, b@a,\r\nc@a", "\na@a b@a c@a\n")
  note = each("", "Ask ann@a,\nor else bo@a", "1 High St,\nLeeds, UK")
  entries = [forward("f@a", "a@a b@a c@a")]
  expect parse(:forwards, "address;targets;note\nf@a;\"{targets}\";\"{note}\"\n") == entries

  with_commas = "address,targets,note\nf@a,\"{targets}\",\"{note}\"\n"
  if targets.has(',') or note.has('@') {
    expect parse(:forwards, with_commas) fails Problems { .. }
  } else {
    expect parse(:forwards, with_commas) == entries
  }
}

test "a line break, an @ and the separator may share a row, if no cell has all three" {
  staff = "address,given,middle,family,started,aliases,office\n"
    + "ann@a,Ann,\"May\tJo\",Lee,,,\"1 Quay Road,\nLeith\"\n"
    + "bo@a,Bo,,Ng,,,\"ask ann@a, or call\"\n"
  expect parse(:staff, staff).map(entry => entry.description())
    == ["Ann May Jo Lee <ann@a>", "Bo Ng <bo@a>"]
  expect parse(:lists, "address,aliases,members\nteam@a,,\"ann@a;\nbo@a\"\n")
    == [list("team@a", "ann@a bo@a")]
}

test "members who spill into the next columns aren't dropped" {
  expect parse(:lists, "address,aliases,members,,\nl@a,,ann@a,bo@a,cy@a\n") fails Problems {
    messages: [`line 2: "bo@a" is in a column with no heading`],
  }
}

test "a column with no heading may hold anything but an address" {
  kind = each(Kind.all)
  (heading, is_first) = (each("", " "), each(true, false))
  separator = if kind == :lists { ";" } else { "," }
  for cell in ["", "7", "z@a"] {
    var text = ""
    for at, line in sample_file(kind).lines().filter(line => line != "") {
      extra = if at == 0 { heading } else { cell }
      text.add(if is_first { "{extra}{separator}{line}\n" } else { "{line}{separator}{extra}\n" })
    }

    if cell == "z@a" {
      expect parse(kind, text) fails Problems { .. }
    } else {
      expect parse(kind, text) == parse(kind, sample_file(kind))
    }
  }
}

test "a heading that wraps doesn't hide the separator" {
  expect parse(:forwards, "\"Cost\ncenter\";address;targets\n7;desk@a;ann@a\n")
    == [forward("desk@a", "ann@a")]
}

test "a file is read with any separator, whatever its other columns are called" (name: Text) {
  separator = csv.Separator(each(',', ';', '\t', '|'))
  start = each("x", "x\ny", "x,address,y,z", "x;address;y;z", "x|y|z|", ";address;targets;address;")
  heading = start + name.replace("@", "")
  var sheet = csv.Writer.for_programs(separator)
  sheet.write_row([heading, "Address", "Targets"])
  sheet.write_row(["", "f@a", "a@a,b@a;c@a"])
  expect parse(:forwards, sheet.take_text()) == [forward("f@a", "a@a b@a c@a")]
}

test "broken CSV doesn't hide the mistakes above it" {
  expect parse(:forwards, "address,targets\nf,\ng@a,,\n") fails Problems {
    messages: [
      `line 2: "f" isn't a mail address`,
      "a row has a different number of cells than the header, on line 3",
    ],
  }
}

test "a bad row is reported, whatever follows it" (rest: Text) {
  expect first_mistake(:forwards, "address,targets\nf,\n{rest}")
    == `line 2: "f" isn't a mail address`
}
