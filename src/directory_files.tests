import ./samples { forward, list, person }

const staff_header = "address,given,middle,family,started,aliases\n"

test "staff are read with their aliases and start dates" {
  expect parse(:staff, staff_header + "Ann@A, Ann ,May,\"Lee\n\",2019-03-31,al@a; annie@a\n,,,,,\n")
    == [person("ann@a al@a annie@a", "Ann May Lee", "2019-03-31")]
}

test "a spreadsheet's export is read, with its semicolons and extra columns" {
  expect parse(:forwards, "\u{feff}Note;Targets;Address\r\nold;ann@a, x@out;desk@a\r\n")
    == [forward("desk@a", "ann@a x@out")]
}

test "the rows of one list add up" {
  expect parse(:lists, "address,aliases,members\nx@a,,bo@a\ny@a,,\nX@a,z@a,ann@a\n")
    == [list("x@a z@a", "bo@a ann@a"), list("y@a", "")]
}

test "each bad row is reported with its line" {
  expect parse(
    :staff,
    staff_header + "ann,Ann,,,,\nbo@a,Bo,,,1/2/03,\ncy@a,,,,,\n",
  ) fails Problems {
    messages: [
      `line 2: "ann" isn't a mail address`,
      `line 3: "1/2/03" isn't a date like 2019-03-31`,
      "line 4: the person has no name",
    ],
  }
}

test "a missing column, an empty file and broken CSV are refused" {
  expect parse(:lists, "address,alias,members\n") fails Problems {
    messages: ["there's no column named aliases"],
  }

  expect parse(
    :forwards,
    each("", "address,targets\n\"x@a", "address,targets\nx@a,y@a,z@a"),
  ) fails Problems { .. }
}

test "ditto marks don't make an employee vanish" {
  text = """
    address,given,middle,family,started,aliases,department
    al@a,Al,,Lee,,,Sales
    ann@a,Ann,,Kay,,,"
    bo@a,Bo,,Ek,,,"
    """
  expect parse(:staff, text) fails Problems {
    messages: ["line 3: a quote mark joins this row to the next"],
  }
}
