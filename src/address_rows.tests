import ./problems { Problems }
import ./samples { sheet }

const header = "old address,new address,kind\n"

fn read_sheet(text: Str) -> List<Row> { parse(text, Domain.read("new")) }

test "an edited sheet is read as a directory's files are" {
  text = "\u{feff}Kind;Note; New Address ;OLD ADDRESS\r\n"
    + "person;ask bo@a;Ann@New; Ann@A\r\n;;;\r\n"
    + " List ;;all@new;all@a\r\n"
    + "retired;;'-bo@new;'+bo@a\r\n"
    + "earlier;;-bo2@new;+bo@a\r\n"
  expect read_sheet(text) == sheet([
    "ann@a ann@new person",
    "all@a all@new list",
    "+bo@a -bo@new retired",
    "+bo@a -bo2@new earlier",
  ])
}

test "each bad row is reported with its line" {
  rows = "ann,ann@new,person\nbo@a,,person\ncy@a,cy@new,forward\ndi@a,di@new,\ned@a,ed@a,earlier\n"
  expect read_sheet(header + rows) fails Problems {
    messages: [
      `line 2: "ann" isn't a mail address`,
      `line 3: "" isn't a mail address`,
      `line 4: the kind "forward" isn't person, list, retired or earlier`,
      `line 5: the kind "" isn't person, list, retired or earlier`,
      "line 6: the new address ed@a isn't in new",
    ],
  }
}

test "a missing column is named" {
  column = each("old address", "new address", "kind")
  expect read_sheet(header.replace(column, "other")) fails Problems {
    messages: ["there's no column named {column}"],
  }
}

test "two rows for one old address are refused unless either is earlier" {
  (first, second, address) = (each(RowKind.all), each(RowKind.all), each("x@new", "y@new"))
  text = header + "ann@a,x@new,{first}\nbo@a,bo@new,person\nANN@a,{address},{second}\n"
  if first == :earlier or second == :earlier {
    expect read_sheet(text).size == 3
  } else {
    expect read_sheet(text) fails Problems {
      messages: ["line 4: ann@a also has a row on line 2, and neither's kind is earlier"],
    }
  }
}

test "rows between two ditto marks, and broken CSV, are refused" {
  rows = each("a@a,a@new,person,\"\nb@a,b@new,person,\"\n", "a@a,a@new,person,\"", "a@a,a@new\n")
  expect read_sheet("old address,new address,kind,note\n" + rows) fails Problems { .. }
}
