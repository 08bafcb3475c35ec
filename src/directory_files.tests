import ./problems { Problems }
import ./samples { list, person }

const staff_header = "address,given,middle,family,started,aliases\n"

test "staff are read with their aliases and start dates" {
  expect parse(:staff, staff_header + "Ann@A, Ann ,May,\"Lee\n\",2019-03-31,al@a; annie@a\n,,,,,\n")
    == [person("ann@a al@a annie@a", "Ann May Lee", "2019-03-31")]
}

test "the rows of one list add up" {
  expect parse(:lists, "address,aliases,members\nx@a,,bo@a\ny@a,,\nX@a,z@a,ann@a\n")
    == [list("x@a z@a", "bo@a ann@a"), list("y@a", "")]
}

test "each bad row is reported with its line" {
  expect parse(
    :staff,
    staff_header + "ann,Ann,,,,\nbo@a,Bo,,,1/2/03,\ncy@a,,,,,\n",
  ) fails Problems {
    messages: [
      `line 2: "ann" isn't a mail address`,
      `line 3: "1/2/03" isn't a date like 2019-03-31`,
      "line 4: the person has no name",
    ],
  }
}
