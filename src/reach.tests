import ./directory { Entry }
import ./samples { addresses, at, forward, list, person }

fn reached(main: Str, entries: [Entry]) -> List<Address> {
  staff = [person("ann@a annie@a", "Ann Lee"), person("bo@a", "Bo Ek"), person("cy@a", "Cy Orr")]
  recipients(Directory(copy entries + staff), at(main)).keys().sorted()
}

test "nested lists and forwards are followed to people and to outside addresses" {
  entries = [
    list("all@a", "ann@a team@a"),
    list("team@a", "desk@a"),
    forward("desk@a", "bo@a x@out"),
  ]
  expect reached("all@a", entries) == addresses("ann@a bo@a x@out")
}

test "someone who is on a list in several ways is reached once" {
  entries = [list("all@a", "ann@a Annie@a crew@a"), list("team@a crew@a", "ann@a")]
  expect reached("all@a", entries) == addresses("ann@a")
}

test "lists that include each other reach the members of both" {
  entries = [list("x@a", "ann@a y@a x@a"), list("y@a", "bo@a x@a")]
  expect reached(each("x@a", "y@a"), entries) == addresses("ann@a bo@a")
}

test "a loop of forwards reaches nobody" {
  expect reached("x@a", [forward("x@a", "y@a"), forward("y@a", "x@a")]).is_empty()
}
