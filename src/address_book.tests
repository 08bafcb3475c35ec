import ./samples { at, list, person, policy_with }

fn sample_book() -> AddressBook {
  directory =
    Directory([person("ann@a lee@a", "Ann Lee"), person("bo@b", "Bo Lee"), list("sales@a", "")])
  policy = policy_with("x", "a", `"reserved": ["root"], "mergers": {"sales": ["sales@a"]}`)
  var problems = Problems {}
  AddressBook(directory, policy, edit problems)
}

test "an old address is only given to whoever had it" {
  var book = sample_book()
  expect book.give(:entry(at("bo@b")), at("LEE@a")) == :old_address_of(:entry(at("ann@a")))
  expect book.give(:entry(at("bo@b")), at("sales@a")) == :old_address_of(:merger(at("sales@a")))
  expect book.give(:entry(at("ann@a")), at("lee@a")) is none
  expect book.give(:merger(at("sales@a")), at("sales@a")) is none
}

test "an address is given once, and a reserved one never" {
  var book = sample_book()
  expect book.give(:entry(at("ann@a")), at("x@a")) is none
  expect book.give(:entry(at("bo@b")), at("X@a")) == :taken
  expect book.give(:entry(at("bo@b")), at("Root@a")) == :reserved
  expect book.holder(at("x@a")) == :entry(at("ann@a"))
  expect book.holder(at("root@a")) is none
}
