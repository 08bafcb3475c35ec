import ./samples { addresses, at, forward, list, person, policy_with }

fn routed(address: Str) -> List<Address> {
  entries = [
    person("al@a annie@a", "Ann Lee"),
    person("al@b", "Ann Lee"),
    person("bo@a", "Bo Ek"),
    list("sales@a deals@a", "al@a x@out"),
    list("sales@b", "al@b annie@a X@out"),
    list("board@a", "bo@a sales@a"),
    forward("orders@a", "sales@a"),
  ]
  policy = policy_with(`{given} {given}{n}`, more: `"mergers": {"sales": ["sales@a", "sales@b"]}`)
  route(Plan(entries, policy), at(address))
}

test "namesakes each keep their own mail" {
  expect routed(each("al@a", "annie@a", "ann@new")) == addresses("ann@new")
  expect routed(each("al@b", "ann2@new")) == addresses("ann2@new")
}

test "every address of a merged list reaches the members of both, once each" {
  expect routed(each("sales@a", "deals@a", "sales@b", "sales@new"))
    == addresses("ann2@new ann@new x@out")
}

test "a merger adds nobody to a list or a forward that leads to it" {
  expect routed(each("board@a", "board@new")) == addresses("ann@new bo@new x@out")
  expect routed("orders@a") == addresses("ann@new x@out")
}
