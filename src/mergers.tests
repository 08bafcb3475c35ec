import ./samples { addresses, at, forward, list, person }

fn merge(declared: [(Str, Str)]) -> Mergers {
  directory = Directory([
    person("ann@a", "Ann Lee"),
    list("sales@a deals@a", "ann@a"),
    list("sales@b", ""),
    forward("desk@b", "ann@a"),
  ])
  var problems = Problems {}
  mergers = resolve(
    Map.of(declared, ((name, lists)) => (at(name), addresses(lists))),
    directory,
    edit problems,
  )
  problems.fail_if_any()
  mergers
}

test "a merger may name a list by its alias" {
  expect merge([("sales@new", "deals@a sales@b")])
    == Map.of(addresses("sales@a sales@b"), main => (main, at("sales@new")))
}

test "only a list can be merged, and only once" {
  expect merge([("x@new", "ann@a desk@b gone@b sales@a"), ("y@new", "deals@a")]) fails Problems {
    messages: [
      "the merger x@new names ann@a, which isn't a list",
      "the merger x@new names desk@b, which isn't a list",
      "the merger x@new names gone@b, which isn't a list",
      "the list sales@a is in two mergers: x@new and y@new",
    ],
  }
}
