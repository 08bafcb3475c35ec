import ./notices
import ./plan { Plan }
import ./postfix
import ./routing
import ./samples { addresses, at, forward, list, person, policy_with, sheet }

const usual = `{given} {given}{n}`
const sales_merger = `"mergers": {"sales": ["sales@a", "sales@b"]}`

test "an address is kept whatever the name, the date and the patterns are now" {
  entries = [person("al@a", "李"), person("ak@b", "Ann", "1999-01-01"), list("team@a", "")]
  rows = sheet(["al@a ann@new {each("person", "list", "retired")}", "team@a crew@new list"])
  plan = Plan(entries, policy_with(usual), rows)
  expect addresses("al@a ak@b team@a").filter_map(main => plan.new_address(main))
    == addresses("ann@new ann2@new crew@new")
  expect plan.collisions.keys() == [:entry(at("ak@b"))]
}

test "an address that isn't kept goes on reaching its owner, even if it's reserved" {
  rows = sheet([each("al@a bo@new earlier", "annie@a bo@new person")])
  policy = policy_with(usual, more: each("", `"reserved": ["bo"]`))
  plan = Plan([person("al@a annie@a", "Ann"), person("bo@b", "Bo")], policy, rows)
  expect plan.new_address(at("bo@b")) == at("bo2@new")
  expect postfix.aliases(plan).lines().has("bo@new\tann@new")
  expect postfix.senders(plan).lines().has("bo@new\tann@new")
  expect notices.for_everyone(plan)[0].text.ends_with("    al@a\n    annie@a\n    bo@new\n")
}

test "a pattern may give someone an address from their own rows" {
  entries = [person("a@a", "Ann"), person("b@a", "Ann"), person("c@a", "Ann")]
  plan = Plan(entries, policy_with(`{given}{n}`), sheet(["c@a ann3@new earlier"]))
  expect addresses("a@a b@a c@a").filter_map(main => plan.new_address(main))
    == addresses("ann2@new ann4@new ann3@new")
}

test "the addresses that merged lists had reach the whole merger" {
  entries = [list("sales@a", "x@out"), list("sales@b", "y@out")]
  rows = sheet(["sales@a deals@new list", "sales@b deals@new list", "sales@b b@new earlier"])
  plan = Plan(entries, policy_with(usual, more: sales_merger), rows)
  expect plan.new_address(at("sales@a")) == at("sales@new")
  expect routing.route(plan, at(each("deals@new", "b@new"))) == addresses("x@out y@out")
}

test "a leaver's addresses go to nobody, but a forward may have them" {
  rows = sheet(["ann@a ann2@a {each("person", "retired", "earlier")}"])
  forwarded = addresses(each("", "ann@a", "ann2@a"))
  forwards = forwarded.map(address => forward("{address}", "x@out"))
  plan = Plan([person("al@b", "Ann")] + forwards, policy_with(usual, "a"), rows)
  expect plan.new_address(at("al@b")) == at("ann3@a")
  for address in addresses("ann@a ann2@a") {
    expect routing.route(plan, address)
      == addresses(if forwarded.has(address) { "x@out" } else { "" })
  }
}

test "an address with different owners is refused" {
  rows = sheet(["sales@a sales@new list", "sales@b sales@new {each("list", "earlier")}"])
  expect Plan([list("sales@a", ""), list("sales@b", "")], policy_with(usual), rows) fails Problems {
    messages: [
      "sales@new can't go on reaching the list sales@b, since it also belongs to the list sales@a",
    ],
  }
}

test "an owned or a retired address is refused if it's now someone else's" {
  (entry, rival) = each(
    (person("x@a", "Bo"), "Bo <x@a>"),
    (person("bo@a x@a", "Bo"), "Bo <bo@a>"),
    (list("it@a x@a", ""), "the list it@a"),
    (person("bo@a", "Bo"), "the merger x@a"),
  )
  name = if rival == "the merger x@a" { "x" } else { "y" }
  policy = policy_with(usual, "a", "\"mergers\": \{\"{name}\": [\"all@b\"]}")
  rows = sheet(["al@b x@a {each("person", "earlier")}"])
  expect Plan([entry, list("all@b", ""), person("al@b", "Ann")], policy, rows) fails Problems {
    messages: ["x@a can't go on reaching Ann <al@b>, since it also belongs to {rival}"],
  }

  expect Plan([entry, list("all@b", "")], policy, rows) fails Problems {
    messages: ["x@a is retired, so it can't belong to {rival}"],
  }
}

test "an owned address can't become a forward's, and a kept one can't become reserved" {
  (ann, rows) = (person("al@a", "Ann"), sheet(["al@a x@new person"]))
  expect Plan([ann, forward("x@new", "al@a")], policy_with(usual), rows) fails Problems {
    messages: ["x@new can't go on reaching Ann <al@a>, since it also belongs to the forward x@new"],
  }

  expect Plan([ann], policy_with(usual, more: `"reserved": ["X"]`), rows) fails Problems {
    messages: ["Ann <al@a> can't keep x@new, which is now reserved"],
  }
}

test "members and mergers can't name anyone by an address from the sheet" {
  entries = [list("team@a", ""), list("all@a", "crew@new")]
  policy = policy_with(usual, more: `"mergers": {"x": ["crew@new"]}`)
  expect Plan(entries, policy, sheet(["team@a crew@new list"])) fails Problems {
    messages: [
      "the list all@a goes to crew@new, which is in neither directory: "
        + "an earlier run gave it out, and members go by their old addresses",
      "the merger x@new names crew@new, which isn't a list",
    ],
  }
}
