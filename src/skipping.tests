import ./address_rows { Row }
import ./directory { Entry }
import ./plan { Plan }
import ./problems { Problems }
import ./routing
import ./samples { addresses, at, forward, list, person, policy_with, sheet }
import ./sheets
import ./warnings

fn skip_warnings(plan: Plan) -> List<Text> {
  warnings.for_plan(plan).filter(warning => warning.contains(" skips "))
}

fn refusals(entries: [Entry], policy: Policy, rows: [Row], skip_unknown: Bool) -> List<Text> {
  _ = Plan(entries, policy, rows, skip_unknown) catch problems { return problems.messages }
  []
}

test "each list or forward that itself names an unknown address gets one warning, in order" {
  entries = [
    list("team@b crew@b", "zed@a lee@a Bo@A desk@b bo@a x@out"),
    forward("desk@b", "bo@a"),
    list("all@a", "crew@b"),
    list("board@a", "cy@b"),
    person("ann@a lee@a", "Ann Lee"),
  ]
  plan = Plan(entries, policy_with(`{given}`), skip_unknown: true)
  expect skip_warnings(plan) == [
    "the list board@a skips cy@b, which is in neither directory",
    "the forward desk@b skips bo@a, which is in neither directory",
    "the list team@b skips bo@a, which is in neither directory",
    "the list team@b skips zed@a, which is in neither directory",
  ]
  expect routing.route(plan, at(each("team@b", "all@a"))) == addresses("ann@new x@out")
}

test "merged lists each get their own warning" {
  entries = [list("sales@a", "bo@a"), list("sales@b", "bo@a x@out"), list("shop@b", "y@out")]
  policy = policy_with("x", more: `"mergers": {"all": ["sales@a", "sales@b", "shop@b"]}`)
  plan = Plan(entries, policy, skip_unknown: true)
  expect skip_warnings(plan) == [
    "the list sales@a skips bo@a, which is in neither directory",
    "the list sales@b skips bo@a, which is in neither directory",
  ]
  expect routing.route(plan, at("sales@a")) == addresses("x@out y@out")
}

test "a leaver's namesake gets neither the skipped address nor the list's mail" {
  entries = [person("ng@b", "Bo Ng"), list("board@a", "bo@a bo2@a x@out")]
  plan = Plan(entries, policy_with(`{given} {given}{n}`, "a"), skip_unknown: true)
  expect plan.new_address(at("ng@b")) == at("bo3@a")
  expect routing.route(plan, at("board@a")) == addresses("x@out")
}

test "an owned row's new address is refused as a member, whatever its kind, owner and domain" {
  domain = each("a", "new")
  owner = each(person("ng@b", "Bo Ng"), person("bn@b ng@b", "Bo Ng"), list("it@b ng@b", ""))
  sender = each(list("board@a", "bo@{domain} x@out"), forward("board@a", "Bo@{domain}"))
  rows = sheet(["ng@b bo@{domain} {each("person", "list", "retired", "earlier")}"])
  message = "{sender.description()} goes to bo@{domain}, which is in neither directory: "
    + "an earlier run gave it out, and members go by their old addresses"
  expect refusals([owner, sender], policy_with(`{given}`, domain), rows, each(true, false))
    == [message]
}

test "an unknown member in a new domain that no company has is still refused" {
  entries = [list("team@b", "gone@a ann@new")]
  expect Plan(entries, policy_with("x"), skip_unknown: true) fails Problems {
    messages: ["the list team@b goes to ann@new, which is in neither directory"],
  }
}

test "a skipped address is free once nothing names it, unless it's retired" {
  (newcomer, policy) = (person("ng@b", "Bo Ng"), policy_with(`{given} {given}{n}`, "a"))
  (rows, given) = each((sheet([]), "bo@a"), (sheet(["bo@a bo@a person"]), "bo2@a"))
  first = Plan([list("board@a", "bo@a")], policy, rows, skip_unknown: true)
  previous = address_rows.parse(sheets.new_addresses(first), policy.domain)
  second = Plan([newcomer, list("board@a", "")], policy, previous, skip_unknown: true)
  expect second.new_address(at("ng@b")) == at(given)
}
