import ./plan { Plan }
import ./postfix
import ./problems { Problems }
import ./routing
import ./samples { addresses, at, forward, list, person, policy_with, sheet }

fn skip_warnings(plan: Plan) -> List<Text> {
  postfix.warnings(plan).filter(warning => warning.contains(" skips "))
}

test "each list or forward that itself names an unknown address gets one warning, in order" {
  entries = [
    list("team@b crew@b", "zed@a lee@a Bo@A desk@b bo@a x@out"),
    forward("desk@b", "bo@a"),
    list("all@a", "crew@b"),
    list("board@a", "cy@b"),
    person("ann@a lee@a", "Ann Lee"),
  ]
  plan = Plan(entries, policy_with(`{given}`), skips_unknown: true)
  expect skip_warnings(plan) == [
    "the list board@a skips cy@b, which is in neither directory",
    "the forward desk@b skips bo@a, which is in neither directory",
    "the list team@b skips bo@a, which is in neither directory",
    "the list team@b skips zed@a, which is in neither directory",
  ]
  expect routing.route(plan, at(each("team@b", "all@a"))) == addresses("ann@new x@out")
}

test "merged lists each get their own warning" {
  entries = [list("sales@a", "bo@a"), list("sales@b", "bo@a x@out"), list("shop@b", "y@out")]
  policy = policy_with("x", more: `"mergers": {"all": ["sales@a", "sales@b", "shop@b"]}`)
  plan = Plan(entries, policy, skips_unknown: true)
  expect skip_warnings(plan) == [
    "the list sales@a skips bo@a, which is in neither directory",
    "the list sales@b skips bo@a, which is in neither directory",
  ]
  expect routing.route(plan, at("sales@a")) == addresses("x@out y@out")
}

test "a newcomer who is given a skipped address doesn't get the list's mail" {
  entries = [person("ng@b", "Bo Ng"), list("board@a", "bo@a x@out")]
  plan = Plan(entries, policy_with(`{given}`, "a"), skips_unknown: true)
  expect plan.new_address(at("ng@b")) == at("bo@a")
  expect routing.route(plan, at("board@a")) == addresses("x@out")
}

test "an announced address in an old domain is skipped, and still reaches its owner" {
  entries = [person("ng@b", "Bo Ng"), list("board@a", "bo@a x@out")]
  plan = Plan(entries, policy_with("x", "a"), sheet(["ng@b bo@a person"]), skips_unknown: true)
  expect skip_warnings(plan) == ["the list board@a skips bo@a, which is in neither directory"]
  expect routing.route(plan, at("board@a")) == addresses("x@out")
  expect routing.route(plan, at("bo@a")) == addresses("bo@a")
}

test "an unknown member in a new domain that no company has is still refused" {
  entries = [list("team@b", "gone@a ann@new")]
  expect Plan(entries, policy_with("x"), skips_unknown: true) fails Problems {
    messages: ["the list team@b goes to ann@new, which is in neither directory"],
  }
}
