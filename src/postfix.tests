import ./samples { forward, list, person, policy_with, sheet }

fn sample_plan() -> Plan {
  entries = [
    person("bek@b", "Bo Ek"),
    person("ann@a lee@a LEE@a", "Ann Lee"),
    list("team@b", "lee@a desk@b"),
    forward("desk@b", "bek@b x@out"),
    list("idle@b", ""),
  ]
  Plan(entries, policy_with(`{given}`, "a"))
}

test "the alias table has every address that reaches anyone" {
  expect aliases(sample_plan()).lines()[1..] == [
    "ann@a\tann@a",
    "bek@b\tbo@a",
    "bo@a\tbo@a",
    "desk@b\tbo@a, x@out",
    "lee@a\tann@a",
    "team@a\tann@a, bo@a, x@out",
    "team@b\tann@a, bo@a, x@out",
  ]
}

test "the other tables have each domain, mailbox and changed sender once" {
  plan = sample_plan()
  expect domains(plan).lines()[1..] == ["a\tOK", "b\tOK"]
  expect mailboxes(plan).lines()[1..] == ["ann@a\ta/ann/", "bo@a\ta/bo/"]
  expect senders(plan).lines()[1..] == ["bek@b\tbo@a", "lee@a\tann@a"]
}

test "people whose addresses differ only in a separator have their own mail folders" {
  entries = [person("a@a", "Li-An"), person("b@a", "Li.An"), person("c@a", "Li_An")]
  expect mailboxes(Plan(entries, policy_with(`{given}`))).lines()[1..]
    == ["li-an@new\tnew/li-an/", "li.an@new\tnew/li.an/", "li_an@new\tnew/li_an/"]
}
