import ./samples { forward, list, person, policy_with, sheet }

fn sample_plan() -> Plan {
  entries = [
    person("bek@b", "Bo Ek"),
    person("ann@a lee@a LEE@a", "Ann Lee"),
    list("team@b", "lee@a desk@b"),
    forward("desk@b", "bek@b x@out"),
    list("idle@b", ""),
  ]
  Plan(entries, policy_with(`{given}`, "a"))
}

test "the alias table has every address that reaches anyone" {
  expect aliases(sample_plan()).lines()[1..] == [
    "ann@a\tann@a",
    "bek@b\tbo@a",
    "bo@a\tbo@a",
    "desk@b\tbo@a, x@out",
    "lee@a\tann@a",
    "team@a\tann@a, bo@a, x@out",
    "team@b\tann@a, bo@a, x@out",
  ]
}

test "the other tables have each domain, mailbox and changed sender once" {
  plan = sample_plan()
  expect domains(plan).lines()[1..] == ["a\tOK", "b\tOK"]
  expect mailboxes(plan).lines()[1..] == ["ann@a\ta/ann/", "bo@a\ta/bo/"]
  expect senders(plan).lines()[1..] == ["bek@b\tbo@a", "lee@a\tann@a"]
}

test "people whose addresses differ only in a separator have their own mail folders" {
  entries = [person("a@a", "Li-An"), person("b@a", "Li.An"), person("c@a", "Li_An")]
  expect mailboxes(Plan(entries, policy_with(`{given}`))).lines()[1..]
    == ["li-an@new\tnew/li-an/", "li.an@new\tnew/li.an/", "li_an@new\tnew/li_an/"]
}

fn unanswered(addresses: Str) -> List<Text> {
  addresses.words().map(address => {
    "{address} reaches nobody, so its mail will be refused: add a forward from it to someone"
  })
}

test "an empty list gets a warning" {
  expect warnings(sample_plan())
    == ["the list idle@b reaches nobody, so its mail will be refused"]
      + unanswered("postmaster@a abuse@a")
}

test "a list that's too long for Postfix's default gets a warning" {
  thousand = List.filled_by(1000, number => "x{number}@out").join(" ")
  plan = Plan([list("fits@a", thousand), list("all@a", "fits@a y@out")], policy_with("x"))
  expect warnings(plan)
    == ["the list all@a needs a virtual_alias_expansion_limit of at least 1001"]
      + unanswered("postmaster@new abuse@new")
}

test "postmaster gets one warning if its forward leads nowhere, and an old domain's doesn't count" {
  entries = [forward("postmaster@new", each("", "postmaster@new")), forward("abuse@a", "x@out")]
  expect warnings(Plan(entries, policy_with("x"))) == unanswered("postmaster@new abuse@new")
}

test "with a forward for postmaster alone, just abuse gets a warning" {
  entries = [
    person("ann@a", "Ann Lee"),
    list("it@a", "postmaster@new"),
    forward("Postmaster@New", "ann@a"),
  ]
  policy = policy_with(`{given}`, more: `"reserved": ["abuse", "postmaster"]`)
  expect warnings(Plan(entries, policy)) == unanswered("abuse@new")
}

test "a person or a list may answer for postmaster and abuse" {
  entries = [person("p@a", "Postmaster"), list("abuse@b", "p@a"), forward("postmaster@b", "")]
  expect warnings(Plan(entries, policy_with(`{given}`)))
    == ["the forward postmaster@b reaches nobody, so its mail will be refused"]
}

test "a domain that's too long to have a postmaster gets the warnings" {
  domain = "x.".repeat(124) + "x"
  expect warnings(Plan([], policy_with("x", domain)))
    == unanswered("postmaster@{domain} abuse@{domain}")
}

test "each replaced mailbox gets one warning, in order, and no other row gets any" {
  entries = [
    person("ann@a p@a q@a r@a s@a", "Ann"),
    person("bo@b t@b u@b v@b", "Bo"),
    list("team@b w@b", "x@out"),
    forward("desk@b", "bo@b"),
  ]
  rows = sheet([
    "p@a zoe@new person",
    "q@a zoe@new person",
    "r@a al@new person",
    "s@a ann@new person",
    "t@b cy@new person",
    "t@b di@new earlier",
    "u@b ed@new retired",
    "v@b crew@new list",
    "w@b flo@new person",
    "desk@b gus@new person",
    "gone@b hal@new person",
  ])
  expect warnings(Plan(entries, policy_with(`{given}`), rows))
    == unanswered("postmaster@new abuse@new") + [
      "the mailbox al@new is replaced by ann@new, and its stored mail isn't moved",
      "the mailbox cy@new is replaced by bo@new, and its stored mail isn't moved",
      "the mailbox zoe@new is replaced by ann@new, and its stored mail isn't moved",
    ]
}
