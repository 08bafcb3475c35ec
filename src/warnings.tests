import ./samples { forward, list, person, policy_with, sheet }

fn unanswered(addresses: Str) -> List<Text> {
  addresses.words().map(address => {
    "{address} reaches nobody, so its mail will be refused: add a forward from it to someone"
  })
}

test "an empty list gets a warning" {
  entries = [
    person("bek@b", "Bo Ek"),
    person("ann@a lee@a LEE@a", "Ann Lee"),
    list("team@b", "lee@a desk@b"),
    forward("desk@b", "bek@b x@out"),
    list("idle@b", ""),
  ]
  expect for_plan(Plan(entries, policy_with(`{given}`, "a")))
    == ["the list idle@b reaches nobody, so its mail will be refused"]
      + unanswered("postmaster@a abuse@a")
}

test "a list that's too long for Postfix's default gets a warning" {
  thousand = List.filled_by(1000, number => "x{number}@out").join(" ")
  plan = Plan([list("fits@a", thousand), list("all@a", "fits@a y@out")], policy_with("x"))
  expect for_plan(plan)
    == ["the list all@a needs a virtual_alias_expansion_limit of at least 1001"]
      + unanswered("postmaster@new abuse@new")
}

test "postmaster gets one warning if its forward leads nowhere, and an old domain's doesn't count" {
  entries = [forward("postmaster@new", each("", "postmaster@new")), forward("abuse@a", "x@out")]
  expect for_plan(Plan(entries, policy_with("x"))) == unanswered("postmaster@new abuse@new")
}

test "with a forward for postmaster alone, just abuse gets a warning" {
  entries = [
    person("ann@a", "Ann Lee"),
    list("it@a", "postmaster@new"),
    forward("Postmaster@New", "ann@a"),
  ]
  policy = policy_with(`{given}`, more: `"reserved": ["abuse", "postmaster"]`)
  expect for_plan(Plan(entries, policy)) == unanswered("abuse@new")
}

test "a person or a list may answer for postmaster and abuse" {
  entries = [person("p@a", "Postmaster"), list("abuse@b", "p@a"), forward("postmaster@b", "")]
  expect for_plan(Plan(entries, policy_with(`{given}`)))
    == ["the forward postmaster@b reaches nobody, so its mail will be refused"]
}

test "a domain that's too long to have a postmaster gets the warnings" {
  domain = "x.".repeat(124) + "x"
  expect for_plan(Plan([], policy_with("x", domain)))
    == unanswered("postmaster@{domain} abuse@{domain}")
}

test "each replaced mailbox gets one warning, in order, and no other row gets any" {
  entries = [
    person("ann@a p@a q@a r@a s@a", "Ann"),
    person("bo@b t@b u@b v@b", "Bo"),
    list("team@b w@b", "x@out"),
    forward("desk@b", "bo@b"),
  ]
  rows = sheet([
    "p@a zoe@new person",
    "q@a zoe@new person",
    "r@a al@new person",
    "s@a ann@new person",
    "t@b cy@new person",
    "t@b di@new earlier",
    "u@b ed@new retired",
    "v@b crew@new list",
    "w@b flo@new person",
    "desk@b gus@new person",
    "gone@b hal@new person",
  ])
  expect for_plan(Plan(entries, policy_with(`{given}`), rows))
    == unanswered("postmaster@new abuse@new") + [
      "the mailbox al@new is replaced by ann@new, and its stored mail isn't moved",
      "the mailbox cy@new is replaced by bo@new, and its stored mail isn't moved",
      "the mailbox zoe@new is replaced by ann@new, and its stored mail isn't moved",
    ]
}

test "the kinds come in their order, with empty and long lists together by address" {
  crowd = List.filled_by(1001, number => "x{number}@out").join(" ")
  entries = [
    person("ann@a al@a", "Ann"),
    list("team@a", "gone@a"),
    forward("postmaster@new", crowd),
    list("idle@a", ""),
    forward("abuse@new", ""),
  ]
  plan = Plan(entries, policy_with(`{given}`), sheet(["al@a al@new person"]), skip_unknown: true)
  expect for_plan(plan) == [
    "the list team@a skips gone@a, which is in neither directory",
    "the list idle@a reaches nobody, so its mail will be refused",
    "the forward postmaster@new needs a virtual_alias_expansion_limit of at least 1001",
    "the list team@a reaches nobody, so its mail will be refused",
    "abuse@new reaches nobody, so its mail will be refused: add a forward from it to someone",
    "the mailbox al@new is replaced by ann@new, and its stored mail isn't moved",
  ]
}
