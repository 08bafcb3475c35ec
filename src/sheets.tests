import ./samples { list, person, policy_with, sheet, sheet_rows }

fn sample_plan() -> Plan {
  entries = [
    person("al@a", "Ann Lee"),
    person("ak@b", "=Ann Kay"),
    list("sales@a", "al@a x@out"),
    list("sales@b", "ak@b al@a"),
    list("idle@b", ""),
  ]
  Plan(
    entries,
    policy_with(`{given} {given}{n}`, more: `"mergers": {"sales": ["sales@a", "sales@b"]}`),
  )
}

test "the sheet of addresses explains a collision, and no name can run as a formula" {
  expect sheet_rows(new_addresses(sample_plan())) == [
    "ak@b|ann@new|person|'=Ann Kay|Birch|",
    "al@a|ann2@new|person|Ann Lee|Ash|ann@new went to another person or list",
    "idle@b|idle@new|list||Birch|",
    "sales@a|sales@new|list||Ash|",
    "sales@b|sales@new|list||Birch|",
  ]
}

test "the sheet of lists shows whom each one gains" {
  expect sheet_rows(list_reach(sample_plan())) == [
    "idle@b|idle@new||||reaches nobody",
    "sales@a|sales@new|ann@new|'=Ann Kay|Birch|added by merger",
    "sales@a|sales@new|ann2@new|Ann Lee|Ash|as before",
    "sales@a|sales@new|x@out||(outside)|as before",
    "sales@b|sales@new|ann@new|'=Ann Kay|Birch|as before",
    "sales@b|sales@new|ann2@new|Ann Lee|Ash|as before",
    "sales@b|sales@new|x@out||(outside)|added by merger",
  ]
}

test "a collision over a number is explained too" {
  plan = Plan([person("ak@a", "Ann Kay"), person("al@a", "Ann Lee")], policy_with(`{given}{n}`))
  expect sheet_rows(new_addresses(plan)) == [
    "ak@a|ann2@new|person|Ann Kay|Ash|",
    "al@a|ann3@new|person|Ann Lee|Ash|ann2@new went to another person or list",
  ]
}

fn read_back(plan: Plan) -> List<Row> {
  address_rows.parse(new_addresses(plan), plan.book.policy.domain)
}

test "an address is read back as it was, whatever signs it starts with" {
  signs = ["", "'", "+", "-", "=", "|", "%", "1"]
  local = "{signs[each(1..8)]}{signs[each(0..8)]}{signs[each(0..8)]}{each("", "x")}"
  policy = policy_with("x", more: "\"mergers\": \{\"{local}\": [\"{local}@a\"]}")
  expect read_back(Plan([list("{local}@a", "")], policy)) == sheet(["{local}@a {local}@new list"])
}

test "no company's name keeps the sheet from being read back" {
  name = "Ash, Elm{each("\n", "\r", "\r\n")}@ Leith"
  policy = policy_with("x", company: name)
  expect read_back(Plan([person("al@a", "Ann, @Lee")], policy)) == sheet(["al@a x@new person"])
}

test "after today's rows, the sheet has each other pair from the last one, once and in order" {
  previous = sheet([
    "gone@a x@new earlier",
    "gone@a x@new person",
    "gone@a w@new earlier",
    "annie@a z@new retired",
    "al@a y@new earlier",
    "al@a y@new earlier",
    "al@a lee@new earlier",
    "al@a lee@new person",
  ])
  entries = [person("al@a annie@a", "Ann Lee")]
  plan = Plan(entries, policy_with(`{given}`), each(previous, previous.reversed()))
  expect sheet_rows(new_addresses(plan)) == [
    "al@a|lee@new|person|Ann Lee|Ash|",
    "al@a|y@new|earlier|||",
    "annie@a|z@new|earlier|||",
    "gone@a|w@new|earlier|||",
    "gone@a|x@new|retired|||",
  ]
}
