import ./samples { addresses, at }

const smallest = `{"domain": "New", "companies": {"Ash": ["A"]}, "person_patterns": ["{given}"]`

test "reserved words and mergers become addresses in the new domain" {
  policy = Policy.read(smallest + `, "reserved": ["Root"], "mergers": {"Sales": ["S@a", "s@b"]}}`)
  expect policy.companies.get("a") == "Ash"
  expect policy.reserved.keys() == addresses("root@new")
  expect policy.mergers.get(at("sales@new")) == addresses("s@a s@b")
  expect policy.list_patterns[0] == Pattern.read(`{list}`, :list)
}

test "a company keeps all of its domains" {
  policy = Policy.read(smallest.replace(`["A"]`, `["d", "B", "c", "a"]`) + "}")
  expect policy.companies.get(each("a", "b", "c", "d")) == "Ash"
}

test "a misspelled setting is refused" {
  expect Policy.read(smallest + `, "reserverd": ["root"]}`) fails Problems { .. }
}

test "every mistake is reported" {
  text = [
    `{"domain": "new", "companies": {"Ash": ["a", "-"], "Birch": ["A"]}, "reserved": ["a b"],`,
    `"person_patterns": ["{first}"], "list_patterns": [],`,
    `"mergers": {"x@y": [], "sales": ["sales"], "SALES": []}}`,
  ].join("")
  expect Policy.read(text) fails Problems {
    messages: [
      `"-" isn't a domain`,
      `the domain a is listed twice`,
      `the reserved word "a b" can't stand before an @`,
      `the pattern "{first}" has {first}, which isn't a placeholder for a person`,
      `list_patterns is empty`,
      `the merger sales@new has no lists`,
      `two mergers are named sales@new`,
      `"sales" isn't a mail address`,
      `the merger's name "x@y" can't stand before an @`,
    ],
  }
}
