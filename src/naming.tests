import ./address_book
import ./directory { Directory }
import ./samples { forward, list, person, policy_with }

const usual = `{given}.{family} {given}.{m}.{family} {given}.{family}{n}`

// What stands before the @ of each entry's new address, or "-" if it has none.
fn names(entries: [Entry], policy: Policy) -> Text {
  var problems = Problems {}
  var book = AddressBook(Directory(entries), policy, edit problems)
  _ = give_out_addresses(edit book, edit problems)
  problems.fail_if_any()
  holders = entries.map(entry => address_book.holder_of(book.mergers, entry.address))
  holders.map(holder => book.new_addresses.get(holder)?.local() else "-").join(" ")
}

test "the earliest start wins, then the first old address, and the rest use later patterns" {
  entries = [
    person("a@a", "Ann Lee"),
    person("b@a", "Ann May Lee", "2020-01-01"),
    person("d@a", "ANN LEE", "2019-12-31"),
    person("c@b", "Ann Lée", "2019-12-31"),
    person("e@b", "Ann Lee", "9999-12-31"),
  ]
  expect names(entries, policy_with(usual)) == "ann.lee4 ann.m.lee ann.lee2 ann.lee ann.lee3"
}

test "a month or a day is enough to win" {
  (earlier, later) = each(("2019-03-30", "2019-03-31"), ("2019-03-31", "2019-04-01"))
  entries = [person("a@a", "Ann Lee", later), person("b@a", "Ann Lee", earlier)]
  expect names(entries, policy_with(usual)) == "ann.lee2 ann.lee"
}

test "someone who had several numbers keeps the lowest" {
  entries = [person("a@a", "Ann"), person("b@a", "Ann"), person("c@a ann3@a ann4@a", "Ann")]
  expect names(entries, policy_with(`{given}{n}`, "a")) == "ann2 ann5 ann3"
}

test "a fallback doesn't take a junior colleague's first choice" {
  entries = [person("a@a", "Al Lee"), person("b@a", "Ann Bo Lee"), person("c@a", "Al Blee")]
  expect names(entries, policy_with(`{g}{family} {g}{m}{family} {given}`)) == "alee ann ablee"
}

test "reserved words are passed over" {
  policy = policy_with(`{g}{family} {g}{family}{n}`, more: `"reserved": ["ADMIN", "admin2"]`)
  expect names([person("a@a", "Al Dmin")], policy) == "admin3"
}

test "in a domain that's kept, old addresses are passed over for all but their owners" {
  entries = [
    person("ann@b", "Ann Lee", "1999-01-01"),
    person("ann.lee@a", "Ann Lee"),
    person("z@a ann.lee2@a", "Ann Lee"),
    forward("ann.lee3@a", "x@out"),
  ]
  expect names(entries, policy_with(usual, "a")) == "ann.lee4 ann.lee ann.lee2 -"
}

test "a pattern is skipped if a name lacks a part or is too long for it" {
  entries = [person("a@a", "Sukarno"), person("b@a", "Al {"x".repeat(62)}")]
  expect names(entries, policy_with(usual + ` {given}`)) == "sukarno al"
}

test "mergers come before people, and people before other lists" {
  entries = [
    person("p@a", "Sales"),
    person("q@a", "May"),
    list("sales@a", ""),
    list("sales@b", ""),
    list("may@a", ""),
    list("all@b", ""),
    list("all@a", ""),
  ]
  policy = policy_with(`{given} {given}{n}`, more: `"mergers": {"sales": ["sales@a", "sales@b"]}`)
  expect names(entries, policy) == "sales2 may sales sales may-ash all-birch all"
}

test "a merger can't have a reserved name" {
  policy = policy_with(usual, more: `"reserved": ["x"], "mergers": {"x": ["x@a"]}`)
  expect names([list("x@a", "")], policy) fails Problems {
    messages: ["a merger needs another name: x@new is reserved"],
  }
}

test "a name that can't be spelled only matters if a pattern uses it" {
  entries = [person("a@a", "Eva Weiß")]
  expect names(entries, policy_with(`{given}`)) == "eva"
  expect names(entries, policy_with(usual)) fails Problems {
    messages: [`the policy needs a substitution for "ß", to spell "Weiß"`],
  }
}
