import ./samples { at, forward, list, person, policy_with }

test "a notice has the new address, the old ones and every list that reaches its reader" {
  entries = [
    person("ak@b", "Ann Kay"),
    person("al@a annie@a", "Ann Lée"),
    list("sales@a", ""),
    list("sales@b", "team@a"),
    list("team@a", "annie@a"),
    list("board@b", "ak@b"),
    forward("desk@a", "al@a"),
  ]
  policy = policy_with(`{given} {given}{n}`, more: `"mergers": {"sales": ["sales@b", "sales@a"]}`)
  notices = for_everyone(Plan(entries, policy))
  expect notices.map(notice => notice.mailbox) == [at("ann@new"), at("ann2@new")]
  expect notices[1].text == """
    Dear Ann Lée,

    Your new mail address is:

        ann2@new

    Please note that ann@new went to another person or list.

    You will still get mail that is sent to:

        al@a
        annie@a

    These lists and forwards will reach you:

        desk@a (a forward)
        sales@new (combines sales@a and sales@b)
        team@new (was team@a)

    """
}

test "someone whose address doesn't change is told so" {
  notices = for_everyone(Plan([person("ann@a", "Ann")], policy_with(`{given}`, "a")))
  expect notices[0].text == "Dear Ann,\n\nYour mail address stays the same:\n\n    ann@a\n"
}

test "a list that a merger leaves at its own address isn't said to have moved" {
  policy = policy_with(`{given}`, "a", `"mergers": {"sales": ["sales@a"], "help": ["desk@a"]}`)
  entries = [person("ann@a", "Ann"), list("sales@a", "ann@a"), list("desk@a", "ann@a")]
  notices = for_everyone(Plan(entries, policy))
  expect notices[0].text.ends_with("    help@a (was desk@a)\n    sales@a\n")
}
