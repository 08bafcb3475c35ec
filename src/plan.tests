import ./samples { at, forward, list, person, policy_with }

test "people and lists get new addresses, and forwards don't" {
  entries = [person("al@a", "Ann Lee"), list("team@b", "al@a x@out"), forward("desk@a", "al@a")]
  plan = Plan(entries, policy_with(`{given}`))
  expect plan.new_address(at("al@a")) == at("ann@new")
  expect plan.new_address(at("team@b")) == at("team@new")
  expect plan.new_address(at(each("desk@a", "x@out"))) is none
}

test "there's no plan if the patterns run out for anyone" {
  entries = [person("al@a", "Ann Lee"), person("ak@b", "Ann Kay")]
  expect Plan(entries, policy_with(`{given}`)) fails Problems {
    messages: ["no pattern gives Ann Lee <al@a> a free address"],
  }
}

test "a stray domain, and a member whose address could go to someone else, are refused" {
  entries = [person("al@aa", "Ann Lee"), list("team@b", "gone@a ann@new x@out")]
  expect Plan(entries, policy_with(`{given}`)) fails Problems {
    messages: [
      "al@aa is in a domain that the policy's companies don't have",
      "the list team@b goes to ann@new, which is in neither directory",
      "the list team@b goes to gone@a, which is in neither directory",
    ],
  }
}

test "only a forward may be in a new domain that no company has, and it may be in no other" {
  (entry, stray) = each(
    (person("postmaster@new", "Ann Lee"), "postmaster@new"),
    (person("al@a postmaster@new", "Ann Lee"), "postmaster@new"),
    (list("it@new", ""), "it@new"),
    (list("it@a it@new", ""), "it@new"),
    (forward("desk@aa", "x@out"), "desk@aa"),
  )
  expect Plan([entry], policy_with(`{given}`)) fails Problems {
    messages: ["{stray} is in a domain that the policy's companies don't have"],
  }
}

test "no person, list or merger gets the address of a forward in the new domain" {
  entries = [person("al@a", "Ann Lee"), list("ann@b", "ann@new"), forward("ann@new", "x@out")]
  plan = Plan(entries, policy_with(`{given} {given}{n}`))
  expect plan.new_address(at("al@a")) == at("ann2@new")
  expect plan.new_address(at("ann@b")) == at("ann-birch@new")
  expect Plan(entries, policy_with(`{given}`)) fails Problems {
    messages: ["no pattern gives Ann Lee <al@a> a free address"],
  }

  merging = policy_with(`{family}`, more: `"mergers": {"ann": ["ann@b"]}`)
  expect Plan(entries, merging) fails Problems {
    messages: [
      "a merger needs another name: ann@new is the old address of another person, list or forward",
    ],
  }
}
