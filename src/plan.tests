import ./samples { at, forward, list, person, policy_with }

test "people and lists get new addresses, and forwards don't" {
  entries = [person("al@a", "Ann Lee"), list("team@b", "al@a x@out"), forward("desk@a", "al@a")]
  plan = Plan(entries, policy_with(`{given}`))
  expect plan.new_address(at("al@a")) == at("ann@new")
  expect plan.new_address(at("team@b")) == at("team@new")
  expect plan.new_address(at(each("desk@a", "x@out"))) is none
}

test "there's no plan if the patterns run out for anyone" {
  entries = [person("al@a", "Ann Lee"), person("ak@b", "Ann Kay")]
  expect Plan(entries, policy_with(`{given}`)) fails Problems {
    messages: ["no pattern gives Ann Lee <al@a> a free address"],
  }
}

test "a stray domain, and a member whose address could go to someone else, are refused" {
  entries = [person("al@aa", "Ann Lee"), list("team@b", "gone@a ann@new x@out")]
  expect Plan(entries, policy_with(`{given}`)) fails Problems {
    messages: [
      "al@aa is in a domain that the policy's companies don't have",
      "the list team@b goes to ann@new, which is in neither directory",
      "the list team@b goes to gone@a, which is in neither directory",
    ],
  }
}
