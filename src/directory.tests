import ./samples { addresses, at, forward, list, person }

test "an entry is found by any of its addresses" {
  directory = Directory([person("ann@a annie@a", "Ann Lee"), list("team@a", "ann@a")])
  expect directory.find(at("Annie@A"))?.address == at("ann@a")
  expect directory.find(at("team@a"))?.address == at("team@a")
  expect directory.find(at("ann@b")) is none
}

test "every address that two entries share is reported, whatever its case" {
  entries = [
    person("ann@a lee@a", "Ann Lee"),
    person("bo@a LEE@a", "Bo Lee"),
    forward("Ann@a", "bo@a"),
  ]
  expect Directory(entries) fails Problems {
    messages: [
      "ann@a is listed twice: for Ann Lee <ann@a> and the forward ann@a",
      "lee@a is listed twice: for Ann Lee <ann@a> and Bo Lee <bo@a>",
    ],
  }
}
