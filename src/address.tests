test "an address is read without regard to case" {
  address = Address.read("Ann.O'Neil@Harbor.Example") else panic("it's valid")
  expect address == "ann.o'neil@harbor.example"
  expect address.local() == "ann.o'neil"
  expect address.domain() == "harbor.example"
}

test "what isn't an address, or would break a mail table, is refused" {
  text = each(
    "",
    "ann",
    "@a.example",
    "ann@",
    "ann@b@a.example",
    ".ann@a.example",
    "a..n@a.example",
    "ann@a.example.",
    "ann@-a.example",
    "a n@a.example",
    "a,n@a.example",
    "a\nn@a.example",
    "#ann@a.example",
    "änn@a.example",
  )
  expect Address.read(text) is none
}

test "an address keeps to SMTP's lengths" {
  expect Address.read("{"a".repeat(64)}@a.example") is not none
  expect Address.read("{"a".repeat(65)}@a.example") is none
  expect Address.read("aa@{"b.".repeat(125)}c") is not none
  expect Address.read("aaa@{"b.".repeat(125)}c") is none
}
