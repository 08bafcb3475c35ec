fn fill(source: Str, middle: Str = "marie") -> Choice? {
  parts: List<(NamePart, Text)> = [
    (:given, "ann"),
    (:middle, middle),
    (:family, "lee"),
    (:company, "pine"),
  ]
  Pattern.read(source, :person).fill(Map.of_pairs(parts))
}

test "placeholders are filled with names and initials" {
  expect fill(`{given}.{middle}.{family}`) == :exact("ann.marie.lee")
  expect fill(`X-{g}{m}{f}_{company}`) == :exact("x-aml_pine")
  expect fill(`{given}{n}.{family}`) == :numbered("ann", ".lee")
}

test "a pattern doesn't apply to someone who lacks a part that it needs" {
  expect fill(each(`{given}{m}`, `{given}{middle}`), middle: "") is none
}

test "a malformed pattern is refused" {
  source = each("", `{given`, `given}`, `{first}`, `{list}`, `{g}@x`, `{g}..{f}`, `.{g}`, `{n}{n}`)
  expect Pattern.read(source, :person) fails BadPattern { .. }
}

test "a list has no given name" {
  expect Pattern.read(`{given}`, :list) fails BadPattern {
    reason: `has {given}, which isn't a placeholder for a list`,
  }
}
