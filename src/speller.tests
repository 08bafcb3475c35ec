fn spell(name: Str, substitutions: List<(Text, Text)> = []) -> Text {
  var problems = Problems {}
  speller = Speller(Map.of_pairs(substitutions), edit problems)
  problems.fail_if_any()
  speller.spell(name)
}

test "accents, spaces and punctuation are dropped, but for what an address may have" {
  expect spell("José") == "jose"
  expect spell("Nguyễn") == "nguyen"
  expect spell("İpek") == "ipek"
  expect spell("O’Brien–St. John") == "obrien-st.john"
  expect spell("Keʻala") == "keala"
}

test "a substitution applies in any case, and however its accent was typed" {
  expect spell(each("Müller", "MÜLLER", "Mu\u{308}ller"), [(each("ü", "U\u{308}"), "Ue")])
    == "mueller"
}

test "the longest substitution wins, and results aren't substituted again" {
  expect spell("abca", [("a", "b"), ("ab", "c"), ("b", "x"), ("c", "a")]) == "cab"
}

test "separators never repeat, begin or end a name" {
  expect spell("van - der Berg ", [(" ", ".")]) == "van.der.berg"
  expect spell("-") == ""
}

test "a letter with no known spelling is an error" {
  expect spell("Weiß") fails UnknownLetter { letter: "ß" }
  expect spell("李") fails UnknownLetter { letter: "李" }
  expect spell("M\u{fffd}ller") fails UnknownLetter { letter: "\u{fffd}" }
  expect spell("李", [("李", "li")]) == "li"
}

test "unusable substitutions are refused" {
  expect spell("", [("", "a"), ("x", "@"), ("ü", "ue"), ("Ü", "u")]) fails Problems {
    messages: [
      "a substitution has nothing to replace",
      `the substitution for "x" may only have a to z, 0 to 9, and . _ -`,
      `"ü" has two substitutions: "ue" and "u"`,
    ],
  }
}

test "any name is spelled plainly or refused" (name: Text) {
  spelled = spell(name) catch UnknownLetter(_) { return }
  expect is_plain(spelled)
}

test "a substitution for sigma applies at the end of a name too" {
  expect spell(each("ΟΣ", "Ος"), [("Ο", "o"), ("Σ", "s")]) == "os"
}

test "a substitution applies in either case, wherever its letters stand in a name" {
  for code in 0x80..0x530 {  // The Latin, Greek and Cyrillic letters.
    capital = "{Char.of(u32(code)) else panic("it's below the surrogates")}"
    small = unicode.lower(capital)
    if small == capital { continue }
    for key in [capital + capital, capital + small, small + small] {
      name = "{capital}{small}x{small}{small}x{capital}{capital}"
      expect spell(name, [(key, "q")]) == "qxqxq"
    }
  }
}

fn chars_where(wanted: fn(Char) -> Bool) -> List<Char> {
  var chars = List<Char>()
  for code in 0..0x10000 {
    if Char.of(u32(code)) is some(char) and wanted(char) { chars.push(char) }
  }

  chars
}

test "any white space is spelled as a plain space is" {
  substitution = each(("z", "x"), (" ", "-"), (" ", "x"), ("h l", "x"), ("\u{a0}", "x"))
  plain = " Birch Labs  Inc "
  for space in chars_where(char => char.is_space()) {
    expect spell(plain.replace(" ", "{space}"), [substitution]) == spell(plain, [substitution])
  }
}

fn is_match(key: Str, letter: Str) -> Bool {
  spell("x{letter}y", [(key, "q")]).has('q') catch UnknownLetter(_) { false }
}

table Base   | text: Str {
  o          | "o"
  u          | "U"
  open_o     | "ɔ"
  cyrillic_i | "и"
  alpha      | "α"
}

table Accent   | text: Str {
  acute        | "\u{301}"
  circumflex   | "\u{302}"
  diaeresis    | "\u{308}"
  dot_below    | "\u{323}"
  macron_acute | "\u{1dc4}"
}

type Accents = List<Accent> where it.size <= 3

test "a substitution matches a letter only with just the same accents" (
  base: Base,
  in_key: Accents,
  in_name: Accents,
) {
  key = base.text + in_key.map(accent => accent.text).join("")
  letter = base.text + in_name.map(accent => accent.text).join("")
  for before in ["", "x"] {
    expect is_match(before + key, letter) == (unicode.nfd(key) == unicode.nfd(letter))
  }
}

test "any further accent stops a match, even one with a substitution of its own" {
  // Unicode's blocks of combining diacritical marks and half marks.
  accents = chars_where(char => {
    Int(char) is 0x300..=0x36f | 0x1ab0..=0x1aff | 0x1dc0..=0x1dff | 0x20d0..=0x20ff
      | 0xfe20..=0xfe2f
  })

  for accent in accents {
    expect spell("ọ{accent}", [("ọ", "or"), ("{accent}", "")]) == "o"
    expect spell("ọ{accent}", [("ọ", "or"), ("ọ{accent}", "aw")]) == "aw"
  }
}

test "a script's own signs are spelled apart from their letters" {
  expect spell("राम", [("र", "r"), ("\u{93e}", "a"), ("म", "m")]) == "ram"
  expect spell("क्रु", [("क", "k"), ("\u{94d}", ""), ("र", "r"), ("\u{941}", "u")]) == "kru"
  expect spell("\u{645}\u{64f}", [("\u{645}", "m"), ("\u{64f}", "u")]) == "mu"
}

test "an unknown letter has all its accents, even if it's just one of those that's unknown" {
  letter = each("ɔ\u{301}", "ǿ\u{303}", "ọ\u{1dc4}\u{301}", "q\u{301}\u{1dc4}")
  expect spell("x\u{301}{letter}x\u{301}", [("ɔ", "o"), ("ọ", "or")]) fails UnknownLetter {
    letter: shown,
  } and shown == letter
}

test "accents may have substitutions of their own" {
  expect spell("q\u{1dc4}\u{1dc5}\u{301}", [("\u{1dc4}", "1"), ("\u{1dc5}", "2")]) == "q12"
}

test "the dot of İ is an accent" {
  expect spell("İli", [("i", "y")]) == "ily"
  expect spell("İli", [("İ", "y")]) == "yli"
}
