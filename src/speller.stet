// Spells a name with the characters that a new address may have.
import unicode
import ./problems { Problems }

const separators = ascii_set("._-")

// The keys are in the form that `normalize` gives.
pub type Speller { substitutions: Map<Text, Text>, longest_key: Size }

// `letter` has all its accents.
pub data UnknownLetter { letter: Text }

// Whether the text has only the characters that a new address may have.
pub fn is_plain(text: Str) -> Bool {
  text.bytes.all(byte => byte is 'a'..='z' | '0'..='9' or separators.has(byte))
}

// Unicode's combining diacritical marks, which are part of the letter before them. A script's own
// signs, such as the vowel in राम, are spelled as letters in their own right.
fn is_accent(char: Char) -> Bool {
  is_common_accent(char)
    or Int(char) is 0x1ab0..=0x1aff | 0x1dc0..=0x1dff | 0x20d0..=0x20ff | 0xfe20..=0xfe2f
}

// Only these accents are dropped for want of a substitution. A rarer one is still part of its
// letter, but the policy has to say how it's spelled, as it does for ß.
fn is_common_accent(char: Char) -> Bool { Int(char) is 0x300..=0x36f }

fn leading_accents(text: Str) -> Str { unicode.split_prefix_where(text, is_accent).0 }

// Lowering alone would keep ς apart from σ, and folding alone would leave İ a capital. Accents
// aren't folded, since the iota subscript would become a letter.
fn normalize(text: Str) -> Text {
  var folded = ""
  for char in unicode.nfc(unicode.lower(text)).chars {
    folded.push_char(if is_accent(char) { char } else { unicode.fold_char(char) })
  }

  folded
}

pub fn Speller.new(written: Map<Text, Text>, edit problems: Problems) -> Speller {
  var speller = Speller { substitutions: Map(), longest_key: 0 }
  for from, to in written {
    (key, value) = (normalize(from), to.lower_ascii())
    if key == "" {
      problems.add("a substitution has nothing to replace")
    } else if not is_plain(value) {
      problems.add("the substitution for \"{from}\" may only have a to z, 0 to 9, and . _ -")
    } else if speller.substitutions.get(key) is some(other) and other != value {
      problems.add("\"{key}\" has two substitutions: \"{other}\" and \"{value}\"")
    } else {
      speller.longest_key = max(speller.longest_key, key.size)
      speller.substitutions[key] = value
    }
  }

  speller
}

// Whether matching `key` would part a letter from an accent that `rest` starts with. A key that's
// only accents covers no letter, so a letter's accents may be substituted one at a time.
fn splits_letter(key: Str, rest: Str) -> Bool {
  leading_accents(rest) != "" and not key.chars.all(is_accent)
}

// The longest substitution that `text` starts with: the bytes that it covers, and its spelling.
fn Speller.substitution_at(self, text: Str) -> (Size, Text)? {
  for size in reverse 1..=@longest_key {
    key = text.slice(0, size) else continue
    spelling = @substitutions.get(key) else continue
    if not splits_letter(key, text[size..]) { return (size, spelling) }
  }

  none
}

// What's dropped from a name: common accents, spaces and punctuation. Unicode counts the
// apostrophes ʻ and ʼ as letters.
fn is_silent(letter: Char) -> Bool {
  is_common_accent(letter)
    or letter is ' '..='~' | 'ʻ' | 'ʼ' | '´'
    or unicode.category(letter).label.starts_with("P")
}

// How a letter with no substitution is spelled. One such as ß or 李 is never guessed or dropped.
fn default_spelling(letter: Char) -> Text? {
  var spelling = ""
  for piece in unicode.nfd("{letter}").chars {
    if is_plain("{piece}") {
      spelling.push_char(piece)
    } else if unicode.category(piece) is :dash_punctuation {
      spelling.push('-')
    } else if not is_silent(piece) {
      return none
    }
  }

  spelling
}

// The letter that the character at `at` is part of, with all its accents.
fn whole_letter(text: Str, at: Size) -> Text {
  var letter = ""
  for (start, char) in unicode.char_indices(text) {
    if not is_accent(char) {
      if start > at { break }
      letter.clear()
    }

    letter.push_char(char)
  }

  letter
}

// Keeps a separator only if it's the first of a run that has letters or digits on both sides.
fn tidy(text: Str) -> Text {
  var tidied = "", follows_separator = false
  for byte in text.trim_chars(separators).bytes {
    if not (follows_separator and separators.has(byte)) { tidied.push_char(Char(byte)) }
    follows_separator = separators.has(byte)
  }

  tidied
}

// This isn't part of `normalize`, which the substitutions' keys go through too. A substitution for
// a no-break space would then change every plain space in people's names.
fn with_plain_spaces(name: Str) -> Text {
  unicode.split_where(name, char => char.is_space()).join(" ")
}

// A substitution's result is never substituted again, so their order doesn't matter.
pub fn Speller.spell(self, name: Str) -> Text {
  text = normalize(with_plain_spaces(name))
  var spelled = "", done = 0
  for (at, letter) in unicode.char_indices(text) {
    if at < done { continue }
    if @substitution_at(text[at..]) is some((size, spelling)) {
      spelled.add(spelling)
      done = at + size
    } else {
      spelled.add(default_spelling(letter)
        else fail UnknownLetter { letter: whole_letter(text, at) })
    }
  }

  tidy(spelled)
}
