// Mail addresses, in the one spelling that the rest of the program compares.
import ./problems { Problems }

// These two limits are SMTP's (RFC 5321).
const max_local_bytes = 64
const max_address_bytes = 254

const local_symbols = ascii_set("!#$%&'*+-/=?^_`\{|}~")

// An address never has a capital letter, so two that differ only in case are equal.
pub type Address = distinct Text where has_no_capitals(it) and it.has('@') and is_one_word(it)
pub type Domain = distinct Text where has_no_capitals(it)

fn has_no_capitals(text: Str) -> Bool { text.bytes.all(byte => byte is not 'A'..='Z') }

// Whether a mail table reads this as one address, and not as several or as a comment.
fn is_one_word(text: Str) -> Bool {
  text.get(0) != '#' and text.bytes.all(byte => byte > ' ' and byte != ',')
}

fn is_domain(text: Str) -> Bool {
  text.split('.').all(label => {
    label != ""
      and not label.starts_with("-")
      and not label.ends_with("-")
      and label.bytes.all(byte => byte.is_letter() or byte.is_digit() or byte == '-')
  })
}

// Whether this can stand before the @. A leading # would make a line of a mail table a comment.
pub fn is_local_part(text: Str) -> Bool {
  if text.size > max_local_bytes or text.starts_with("#") { return false }
  text.split('.').all(word => {
    word != ""
      and word.bytes.all(byte => byte.is_letter() or byte.is_digit() or local_symbols.has(byte))
  })
}

pub fn Domain.read(text: Str) -> Domain? {
  if is_domain(text) { Domain(text.lower_ascii()) } else { none }
}

pub fn Address.read(text: Str) -> Address? {
  claim if result is some(address) { Text(address) == text.lower_ascii() }

  (local, some(domain)) = text.cut('@') else return none
  if text.size > max_address_bytes or not is_local_part(local) or not is_domain(domain) {
    return none
  }

  // No input can break the rule on Address.
  prove is_one_word(text.lower_ascii()) by {
    parts_are_words(local)
    parts_are_words(domain)
  }

  Address(text.lower_ascii())
}

proof fn parts_are_words(text: [u8]) {
  require every part in text.parts('.') {
    every byte in part { byte > ' ' and byte != ',' }
  }

  claim every byte in text { byte > ' ' and byte != ',' }
  decreases text.size

  spec end = text.find_or_end('.')
  if end < text.size { parts_are_words(text[end + 1..]) }
}

pub fn read_or_report(text: Str, edit problems: Problems) -> Address? {
  address = Address.read(text)
  if address is none { problems.add("\"{text}\" isn't a mail address") }
  address
}

pub fn Domain.address(self, local: Str) -> Address? {
  claim if result is some(address) { address.domain() == self }
  claim if result is some(address) { Text(address) == local.lower_ascii() + "@" + Text(self) }

  if local.has('@') { return none }
  address = try Address.read("{local}@{self}")
  prove Text(address) == local.lower_ascii() + "@" + Text(self)
  address
}

pub fn Address.local(self) -> Text { Text(self).cut('@').0 }

// No pattern makes a slash, but an edited sheet can give one to a person. The capital F keeps this
// apart from any other address's name.
pub fn Address.file_name(self) -> Text { @local().replace("/", "%2F") }

pub fn Address.domain(self) -> Domain {
  Domain(Text(self).cut('@').1 else panic("an address has an @"))
}
