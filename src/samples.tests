// Short ways to write the inputs of tests.
import csv
import json
import time
import ./address { Address }
import ./address_rows { Row, RowKind }
import ./directory { Entry, Person }
import ./policy { Policy }

pub fn at(text: Str) -> Address { Address.read(text) else panic("a test's address is valid") }

pub fn addresses(text: Str) -> List<Address> { text.words().map(word => at(word)) }

// `own` is the main address and then any aliases. `name` has one to three words.
pub fn person(own: Str, name: Str, started: Str = "") -> Entry {
  words = name.words().list()
  Entry {
    address: addresses(own)[0],
    aliases: addresses(own)[1..],
    role: :person(Person {
      given: words[0],
      middle: if words.size == 3 { words[1] } else { "" },
      family: if words.size > 1 { words[words.size - 1] } else { "" },
      started: time.Date.read(started),
    }),
  }
}

pub fn list(own: Str, members: Str) -> Entry {
  Entry {
    address: addresses(own)[0],
    aliases: addresses(own)[1..],
    role: :list(addresses(members)),
  }
}

pub fn forward(own: Str, targets: Str) -> Entry {
  Entry { address: at(own), role: :forward(addresses(targets)) }
}

// A policy for `company`, at the domain a, and Birch, at b. `more` is further JSON members.
pub fn policy_with(
  patterns: Str,
  domain: Str = "new",
  more: Str = "",
  company: Str = "Ash",
) -> Policy {
  var members: List<Text> = [
    `"companies": {` + json.quote(company) + `: ["a"], "Birch": ["b"]}`,
    "\"domain\": {json.quote(domain)}",
    "\"person_patterns\": [{patterns.words().map(word => json.quote(word)).join(",")}]",
  ]
  if more != "" { members.push(more) }
  Policy.read("\{{members.join(",")}}")
}

// Each of `lines` is an old address, a new address and a kind.
pub fn sheet(lines: [Str]) -> List<Row> {
  lines.map(line => {
    [old_address, new_address, kind] = line.words().list() else panic("a row has three words")
    Row {
      old_address: at(old_address),
      new_address: at(new_address),
      kind: RowKind.from_name(kind) else panic("a test's kind is valid"),
    }
  })
}

// Each row below a written sheet's headings, with bars between its cells.
pub fn sheet_rows(text: Str) -> List<Text> { csv.rows(text, ',')[1..].map(row => row.join("|")) }
