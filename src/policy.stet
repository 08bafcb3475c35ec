// The naming policy, and the JSON file that it's read from.
import json { Json }
import ./address { Address, Domain }
import ./directory
import ./pattern { Pattern, Subject }
import ./problems { Problems }
import ./speller { Speller }

part proofs/policy

data PolicyFile {
  domain: Text,
  companies: Map<Text, List<Text>>,
  substitutions: Map<Text, Text> = Map(),
  reserved: List<Text> = [],
  person_patterns: List<Text>,
  list_patterns: List<Text> = [`{list}`, `{list}-{company}`, `{list}-{company}{n}`],
  mergers: Map<Text, List<Text>> = Map(),
}

PolicyFile is Json

pub type Policy {
  pub readonly domain: Domain,
  pub readonly companies: Map<Domain, Text>,  // From each old domain to its company's name.
  pub readonly speller: Speller,
  pub readonly reserved: Set<Address>,
  pub readonly person_patterns: List<Pattern>,
  pub readonly list_patterns: List<Pattern>,

  // From a new address to the old lists that it combines.
  pub readonly mergers: Map<Address, List<Address>>,
}
  claim every name, _ in @mergers { name.domain() == @domain }

fn read_companies(written: Map<Text, List<Text>>, edit problems: Problems) -> Map<Domain, Text> {
  var companies = Map<Domain, Text>()
  for name, domains in written {
    if directory.read_name(name) is none {
      problems.add("the company's name \"{name}\" has a control character")
    }

    for text in domains {
      domain = Domain.read(text) else {
        problems.add("\"{text}\" isn't a domain")
        continue
      }

      if companies.has(domain) { problems.add("the domain {domain} is listed twice") }
      companies[domain] = name
    }
  }

  companies
}

// Whether each word, in the new domain, is one of the reserved addresses.
spec fn are_reserved(words: [Text], domain: Domain, reserved: Set<Address>) -> Bool {
  every word in words {
    domain.address(word) is some(address) and reserved.has(address)
  }
}

fn read_reserved(words: [Text], domain: Domain, edit problems: Problems) -> Set<Address> {
  claim if problems.messages.is_empty() { are_reserved(words, domain, result) }

  var reserved = Set<Address>()
  for word in words {
    match domain.address(word) {
      some(address) => reserved.add(address)
      none => problems.add("the reserved word \"{word}\" can't stand before an @")
    }
  }

  reserved
}

fn read_patterns(sources: [Text], subject: Subject, edit problems: Problems) -> List<Pattern> {
  if sources.is_empty() { problems.add("{subject}_patterns is empty") }
  var patterns = List<Pattern>()
  for source in sources {
    patterns.push(Pattern.read(source, subject)) catch e {
      problems.add("the pattern \"{source}\" {e.reason}")
    }
  }

  patterns
}

// Whether `lists` has each address that's written, and no others.
spec fn are_same_lists(written: [Text], lists: [Address]) -> Bool {
  (every text in written {
    any list in lists { Text(list) == text.lower_ascii() }
  })
    and every list in lists {
      any text in written { Text(list) == text.lower_ascii() }
    }
}

// Whether `mergers` has each merger that's written, with just its lists, and no others.
spec fn are_same_mergers(
  written: Map<Text, List<Text>>,
  domain: Domain,
  mergers: Map<Address, List<Address>>,
) -> Bool {
  (every merged, _ in mergers {
    any name, _ in written { domain.address(name) == merged }
  }) and every name, texts in written { has_merger(mergers, domain.address(name), texts) }
}

spec fn has_merger(mergers: Map<Address, List<Address>>, name: Address?, written: [Text]) -> Bool {
  name is some(merged) and mergers.get(merged) is some(lists) and are_same_lists(written, lists)
}

fn read_lists(written: [Text], edit problems: Problems) -> List<Address> {
  claim if problems.messages.is_empty() {
    (old problems).messages.is_empty() and are_same_lists(written, result)
  }

  var lists = List<Address>()
  for text in written {
    lists.push(address.read_or_report(text, edit problems) else continue)
  }

  lists
}

fn read_mergers(
  written: Map<Text, List<Text>>,
  domain: Domain,
  edit problems: Problems,
) -> Map<Address, List<Address>> {
  claim every name, _ in result { name.domain() == domain }
  claim if problems.messages.is_empty() { are_same_mergers(written, domain, result) }

  var mergers = Map<Address, List<Address>>()
  for name, lists in written {
    invariant every merged, _ in mergers {
      any done, _ in written { domain.address(done) == merged }
    }

    invariant if problems.messages.is_empty() {
      every done, texts in written {
        _rest.has(done) or has_merger(mergers, domain.address(done), texts)
      }
    }

    merged = domain.address(name) else {
      problems.add("the merger's name \"{name}\" can't stand before an @")
      continue
    }

    if mergers.has(merged) { problems.add("two mergers are named {merged}") }
    if lists.is_empty() { problems.add("the merger {merged} has no lists") }
    mergers[merged] = read_lists(lists, edit problems)
  }

  mergers
}

fn Policy.of_sorted(file: PolicyFile) -> Policy {
  claim if succeeds { are_reserved(file.reserved, result.domain, result.reserved) }
  claim if succeeds {
    are_same_mergers(file.mergers, result.domain, result.mergers)
  }

  domain = Domain.read(file.domain)
    else fail Problems { messages: ["\"{file.domain}\" isn't a domain"] }

  var problems = Problems {}
  policy = Policy {
    domain,
    companies: read_companies(file.companies, edit problems),
    speller: Speller(file.substitutions, edit problems),
    reserved: read_reserved(file.reserved, domain, edit problems),
    person_patterns: read_patterns(file.person_patterns, :person, edit problems),
    list_patterns: read_patterns(file.list_patterns, :list, edit problems),
    mergers: read_mergers(file.mergers, domain, edit problems),
  }

  problems.fail_if_any()
  policy
}

fn sorted_groups(groups: Map<Text, List<Text>>) -> List<(Text, List<Text>)> {
  groups.keys().sorted().map(name => (name, groups[name].sorted()))
}

fn sorted_pairs(pairs: Map<Text, Text>) -> List<(Text, Text)> {
  pairs.keys().sorted().map(key => (key, pairs[key]))
}

// Only the patterns' order means anything, so every other order in the file is forgotten here.
fn Policy.of_file(file: PolicyFile) -> Policy {
  claim if succeeds { are_reserved(file.reserved, result.domain, result.reserved) }
  claim if succeeds {
    are_same_mergers(file.mergers, result.domain, result.mergers)
  }

  policy = Policy.of_sorted(PolicyFile {
    ..file,
    companies: Map.of_pairs(sorted_groups(file.companies)),
    substitutions: Map.of_pairs(sorted_pairs(file.substitutions)),
    reserved: file.reserved.sorted(),
    mergers: Map.of_pairs(sorted_groups(file.mergers)),
  })

  proof sorting_keeps_mergers(file.mergers, policy)
  policy
}

pub fn Policy.read(text: Str) -> Policy {
  file = json.decode_strict<PolicyFile>(text) catch e { fail Problems { messages: ["{e}"] } }
  Policy.of_file(file)
}

// Whether two settings have the same names, each with the same items in any order.
spec fn are_same_groups(first: Map<Text, List<Text>>, second: Map<Text, List<Text>>) -> Bool {
  (every name, _ in second { first.has(name) }) and every name, items in first {
    second.get(name) is some(others) and is_permutation(items, others)
  }
}

fn policy_unless_refused(file: PolicyFile) -> Policy? {
  some(Policy.of_file(file)) catch Problems(_) { none }
}

// The same settings in another order are refused too, or give the very same policy.
pub proof fn policy_order_decides_nothing(first: PolicyFile, second: PolicyFile) {
  require first.domain == second.domain
  require first.person_patterns == second.person_patterns,
    first.list_patterns == second.list_patterns
  require are_same_groups(first.companies, second.companies)
  require are_same_groups(first.mergers, second.mergers)
  require first.substitutions == second.substitutions  // Maps are equal in any order.
  require is_permutation(first.reserved, second.reserved)
  claim if policy_unless_refused(first) returns one
      and policy_unless_refused(second) returns other {
    identical(one, other)
  }

  groups_sort_the_same(first.companies, second.companies)
  groups_sort_the_same(first.mergers, second.mergers)  // Mergers are sorted as companies are.
  pairs_sort_the_same(first.substitutions, second.substitutions)
  texts_sort_the_same(first.reserved, second.reserved)
}
