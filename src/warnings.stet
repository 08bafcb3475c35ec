// What an administrator should know before installing the tables.
import ./address { Address }
import ./address_rows { Row }
import ./directory { Entry, Skip }
import ./history
import ./plan { Plan }
import ./routing

// Postfix defers mail to an alias with more recipients than this, unless it's set to allow more.
const default_expansion_limit = 1000

// Every domain that takes mail should answer at these (RFC 2142).
const expected_words: List<Text> = ["postmaster", "abuse"]

fn skip_warning(plan: Plan, skip: Skip) -> Text {
  "{plan.book.describe(:entry(skip.main))} skips {skip.target}, which is in neither directory"
}

fn is_expected(plan: Plan, address: Address) -> Bool {
  address.domain() == plan.book.policy.domain and expected_words.has(address.local())
}

// An expected address that reaches nobody gets `forward_advice` instead.
fn empty_warning(plan: Plan, entry: Entry) -> Text? {
  if is_expected(plan, entry.address) { return none }
  "{entry.description()} reaches nobody, so its mail will be refused"
}

fn expansion_warning(entry: Entry, size: Int) -> Text {
  "{entry.description()} needs a virtual_alias_expansion_limit of at least {size}"
}

// Warns of a list or a forward that reaches nobody, or too many.
fn reach_warning(plan: Plan, entry: Entry) -> Text? {
  match routing.route(plan, entry.address).size {
    0 => empty_warning(plan, entry)
    size if size > default_expansion_limit => expansion_warning(entry, size)
    else => none
  }
}

// Whether mail to this word, in the new domain, reaches anyone.
spec fn is_answered(plan: Plan, word: Str) -> Bool {
  plan.book.policy.domain.address(word) is some(address)
    and not routing.route(plan, address).is_empty()
}

fn unanswered_words(plan: Plan) -> List<Text> {
  claim every word in expected_words { result.has(word) != is_answered(plan, word) }

  expected_words.filter(word => {
    address = plan.book.policy.domain.address(word) else return true
    routing.route(plan, address).is_empty()
  })
}

fn forward_advice(plan: Plan, word: Str) -> Text {
  "{word}@{plan.book.policy.domain} reaches nobody, so its mail will be refused: "
    + "add a forward from it to someone"
}

// Whether the rows gave the mailbox `before` to someone who now has another, `after`.
spec fn is_replaced(plan: Plan, rows: [Row], before: Address, after: Address) -> Bool {
  before != after and any row in rows {
    row.kind == :person
      and row.new_address == before
      and plan.book.directory.owners.get(row.old_address) is some(main)
      and plan.book.directory.entries.get(main)?.role is some(:person(_))
      and plan.new_address(main) == after
  }
}

// Each mailbox that's replaced, in order, with the one that replaces it.
fn replaced_mailboxes(plan: Plan) -> List<(Address, Address)> {
  claim result.all_distinct(pair => pair)
  claim every before: Address {
    every after: Address {
      result.has((before, after)) == is_replaced(plan, plan.previous, before, after)
    }
  }

  var pairs = Set<(Address, Address)>()
  for at, row in plan.previous {
    invariant every pair: (Address, Address) {
      pairs.has(pair) == is_replaced(plan, plan.previous[..at], pair.0, pair.1)
    }

    main = history.owner(plan.book.directory, row) else continue
    if row.kind != :person or plan.book.directory.entries[main].role is not :person(_) { continue }
    mailbox = routing.mailbox(plan, main)
    if mailbox != row.new_address { pairs.add((row.new_address, mailbox)) }
  }

  pairs.keys().sorted()
}

fn replacement_warning(before: Address, after: Address) -> Text {
  "the mailbox {before} is replaced by {after}, and its stored mail isn't moved"
}

// Every warning, in the order that they're printed.
pub fn for_plan(plan: Plan) -> List<Text> {
  claim is_answered(plan, "postmaster") or result.has(forward_advice(plan, "postmaster"))
  claim is_answered(plan, "abuse") or result.has(forward_advice(plan, "abuse"))
  claim every skip in plan.skips { result.has(skip_warning(plan, skip)) }
  claim every before: Address {
    every after: Address {
      if is_replaced(plan, plan.previous, before, after) {
        result.has(replacement_warning(before, after))
      }
    }
  }

  plan.skips.map(skip => skip_warning(plan, skip))
    + plan.book.directory.entries.filter_map((_, entry) => reach_warning(plan, entry))
    + unanswered_words(plan).map(word => forward_advice(plan, word))
    + replaced_mailboxes(plan).map(((before, after)) => replacement_warning(before, after))
}
