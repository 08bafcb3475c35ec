// What an administrator should know before installing the tables.
import ./address { Address }
import ./address_rows { Row }
import ./directory { Skip }
import ./history
import ./plan { Plan }
import ./routing

// Postfix defers mail to an alias with more recipients than this, unless it's set to allow more.
const default_expansion_limit = 1000

// Every domain that takes mail should answer at these (RFC 2142).
const expected_words: List<Text> = ["postmaster", "abuse"]

// Whether mail to this word, in the new domain, reaches anyone.
spec fn is_answered(plan: Plan, word: Str) -> Bool {
  plan.book.policy.domain.address(word) is some(address)
    and not routing.route(plan, address).is_empty()
}

fn forward_advice(plan: Plan, word: Str) -> Text {
  "{word}@{plan.book.policy.domain} reaches nobody, so its mail will be refused: "
    + "add a forward from it to someone"
}

fn skip_warning(plan: Plan, skip: Skip) -> Text {
  "{plan.book.describe(:entry(skip.main))} skips {skip.target}, which is in neither directory"
}

// Whether the rows gave the mailbox `before` to someone who now has another, `after`.
spec fn is_replaced(plan: Plan, rows: [Row], before: Address, after: Address) -> Bool {
  before != after and any row in rows {
    row.kind == :person
      and row.new_address == before
      and plan.book.directory.owners.get(row.old_address) is some(main)
      and plan.book.directory.entries.get(main)?.role is some(:person(_))
      and plan.new_address(main) == after
  }
}

// Each mailbox that's replaced, in order, with the one that replaces it.
fn replaced_mailboxes(plan: Plan) -> List<(Address, Address)> {
  claim result.all_distinct(pair => pair)
  claim every before: Address {
    every after: Address {
      result.has((before, after)) == is_replaced(plan, plan.previous, before, after)
    }
  }

  var pairs = Set<(Address, Address)>()
  for at, row in plan.previous {
    invariant every pair: (Address, Address) {
      pairs.has(pair) == is_replaced(plan, plan.previous[..at], pair.0, pair.1)
    }

    main = history.owner(plan.book.directory, row) else continue
    if row.kind != :person or plan.book.directory.entries[main].role is not :person(_) { continue }
    mailbox = routing.mailbox(plan, main)
    if mailbox != row.new_address { pairs.add((row.new_address, mailbox)) }
  }

  pairs.keys().sorted()
}

fn replacement_warning(before: Address, after: Address) -> Text {
  "the mailbox {before} is replaced by {after}, and its stored mail isn't moved"
}

pub fn for_plan(plan: Plan) -> List<Text> {
  claim is_answered(plan, "postmaster") or result.has(forward_advice(plan, "postmaster"))
  claim is_answered(plan, "abuse") or result.has(forward_advice(plan, "abuse"))
  claim every skip in plan.skips { result.has(skip_warning(plan, skip)) }
  claim every before: Address {
    every after: Address {
      if is_replaced(plan, plan.previous, before, after) {
        result.has(replacement_warning(before, after))
      }
    }
  }

  var found = plan.skips.map(skip => skip_warning(plan, skip))
  for main, entry in plan.book.directory.entries {
    size = routing.route(plan, main).size
    if size == 0 {
      // These get their one warning below.
      if main.domain() == plan.book.policy.domain and expected_words.has(main.local()) { continue }
      found.push("{entry.description()} reaches nobody, so its mail will be refused")
    } else if size > default_expansion_limit {
      found.push("{entry.description()} needs a virtual_alias_expansion_limit of at least {size}")
    }
  }

  for word in expected_words {
    route =
      plan.book.policy.domain.address(word).map(address => routing.route(plan, address)) else []
    if route.is_empty() { found.push(forward_advice(plan, word)) }
  }

  found + replaced_mailboxes(plan).map(((before, after)) => replacement_warning(before, after))
}
