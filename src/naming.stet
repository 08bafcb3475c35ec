// Chooses the new addresses, and settles collisions.
import ./address { Address }
import ./address_book { AddressBook, Holder, Obstacle, keeps_addresses, needs_own_address }
import ./address_rows { Row }
import ./directory { Entry }
import ./history
import ./pattern { Choice, NamePart, Pattern }
import ./policy { Policy }
import ./problems { Problems }

// The second Ann Lee is ann.lee2.
const first_number = 2

// The first address that a pattern offered someone who couldn't have it, and why not.
pub data Collision { wanted: Address, obstacle: Obstacle }

data Applicant { holder: Holder, name: Map<NamePart, Text> }

spec fn may_apply(holder: Holder, book: AddressBook) -> Bool {
  holder is :entry(main) and needs_own_address(main, book.directory, book.mergers)
}

// How far a series such as ann.lee2, ann.lee3 has been used, so that it's only searched once.
data Series {
  next: Int = first_number,

  // For each holder, the lowest number that others passed over because its address is that
  // holder's.
  passed_over: Map<Holder, Int> = Map(),
}

// Earlier start dates come first, and unknown ones last. The old address breaks a tie.
fn people_by_seniority(book: AddressBook) -> List<Entry> {
  claim every entry in result { may_apply(:entry(entry.address), book) }

  book.directory.staff().sorted_by(entry => {
    if entry.role is :person(person) and person.started is some(date) {
      (false, Int(date.day_number()), entry.address)
    } else {
      (true, 0, entry.address)
    }
  })
}

// These are in the order of their old addresses, as the directory is.
fn unmerged_lists(book: AddressBook) -> List<Entry> {
  claim every entry in result { may_apply(:entry(entry.address), book) }

  book.directory.lists().filter(entry => not book.mergers.has(entry.address))
}

fn written_part(entry: Entry, wanted: NamePart, policy: Policy) -> Text? {
  match (wanted, entry.role) {
    (:given, :person(person)) => person.given
    (:middle, :person(person)) => person.middle
    (:family, :person(person)) => person.family
    (:list, _) => entry.address.local()
    (:company, _) => policy.companies.get(entry.address.domain())
    else => none
  }
}

// Only the parts that some pattern uses have to be spelled.
fn Applicant.new(
  entry: Entry,
  patterns: [Pattern],
  policy: Policy,
  edit problems: Problems,
) -> Applicant {
  claim result.holder == :entry(entry.address)
  claim if problems.messages.is_empty() { (old problems).messages.is_empty() }

  var name = Map<NamePart, Text>()
  for wanted in NamePart.all {
    if not patterns.any(pattern => pattern.needs(wanted)) { continue }
    written = written_part(entry, wanted, policy) else continue
    name[wanted] = policy.speller.spell(written) catch e {
      problems.add("the policy needs a substitution for \"{e.letter}\", to spell \"{written}\"")
      continue
    }
  }

  Applicant { holder: :entry(entry.address), name }
}

// Gives the holder the lowest number that it may have, unless the address would be too long.
fn Series.give_lowest(edit self, edit book: AddressBook, holder: Holder, before: Str, after: Str) {
  proved require may_apply(holder, book)
  claim keeps_addresses(book, old book)

  if @passed_over.get(holder) is some(number)
      and book.policy.domain.address("{before}{number}{after}") is some(own)
      and book.give(holder, own) is none {
    return
  }

  loop {
    number = @next
    address = book.policy.domain.address("{before}{number}{after}") else return
    @next += 1
    obstacle = book.give(holder, address) else return
    if obstacle is :old_address_of(owner) | :announced_for(owner) {
      _ = @passed_over.get_or_insert(owner, number)
    }
  }
}

fn first_offer(choice: Choice) -> Text {
  match choice {
    :exact(local) => local
    :numbered(before, after) => "{before}{first_number}{after}"
  }
}

// Everyone tries a pattern before anyone tries the next, so that a fallback never takes another
// applicant's first choice.
fn give_by_patterns(
  edit book: AddressBook,
  applicants: [Applicant],
  patterns: [Pattern],
  edit collisions: Map<Holder, Collision>,
) {
  proved require every applicant in applicants { may_apply(applicant.holder, book) }
  claim keeps_addresses(book, old book)

  var series = Map<(Text, Text), Series>()
  for pattern in patterns {
    for applicant in applicants {
      if book.new_addresses.has(applicant.holder) { continue }
      choice = pattern.fill(applicant.name) else continue
      wanted = book.policy.domain.address(first_offer(choice)) else continue
      obstacle = book.give(applicant.holder, wanted) else continue
      _ = collisions.get_or_insert(applicant.holder, Collision { wanted, obstacle })
      if choice is :numbered(before, after) {
        edit numbers = series.get_or_insert((before, after), Series {})
        numbers.give_lowest(edit book, applicant.holder, before, after)
      }
    }
  }
}

pub fn Collision.explanation(self) -> Text {
  match @obstacle {
    :reserved => "{@wanted} is reserved"
    :taken => "{@wanted} went to another person or list"
    :old_address_of(_) => "{@wanted} is the old address of another person, list or forward"
    :announced_for(_) => "{@wanted} went to another person or list in an earlier run"
    :retired => "{@wanted} is a retired address"
    :skipped => "{@wanted} is a skipped address that a list or forward still names"
  }
}

// Serves the mergers, which the policy names outright, then whoever keeps an address, then the
// other people, and then the other lists. Whoever no pattern suits is left without an address.
pub fn give_out_addresses(
  edit book: AddressBook,
  edit problems: Problems,
  previous: [Row] = [],
) -> Map<Holder, Collision> {
  proved require book.announced.is_empty() and book.retired.is_empty()
  claim if problems.messages.is_empty() { history.are_carried_over(book, previous) }

  policy = book.policy
  for wanted, _ in policy.mergers {
    if book.give(:merger(wanted), wanted) is some(obstacle) {
      problems.add("a merger needs another name: {Collision { wanted, obstacle }.explanation()}")
    }
  }

  history.carry_over(edit book, previous, edit problems)

  var collisions = Map<Holder, Collision>()
  for (entries, patterns) in [
    (people_by_seniority(book), policy.person_patterns),
    (unmerged_lists(book), policy.list_patterns),
  ] {
    invariant if problems.messages.is_empty() { history.are_carried_over(book, previous) }

    // The name of someone who keeps an address doesn't even have to be spelled.
    waiting = entries.filter(entry => not book.new_addresses.has(:entry(entry.address)))
    applicants = waiting.map(entry => Applicant(entry, patterns, policy, edit problems))
    give_by_patterns(edit book, applicants, patterns, edit collisions)
  }

  collisions
}
