// Steps toward the rules about where mail goes.
part of routing

proof fn entry_holds_its_addresses(plan: Plan, entry: Entry, address: Address) {
  require answers_to(plan, entry, address)
  claim plan.book.holder(address) == holder_of(plan.book.mergers, entry.address)
}

// Mail only goes to the staff, and to outsiders whose addresses nobody here holds.
proof fn member_is_staff_or_outside(plan: Plan, main: Address, member: Address) {
  require plan.book.directory.entries.has(main)
  require audience(plan, holder_of(plan.book.mergers, main)).has(member)
  claim plan.book.directory.entries.get(member)?.role is some(:person(_))
    or (plan.book.holder(member) is none and is_outside(plan.book.policy, member))

  prove reach.is_listed(plan.book.directory, member)
}

proof fn members_mailbox_is_final(plan: Plan, main: Address, member: Address, box: Address) {
  require plan.book.directory.entries.has(main), box == mailbox(plan, member)
  require audience(plan, holder_of(plan.book.mergers, main)).has(member)
  claim route(plan, box) == [box]
    or (route(plan, box).is_empty() and is_outside(plan.book.policy, box))

  member_is_staff_or_outside(plan, main, member)
  if plan.book.directory.entries.get(member) is some(person) {
    personal_mail_reaches_just_that_person(plan, person, box)
  }
}
