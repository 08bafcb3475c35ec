// Takes the members and targets who have left off the lists and forwards that still name them.
import ./address { Address }
import ./directory { Directory }
import ./policy { Policy }

// A list or a forward, by its main address, and an address that it names but doesn't go to.
pub data Skip { main: Address, target: Address }

fn is_unknown(directory: Directory, policy: Policy, target: Address) -> Bool {
  policy.companies.has(target.domain()) and not directory.owners.has(target)
}

// Returns each skip once, sorted. A skipped address may be given to a newcomer, so it has to leave
// the directory altogether, or they would get the list's mail.
pub fn skip_unknown(edit directory: Directory, policy: Policy) -> List<Skip> {
  var skips = Set<Skip>()
  for main, entry in directory.entries {
    for target in entry.targets() {
      if is_unknown(directory, policy, target) { skips.add(Skip { main, target }) }
    }
  }

  directory.drop_targets(Set.of(skips.map(skip => skip.target)))
  skips.keys().sorted_by(skip => (skip.main, skip.target))
}
