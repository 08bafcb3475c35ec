// Finds the members and targets who have left, on the lists and forwards that still name them.
import ./address { Address }
import ./directory { Directory, Skip }
import ./policy { Policy }

// Whether the list or forward names a target that's in a company's domain, but neither directory,
// and that no earlier run gave to anyone who's still here.
pub spec fn is_called_for(
  skip: Skip,
  directory: Directory,
  policy: Policy,
  announced: Set<Address>,
) -> Bool {
  directory.entries.get(skip.main) is some(entry)
    and entry.targets().has(skip.target)
    and policy.companies.has(skip.target.domain())
    and not directory.owners.has(skip.target)
    and not announced.has(skip.target)
}

// Each skip comes once, and they're sorted.
pub fn find(directory: Directory, policy: Policy, announced: Set<Address>) -> List<Skip> {
  claim result.all_distinct(skip => skip)
  claim every skip: Skip {
    result.has(skip) == is_called_for(skip, directory, policy, announced)
  }

  var skips = Set<Skip>()
  for main, entry in directory.entries {
    invariant every skip: Skip {
      skips.has(skip)
        == (not _rest.has(skip.main) and is_called_for(skip, directory, policy, announced))
    }

    spec earlier = skips
    for at, target in entry.targets() {
      invariant every skip: Skip {
        skips.has(skip)
          == (earlier.has(skip)
            or (skip.main == main
              and entry.targets()[..at].has(skip.target)
              and is_called_for(skip, directory, policy, announced)))
      }

      if directory.owners.has(target) or announced.has(target) { continue }
      if policy.companies.has(target.domain()) { skips.add(Skip { main, target }) }
    }
  }

  skips.keys().sorted_by(skip => (skip.main, skip.target))
}
