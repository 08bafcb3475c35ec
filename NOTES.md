# Notes

## Rules that must always hold
1. Every old personal address still reaches the same person, and nobody else.
2. No new address is anyone else's old one, a reserved word, a forward's address or an outside member's.
3. No two people or lists share a new address, whatever its case, unless they are merged lists.
4. The order of the input never decides who gets an address, or whether the input is accepted. That
   includes the rows of an earlier addresses.csv, whose order decides nothing.
5. A list reaches each of its members that isn't skipped, and reaches them once.
6. A list gains members only by a merger that names it, and every declared merger is carried out.
7. No mailbox is forwarded further.
8. The tables, the sheets and the notices agree about where mail goes.
9. No row is accepted that has a line break, an @ and its file's separator in one cell.
10. After a run that succeeds, postmaster@ and abuse@ in the new domain each reach someone, or a
    warning says that they don't.
11. Through any series of runs, each given the last one's addresses.csv, an address once given out
    reaches only its rows' owner, a declared forward's targets, or nobody.
12. Every addresses.csv that a run writes reads back rightly. Given it, a rerun on unchanged input
    writes the same tables and prints no change.
13. Only `--skip-unknown` skips anyone, and never without a warning that names them. It skips only a
    member or a target that's in a company's domain but in neither directory, and isn't the new address
    of a sheet's row that has an owner. If there's none, the option changes nothing.
14. No address that a run skips is anyone's new address, or has a line in its tables.
15. With `--previous`, a `person` row whose owner is now a person with a different new address gets a
    warning that names both mailboxes.
16. A substitution matches a letter only with just the same accents. So ǚ isn't spelled as ü is, nor İ
    as i is, and ί needs its own substitution.

## Other rules

### Reading the input
- Columns are separated by commas, semicolons, tabs or bars. No two may have the same heading, in
  any case, even if they're ignored.
- A heading with both a line break and an @ is refused. A lone carriage return counts as a line break
  only in a row's cell.
- In the sheet that `--previous` names, a kind may be in any case.
- Addresses are ASCII and unquoted, keep to SMTP's lengths, and don't start with #.
- An old address belongs to one person, list or forward. So a person's address can't also be a forward,
  and a forward can be in just one of the two directories.
- A control character that isn't white space is refused in a company's name, as it is in a person's.
  That means Unicode's category Cc, so the joiners and direction marks of Persian or Hebrew names
  don't count.
- A retired address in a domain that the policy no longer has may be a member, as any outside one may.

### Giving out addresses
- Whole addresses are compared, so ann@new isn't the old address of someone who had ann@old.
- A reserved word matches all that stands before the @, in any case. An address from the sheet that
  only goes on reaching its owner may be a reserved word, as an alias may.
- A pattern is passed over if the name lacks a part that it uses, or the address would be invalid or
  too long. If no pattern suits someone, nothing is written.
- Someone with no address to keep may be given one from their own rows, if a pattern offers it.
- A forward keeps its old address, gets no new one, and can't be merged. It isn't its target's own
  address, so to let someone keep such an address as their new one, list it as their alias.
- A list can be in one merger. A merger's name can't be reserved, or be anyone else's old address.

### Spelling
- The longest substitution wins, and a result isn't substituted again. Case is ignored, and σ and ς
  are the same letter.
- An accent is one of Unicode's combining diacritical marks or half marks. One outside U+0300 to U+036F
  isn't dropped, and needs a substitution, with its letter or by itself. A script's own signs, such as
  a vowel sign or a virama, are spelled as letters of their own, unless Unicode joins them to one.
- A refusal shows the letter that can't be spelled with all its accents.
- A name keeps . _ and - between its letters. Spaces and other punctuation are dropped. A list's name
  is spelled as a person's is, so r&d@old becomes rd@new.
- Any white space in a company's name is spelled as a plain space would be, though the sheets keep it.
  So a substitution that's written with any other white space matches nothing.

### The output
- Every address is written in lower case, even an outside one.
- A collision over an address from the sheet says that it's retired, even if it's also skipped, or that
  it went to another person or list in an earlier run. One over a kept address is worded as any other
  that's taken. One over a forward's address calls it old, even in the new domain.
- A pair of addresses with no owner, which the last sheet has both as `earlier` and as another kind, is
  written once, as `retired`.
- A person's kept address may have a slash, which is written %2F in their notice's name and their
  mailbox's folder.
- If a company's name has a line break, an @ and a comma, addresses.csv shows it on one line, since
  rule 9 would refuse the sheet otherwise.

### Warnings
- The warnings about skipped addresses come before the others. Each names the list by its main old
  address, even if it's merged.
- A list or a forward that reaches nobody is left out of the alias table, with a warning. One that
  reaches more than Postfix's default limit of 1,000 also gets a warning.
- The warning that postmaster@ or abuse@ reaches nobody says to add a forward. It takes the place of
  the usual warning for a list or a forward with that very address.
