# Notes

## Open questions
- Should rule 20 cover a new address that's changed by hand in the sheet, or someone whose former
  address isn't kept as their alias? For now neither gets a warning, since a run can't tell from the
  sheet's rows that a mailbox was replaced. README.md gives both limits.

## Rules that must always hold
1. Every old personal address still reaches the same person, and nobody else.
2. No new address is anyone else's old one.
3. No two people or lists share a new address, whatever its case, unless they are merged lists.
4. The order of the input never decides who gets an address, or whether the input is accepted.
5. A list reaches each of its members that isn't skipped, and reaches them once.
6. A list gains members only by a merger that names it, and every declared merger is carried out.
7. No person, list or merger is given a reserved word, a forward's address or an outside member's.
8. No mailbox is forwarded further.
9. The tables, the sheets and the notices agree about where mail goes.
10. No row is accepted that has a line break, an @ and its file's separator in one cell.
11. After a run that succeeds, postmaster@ and abuse@ in the new domain each reach someone, or a
    warning says that they don't.
12. Through any series of runs, each given the last one's addresses.csv, an address once given out
    reaches only its rows' owner, a declared forward's targets, or nobody.
13. A rerun on unchanged input, given the last addresses.csv, writes the same tables and prints no
    change.
14. The order of that sheet's rows decides nothing.
15. Every addresses.csv that a run writes reads back rightly.
16. Nobody is skipped without a warning that names them.
17. Only `--skip-unknown` skips anyone, and only a member or a target that's in a company's domain but
    in neither directory. If there's none, the option changes nothing.
18. The new address of a sheet's row that has an owner is never skipped.
19. No address that a run skips is anyone's new address, or has a line in its tables.
20. With `--previous`, nobody's mailbox is replaced without a warning that names both mailboxes.
21. A substitution matches a letter only with just the same accents.

## Other rules
- A merger widens only the lists that it names, and not a list or a forward that leads to one of them.
- The earlier start date wins a collision, and then the old address that sorts first.
- Whole addresses are compared, so ann@new isn't the old address of someone who had ann@old.
- A person's own address can't also be a forward.
- A run knows of the addresses that earlier runs gave out only from the sheet that `--previous` names.
- In that sheet, a kind may be in any case. Two rows that are just the same are refused too, unless
  they're `earlier`. A pair with no owner that's there both as `earlier` and as another kind is
  written once, as `retired`.
- Someone with no address to keep may be given one from their own rows, if a pattern offers it.
- An address that only goes on reaching its owner may be a reserved word, as an alias may.
- A collision over an address from the sheet says that it's retired, or that it went to another
  person or list in an earlier run. One over a kept address is worded as any other that's taken.
  One over an address that's both retired and skipped says that it's retired.
- A person's kept address may have a slash, which is written %2F in their notice's name and their
  mailbox's folder.
- A retired address in a domain that the policy no longer has may be a member, as any outside one may.
- If a company's name has a line break, an @ and a comma, addresses.csv shows it on one line, since
  rule 10 would refuse the sheet otherwise.
- Every address is written in lower case, even an outside one. Addresses are ASCII and unquoted, keep
  to SMTP's lengths, and don't start with #.
- In a row's cell, a lone carriage return counts as a line break too.
- A heading with both a line break and an @ is refused.
- Columns are separated by commas, semicolons, tabs or bars. No two may have the same heading, in
  any case, even if they're ignored.
- An old address belongs to one person, list or forward, so a forward can be in just one of the two
  directories. In a message about a collision, a forward's address in the new domain is called old too.
- A member or a target that's in an old domain or the new one, but in neither directory, is refused.
  With `--skip-unknown`, one in an old domain is skipped instead, even if that's the new domain too,
  unless rule 18 forbids it.
- A warning about a skipped address names the list by its main old address, even if it's merged.
  These warnings come before the others.
- A leaver's aliases aren't retired, so if the new domain is an old one, a newcomer may be given one.
  A forward with that address prevents it.
- A forward keeps its old address, gets no new one, and can't be merged. It isn't its target's own
  address, so to let someone keep such an address as their new one, list it as their alias.
- A list can be in one merger. A merger's name can't be reserved, or be anyone else's old address.
- A reserved word matches all that stands before the @, in any case.
- The longest substitution wins, case is ignored, and a result isn't substituted again. By rule 21,
  ǚ isn't spelled as ü is, nor İ as i is, and ί needs its own substitution.
- An accent is one of Unicode's combining diacritical marks or half marks. One outside U+0300 to U+036F
  isn't dropped, and needs a substitution, with its letter or by itself. A script's own signs, such as
  a vowel sign or a virama, are spelled as letters of their own, unless Unicode joins them to one.
- A refusal shows the letter that can't be spelled with all its accents.
- In a substitution, σ and ς are the same letter.
- A list's name is spelled as a person's is, so r&d@old becomes rd@new.
- A control character that isn't white space is refused in any part of a person's name, and in a
  company's name, which the sheets show. That means Unicode's category Cc, so the joiners and
  direction marks of Persian or Hebrew names don't count.
- A name keeps . _ and - between its letters. Spaces and other punctuation are dropped.
- Any white space in a company's name is spelled as a plain space would be, though the sheets keep it.
  So a substitution that's written with any other white space matches nothing.
- A pattern is skipped if the name lacks a part that it uses, or the address would be invalid or too
  long. If no pattern suits someone, nothing is written.
- A list or a forward that reaches nobody is left out of the alias table, with a warning. One that
  reaches more than Postfix's default limit of 1,000 also gets a warning.
- A forward may have an address in the new domain, even a reserved one, such as postmaster@ or abuse@.
  If either of those reaches nobody it gets one warning, which says to add a forward. That takes the
  place of the usual warning for a list or a forward with that very address.
