# Reviews

## 2027-01-08, at f2257b5
**No bug was found.**

### What was tried
All of it was run on the built program.
- 1,000 random series of six runs, with `--previous` and `--skip-unknown`, and with leavers, namesakes,
  swapped aliases, loops and changing mergers. About half kept an old domain. In the 4,435 runs that
  were accepted, the alias table, list_reach.csv, the notices' addresses and the skip warnings matched
  a separate model, and a rerun changed no table. Shuffling the input changed nothing in any run.
- 18,887 odd old addresses, made of signs such as `' = + - | % /`, written to addresses.csv and read back.
- Other line endings and encodings, stray quotes, repeated headers and JSON keys, odd names and dates,
  and the longest names before an @.
- Files cut short, links, a sheet from a pipe, one directory given twice, the output inside an input,
  two runs into one folder, a kill while saving, and a slow reader of 50,000 warnings.
- 100,000 namesakes on one list with 20,000 skips, 10,000 mergers, and a ring of 2,000 lists. Each took
  under 3 s.

Nothing was loaded into a real Postfix.

### Gaps for the owner to decide
Each was seen, and gave exit code 0. They follow the rules as written, but could hurt a user. The worst
come first.

1. **A newcomer with a leaver's old address gets their mailbox, and nothing is printed.** Run 1 gives
   Bo Ng, bo@a.example, the address bo.ng@new.example. In run 2, with that sheet, bo@a.example is Bob
   Other. He gets bo.ng@new.example and the same mailbox folder, which may still hold Bo's mail.
   A list that takes bo@a.example gets Bo's new address too, even with outside members. README.md gives
   this limit. The sheet has the earlier name and kind, so should a change in either get a warning?
2. **A skipped leaver's address can go to a newcomer in the same run.** The new domain is a.example,
   sales@a.example names the leaver bo.ng@a.example, and the other company has a Bo Ng. With
   `--skip-unknown` he gets bo.ng@a.example, and so the leaver's personal mail. The warning only says
   that the list skips it. This is the open question in NOTES.md.
3. **So can a leaver's alias, even with `--previous`.** The new domain is a.example, and run 1 routes
   the alias robert.ng@a.example to Bo. He leaves, and run 2 gives it to a new Robert Ng, with no
   warning. The last ticket chose to keep this limit.
4. **`--skip-unknown` also drops people who haven't left.** The new domain is a.example, and a list
   names Bo by his announced address, bo.ng@a.example. He's skipped as "in neither directory", though
   the same run routes that address to him. So is Ann, if a list names her as ann+news@a.example. Their
   warnings look just like a leaver's. Should these be refused, or worded differently?
5. **A forward for a leaver doesn't cover their announced address.** Bo leaves, and bo@a.example becomes
   a forward to Ann. Mail to bo.ng@new.example is refused until that has a forward too. The only sign
   is the usual line, `bo@a.example: bo.ng@new.example -> none`.
6. **A file that's cut short can pass for a whole one.** With Bo's row missing from the end of the
   sheet, his announced address went to a namesake after he left. A lists.csv that ends in `bo@a.exam`
   sends the list's mail to that outside address, as a mistyped domain would. Neither gets a warning.
7. **Skips are recorded only on standard error.** With that sent to a full disk, the member is skipped,
   the warning is lost, and no file in the output names them.
8. **A lone carriage return in a quoted heading can hide a row.** It takes two stray quotes and mixed
   line endings, so it's unlikely. This staff.csv loses Ann with no warning, since NOTES.md counts a
   lone `\r` as a line break only in a row's cell:
   `address,given,middle,family,started,aliases,"note\rann@a.example,Ann,,Lee,,,"\nbo@a.example,Bo,,Ng,,,\n`

One refusal is also worth knowing of. A staff.csv that's a link to a file outside its folder gives exit
code 2, with advice about package.stet that an administrator can't use. README.md doesn't mention it.
