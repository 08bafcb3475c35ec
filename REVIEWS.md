# Reviews

## 2027-01-08, at f2257b5
**No bug was found.**

### What was tried
All of it was run on the built program.
- 1,000 random series of six runs, with `--previous` and `--skip-unknown`, and with leavers, namesakes,
  swapped aliases, loops and changing mergers. About half kept an old domain. In the 4,435 runs that
  were accepted, the alias table, list_reach.csv, the notices' addresses and the skip warnings matched
  a separate model, and a rerun changed no table. Shuffling the input changed nothing in any run.
- 18,887 odd old addresses, made of signs such as `' = + - | % /`, written to addresses.csv and read back.
- Other line endings and encodings, stray quotes, repeated headers and JSON keys, odd names and dates,
  and the longest names before an @.
- Files cut short, links, a sheet from a pipe, one directory given twice, the output inside an input,
  two runs into one folder, a kill while saving, and a slow reader of 50,000 warnings.
- 100,000 namesakes on one list with 20,000 skips, 10,000 mergers, and a ring of 2,000 lists. Each took
  under 3 s.

Nothing was loaded into a real Postfix.

### Gaps for the owner to decide
Each was seen, and gave exit code 0. They follow the rules as written, but could hurt a user. The worst
come first.

1. **A newcomer with a leaver's old address gets their mailbox, and nothing is printed.** Run 1 gives
   Bo Ng, bo@a.example, the address bo.ng@new.example. In run 2, with that sheet, bo@a.example is Bob
   Other. He gets bo.ng@new.example and the same mailbox folder, which may still hold Bo's mail.
   A list that takes bo@a.example gets Bo's new address too, even with outside members. README.md gives
   this limit. The sheet has the earlier name and kind, so should a change in either get a warning?
2. **A skipped leaver's address can go to a newcomer in the same run.** The new domain is a.example,
   sales@a.example names the leaver bo.ng@a.example, and the other company has a Bo Ng. With
   `--skip-unknown` he gets bo.ng@a.example, and so the leaver's personal mail. The warning only says
   that the list skips it. This is the open question in NOTES.md.
3. **So can a leaver's alias, even with `--previous`.** The new domain is a.example, and run 1 routes
   the alias robert.ng@a.example to Bo. He leaves, and run 2 gives it to a new Robert Ng, with no
   warning. The last ticket chose to keep this limit.
4. **`--skip-unknown` also drops people who haven't left.** The new domain is a.example, and a list
   names Bo by his announced address, bo.ng@a.example. He's skipped as "in neither directory", though
   the same run routes that address to him. So is Ann, if a list names her as ann+news@a.example. Their
   warnings look just like a leaver's. Should these be refused, or worded differently?
5. **A forward for a leaver doesn't cover their announced address.** Bo leaves, and bo@a.example becomes
   a forward to Ann. Mail to bo.ng@new.example is refused until that has a forward too. The only sign
   is the usual line, `bo@a.example: bo.ng@new.example -> none`.
6. **A file that's cut short can pass for a whole one.** With Bo's row missing from the end of the
   sheet, his announced address went to a namesake after he left. A lists.csv that ends in `bo@a.exam`
   sends the list's mail to that outside address, as a mistyped domain would. Neither gets a warning.
7. **Skips are recorded only on standard error.** With that sent to a full disk, the member is skipped,
   the warning is lost, and no file in the output names them.
8. **A lone carriage return in a quoted heading can hide a row.** It takes two stray quotes and mixed
   line endings, so it's unlikely. This staff.csv loses Ann with no warning, since NOTES.md counts a
   lone `\r` as a line break only in a row's cell:
   `address,given,middle,family,started,aliases,"note\rann@a.example,Ann,,Lee,,,"\nbo@a.example,Bo,,Ng,,,\n`

One refusal is also worth knowing of. A staff.csv that's a link to a file outside its folder gives exit
code 2, with advice about package.stet that an administrator can't use. README.md doesn't mention it.

## 2027-01-08, at 8444368
A second review, of what the one above didn't try. **It found two small bugs, both in spelling.** Neither
loses mail or sends it to the wrong person.

### Bugs
1. **A no-break space in a company's name refuses the whole run.**
   - Input: the example, with the company `"Pine"` renamed `"Pine\u00a0Labs"` in policy.json, as a name
     that's pasted from a web page may be.
   - Right answer: exit code 0 and all-pinelabs@harborpine.example, as with a plain space. NOTES.md says
     that a name's "spaces and other punctuation are dropped", and this one is, in a person's name.
   - What it did: exit code 1, with `the policy needs a substitution for " ", to spell "Pine Labs"`.
     That looks like a plain space, but a substitution for one doesn't help. One for `\u00a0` does. A tab,
     U+202F and the ideographic space U+3000 are refused too, even if no address ends up using `{company}`.
2. **A substitution matches a letter with a further accent, if Unicode has no single character for it.**
   - Input: `"substitutions": {"ọ": "or"}` and the pattern `{given}.{family}`, with Bọ́la Ade (U+1ECD U+0301)
     and Bộla Oke (U+1ED9). Each of those letters is ọ with one more accent.
   - Right answer: bola.ade and bola.oke. NOTES.md says that "a letter only matches with the same accents".
   - What it did: bola.oke, but borla.ade, with exit code 0. In the same way `"ü": "ue"` spells Lǚ as lu
     but Lü̃ (U+00FC U+0303) as lue.

### What was tried
All of it was run on the built program.
- Who gets which address, against a separate model, in 4,000 crowded companies with overlapping numbered
  patterns, reserved numbers, tied dates and a kept domain. The same 2,769 were accepted, with the same
  addresses. Each sheet was then put in capitals, shuffled by row and column and saved with any of the
  four separators, and a rerun on it changed no table.
- 144,697 Unicode characters in a name, substitutions in the other case, and names such as Con and Nul.
- 1,389 sheets with formula signs, quotes and separators in people's and companies' names, read back.
- Hand edits of the sheet, and series of runs in which someone changes their name or main address.
- Options in odd orders, repeated or empty, odd output paths, a private output folder, few file handles,
  a limit on file size, and SIGINT, SIGTERM and SIGHUP.
- 100,000 people who all leave or all change address between runs, 100,000 aliases, and 16,384 columns.
  Each took under 5 s. One merger of very many lists is slow, as gap 6 says.

Nothing was loaded into a real Postfix.

### Gaps for the owner to decide
Each was seen, and gave exit code 0. The worst come first.

1. **Changing a new address in the sheet forgets the announced one.** Run 1 announces ann.lee@new.example,
   and the administrator changes that cell to annie.lee@. Run 2 prints no change, and ann.lee@ is neither
   routed nor retired. Run 3 gives it to a new Ann Lee. An `earlier` row for it keeps it Ann's. README.md
   says that the sheet may be edited, but not to add that row.
2. **An announced address goes with an alias, and nothing is printed about it.** Ann Lee, alee@a.example,
   gets ann.lee@. In run 2 she's Ann Oh, aoh@a.example, with the alias alee@, and ann.lee@ still reaches
   her. If run 3 drops the alias, ann.lee@ leaves the tables. If it gives the alias to Al Lee, he gets
   ann.lee@'s mail, though Ann still works there.
3. **A changed address moves the mailbox.** In run 2 of that series, Ann's folder changes from
   new.example/ann.lee/ to new.example/ann.oh/. Nothing says that her stored mail has to be moved, and the
   printed lines look like one leaver and one newcomer.
4. **A member can slip into an ignored column.** Under the headings `address,aliases,members,description`,
   the row `sales@a.example,,ann@a.example,bo@a.example` loses Bo with no warning. So it does if the last
   heading is just a no-break space, and looks like none.
5. **A catch-all written as `*@a.example` is taken for one ordinary address.** It's copied into the alias
   table as it stands, with no warning. Postfix's catch-all is `@a.example`.
6. **One merger of very many lists takes time by the square of their number.** With lists that each have
   an alias and lead to one team of 200, merging 250 took 5 s, 500 took 20 s and 1,000 took 86 s.
   Unmerged, the 1,000 took 0.5 s. It isn't counted as a bug, since real mergers are of a few lists.
7. **A damaged name still gets an address.** `?ukasz Wa??sa`, from an export in the wrong encoding, gets
   ukasz.wasa@, and `O&#39;Brien` is spelled o39brien, with no warning.
8. **A file whose lines end in U+0085 or U+2028 can pass for an empty one.** If its last column is an
   ignored one, it's all read as headings, and every person in it is lost with no warning. That's unlikely.
