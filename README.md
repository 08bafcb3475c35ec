# mailmaps

mailmaps is a command for the mail administrators of two companies that are merging. It gives every
employee and mailing list an address in one new domain, settles collisions between namesakes, and keeps
the old addresses working. It writes tables for the Postfix mail server, a notice for each employee,
and two spreadsheets to review.

Its main rules about who gets an address and where mail goes are [proved](#whats-proved), and the rest
is [only tested](#whats-only-tested). Read its [limits](#limits) before you install its tables.

## A first run
A run needs a directory for each company, and one policy.
- A [directory](#the-directories) is a folder of three CSV files, which give a company's staff, mailing
  lists and forwards. A forward is an address that only passes mail on to its targets.
- The [policy](#the-policy) is a JSON file. It gives the new domain, the patterns for new addresses, such
  as `{given}.{family}`, and the *mergers*, which say which lists to combine.

The folder [example/](example) has these for the companies Harbor and Pine, each of which has a sales
list and a John Smith. Harbor's staff.csv begins like this:

```csv
address,given,middle,family,started,aliases
jsmith@harbor.example,John,Alan,Smith,2016-04-01,john@harbor.example
```

Build the program and run it from the top of this project. The output folder has to be new or empty, so
remove it before you run the same command again.

```sh
stet build
tmp/main example/harbor example/pine --policy example/policy.json --out tmp/maps
```

The run prints nothing, since it has nothing to warn of. Its alias table shows where each address now
leads. Pine's John Smith started first, so he got john.smith@:

```sh
grep -e '^john.smith@pine' -e '^jsmith@' tmp/maps/postfix/virtual
```
```text
john.smith@pine.example	john.smith@harborpine.example
jsmith@harbor.example	john.a.smith@harborpine.example
```

Harbor's John Smith is told of that in his notice:

```sh
head -n 7 tmp/maps/notices/john.a.smith.txt
```
```text
Dear John Alan Smith,

Your new mail address is:

    john.a.smith@harborpine.example

Please note that john.smith@harborpine.example went to another person or list.
```

## The output
| File | What it's for |
|-|-|
| postfix/virtual | This is the alias table, `virtual_alias_maps`. It takes every old and new address straight to its mailboxes, through any nested lists and forwards. |
| postfix/mailboxes, postfix/domains | These are `virtual_mailbox_maps` and `virtual_mailbox_domains`. |
| postfix/sender_canonical | This is `sender_canonical_maps`. It changes each old or earlier personal address to the new one. |
| notices/NAME.txt | Each tells an employee their new address, old addresses and lists. |
| list_reach.csv | It shows whom each list will reach, and who was added by a merger. |
| addresses.csv | It shows every new address, any collision that decided it, and what earlier runs gave out. |

The folder appears whole or not at all. The exit code is 1 for mistakes in the input, 2 for a wrong
option or an unreadable file, and 3 if the output can't be written.

Warnings go to standard error once the results are saved, and the exit code is still 0. For example, if
postmaster@ or abuse@ in the new domain would reach nobody, each gets a warning. To mend that, add a
forward, as [example/harbor/forwards.csv](example/harbor/forwards.csv) does.

## The directories
Each company has a folder with three UTF-8 CSV files, as in [example/](example). Every file and
column has to be there, though a file may have no rows. Other columns are ignored, but an address
in one with no heading is refused.

| File | Columns |
|-|-|
| staff.csv | `address`, `given`, `middle`, `family`, `started` (as 2019-03-31), `aliases` |
| lists.csv | `address`, `aliases`, `members` |
| forwards.csv | `address`, `targets` |

Only the address, and some part of a person's name, must be filled in. Put spaces between the
addresses in a cell. A member or a target may be a person, a list, a forward or an outside address,
and a list or a forward may take several rows.

A person's or a list's address and aliases must be in a company's domain. A forward's address may
also be in the new domain, even if it's a reserved word. Members and targets name people and lists by
their old addresses.

In a person's name, tabs, line breaks and other white space become one space. Any other control
character is refused, whether a pattern uses that part of the name or not.

No cell, even in an ignored column, may have all three of a line break, an @ and its file's
separator, since that's what two stray quote marks make of the rows between them. This refuses some
honest cells, such as members with a comma and a line break between them in a comma-separated file.
Put them on one line, or on a line each without the commas.

## The policy
See [example/policy.json](example/policy.json). The first three settings are required.

| Setting | Meaning |
|-|-|
| `domain` | The new addresses are in this domain, which may be one of the old ones. |
| `companies` | This gives each company's name and old domains. |
| `person_patterns` | These patterns are tried in order. They may use `{given}`, `{middle}`, `{family}`, their initials `{g}`, `{m}` and `{f}`, `{company}`, and `{n}`, the lowest free number from 2 up. |
| `list_patterns` | These do the same for lists, with `{list}` (its old name), `{company}` and `{n}`. The default is `{list}`, `{list}-{company}`, `{list}-{company}{n}`. |
| `substitutions` | Each gives a spelling, such as `"ü": "ue"`, for a letter with just those accents. Other common accents are dropped. A letter such as ß or 李 must have one. |
| `reserved` | No person, list or merger gets one of these words as an address, but a forward may have one. |
| `mergers` | Each gives a combined list's new name, and its old lists. A merger of one list renames it. |

Mergers get their names first, then those who keep an address from an earlier run, then people, then
the other lists. Everyone tries a pattern before anyone tries the next. In a collision the earlier start
date wins, with unknown dates last, and then the old address that sorts first.

A merger widens only the lists that it names. In the example, all@harbor.example includes Harbor's
sales list, but doesn't gain Pine's salespeople.

## A second run
Once the notices have gone out, give each run the last one's addresses.csv with `--previous`, so that
the announced addresses stay as they are. That file, called *the sheet* below, is all that a run knows
of earlier ones, and a run without it starts afresh.

Suppose that Pine's John Smith has left, and a namesake has joined Harbor. These commands make both
edits in a copy of the example, and run on that. Pine's sales list still names the leaver, so the run
needs [`--skip-unknown`](#members-who-have-left).

```sh
cp -R example/harbor example/pine tmp/
grep -v '^John.Smith@' example/pine/staff.csv > tmp/pine/staff.csv
echo 'js@harbor.example,John,,Smith,,' >> tmp/harbor/staff.csv
tmp/main tmp/harbor tmp/pine --policy example/policy.json --out tmp/maps2 \
  --previous tmp/maps/addresses.csv --skip-unknown
```

After any warnings, the run prints each person or list that has come, gone or changed its new address.
The newcomer doesn't get the address that was announced for the leaver:

```text
mailmaps: warning: the list sales@pine.example skips john.smith@pine.example, which is in neither directory
john.smith@pine.example: john.smith@harborpine.example -> none
js@harbor.example: none -> john.smith2@harborpine.example
```

### Who keeps an address
Each row of the sheet has an old address, a new address and a kind. A run writes a `person` or a `list`
row for everyone who's here. It carries the last sheet's other rows over, as `retired` or `earlier`, so
only the latest sheet is needed.

A row's *owner* is the person or list, never a forward, that now has its old address as an address
or an alias.
- A person or an unmerged list keeps the new address in the row for its `address`, unless that row's
  kind is `earlier`. Mergers still get their declared names, and everyone else gets a free address.
- Any other new address in an owner's rows goes on reaching that owner, as an alias would.
- Both addresses of a row with no owner are *retired*, except one that's the new address of a row with
  an owner. A retired address is given to nobody, and is left out of the tables unless a forward has it.
- Members, targets and mergers still go by the directories' addresses.

### Editing the sheet
The sheet is read as a directory's files are, and you may edit it. Only the columns `old address`,
`new address` and `kind` matter. **To free an address, delete its rows.**

A run is refused in each of these cases:
- A column is missing, an address is malformed, a new address is outside the policy's domain, or a kind
  isn't `person`, `list`, `retired` or `earlier`.
- One old address has two rows, and neither of them is `earlier`.
- A new address's rows have different owners, who aren't in one merger now.
- An owned row's new address is now a forward's, or is someone else's address, alias or merger name.
- A retired address is now a person's or a list's address or alias, or a merger's name.
- A kept address is now reserved.

### Replaced mailboxes
Someone who has a new `address`, with the former one as an alias, may get another new address, and so
an empty mailbox. Each new address of a `person` row whose owner is now a person with a different one
gets a warning that names both mailboxes. These come after the other warnings, sorted by the mailbox
that's replaced, and the next run doesn't repeat them. **Move the stored mail yourself.**

## Members who have left
A member or a target that's in a company's domain, but in neither directory, is refused, since it may
be a typing mistake. With `--skip-unknown` it's skipped instead, with or without `--previous`, and even
if that domain is the new one too. The list or forward reaches the rest of its members, and
list_reach.csv has no row for the skipped one.

Each list or forward that itself names the address gets one warning about it, as Pine's sales list does
above. These are sorted by the list's or forward's address, and then by the skipped one.

- A list or a forward that's left with nobody is treated as an empty one, and gets that warning too.
- The run still refuses a malformed member, an unknown one in a new domain that no company has, and a
  merger that names a list that isn't there.
- It also refuses a member or a target that's in neither directory, but is the new address of a row that
  has an owner, whatever the row's kind. They haven't left, so name them by their old address.
- A skipped address is given to nobody in that run. A person or a list goes on to the next pattern or
  number, and the sheet's `collision` says why. A merger with that name is refused.

## Limits
These can send mail to the wrong person:
- **People are known only by their old addresses, so whoever gets a leaver's old address gets their new
  one's mail too.** A person who does may also get the leaver's mailbox folder, with any mail still in it.
- The sheet has no aliases, so a leaver's aren't retired. If the new domain is an old one, a newcomer may
  be given one of them. A forward with that address prevents it.
- Skipping an address doesn't retire it, and adds no row to the sheet. Once no list or forward names the
  address, it's free unless it's retired. So if the new domain is an old one, a later run may give it to
  a namesake.
- If you change a new address in the sheet, the announced one is forgotten, so it's no longer routed and
  may be given to someone else. To keep it, add an `earlier` row for it.
- An earlier announced address goes wherever the alias in its row goes, even to another person. It stops
  reaching anyone if that alias is dropped.

There are two ways to replace a mailbox with no warning:
- Someone gets a new `address`, and doesn't keep the former one as an alias. They count as one leaver and
  one newcomer.
- You change a `person` row's new address by hand. The sheet is all that a run knows, so it sees no change.

These are the other limits:
- A forward for a leaver's old address doesn't cover their announced one, which needs its own forward.
- There's no catch-all, so `*@a.example` is an ordinary address.
- A directory's file can't be a link to outside its folder.

## What's proved
Most of the proofs start from rows and settings that have already been read, and end at the text of
the alias table, postfix/virtual. Reading the files, the other three tables, the notices, the sheets'
text, and wording and printing the warnings are [only tested](#whats-only-tested). The proofs cover the
runs that finish, and don't show that good input is accepted.

Below, lists in one merger aren't "anyone else" to each other.

These are proved of every run whose input is accepted:
- It keeps all of the input's people, lists, forwards and old addresses, and adds none.
- Each list and forward has just its members or targets, but for those that it skips. The rules below
  are about the ones that are left.
- With `--skip-unknown`, a list or a forward skips just those of its own members or targets that are
  in a company's domain but in neither directory, and aren't the new address of a row that has an
  owner. A warning is made for each. Without the option nobody is skipped. With nobody to skip, the
  option changes neither the results nor what's refused.
- No skipped address is anyone's new one, or has a line in the alias table.
- Every person and list has a new address, in the new domain. Only merged lists share one, whatever
  the case.
- No new address is a reserved word, is anyone else's old one, or is that of a forward or an outside
  member. The old addresses meant here are those in this run's directories, so not a leaver's.
- Every merger in the policy is carried out, and no other lists are merged.
- Each of a person's addresses, old or new, reaches their new mailbox and no other.
- A list or a forward reaches everyone that it reached before, through any nesting or loop, and everyone
  that the lists merged with it did. It reaches each of them once, and nobody else. So one that no
  merger names reaches exactly the employees that it reached before.
- No mailbox is forwarded further. Each leads only to itself, or is outside the old and new domains
  and has no line of its own.
- postmaster@ and abuse@ in the new domain each reach someone, or a warning is made for it.
- After its heading, the alias table has one line for each old or new address that reaches anyone,
  with just the mailboxes that it reaches, and no other line. No address has a space, a comma or a line
  break, or starts with #.

These are also proved if the run is given an earlier sheet:
- A person or an unmerged list keeps the new address in the row for its `address`, unless that row is
  `earlier`.
- If a row has an owner, its new address reaches just whom its old address does, and isn't given to
  anyone else. The rules above about where mail goes cover it too. The owner is whoever has the old
  address now, who may not be the same person.
- If a row has no owner, neither of its addresses is given to anyone, or reaches anyone unless it's a
  forward's. The exception is one that's also the new address of a row with an owner.
- If a `person` row's owner is now a person with a different new address, a warning is made for those
  two mailboxes.
- The rows that are made for the new sheet have every pair of old and new address from the earlier
  one, every person's and list's pair, and no others. Their kinds, their order, and writing them and
  reading them back are only tested, so keeping an address through a series of runs rests on tests too.

Two things are proved about reading:
- The policy keeps every reserved word that was read from its file, and just the mergers that were
  read, each with just its lists.
- No CSV file is accepted if a cell below its headings has a line break, an @ and the separator.
  Finding which separator a file uses is only tested.

The order of the input changes neither who gets what, nor whether the input is refused. That's proved
of each of these by itself, and only tested of them all together:
- The rows of a list or a forward may be in any order. Joining them keeps just their members and aliases.
- So may the people, lists and forwards, their members and aliases, and the earlier sheet's rows.
- So may the policy's mergers and their lists, its companies and their domains, its substitutions and
  its reserved words.

## What's only tested
- On generated companies, with all those orders shuffled, the program is compared with an independent
  model (src/model.tests and src/output.tests). That covers which input is accepted, which pattern
  and which person wins, the mailbox, domain and sender tables, both sheets, every notice, just
  which addresses get a warning that they reach nobody, and the words and order of those about skips.
  It also covers that a skipped address is in none of those tables.
- So are runs that are given generated sheets, and series of five runs with turnover between them.
  That covers which sheets are refused, the changes that are printed, and the words and order of the
  warnings about replaced mailboxes. Each is also run again on its own sheet, and has to write the
  same tables and report no change and no replaced mailbox.
- Reading CSV and JSON, turning the other settings into a policy, and spelling are part of that
  comparison, and have tests of their own. One tries two stray quotes at every pair of places in a file.
- Every control character is tried in each part of a person's name, and in a company's. A person's
  name is also checked for them whenever one is made.
- Every kind of white space is tried in a name, and every accent after a letter that has a substitution.
  That a substitution needs just the same accents is also tried on generated letters.
- What the warnings say, and that they're printed once the results are saved, is tested on examples.
- Saving the folder is tested with simulated crashes, disk failures and a second run.
- test/readme.sh runs this page's commands, and compares what they print with what it shows.

The tables haven't been loaded into a real Postfix.

To check the proofs and run the tests, use `stet prove --thorough` and `stet test --thorough --scripts`.
