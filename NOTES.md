# Notes

## Open questions
- **Does a list grow when a list inside it is merged?** Here it doesn't. If managers@a includes
  sales@a, and only the two sales lists are merged, managers@a reaches just the people that it
  reached before. The same goes for a forward to sales@a. The other reading could send private mail
  to people whom nobody chose.
- **Who wins a collision?** The spec only says that input order doesn't. Here the earlier start date
  wins, and then the old address that sorts first.
- **Is ann@new "someone else's old address" if another Ann had ann@old?** Here it isn't, since whole
  addresses are compared. So that rule matters when the new domain is one of the old ones.
- **May a person's own address also be a forward?** Here it's refused, since it leaves open whom the
  address should still reach.

## Rules that must always hold
1. Every old personal address still reaches the same person, and nobody else.
2. No new address is anyone else's old one.
3. No two people or lists share a new address, whatever its case, unless they are merged lists.
4. The order of the input never decides who gets an address.
5. A list reaches each of its members, and reaches them once.
6. A list gains members only by a merger that names it.
7. A reserved word is never given out.
