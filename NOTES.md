# Notes
README.md explains the words that are used here.

## Open question
Should a large move wait longer for its turn? The last rule below only allows a 503 when saving takes over two minutes. But on a busy desk, a move of 500,000 people got one straight after another that had held up writes for 87 seconds. It had to wait four times that long, and a write only waits for half of its ten minutes. So any hold of over 75 seconds seems to be enough. A longer `database.time_limit` should mend it, but then any request could take longer.

## What must always hold
1. I belong to the company with the most specific verified domain for my address, unless an agent has placed me by hand.
2. No company can come by a public email domain or a registry's suffix, whether by a claim, a verification or a move. Nor can it get a public domain's users by taking a name above or below it, or get another company's people by a release that falls through either kind of name. It can still claim its own name below a suffix, and a name that merely contains a provider's.
3. A closed ticket never changes company, and no ticket is deleted. A company never sees a ticket that another one has, and who gets its places in a deal tells it nothing of one.
4. A company never has more named contacts than its contract allows. They and its administrators are all its own people, so someone who leaves loses both roles at that moment.
5. A preview changes nothing. A move happens all at once or not at all, and if I send a fingerprint field with it, it does just what that preview showed, or changes nothing.
6. A deal moves just the people that it covers, so someone placed by hand only moves if I bring them or their whole company is bought. It never takes a third company's people, domains or tickets, and the order of its lists makes no difference.
7. Unless I choose the contacts, no former contact who moves is passed over for someone who wasn't one, whatever their domains. If I choose, exactly those people get places.
8. An address belongs to one person at most, even when two agents ask for it at once.
9. Changing my address happens all at once or not at all, and changes nobody else and no ticket.
10. My token stops working once it's replaced, or my account or its recorded issuer's is removed, even if it was issued during that removal. A request that was still arriving then gets nothing.
11. A query parameter that I send is used or refused, and never ignored, except by the health check.

## Other rules
### Domains
- Addresses and domains are ASCII, and are kept in lower case with no final dot. An international domain is written in punycode.
- A registry's suffix is ac, co, com, edu, gov, net or org followed only by a last label of two letters, or else ltd.uk, me.uk, plc.uk, sch.uk, govt.nz, go.jp, ne.jp, or.jp, go.kr, or.kr, gob.mx or onmicrosoft.com.
- A provider's domain is aol, gmx, hotmail, live, outlook, yahoo or yandex, followed only by a last label of two letters or a registry's suffix that ends in one. The list needn't show those, and no agent can make one claimable.
- Agents can add a public domain, unless it's a registry's suffix or overlaps a verified domain. They can't remove the built-in ones.
- Several companies may claim one domain, and a claim's reply doesn't say whether another has it. A company may have 1,000 claims pending.
- Verifying a claim never takes people from another company, even for a subdomain. That needs a move.

### People, contracts and tickets
- Giving someone the address that they have, however it's spelled, changes nothing.
- A request that's repeated under its idempotency key gets its first reply, with any address as it was then.
- Tickets, claims, people and companies are numbered in order across the whole desk. So gaps in a company's own numbers show how many others there are, but name nobody.
- A name, a plan or a ticket's subject has up to 200 characters.
- A contract's first and last days both count, in UTC.
- An allowance can't be cut below the number of named contacts. Remove some first.
- Closing a ticket is final. It then stays with the company that has it, even if it followed a deal there, and it always records which company raised it.

### Moves
- Only a deal fills places or brings tickets. A verification or a placement by hand doesn't, and nor does a change of address.
- A deal needs no claim. If the new company has one pending, it becomes verified.
- Someone placed by hand who moves in a deal is then placed by hand in the new company, and otherwise counts like anyone who moves.
- A deal never displaces the new company's own contacts. Unless the agent chooses, it fills the free places once, from everyone who moves, even if that company was saving them or its contract isn't in force.
- Free places go first to former named contacts with an open ticket, then the other former contacts, then anyone else with an open ticket, and then the rest. A tie goes to whoever joined the directory first, whatever their address is now. A ticket only counts if it would follow them, so one that's held back doesn't, and nor does any in a spin-off whose new contract isn't in force.
- If the agent chooses the contacts, one person may gain support while another loses it.
- A ticket that stays remains open with the old company, and doesn't follow the person's later moves from other companies.
- A move with several faults gets the first of 400, 404, `not_verified`, `already_there`, `mixed_companies`, `not_placed`, `public_domain`, `unaffected_person`, `not_enough_places`, `unaffected_ticket` and `stale_preview`.
- A move or a verification of a large domain holds up everyone's writes while it's saved, for up to two minutes, and reads go on. One that follows another may first wait four times as long as that took. If saving takes over two minutes, it may be refused with 503 until the desk is quiet. Any request may take ten minutes.
