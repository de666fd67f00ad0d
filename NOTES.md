# Notes

## Open questions
- Should `domains` with a public name that's nobody's, such as gmail.com, get 409 `not_verified` or 422 `public_domain`? The ticket for deals gives it both. It gets 409, as that name does in `domain`, and 422 is for a public name that the old company holds.

## What must always hold
1. I belong to the company with the most specific verified domain for my address, unless an agent has placed me by hand.
2. No company can come by a public email domain or a registry's suffix, whether by a claim, a verification or a move. Nor can it get a public domain's users by taking a name above or below it. It can still claim its own name below a suffix, and a name that merely contains a provider's.
3. A closed ticket never changes company, and no ticket is deleted. A company never sees a ticket that another one has, and who gets its places in a move tells it nothing of one.
4. A company never has more named contacts than its contract allows, and they're all its own people.
5. A preview changes nothing. A move happens all at once or not at all, and if I send a fingerprint field with it, it does just what that preview showed, or changes nothing.
6. Someone who leaves a company stops being its administrator at that moment.
7. Once my token is replaced or my account is removed, a request that was still arriving gets nothing.
8. A deal moves just the people that it covers. It never takes a third company's people, domains or tickets, and the order of its lists makes no difference.
9. Unless I choose the contacts, no former contact who moves is passed over for someone who wasn't one, whatever their domains. If I choose, exactly those people get places, within the allowance.
10. Someone placed by hand only moves in a deal if I bring them or their whole company is bought.

## Other rules
### Domains
- Addresses and domains are ASCII, and are kept in lower case with no final dot. An international domain is written in punycode.
- A verified domain covers every name below it.
- A registry's suffix can't be claimed or added to the public domains, though a name below it can. It's ac, co, com, edu, gov, net or org followed only by a last label of two letters, or else ltd.uk, me.uk, plc.uk, sch.uk, govt.nz, go.jp, ne.jp, or.jp, go.kr, or.kr, gob.mx or onmicrosoft.com.
- Besides the listed domains, a name is public if it's aol, gmx, hotmail, live, outlook, yahoo or yandex, followed only by a last label of two letters or a registry's suffix that ends in one. The list needn't show those, and no agent can make one claimable.
- Agents can add public domains, unless one overlaps a verified domain. They can't remove the built-in ones.
- Several companies may claim one domain, and a claim's reply doesn't say whether another has it. A company may have 1,000 claims pending.
- Agents check a claim outside this service. It looks nothing up in the DNS.
- Verifying a claim never takes people from another company, even for a subdomain. That needs a move.

### People and accounts
- An address belongs to one person. People and companies can't be edited or deleted.
- Someone who changes company stops being a named contact of the old one.
- Only an acquisition or a spin-off fills places or brings tickets. A verification, a release or a placement by hand doesn't.
- Account 1 signs in with ADMIN_TOKEN, and can't be removed or given another token.
- Tickets, claims, people and companies are numbered in order across the whole desk. So gaps in a company's own numbers show how many others there are, but name nobody.
- A name, a plan or a ticket's subject has up to 200 characters, and a request's body up to 64 KiB.

### Contracts and tickets
- A company has one contract. Its first and last days both count, in UTC.
- To have support is to be a named contact of a company whose contract is in force. Other members have none.
- An allowance can't be cut below the number of named contacts. Remove some first.
- Agents raise tickets, and only for people who have support. Closing one is final.
- A ticket stays for good with the company that has it when it's closed, even if it followed a move there. It always records which company raised it.

### Moves
- A move is of one domain, of up to 100 that one company holds, or in an acquisition of a whole company. A release is of one domain.
- A domain that a move names may be a subdomain that wasn't verified by itself. Domains below it that were verified separately stay where they are, unless they're in the deal too.
- A company that's bought whole gives up all its verified domains and all its people. It keeps its contract, its claims and the tickets that don't follow.
- Someone placed by hand who moves in a deal is then placed by hand in the new company, and otherwise counts like anyone who moves.
- A move needs no claim. If the new company has one pending, it becomes verified.
- A released domain's people fall to a verified domain above it, or to no company. The release of a public domain is refused while that would pass it to another company, so the name above has to be released first.
- In an acquisition, all the open tickets that the old company has from the people who move follow them. In a spin-off, only those of people who have support at the new company do. The agent can hold any back.
- Unless the agent chooses the contacts, a move fills free places once, from everyone who moves, until they run out, even ones that the new company was saving.
- If the agent chooses, the other places stay free, and one person may gain support while another loses it.
- Free places go first to former named contacts with an open ticket, then the other former contacts, then anyone else with an open ticket, and then the rest. A tie goes to whoever joined the directory first. A ticket only counts if it would follow them, so one that's held back doesn't, and nor does any in a spin-off whose new contract isn't in force.
- A move never displaces the new company's own contacts. It fills places even if that company's contract isn't in force.
- A ticket that stays remains open with the old company, and doesn't follow the person's later moves from other companies.
- A repeat of a move under its idempotency key gets 409 `already_done` in place of the first reply, if that was over 1 MiB.
- A move is refused if `hold_back` lists a ticket that it wouldn't affect.
- A move with several faults gets the first of 400, 404, `not_verified`, `already_there`, `mixed_companies`, `not_placed`, `public_domain`, `unaffected_person`, `not_enough_places`, `unaffected_ticket` and `stale_preview`.
- A move or a verification of a large domain holds up everyone's writes while it's saved, for up to two minutes, and reads go on. One that follows another may first wait four times as long as that took. If saving takes over two minutes, it may be refused with 503 until the desk is quiet. Any request may take ten minutes.
