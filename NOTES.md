# Notes

## What must always hold
1. I belong to the company with the most specific verified domain for my address, unless an agent has placed me by hand.
2. No company can come by a public email domain or a registry's suffix, whether by a claim, a verification or a move. Nor can it get a public domain's users by taking a name above or below it. It can still claim its own name below a suffix, and a name that merely contains a provider's.
3. A closed ticket never changes company, and no ticket is deleted. A company never sees a ticket that another one has, and who gets its places in a move tells it nothing of one.
4. A company never has more named contacts than its contract allows, and they're all its own people.
5. A preview changes nothing. A move happens all at once or not at all, and if I send a fingerprint field with it, it does just what that preview showed, or changes nothing.
6. Someone who leaves a company stops being its administrator at that moment.
7. Once my token is replaced or my account is removed, a request that was still arriving gets nothing.
8. A deal moves just the people that it covers. It never takes a third company's people, domains or tickets, and the order of its lists makes no difference.
9. Unless I choose the contacts, no former contact who moves is passed over for someone who wasn't one, whatever their domains. If I choose, exactly those people get places, within the allowance.
10. Someone placed by hand only moves in a deal if I bring them or their whole company is bought.
11. An address belongs to one person at most, even when two agents ask for it at once.
12. Changing my address changes nobody else, and no ticket.
13. A change of address happens all at once or not at all.
14. Once an agent is removed, no token that they issued works, even one that they asked for as they were being removed. That leaves out tokens from before issuers were recorded.
15. A query parameter that I send is used or refused, and never ignored, except by the health check.
16. No release gives a company another's people through a public domain or a registry's suffix.

## Other rules
### Domains
- Addresses and domains are ASCII, and are kept in lower case with no final dot. An international domain is written in punycode.
- A verified domain covers every name below it.
- A registry's suffix can't be claimed or added to the public domains, though a name below it can. It's ac, co, com, edu, gov, net or org followed only by a last label of two letters, or else ltd.uk, me.uk, plc.uk, sch.uk, govt.nz, go.jp, ne.jp, or.jp, go.kr, or.kr, gob.mx or onmicrosoft.com.
- Besides the listed domains, a name is public if it's aol, gmx, hotmail, live, outlook, yahoo or yandex, followed only by a last label of two letters or a registry's suffix that ends in one. The list needn't show those, and no agent can make one claimable.
- Agents can add public domains, unless one overlaps a verified domain. They can't remove the built-in ones.
- Several companies may claim one domain, and a claim's reply doesn't say whether another has it. A company may have 1,000 claims pending.
- Agents check a claim outside this service. It looks nothing up in the DNS.
- Verifying a claim never takes people from another company, even for a subdomain. That needs a move.

### People and accounts
- An agent can change someone's address. Names and companies can't be edited, people and companies can't be deleted, and two people are never merged.
- Someone whose address changes keeps their id, name, turn in the order of joining and any placement by hand. If their company stays the same, so do their place as a contact, their account and its token.
- Unless they were placed by hand, the new address decides their company, which may be another or none. That change still gets 200, and they stop being the old company's contact and administrator. Changing it back restores neither.
- The old address is forgotten at once, and someone else may be given it. A ticket keeps the address that it was raised from, and a request that's repeated under its idempotency key gets its first reply, with the address as it was then.
- Giving someone the address that they have, however it's spelled, changes nothing. A change with several faults gets the first of 400, 404 and `email_taken`.
- Someone who changes company stops being a named contact of the old one.
- Only an acquisition or a spin-off fills places or brings tickets. A verification, a release, a placement by hand or a change of address doesn't.
- Account 1 signs in with ADMIN_TOKEN, and can't be removed or given another token.
- Tickets, claims, people and companies are numbered in order across the whole desk. So gaps in a company's own numbers show how many others there are, but name nobody.
- A name, a plan or a ticket's subject has up to 200 characters, and a request's body up to 64 KiB.

### Contracts and tickets
- A company has one contract. Its first and last days both count, in UTC.
- To have support is to be a named contact of a company whose contract is in force. Other members have none.
- An allowance can't be cut below the number of named contacts. Remove some first.
- Agents raise tickets, and only for people who have support. Closing one is final.
- A ticket stays for good with the company that has it when it's closed, even if it followed a move there. It always records which company raised it.

### Moves
- A move is of one domain, of up to 100 that one company holds, or in an acquisition of a whole company. A release is of one domain.
- A domain that a move names may be a subdomain that wasn't verified by itself. Domains below it that were verified separately stay where they are, unless they're in the deal too.
- A company that's bought whole gives up all its verified domains and all its people. It keeps its contract, its claims and the tickets that don't follow.
- Someone placed by hand who moves in a deal is then placed by hand in the new company, and otherwise counts like anyone who moves.
- A move needs no claim. If the new company has one pending, it becomes verified.
- A released domain's people fall to a verified domain above it, or to no company. If that domain is another company's, and either name is one that no company can have, the release is refused, even if nobody has an address there.
- In an acquisition, all the open tickets that the old company has from the people who move follow them. In a spin-off, only those of people who have support at the new company do. The agent can hold any back.
- Unless the agent chooses the contacts, a move fills free places once, from everyone who moves, until they run out, even ones that the new company was saving.
- If the agent chooses, the other places stay free, and one person may gain support while another loses it.
- Free places go first to former named contacts with an open ticket, then the other former contacts, then anyone else with an open ticket, and then the rest. A tie goes to whoever joined the directory first. A ticket only counts if it would follow them, so one that's held back doesn't, and nor does any in a spin-off whose new contract isn't in force.
- A move never displaces the new company's own contacts. It fills places even if that company's contract isn't in force.
- A ticket that stays remains open with the old company, and doesn't follow the person's later moves from other companies.
- A repeat of a move under its idempotency key gets 409 `already_done` in place of the first reply, if that was over 1 MiB.
- A public name that's nobody's gets 409 `not_verified`, in `domains` as in `domain`. 422 `public_domain` is for one that the old company holds.
- A preview goes stale if someone it lists is given another address.
- A move is refused if `hold_back` lists a ticket that it wouldn't affect.
- A move with several faults gets the first of 400, 404, `not_verified`, `already_there`, `mixed_companies`, `not_placed`, `public_domain`, `unaffected_person`, `not_enough_places`, `unaffected_ticket` and `stale_preview`.
- A move or a verification of a large domain holds up everyone's writes while it's saved, for up to two minutes, and reads go on. One that follows another may first wait four times as long as that took. If saving takes over two minutes, it may be refused with 503 until the desk is quiet. Any request may take ten minutes.
