# Reviews

## 2027-01-08, of e27eda4
One bug was found, and it takes a very large desk. No wrong answer, lost data or leak between
companies was found.

### Bug: a company with many domains can't be bought once the public list is long
**Input,** all through the API, on an empty database:
1. Add Acme (1) and Globex (2), each with a contract.
2. Claim and verify site0.acme.com to site9999.acme.com for Acme, and add ann@site1.acme.com. That's
   about as many domains as test/large_deal.sh has.
3. `PUT /public-domains/mail0.com` to `mail14999.com`, as an agent might from a published list, since
   the built-in one is incomplete. None of them overlaps a name of Acme's.
4. Send `{"from_company_id":1,"kind":"acquisition","to_company_id":2}` to `/moves/preview` and `/moves`.

**The right answer** is 200 from both, with Ann and the domains going to Globex. README.md limits
neither a company's domains nor the public list. NOTES.md only allows a move's 503 when saving it
takes over two minutes on a busy desk.

**The program** replied 503 `it can't be done now` to every try at the move, after 3 to 6 seconds,
even on an idle desk. That was five tries, and three more at 20,000 public domains. Four of six
previews got 503 too. Nothing was saved.
- The preview took 0.04 s with the built-in list, 0.9 s with 5,000 more and 2.3 s with 10,000 more,
  so the size at which it fails depends on the machine.
- While three of those moves ran, 142 of 3,430 `POST /people` for another company also got 503.
- With 100,000 public domains, loaded by SQL, a like preview got 500 after 12 seconds.
- Moving 100 of the domains by `domains` still works, in 0.1 s, but then the deal isn't all at once.

### For the owner to decide
Each of these follows README.md or NOTES.md, and each was seen.
1. **Changing an address before recording the deal strands the person's tickets.** Ann is Acme's
   contact, with an open ticket. Change her address to one at Globex, and then have Globex buy the
   whole of Acme. She has no support though Globex has free places, and her ticket stays open with a
   company that has no people. The move's reply lists neither her nor the ticket. Should the change
   be refused, or the preview list the open tickets that a company bought whole is left with?
2. **A typo in a new address ends both roles.** Changing ann@acme.com to ann@acme.cmo and back gets
   200 twice, and leaves her neither a contact nor an administrator, with a dead token. This is the
   open question in NOTES.md.
3. **Well-known public domains and suffixes can still be verified.** email.com, gmx.org, sky.com,
   virginmedia.com, rogers.com, o2.pl and 139.com were, and so were uk.com, eu.org, nhs.uk and gouv.fr.
   Strangers at email.com and other.uk.com then joined that company. An agent can't bar just a
   suffix: listing us.com as public also refuses acme.us.com. Should a published list be built in?
4. **Entering a renewal early ends support today.** A company has one contract, so saving next
   month's replaces the one in force, with 204, and its contacts have no support until then.
5. **A mistyped subdomain is moved without complaint.** A spin-off of ue.acme.com, meant as
   eu.acme.com, gets 200, moves nobody and verifies that name for the buyer. Only the empty lists in
   the reply show it.

### What else was tried
- About 29,000 random steps against a model written for this review, with 2,500 moves of every kind,
  changes of address, and contracts that start or end today. Every preview, move, caller and
  administrator's list of tickets matched.
- 24 callers at once on two copies of the server, for a minute. No closed ticket changed, no
  allowance was passed, and each move matched its preview. One request in 59,000 got 503.
- 30 callers asking for one address, two people swapping theirs, and a change during a large move.
- Repeats under an idempotency key, at the same time, and after a token was replaced mid-request.
- Odd addresses, names, dates, numbers and cursors, nulls, and misspelled or doubled fields.
- Agents' routes and another company's rows, with an administrator's token.
- Buying a company of 500,000 people with 250,000 open tickets, which took 50 seconds. A kill during
  such a move saved nothing, and its repeat after a restart saved it all.
