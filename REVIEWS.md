# Reviews

## 2027-01-08, of e27eda4
One bug was found, and it takes a very large desk. No wrong answer, lost data or leak between
companies was found.

### Bug: a company with many domains can't be bought once the public list is long
**Input,** all through the API, on an empty database:
1. Add Acme (1) and Globex (2), each with a contract.
2. Claim and verify site0.acme.com to site9999.acme.com for Acme, and add ann@site1.acme.com. That's
   about as many domains as test/large_deal.sh has.
3. `PUT /public-domains/mail0.com` to `mail14999.com`, as an agent might from a published list, since
   the built-in one is incomplete. None of them overlaps a name of Acme's.
4. Send `{"from_company_id":1,"kind":"acquisition","to_company_id":2}` to `/moves/preview` and `/moves`.

**The right answer** is 200 from both, with Ann and the domains going to Globex. README.md limits
neither a company's domains nor the public list. NOTES.md only allows a move's 503 when saving it
takes over two minutes on a busy desk.

**The program** replied 503 `it can't be done now` to every try at the move, after 3 to 6 seconds,
even on an idle desk. That was five tries, and three more at 20,000 public domains. Four of six
previews got 503 too. Nothing was saved.
- The preview took 0.04 s with the built-in list, 0.9 s with 5,000 more and 2.3 s with 10,000 more,
  so the size at which it fails depends on the machine.
- While three of those moves ran, 142 of 3,430 `POST /people` for another company also got 503.
- With 100,000 public domains, loaded by SQL, a like preview got 500 after 12 seconds.
- Moving 100 of the domains by `domains` still works, in 0.1 s, but then the deal isn't all at once.

### For the owner to decide
Each of these follows README.md or NOTES.md, and each was seen.
1. **Changing an address before recording the deal strands the person's tickets.** Ann is Acme's
   contact, with an open ticket. Change her address to one at Globex, and then have Globex buy the
   whole of Acme. She has no support though Globex has free places, and her ticket stays open with a
   company that has no people. The move's reply lists neither her nor the ticket. Should the change
   be refused, or the preview list the open tickets that a company bought whole is left with?
2. **A typo in a new address ends both roles.** Changing ann@acme.com to ann@acme.cmo and back gets
   200 twice, and leaves her neither a contact nor an administrator, with a dead token. This is the
   open question in NOTES.md.
3. **Well-known public domains and suffixes can still be verified.** email.com, gmx.org, sky.com,
   virginmedia.com, rogers.com, o2.pl and 139.com were, and so were uk.com, eu.org, nhs.uk and gouv.fr.
   Strangers at email.com and other.uk.com then joined that company. An agent can't bar just a
   suffix: listing us.com as public also refuses acme.us.com. Should a published list be built in?
4. **Entering a renewal early ends support today.** A company has one contract, so saving next
   month's replaces the one in force, with 204, and its contacts have no support until then.
5. **A mistyped subdomain is moved without complaint.** A spin-off of ue.acme.com, meant as
   eu.acme.com, gets 200, moves nobody and verifies that name for the buyer. Only the empty lists in
   the reply show it.

### What else was tried
- About 29,000 random steps against a model written for this review, with 2,500 moves of every kind,
  changes of address, and contracts that start or end today. Every preview, move, caller and
  administrator's list of tickets matched.
- 24 callers at once on two copies of the server, for a minute. No closed ticket changed, no
  allowance was passed, and each move matched its preview. One request in 59,000 got 503.
- 30 callers asking for one address, two people swapping theirs, and a change during a large move.
- Repeats under an idempotency key, at the same time, and after a token was replaced mid-request.
- Odd addresses, names, dates, numbers and cursors, nulls, and misspelled or doubled fields.
- Agents' routes and another company's rows, with an administrator's token.
- Buying a company of 500,000 people with 250,000 open tickets, which took 50 seconds. A kill during
  such a move saved nothing, and its repeat after a restart saved it all.

## 2027-01-08, of 9dc9d8c
This one looked where the last didn't: upgrades, a failing database, a desk with a long history, and
the gaps that README.md and NOTES.md name. No new bug was found. The code hasn't changed since the
last review, so its bug and its questions still stand.

### For the owner to decide
Each of these was seen, and an owner could have meant it.
1. **A removed agent can still get in with a token that they issued.** Kim calls
   `POST /accounts/3/token` for Lee, another agent, and keeps the reply. Once Kim's account is
   removed her own token gets 401, but that one still reads every ticket. `GET /accounts` doesn't say
   who issued a token. Should removing an agent end the tokens that they issued, or list them?
2. **Replacing a token isn't safe to retry,** though README.md says that a write with an
   `Idempotency-Key` is. A repeat under the same key makes a second token, and the first then gets
   401. An agent who replaces their own and loses the reply gets 401 on the retry, and is locked out
   until another agent helps. Should README.md name this exception?
3. **A claim left pending by a company that was bought whole still verifies for it.** Acme claims
   acme.de, Globex buys the whole of Acme, and an agent then verifies the claim. It gets 200, and
   de@acme.de joins the emptied Acme. The deal's reply doesn't list the claim. Should it, or should
   pending claims go to the buyer?
4. **Buying a domain doesn't say which subdomains stay behind.** Acme has verified acme.com and
   eu.acme.com. The preview of an acquisition of acme.com mentions neither eu.acme.com, nor Acme's
   contact there, nor her open ticket. Should it list them, as it does people placed by hand?
5. **The reply to a large move can be lost for good.** A client timed out during a move of 500,000
   people, which was then saved. Its retry got 409 `already_done`, and no route shows a past move. So
   an agent who didn't keep a preview can't tell who lost support or stopped being an administrator.
6. **On an upgraded desk, a release can hand people to whoever still holds a suffix.** One company
   has com.es from an old build, and another has foo.com.es. Releasing foo.com.es gets 200, and
   a@foo.com.es joins the first. Should that be refused until com.es has been released?
7. **A mistyped or empty filter is ignored.** For an agent, `GET /tickets?companyid=2` and
   `?company_id=` both list other companies' tickets, and `GET /people?email=ann@acme.com` lists
   everyone. A script that passes such a list on to a customer would leak it. `POST /moves` also goes
   ahead if a wrong `fingerprint` is put in the query. An unknown field in a body gets 400.

### What else was tried
- Upgrading a database that was filled by the build of e9fc214, and held public domains and suffixes.
  Three new copies started at once while the old one served. Tokens and idempotency keys carried
  over, an old fingerprint was refused as stale, and the old build could still start afterwards.
- A dump and a restore. The allowance and the public list were still enforced.
- Cutting the database's connections 2,875 times, with extra cuts at commits, while four callers
  raised tickets, changed addresses and made 613 moves, retrying under their keys. Nothing was lost or
  done twice, and each move matched its preview.
- Freezing one of two copies during a move of 100,000 people, and stopping one with SIGTERM. The
  other's writes all succeeded, and the move was saved once.
- A desk of 20,000 companies, 700,000 people and 2 million tickets, loaded by SQL. Each list that was
  tried took under a second, and buying a small company under 0.1 s. With 64 requests at once from
  one administrator, looking up a caller took 2 s, and an agent could still remove the account.
- Moving 500,000 of those people while 80 callers wrote to two copies. Reads went on and nothing was
  refused, but writes waited up to 84 s, and a move straight after another took six minutes. That's
  within NOTES.md's limits, and about twice README.md's figures. Of eight such previews at once, one
  got 503.
- Sixteen callers importing people, contacts and tickets through the API, and moving a company there
  and back straight after its contacts had grown from none to 30,000.
- With 200,000 public domains, a claim and a verification each took under a second, and a spin-off of
  100 new subdomains took 19 s.
- Servers 14 hours ahead of UTC and 12 behind, the years 1 and 9999, the largest allowance, paging
  through odd domain names, and using a cursor from another company or from before a move.
