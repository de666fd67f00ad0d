#!/bin/bash
# Verifies and then moves a domain with 100,000 people, 10,000 named contacts and 100,000 tickets,
# through the built program, and reads the lists and changes addresses at that size. The desk keeps
# working during the move. PEOPLE can ask for more.
set -euo pipefail
people=${PEOPLE:-100000}
contacts=$((people / 10))

source "$(dirname "$0")/desk.bash"

desk_work() { send POST /people "{\"email\":\"p$1@initech.com\",\"name\":\"Pat\"}"; }

call POST /companies '{"name":"Acme"}'
call POST /companies '{"name":"Globex"}'
call PUT /companies/1/contract "$(contract $contacts)"
call PUT /companies/2/contract "$(contract $((contacts - 1)))"

add_people $people
call POST /companies/1/claims '{"domain":"acme.com"}'
call POST /claims/1/verify

# The last people are the contacts. Each has ten tickets, of which five are closed.
sql "insert into named_contact select id, 1 from person where id > $people - $contacts;
  insert into ticket (subject, status, person_id, email, company_id, raised_by_company_id)
    select 'Broken', case when n <= 5 then 'open' else 'closed' end, id, email, 1, 1
    from generate_series(1, 10) n, person where id > $people - $contacts order by n, id;
  analyze person, named_contact, ticket"

# Holding back 9,000 tickets nearly fills the largest body.
held=9000
deal="\"domain\":\"acme.com\",\"kind\":\"acquisition\",\"to_company_id\":2"
deal="$deal,\"hold_back\":[$(seq -s, $held)]"
call POST /moves/preview "{$deal}"
expect "(.rehomed | length) == $people and [.lose_support[].id] == [$people]"
expect "(.tickets_staying | length) == $held"
cp reply.json preview.json
while_busy call POST /moves "{$deal,\"fingerprint\":$(jq .fingerprint preview.json)}"
cmp reply.json preview.json

[ "$(sql "select count(*) from person where company_id = 2")" = $people ]
[ "$(sql "select count(*) from named_contact where company_id = 2")" = $((contacts - 1)) ]
[ "$(sql "select count(*) from ticket where company_id = 2")" = $((contacts * 5 - held)) ]
[ "$(sql "select count(*) from ticket where company_id = 2 and status = 'closed'")" = 0 ]

for list in '/people?company_id=2&' '/companies/2/contacts?' '/tickets?status=closed&'; do
  call GET "${list}limit=100"
  expect '.items | length == 100'
done

call GET "/callers?email=p$((people - 1))@site999.acme.com"
expect '.company.name == "Globex" and .has_support'

# A contact gets the longest address, with the most labels, in the largest body. The release below
# has to find them by it.
longest=$(printf 'a%.0s' {1..64})@$(printf 'a.%.0s' {1..121})bb.acme.com
call PUT "/people/$((people - 1))/email" "$(printf '%-65536s' "{\"email\":\"$longest\"}")"
expect ".email == \"$longest\" and .company_id == 2 and .is_named_contact"

# Twenty people are all given one address at once.
(for id in {1..20}; do send PUT "/people/$id/email" '{"email":"desk@acme.com"}' & done; wait) \
  | cut -c1-3 | jq -s sort > reply.json
expect '. == [200, (range(19) | 409)]'

call POST /moves '{"domain":"acme.com","kind":"release"}'
expect "(.lose_support | length) == $contacts - 1"
grep VmHWM "/proc/$server/status" || true
