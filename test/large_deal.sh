#!/bin/bash
# Moves 100,000 people in a deal of 100 domains, with `bring` and `contacts` as long as a body
# allows. Then another company buys theirs, which by then has 10,000 more domains. The desk keeps
# working during the first move. PEOPLE can ask for more.
set -euo pipefail
people=${PEOPLE:-100000}
domains=$((people / 10))
brought=6000

source "$(dirname "$0")/desk.bash"

desk_work() { send POST /people "{\"email\":\"p$1@umbrella.com\",\"name\":\"Pat\"}"; }
expect_rows() { [ "$(sql "select count(*) from $1")" = "$2" ]; }

for name in Acme Globex Initech; do call POST /companies "{\"name\":\"$name\"}"; done
for company in 1 2 3; do call PUT /companies/$company/contract "$(contract $brought)"; done

add_people $people
call POST /companies/1/claims '{"domain":"acme.com"}'
call POST /claims/1/verify

# Half of those who were placed by hand are brought. Each of them has an open ticket.
sql "update person set is_placed_by_hand = true where id <= 2 * $brought;
  insert into ticket (subject, person_id, email, company_id, raised_by_company_id)
    select 'Broken', id, email, 1, 1 from person where is_placed_by_hand;
  analyze person, ticket"

ids=$(seq -s, $brought)
deal="\"domains\":[\"acme.com\",$(seq -s, -f '"site%g.acme.com"' 99)]"
deal="$deal,\"kind\":\"spin_off\",\"to_company_id\":2,\"bring\":[$ids],\"contacts\":[$ids]"
call POST /moves/preview "{$deal}"
expect "(.rehomed | length) == $people - $brought and (.placed_staying | length) == $brought"
cp reply.json preview.json
while_busy call POST /moves "{$deal,\"fingerprint\":$(jq .fingerprint preview.json)}"
cmp reply.json preview.json
expect_rows "person where company_id = 2" $((people - brought))

sql "insert into domain
    select 'site' || n || '.acme.com', 2, now() from generate_series(100, 99 + $domains) n;
  analyze domain, person, named_contact"

deal='{"from_company_id":2,"kind":"acquisition","to_company_id":3}'
call POST /moves/preview "$deal"
call POST /moves "$deal"
expect '.gain_support == [] and .lose_support == []'
expect_rows "domain where company_id = 3" $((100 + domains))
expect_rows "person where company_id = 3" $((people - brought))
expect_rows "person where company_id = 3 and is_placed_by_hand" $brought
expect_rows "named_contact where company_id = 3 and person_id <= $brought" $brought
expect_rows "ticket where company_id = 3" $brought
grep VmHWM "/proc/$server/status" || true
