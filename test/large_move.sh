#!/bin/bash
# Verifies and then moves a domain with 100,000 people, 10,000 named contacts and 100,000 tickets,
# through the built program, and reads the lists at that size. The desk keeps working during the
# move. PEOPLE can ask for more.
set -euo pipefail
people=${PEOPLE:-100000}
contacts=$((people / 10))

export ADMIN_TOKEN=a-token-for-this-script-alone
"$PROGRAM" > server.log 2>&1 &
server=$!
trap 'rm -f is_busy; kill $server; wait || true' EXIT
curl -sf --retry 60 --retry-delay 1 --retry-all-errors "$URL/healthz" > /dev/null

# call METHOD PATH [BODY] leaves the reply in reply.json.
call() {
  curl -sS --fail-with-body -o reply.json -w "$1 $2: %{http_code} in %{time_total} s\n" \
    -X "$1" "$URL$2" -H "authorization: Bearer $ADMIN_TOKEN" ${3:+--json "$3"} \
    || { cat reply.json server.log; exit 1; }
}
expect() { jq -e "$1" reply.json > /dev/null || { echo "not so: $1"; exit 1; }; }
sql() { psql "$DATABASE_URL" -qAt -v ON_ERROR_STOP=1 -c "$1"; }
contract() { echo "{\"plan\":\"Gold\",\"allowance\":$1,\"starts_on\":\"2020-01-01\"}"; }

# Adds people whom the move doesn't affect, for as long as the file is_busy is there.
add_strangers() {
  for ((n = 0; ; n++)); do
    [ -e is_busy ] || return 0
    curl -s -o /dev/null -w '%{http_code}\n' "$URL/people" -H "authorization: Bearer $ADMIN_TOKEN" \
      --json "{\"email\":\"p$n@initech.com\",\"name\":\"Pat\"}"
    sleep 0.2
  done
}

call POST /companies '{"name":"Acme"}'
call POST /companies '{"name":"Globex"}'
call PUT /companies/1/contract "$(contract $contacts)"
call PUT /companies/2/contract "$(contract $((contacts - 1)))"

for first in $(seq 1 50000 $people); do
  sql "insert into person (email, name)
      select 'p' || n || '@site' || n % 1000 || '.acme.com', 'Person ' || n
      from generate_series($first, least($first + 49999, $people)) n;
    insert into person_domain
      select id, unnest(array[split_part(email, '@', 2), 'acme.com', 'com']) from person
      where id >= $first;
    analyze person, person_domain"
done

call POST /companies/1/claims '{"domain":"acme.com"}'
call POST /claims/1/verify

# The last people are the contacts. Each has ten tickets, of which five are closed.
sql "insert into named_contact select id, 1 from person where id > $people - $contacts;
  insert into ticket (subject, status, person_id, email, company_id, raised_by_company_id)
    select 'Broken', case when n <= 5 then 'open' else 'closed' end, id, email, 1, 1
    from generate_series(1, 10) n, person where id > $people - $contacts order by n, id;
  analyze person, named_contact, ticket"

# Holding back 9,000 tickets nearly fills the largest body.
held=9000
deal="\"domain\":\"acme.com\",\"kind\":\"acquisition\",\"to_company_id\":2"
deal="$deal,\"hold_back\":[$(seq -s, $held)]"
call POST /moves/preview "{$deal}"
expect "(.rehomed | length) == $people and [.lose_support[].id] == [$people]"
expect "(.tickets_staying | length) == $held"
cp reply.json preview.json
touch is_busy
add_strangers > statuses.txt &
strangers=$!
call POST /moves "{$deal,\"fingerprint\":$(jq .fingerprint preview.json)}"
rm is_busy
wait $strangers
cmp reply.json preview.json
[ "$(sort -u statuses.txt)" = 201 ]

[ "$(sql "select count(*) from person where company_id = 2")" = $people ]
[ "$(sql "select count(*) from named_contact where company_id = 2")" = $((contacts - 1)) ]
[ "$(sql "select count(*) from ticket where company_id = 2")" = $((contacts * 5 - held)) ]
[ "$(sql "select count(*) from ticket where company_id = 2 and status = 'closed'")" = 0 ]

for list in '/people?company_id=2&' '/companies/2/contacts?' '/tickets?status=closed&'; do
  call GET "${list}limit=100"
  expect '.items | length == 100'
done

call GET "/callers?email=p$((people - 1))@site999.acme.com"
expect '.company.name == "Globex" and .has_support'
call POST /moves '{"domain":"acme.com","kind":"release"}'
expect "(.lose_support | length) == $contacts - 1"
grep VmHWM "/proc/$server/status" || true
