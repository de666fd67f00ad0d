#!/bin/bash
# Makes each kind of deal for a company that has 10,000 domains, as the list of public domains grows
# to 100,000. They have to take about as long as they did at first. DOMAINS sets another size.
set -euo pipefail
domains=${DOMAINS:-10000}

source "$(dirname "$0")/desk.bash"

add_public() {
  sql "insert into public_domain select 'mail' || n || '.com' from generate_series($1, $2) n"
}
move() { call POST /moves/preview "$1"; call POST /moves "$1"; }
buy_whole() { move "{\"from_company_id\":$1,\"kind\":\"acquisition\",\"to_company_id\":$2}"; }

# Leaves the desk as it was, and the milliseconds that the deals took in `took`.
make_deals() {
  local began=$(date +%s%3N) labs=$(seq -s, -f '"lab%g.site0.acme.com"' 100)
  buy_whole 1 2
  move "{\"domains\":[$labs],\"kind\":\"spin_off\",\"to_company_id\":1}"
  move '{"domain":"lab1.site0.acme.com","kind":"release"}'
  buy_whole 2 1
  took=$(($(date +%s%3N) - began))
  echo "With $(sql "select count(*) from public_domain") public domains, they took $took ms"
  sql "delete from domain where name like 'lab%'"
}

# The margin is for a busy machine.
expect_as_quick() { make_deals; [ $took -le $((3 * at_first + 5000)) ]; }

for name in Acme Globex; do call POST /companies "{\"name\":\"$name\"}"; done
for company in 1 2; do call PUT /companies/$company/contract "$(contract 2)"; done
sql "alter table public_domain set (autovacuum_enabled = false);
  insert into domain select 'site' || n || '.acme.com', 1, now() from generate_series(0, $domains - 1) n;
  analyze domain, public_domain"
call POST /people '{"email":"ann@site1.acme.com","name":"Ann"}'

# The server's connections settle on plans for the short list, and keep them until it's analyzed.
for n in {1..40}; do
  call POST /companies/1/claims "{\"domain\":\"lab$n.acme.com\"}"
  call POST /claims/$n/verify
done > /dev/null
make_deals
at_first=$took

add_public 0 14999
buy_whole 1 2
[ "$(sql "select count(*) from domain where company_id = 2")" = $domains ]
call GET /people/1
expect '.company_id == 2'

for name in mail14999.com eu.mail7.com; do
  curl -s -o reply.json -w '%{http_code}\n' "$URL/companies/2/claims" \
    -H "authorization: Bearer $ADMIN_TOKEN" --json "{\"domain\":\"$name\"}" | grep -x 422
  expect '.code == "public_domain"'
done

buy_whole 2 1
add_public 15000 99999
expect_as_quick
sql "analyze public_domain"
expect_as_quick
