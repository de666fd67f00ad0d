#!/bin/bash
# Buys a company that has 10,000 domains, once the list of public domains is long.
set -euo pipefail

source "$(dirname "$0")/desk.bash"

add_public() {
  sql "insert into public_domain select 'mail' || n || '.com' from generate_series($1, $2) n"
}

for name in Acme Globex; do call POST /companies "{\"name\":\"$name\"}"; done
for company in 1 2; do call PUT /companies/$company/contract "$(contract 2)"; done

# This comes first, since each name that's added is compared with every verified domain.
add_public 0 14999
sql "insert into domain select 'site' || n || '.acme.com', 1, now() from generate_series(0, 9999) n"
call POST /people '{"email":"ann@site1.acme.com","name":"Ann"}'

deal='{"from_company_id":1,"kind":"acquisition","to_company_id":2}'
call POST /moves/preview "$deal"
call POST /moves "$deal"
[ "$(sql "select count(*) from domain where company_id = 2")" = 10000 ]
call GET /people/1
expect '.company_id == 2'

for name in mail14999.com eu.mail7.com; do
  curl -s -o reply.json -w '%{http_code}\n' "$URL/companies/2/claims" \
    -H "authorization: Bearer $ADMIN_TOKEN" --json "{\"domain\":\"$name\"}" | grep -x 422
  expect '.code == "public_domain"'
done
