#!/bin/bash
# Makes every kind of change to a domain with 500,000 people, one straight after another, while the
# desk works for another company. Nothing may be refused. PEOPLE sets another size.
# It takes about 20 minutes. Run it from an empty folder, with PROGRAM set to the built program and
# DATABASE_URL to an empty database.
set -euo pipefail
people=${PEOPLE:-500000}
export PORT=${PORT:-8080}
URL=http://127.0.0.1:$PORT

source "$(dirname "$0")/../test/desk.bash"

add_people $people
for name in Acme Globex Initech; do call POST /companies "{\"name\":\"$name\"}"; done
for company in 1 2 3; do call PUT /companies/$company/contract "$(contract $((people / 10)))"; done
call POST /companies/1/claims '{"domain":"acme.com"}'
call POST /people '{"email":"ida@initech.com","name":"Ida"}'
ida=$(jq .id reply.json)

desk_work() {
  send PUT "/people/$ida/placement" '{"company_id":3}'
  send PUT "/companies/3/contacts/$ida"
  send POST /tickets "{\"person_id\":$ida,\"subject\":\"Broken\"}"
  send POST /people "{\"email\":\"p$1@initech.com\",\"name\":\"Pat\"}"
  send PUT "/people/$ida/email" "{\"email\":\"ida$1@initech.com\"}"
  send GET "/callers?email=ida$1@initech.com"
  send DELETE "/people/$ida/placement"
}
expect_people() { [ "$(sql "select count(*) from person where company_id = $1")" = "$2" ]; }

while_busy call POST /claims/1/verify
expect_people 1 $people
while_busy call POST /moves '{"domain":"acme.com","kind":"acquisition","to_company_id":2}'
expect_people 2 $people
while_busy call POST /moves '{"domain":"acme.com","kind":"spin_off","to_company_id":1}'
expect_people 1 $people
while_busy call POST /moves '{"from_company_id":1,"kind":"acquisition","to_company_id":2}'
expect_people 2 $people
while_busy call POST /moves '{"domain":"acme.com","kind":"release"}'
expect_people 2 0
