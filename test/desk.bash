# Starts the built program, and defines the steps that the scripts share.
export ADMIN_TOKEN=a-token-for-this-script-alone
"$PROGRAM" > server.log 2>&1 &
server=$!
trap 'rm -f is_busy; kill $server; wait || true' EXIT
curl -sf --retry 60 --retry-delay 1 --retry-all-errors "$URL/healthz" > /dev/null

# call METHOD PATH [BODY] leaves the reply in reply.json.
call() {
  curl -sS --fail-with-body -o reply.json -w "$1 $2: %{http_code} in %{time_total} s\n" \
    -X "$1" "$URL$2" -H "authorization: Bearer $ADMIN_TOKEN" ${3:+--json "$3"} \
    || { cat reply.json server.log; exit 1; }
}
expect() { jq -e "$1" reply.json > /dev/null || { echo "not so: $1"; exit 1; }; }
sql() { psql "$DATABASE_URL" -qAt -v ON_ERROR_STOP=1 -c "$1"; }
contract() { echo "{\"plan\":\"Gold\",\"allowance\":$1,\"starts_on\":\"2020-01-01\"}"; }

# add_people COUNT adds the directory's first people, all below acme.com and in no company.
add_people() {
  for first in $(seq 1 50000 $1); do
    sql "insert into person (email, name)
        select 'p' || n || '@site' || n % 1000 || '.acme.com', 'Person ' || n
        from generate_series($first, least($first + 49999, $1)) n;
      insert into person_domain
        select id, unnest(array[split_part(email, '@', 2), 'acme.com', 'com']) from person
        where id >= $first;
      analyze person, person_domain"
  done
}

# while_busy COMMAND… runs a command while the function desk_work is called again and again, with a
# new number each time. That makes its requests with `send`, and they all have to succeed.
while_busy() {
  touch is_busy
  (while [ -e is_busy ]; do desk_work "$(date +%s%N)"; sleep 0.2; done > statuses.txt) &
  local worker=$!
  "$@"
  rm is_busy
  wait $worker
  [ -s statuses.txt ]
  if grep -v '^2' statuses.txt; then exit 1; fi
}
send() {
  curl -s -o /dev/null -w "%{http_code} $1 $2\n" \
    -X "$1" "$URL$2" -H "authorization: Bearer $ADMIN_TOKEN" ${3:+--json "$3"}
}
