// The limits in README.md and NOTES.md, on each side of the edge.
import json
import keys { KeyChecks }
import sql
import server/db { Schema }
import server/scenarios
import server/test_db
import ../database
import ../main
import ./desk { add_company, agent, file_claim, refusal, with_server }

with scenarios
with Keys, KeyChecks = desk.fake_keys()

test "a company may have 1,000 claims pending, whatever other companies have" {
  inserts: [Sql] = [
    "insert into company (name) values ('Acme')",
    "insert into claim (company_id, domain) select 1, n || '.acme.com' from generate_series(1, 999) n",
  ]

  test_db.run(main.main, database.Migrations.steps, inserts: inserts, () => {
    expect file_claim(agent(), 1, "last.com").status() == 201
    expect refusal(file_claim(agent(), 1, "extra.com")) == "409 too_many_claims"
    expect file_claim(agent(), add_company("Globex"), "extra.com").status() == 201

    expect agent().post("/claims/1/reject", "").status() == 200
    expect file_claim(agent(), 1, "extra.com").status() == 201
  })
}

test "a name has up to 200 characters, and a body up to 64 KiB" {
  with_server(() => {
    longest = json.object().put("name", "é".repeat(200)).finish()
    expect agent().post("/companies", longest).status() == 201
    expect agent().post("/companies", json.object().put("name", "a".repeat(201)).finish()).status()
      == 400

    largest = longest + " ".repeat(65_536 - longest.size)
    expect agent().post("/companies", largest).status() == 201
    expect agent().post("/companies", "{largest} ").status() == 413
  })
}
