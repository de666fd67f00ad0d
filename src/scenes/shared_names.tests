// Draws names at which strangers have addresses, and tries each way that a company could get one.
import keys { KeyChecks }
import sql
import server/db { Schema }
import server/scenarios
import server/test_db
import ../database
import ../main
import ./desk { add_person, agent, company_of, file_claim, give_domain, refusal, verify }

with scenarios
with Keys, KeyChecks = desk.fake_keys()

type Letter = u8 where 'a' <= it <= 'z'
data Country { first: Letter, second: Letter }

fn Country.code(self) -> Text { "{Char(@first)}{Char(@second)}" }

type Sector = ac | co | com | edu | gov | net | org
type Suffix = national(Sector, Country) | microsoft

fn Suffix.domain(self) -> Text {
  match self {
    :national(sector, country) => "{sector}.{country.code()}"
    :microsoft => "onmicrosoft.com"
  }
}

const acme = 1
const globex = 2

// Starts the server on a database from when only the listed names were refused.
fn with_old_database(rows: [Sql], scene: fn()) {
  companies: List<Sql> = ["insert into company (name) values ('Acme'), ('Globex')"]
  test_db.run(main.main, database.Migrations.steps[..22], inserts: companies + rows, scene)
}

fn pending(company: Int, name: Str) -> Sql {
  "insert into claim (company_id, domain) values ({company}, {name})"
}

// Expects the first claim to be a pending one on `name`.
fn expect_nobody_gets(name: Str) {
  expect refusal(file_claim(agent(), acme, name)) == "422 public_domain"
  expect refusal(verify(1)) == "422 public_domain"
  expect company_of(add_person("stranger@{name}")) is none
  expect agent().delete("/claims/1").status() == 204
}

test "no company gets a suffix, and each can have its own name below it" (suffix: Suffix) {
  name = suffix.domain()
  with_old_database([pending(globex, name)], () => {
    expect_nobody_gets(name)
    expect refusal(agent().put("/public-domains/{name}", "")) == "422 registry"

    give_domain(acme, "acme.{name}")
    expect company_of(add_person("ann@acme.{name}")) == acme
    expect company_of(add_person("bo@rival.{name}")) is none
  })
}
