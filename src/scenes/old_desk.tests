// Helpers for the scenes that upgrade an old database, and the rows that one may hold.
import sql
import server/db { Schema }
import server/test_db
import ../database
import ../main
import ../names { domain }

// The migrations up to public_domain_has_one_spelling. At that point only the listed names were
// refused, and nobody recorded who issued a token.
const old_step_count = 22

pub const acme = 1
pub const globex = 2

// Starts today's server on a database from then, which has those two companies and `rows`.
pub fn with_old_database(rows: [Sql], scene: fn()) {
  companies: List<Sql> = ["insert into company (name) values ('Acme'), ('Globex')"]
  test_db.run(
    main.main,
    database.Migrations.steps[..old_step_count],
    inserts: companies + rows,
    scene,
  )
}

pub fn pending(company: Int, name: Str) -> Sql {
  "insert into claim (company_id, domain) values ({company}, {name})"
}

pub fn listed(name: Str) -> Sql { "insert into public_domain (name) values ({name})" }

// The company has verified `name`, and someone there has joined it.
pub fn verified(company: Int, name: Str) -> Sql {
  email = "x@{name}"
  enclosing = domain(name).enclosing()
  """
    with verified as (insert into domain values ({name}, {company}, now())),
      x as (insert into person (email, name, company_id) values ({email}, 'X', {company}) returning id)
    insert into person_domain select id, unnest({enclosing}::text[]) from x
    """
}

// The company has verified `name`, and nobody has an address there.
pub fn unused(company: Int, name: Str) -> Sql {
  "insert into domain values ({name}, {company}, now())"
}
