// The vendor's customers.
import error
import json { Json }
import sql { Row }
import server/db { Page, Tx }
import server/http { Created }
import server/row
import server/verbs { Verbs }
import ./access { Agent, CompanyId, Credential, User }
import ./fields { Name, Paging }

pub fn add_routes(edit router: http.Router<Credential>) {
  router.change("POST /companies", add_company)
  router.query("GET /companies", list_companies)
  router.query("GET /companies/:id", find)
}

pub data Company is Json, Row { id: CompanyId, name: Text }
data NewCompany is Json { name: Name }

fn add_company(agent: Agent, edit tx: Tx, new: NewCompany) -> Created<Company> {
  Created(
    row.required(
      tx.execute_one<Company>(
        "insert into {access.companies(agent)} (name) values ({new.name}) returning *"
      )
    )
  )
}

// parameters.stet has to list this route's query inputs, or they're refused.
fn list_companies(user: User, edit tx: Tx, paging: Paging) -> Page<Company> {
  tx.page<Company>(access.companies_of(user), "id", paging.page())
}

// Fails with 404 if there's no such company, or the user may not see it.
pub fn find(user: User, edit tx: Tx, id: CompanyId) -> Company {
  error.found(tx.find<Company>(access.companies_of(user), id))
}
