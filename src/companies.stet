// The vendor's customers.
import error
import json { Json }
import sql { Row }
import server/db { Tx }
import server/http { Created }
import server/row
import server/verbs { Verbs }
import ./access { Agent, CompanyId }
import ./fields { Name }

pub fn add_routes(edit router: http.Router<Text>) { router.change("POST /companies", add_company) }

pub data Company is Json, Row { id: CompanyId, name: Text }
data NewCompany is Json { name: Name }

fn add_company(agent: Agent, edit tx: Tx, new: NewCompany) -> Created<Company> {
  Created(
    row.required(
      tx.execute_one<Company>(
        "insert into {access.companies(agent)} (name) values ({new.name}) returning *"
      )
    )
  )
}

// Fails with 404 if there's no such company.
pub fn find(agent: Agent, edit tx: Tx, id: CompanyId) -> Company {
  error.found(tx.find<Company>(access.companies(agent), id))
}
