// Who can sign in: the desk's agents, and each company's administrators. Only agents manage these.
import error
import json { Json }
import sql { Row }
import server/auth
import server/db { Page, Tx }
import server/http { Created }
import server/row
import server/verbs { Verbs }
import ./access { AccountId, Agent, CompanyId, Credential, PersonId, Role }
import ./fields { Name, OfCompany, Paging }
import ./people

pub fn add_routes(edit router: http.Router<Credential>) {
  router.change("POST /agents", add_agent)
  router.change("POST /companies/:company_id/administrators", add_administrator)
  router.query("GET /accounts", list_accounts)
  router.change("DELETE /accounts/:id", remove_account)

  // A token is never stored, so a retry can't be sent the same one. It gets a new one.
  router.change("POST /accounts/:id/token", replace_token, key: :ignored)
}

data Account is Json, Row {
  id: AccountId,
  name: Text,
  role: Role,
  company_id: CompanyId?,
  person_id: PersonId?,
  token_issued_by: AccountId?,  // A token from before this was recorded has none.
}

data NewAgent is Json { name: Name }

fn add_agent(agent: Agent, edit tx: Tx, new: NewAgent) -> Created<Account> {
  Created(row.required(tx.execute_one<Account>("""
    insert into {access.accounts(agent)} (name, role) values ({new.name}, 'agent') returning *
    """)))
}

data NewAdministrator is Json { person_id: PersonId }

// An administrator is one of the company's people, so that the account can end when they leave.
fn add_administrator(
  agent: Agent,
  edit tx: Tx,
  company_id: CompanyId,
  new: NewAdministrator,
) -> Created<Account> {
  person = people.find_member(agent.user, edit tx, company_id, new.person_id)
  Created(
    tx.execute_one<Account>("""
      insert into {access.accounts(agent)} (name, role, company_id, person_id)
      values ({person.name}, 'administrator', {company_id}, {person.id})
      on conflict (person_id) do nothing returning *
      """)
      else fail error.conflict("They're an administrator already.", code: "already_administrator")
  )
}

// parameters.stet has to list this route's query inputs, or they're refused.
fn list_accounts(agent: Agent, edit tx: Tx, filter: OfCompany, paging: Paging) -> Page<Account> {
  var rows = access.accounts(agent)
  if filter.company_id is some(id) { rows = rows.where("company_id = {id}") }
  tx.page<Account>(rows, "id", paging.page())
}

// An agent may have kept the tokens that they issued, so those end too.
fn remove_account(agent: Agent, edit tx: Tx, id: AccountId) {
  refuse_first_agent(id)
  tx.execute("""
    update {access.accounts(agent)} set token_hash = null, token_issued_by = null
    where token_issued_by = {id}
    """)
  tx.must_change("delete from {access.accounts(agent)} where id = {id}")
}

// The account's last token stops working.
fn replace_token(agent: Agent, edit tx: Tx, id: AccountId) -> http.Response {
  refuse_first_agent(id)
  account = error.found(tx.find<Account>(access.accounts(agent), id))
  is_another_agent = account.role == :agent and id != agent.account
  if is_another_agent and agent.account != access.first_agent {
    fail error.forbidden("Only account 1 may issue a token for another agent.")
  }

  token = auth.new_token()
  tx.must_change("""
    update {access.accounts(agent)} set token_hash = {token.hash}, token_issued_by = {agent.account}
    where id = {id}
    """)
  http.json_with_token(201, "token", token)
}

fn refuse_first_agent(id: AccountId) {
  if id == access.first_agent {
    fail error.conflict("That account goes by the setting ADMIN_TOKEN.", code: "first_agent")
  }
}
