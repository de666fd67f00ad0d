// Each company's contract, and the named contacts that it allows. The database refuses any change
// that would leave a company with more contacts than that.
import error
import sql
import time
import server/db { Page, Tx }
import server/http
import server/row
import server/verbs { Verbs }
import ./access { Agent, CompanyId, Credential, PersonId, User }
import ./companies
import ./fields { Paging }
import ./membership { Person }
import ./people
import ./support { Contract }

pub fn add_routes(edit router: http.Router<Credential>) {
  router.change("PUT /companies/:company_id/contract", set_contract)
  router.query("GET /companies/:company_id/contract", show_contract)
  router.query("GET /companies/:company_id/contacts", list_contacts)
  router.change("PUT /companies/:company_id/contacts/:person_id", name_contact)
  router.change("DELETE /companies/:company_id/contacts/:person_id", remove_contact)
}

// Returns none if there's no company, or it has no contract.
pub fn find(user: User, edit tx: Tx, company_id: CompanyId?) -> Contract? {
  tx.one<Contract>("select * from {access.contracts_of(user)} where company_id = {try company_id}")
}

fn show_contract(user: User, edit tx: Tx, company_id: CompanyId) -> Contract {
  error.found(find(user, edit tx, company_id))
}

fn set_contract(agent: Agent, edit tx: Tx, company_id: CompanyId, contract: Contract) {
  // Contacts who have support today keep it, unless the new terms have already ended.
  claim if succeeds {
    last find(_, _, company_id) returned current
      and last Clock.now returned now
      and if support.has_support(true, current, time.date(now)) {
        support.has_support(true, contract, time.date(now))
          or (contract.ends_on is some(end) and end < time.date(now))
      }
  }

  _ = companies.find(agent.user, edit tx, company_id)
  if contract.ends_on is some(last) and last.is_before(contract.starts_on) {
    fail error.with_field(error.bad_request("A contract can't end before it starts."), "ends_on")
  }

  replaced = find(agent.user, edit tx, company_id)

  // This is sent at once, so that terms that the database can't store get their 400 first. The
  // refusal below rolls it back, and the allowance is only checked at the commit.
  _ = tx.execute_and_count("""
    insert into {access.contracts(agent)} (company_id, plan, allowance, starts_on, ends_on)
    values ({company_id}, {contract.plan}, {contract.allowance}, {contract.starts_on}, {contract.ends_on})
    on conflict (company_id) do update set plan = excluded.plan, allowance = excluded.allowance,
      starts_on = excluded.starts_on, ends_on = excluded.ends_on
    """)

  today = time.date(Clock.now())
  if replaced is some(terms) and terms.is_in_force(today) and contract.starts_on.is_after(today) {
    fail error.conflict(
      "That would end support today. Extend ends_on, or save the new terms on their first day.",
      code: "contract_in_force",
    )
  }
}

// parameters.stet has to list this route's query inputs, or they're refused.
fn list_contacts(user: User, edit tx: Tx, company_id: CompanyId, paging: Paging) -> Page<Person> {
  _ = companies.find(user, edit tx, company_id)
  contacts = people.directory(user).where("company_id = {company_id} and is_named_contact")
  tx.page<Person>(contacts, "id", paging.page())
}

pub fn count_contacts(user: User, edit tx: Tx, company_id: CompanyId?) -> Size {
  id = company_id else return 0
  row.required(
    tx.one<Size>("select count(*) from {access.contacts_of(user)} where company_id = {id}")
  )
}

fn name_contact(user: User, edit tx: Tx, company_id: CompanyId, person_id: PersonId) {
  person = people.find_member(user, edit tx, company_id, person_id)
  if find(user, edit tx, company_id) is none {
    fail error.conflict("The company has no contract.", code: "no_contract")
  }

  if not person.is_named_contact { add_contacts(user, edit tx, company_id, [person_id]) }
}

data NamedContact is sql.Row { company_id: CompanyId, person_id: PersonId }

pub fn add_contacts(user: User, edit tx: Tx, company_id: CompanyId, ids: [PersonId]) {
  contacts = ids.map(person_id => NamedContact { company_id, person_id })
  _ = tx.insert_all(access.contacts_of(user), contacts)
}

fn remove_contact(user: User, edit tx: Tx, company_id: CompanyId, person_id: PersonId) {
  tx.must_change("""
    delete from {access.contacts_of(user)} where company_id = {company_id} and person_id = {person_id}
    """)
}
