// What an agent needs to know when someone calls: their company, its contract, and whether that
// covers them.
import json { Json }
import time
import server/db { Tx }
import server/http
import server/verbs { Verbs }
import ./access { Agent, Credential }
import ./companies { Company }
import ./contracts
import ./domains
import ./membership { Person }
import ./names { Email }
import ./people
import ./support { Contract }

pub fn add_routes(edit router: http.Router<Credential>) { router.query("GET /callers", look_up) }

pub data Lookup is http.Query { email: Email }

data Caller { person: Person?, company: Company?, contract: Contract?, has_support: Bool }
Caller is Json { writes_null = true }

// A caller who isn't in the directory yet has no `person`, and their domain gives their company.
// parameters.stet has to list this route's query inputs, or they're refused.
fn look_up(agent: Agent, edit tx: Tx, lookup: Lookup) -> Caller {
  email = lookup.email
  person = tx.one<Person>("select * from {people.directory(agent.user)} where email = {email}")
  company_id = if person is some(known) {
    known.company_id
  } else {
    domains.holder(agent, edit tx, email.domain)
  }

  company = if company_id is some(id) {
    some(companies.find(agent.user, edit tx, id))
  } else {
    none
  }

  contract = contracts.find(agent.user, edit tx, company_id)

  is_named_contact = person is some(known) and known.is_named_contact
  has_support = support.has_support(is_named_contact, contract, time.date(Clock.now()))
  Caller { person, company, contract, has_support }
}
