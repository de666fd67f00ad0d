// Who is calling, and which rows they may reach. A statement takes each table from one of these
// functions, so a handler can't forget the rule.

import json { Json }
import keys
import sql { Everyone, Row, Rows, Writable }
import server/auth
import server/http { Staff }
import server/row_ids { Id }
import server/tables

// ## Callers

// In order of rank, since the library knows a role by its number.
pub type Role = administrator | agent
pub Role is Json
pub Role is Row

pub type Agent = Staff<Text>

// The account of the agent whose token is the setting ADMIN_TOKEN.
const first_agent_id = 1

pub fn sign_in(request: http.SignInRequest, admin_token: keys.Key) -> auth.SignIn<Text> {
  proof = auth.verify_key("ADMIN_TOKEN", request.bearer(), admin_token) catch e {
    return auth.key_unavailable(e)
  }

  auth.by_proof_lookup(proof, _ => :found("{first_agent_id}", Int(Role.agent)))
}

// ## Tables

pub type Companies {}
Companies is tables.Shared { name = "company" }

pub Companies is row_ids.Table {
  Key = Int
  fn column() -> row_ids.Column { Companies.whole().ids_in("id") }
}

pub type CompanyId = Id<Companies>

pub fn companies(_: Agent) -> Writable<Companies, Everyone> { Companies.rows() }

pub type PublicDomains {}
PublicDomains is tables.Shared { name = "public_domain" }

pub fn public_domains() -> Rows<PublicDomains> { PublicDomains.rows().read_only() }
pub fn public_domains_for(_: Agent) -> Writable<PublicDomains, Everyone> { PublicDomains.rows() }

pub type Domains {}
Domains is tables.Shared { name = "domain" }

pub fn domains(_: Agent) -> Writable<Domains, Everyone> { Domains.rows() }

pub type Claims {}
Claims is tables.Shared { name = "claim" }

pub Claims is row_ids.Table {
  Key = Int
  fn column() -> row_ids.Column { Claims.whole().ids_in("id") }
}

pub type ClaimId = Id<Claims>

pub fn claims(_: Agent) -> Writable<Claims, Everyone> { Claims.rows() }

pub type People {}
People is tables.Shared { name = "person" }

pub People is row_ids.Table {
  Key = Int
  fn column() -> row_ids.Column { People.whole().ids_in("id") }
}

pub type PersonId = Id<People>

pub fn people(_: Agent) -> Writable<People, Everyone> { People.rows() }

pub type PersonDomains {}
PersonDomains is tables.Shared { name = "person_domain" }

pub fn person_domains(_: Agent) -> Writable<PersonDomains, Everyone> { PersonDomains.rows() }
