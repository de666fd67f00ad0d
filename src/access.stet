// Who is calling, and which rows they may reach. A statement takes each table from one of these
// functions, so a handler can't forget the rule.

import error
import json { Json }
import keys
import sql { Everyone, Row, Rows, Writable }
import server/auth
import server/db { Tx }
import server/http { SignedIn }
import server/row_ids { Id }
import server/tables
import server/verbs
import ./parameters

// ## Callers

// In order of rank, since the library knows a role by its number.
pub type Role = administrator | agent
pub Role is Json
pub Role is Row

// A migration adds this account. Its token is the setting ADMIN_TOKEN.
pub const first_agent = AccountId(1)

data Login is Row { id: AccountId, role: Role, company_id: CompanyId?, token_hash: List<u8>? }

// What a request signed in with. ADMIN_TOKEN has no stored hash.
pub type Credential { account: AccountId, token_hash: List<u8>? }

// The library keeps idempotency keys under this, so they outlast a token.
fn Credential.owner(self) -> Text { "{@account}" }

// Every other token is stored, as its hash.
pub fn sign_in(request: http.SignInRequest, admin_token: keys.Key) -> auth.SignIn<Credential> {
  proof = auth.verify_key("ADMIN_TOKEN", request.bearer(), admin_token) catch e {
    return auth.key_unavailable(e)
  }

  if proof is not none {
    return auth.by_proof_lookup_with_id(
      proof,
      _ => :found(Credential { account: first_agent, token_hash: none }, Int(Role.agent)),
      credential => credential.owner(),
    )
  }

  auth.by_hash_with_id(
    request.bearer(),
    hash => {
      login = Accounts.whole().find_by_token<Login>("token_hash", hash) else return :unknown
      :found(Credential { account: login.id, token_hash: login.token_hash }, Int(login.role))
    },
    credential => credential.owner(),
  )
}

type Reach = every_company | only(CompanyId)

// Every route but the health check admits a User or an Agent, so that's where its query is checked.
pub data Given { request: http.Request }

// An agent, who reaches every company's rows, or an administrator, who reaches their own company's.
pub check User { reach: Reach }

pub User is verbs.Caller<Credential> {
  checks = ["account"]
  fn admit(take by: SignedIn<Credential>, given: Given, edit tx: Tx) -> User {
    user = admit_user(by, edit tx)
    parameters.check_query(given.request)
    user
  }
}

pub check Agent { pub readonly account: AccountId, pub readonly user: User }

pub Agent is verbs.Caller<Credential> {
  checks = ["account", "agent"]
  role = Int(Role.agent)

  fn admit(take by: SignedIn<Credential>, given: Given, edit tx: Tx) -> Agent {
    claim if succeeds { result.user.reach is :every_company }
    claim if succeeds { result.account == by.id.account }

    user = admit_user(by, edit tx)
    if user.reach is not :every_company { fail error.forbidden() }
    parameters.check_query(given.request)
    Agent { account: by.id.account, user }
  }
}

// A request is signed in before its body arrives, so the account is read again in its transaction.
// Otherwise a caller who held the body back could act after a move, or after losing their token.
fn admit_user(by: SignedIn<Credential>, edit tx: Tx) -> User {
  claim if succeeds {
    last current_login(_, by.id.account) returned login
      and login.token_hash == by.id.token_hash
      and (result.reach is :every_company) == (login.role == :agent)
      and if result.reach is :only(company) { login.company_id == company }
  }

  login = current_login(edit tx, by.id.account)
  if login.token_hash != by.id.token_hash { fail error.new(401, code: "token_replaced") }
  User { reach: login.reach() }
}

fn current_login(edit tx: Tx, account: AccountId) -> Login {
  tx.find<Login>(Accounts.rows(), account) else fail error.new(401, code: "account_ended")
}

fn Login.reach(self) -> Reach {
  claim (result is :every_company) == (@role == :agent)
  claim if result is :only(company) { @company_id == company }

  match @role {
    :agent => :every_company
    :administrator => :only(@company_id else panic("a constraint gives them a company"))
  }
}

// Narrows a table that has a company_id to the user's rows.
fn User.narrow<T: sql.Named>(self, take rows: Writable<T, Everyone>) -> Writable<T, Everyone> {
  match @reach {
    :every_company => rows
    :only(company) => rows.restrict_to("company_id = {company}")
  }
}

// ## Tables
// A function that's named for a table gives an agent all of it. Those that end in `of` give a user
// what they may reach.

pub type Companies {}
Companies is tables.Shared { name = "company" }

pub Companies is row_ids.Table {
  Key = Int
  fn column() -> row_ids.Column { Companies.whole().ids_in("id") }
}

pub type CompanyId = Id<Companies>

pub fn companies(_: Agent) -> Writable<Companies, Everyone> { Companies.rows() }

pub fn companies_of(user: User) -> Rows<Companies> {
  match user.reach {
    :every_company => Companies.rows().read_only()
    :only(company) => Companies.rows().where("id = {company}").read_only()
  }
}

pub type PublicDomains {}
PublicDomains is tables.Shared { name = "public_domain" }

pub fn public_domains(_: Agent) -> Writable<PublicDomains, Everyone> { PublicDomains.rows() }

// These are no company's, and anyone's claim is checked against them all.
pub fn public_domains_of(_: User) -> Rows<PublicDomains> { PublicDomains.rows().read_only() }

pub type Domains {}
Domains is tables.Shared { name = "domain" }

pub fn domains(_: Agent) -> Writable<Domains, Everyone> { Domains.rows() }
pub fn domains_of(user: User) -> Rows<Domains> { user.narrow(Domains.rows()).read_only() }

pub type Claims {}
Claims is tables.Shared { name = "claim" }

pub Claims is row_ids.Table {
  Key = Int
  fn column() -> row_ids.Column { Claims.whole().ids_in("id") }
}

pub type ClaimId = Id<Claims>

pub fn claims(_: Agent) -> Writable<Claims, Everyone> { Claims.rows() }
pub fn claims_of(user: User) -> Writable<Claims, Everyone> { user.narrow(Claims.rows()) }

pub type People {}
People is tables.Shared { name = "person" }

pub People is row_ids.Table {
  Key = Int
  fn column() -> row_ids.Column { People.whole().ids_in("id") }
}

pub type PersonId = Id<People>

pub fn people(_: Agent) -> Writable<People, Everyone> { People.rows() }
pub fn people_of(user: User) -> Rows<People> { user.narrow(People.rows()).read_only() }

pub type PersonDomains {}
PersonDomains is tables.Shared { name = "person_domain" }

pub fn person_domains(_: Agent) -> Writable<PersonDomains, Everyone> { PersonDomains.rows() }

pub type Accounts {}
Accounts is tables.Shared { name = "account" }

pub Accounts is row_ids.Table {
  Key = Int
  fn column() -> row_ids.Column { Accounts.whole().ids_in("id") }
}

pub type AccountId = Id<Accounts>

pub fn accounts(_: Agent) -> Writable<Accounts, Everyone> { Accounts.rows() }
pub fn accounts_of(user: User) -> Rows<Accounts> { user.narrow(Accounts.rows()).read_only() }

pub type Contracts {}
Contracts is tables.Shared { name = "contract" }

pub fn contracts(_: Agent) -> Writable<Contracts, Everyone> { Contracts.rows() }
pub fn contracts_of(user: User) -> Rows<Contracts> { user.narrow(Contracts.rows()).read_only() }

pub type Contacts {}
Contacts is tables.Shared { name = "named_contact" }

pub fn contacts_of(user: User) -> Writable<Contacts, Everyone> { user.narrow(Contacts.rows()) }

pub type Tickets {}
Tickets is tables.Shared { name = "ticket" }

pub Tickets is row_ids.Table {
  Key = Int
  fn column() -> row_ids.Column { Tickets.whole().ids_in("id") }
}

pub type TicketId = Id<Tickets>

pub fn tickets(_: Agent) -> Writable<Tickets, Everyone> { Tickets.rows() }
pub fn tickets_of(user: User) -> Rows<Tickets> { user.narrow(Tickets.rows()).read_only() }
