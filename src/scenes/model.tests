// Runs generated actions on the server and on a plain model, which is written from SPEC.md and
// NOTES.md and calls none of the server's code.
import keys { KeyChecks }
import time { Date }
import server/scenarios { Reply, TestClient, move_clock }
import ./desk {
  Deal, add_administrator, add_company, add_person, agent, appoint, carry_out, close, file_claim,
  has_support, ids, log_in, name_contact, place, preview, raise, set_contract, ticket_ids, verify,
  with_server,
}

with scenarios
with Keys, KeyChecks = desk.fake_keys()

// Ids are given out in order, so these are the server's own.
type Company = Int where 1 <= it <= 3
type Person = Int where 4 <= it <= 9
type Places = Int where 0 <= it <= 3
type Site = acme | eu | lab | globex | gmail
type Shared = hotmail_com_au | mail_gmx_fr | bk_ru | com_es | onmicrosoft_com
type Kind = acquisition | spin_off

// A contract's first and last days, counted from the day that it's set.
table Term     | first: Int | last: Int {
  ended        | -1         | -1
  today_only   | 0          | 0
  running      | -1         | 99
  yet_to_start | 1          | 99
}

const companies: [Company] = [1, 2, 3]
const persons: [Person] = [4, 5, 6, 7, 8, 9]
const homes: [Site] = [:acme, :eu, :eu, :lab, :globex, :gmail]

table domain_of(site: Site) -> Str {
  :acme   => "acme.com"
  :eu     => "eu.acme.com"
  :lab    => "lab.eu.acme.com"
  :globex => "globex.com"
  :gmail  => "gmail.com"
}

fn email_of(person: Person) -> Text { "p{person}@{domain_of(homes[person - 4])}" }

// Days count from the one that the scene begins on.
fn date_of(day: Int) -> Text {
  date = Date { year: 2027, month: 3, day: 1 }.plus_days(day) else panic("it's within a year")
  date.text()
}

type Action =
  | claim_and_verify(Site, Company)
  | claim_shared(Shared, Company)
  | hand_over(Site, Kind, Company, holds_first_back: Bool)
  | release(Site)
  | place(Person, Company)
  | end_placement(Person)
  | set_contract(Company, Places, Term)
  | next_day
  | name_contact(Person)
  | remove_contact(Person)
  | appoint(Person)
  | raise(Person)
  | close_first_of(Person)

type Actions = List<Action> where it.size <= 12

data Ticket { id: Int, person: Person, company: Company, is_open: Bool = true }

data Account { client: TestClient, person: Person, company: Company, has_ended: Bool = false }

data Model {
  today: Int = 0,
  owners: Map<Site, Company> = Map(),
  placed: Map<Person, Company> = Map(),
  allowances: Map<Company, Places> = Map(),
  terms: Map<Company, (Int, Int)> = Map(),
  contacts: Map<Person, Company> = Map(),
  tickets: List<Ticket> = [],
  accounts: List<Account> = [],
}

fn Model.owner(self, site: Site) -> Company? {
  match site {
    :lab => @owners.get(:lab) else @owners.get(:eu) else @owners.get(:acme)
    :eu => @owners.get(:eu) else @owners.get(:acme)
    else => @owners.get(site)
  }
}

fn Model.company_of(self, person: Person) -> Company? {
  @placed.get(person) else @owner(homes[person - 4])
}

fn Model.is_in_force(self, company: Company) -> Bool {
  @terms.get(company) is some((first, last)) and first <= @today <= last
}

fn Model.is_administrator(self, person: Person) -> Bool {
  @accounts.any(account => account.person == person and not account.has_ended)
}

fn Model.has_support(self, person: Person) -> Bool {
  @contacts.get(person) is some(company) and @is_in_force(company)
}

fn Model.taken(self, company: Company) -> Int {
  persons.count(person => @contacts.get(person) == company)
}

fn Model.has_room(self, company: Company) -> Bool {
  @taken(company) < (@allowances.get(company) else 0)
}

fn Model.drop_leavers(edit self) {
  for person in persons {
    if @contacts.get(person) != @company_of(person) { _ = @contacts.swap_remove(person) }
  }

  for at, account in copy @accounts {
    if account.company != @company_of(account.person) { @accounts[at].has_ended = true }
  }
}

fn expect_status(reply: Reply, works: Bool, refused_with: Int = 409) {
  expect if works { 200 <= reply.status() <= 204 } else { reply.status() == refused_with }
}

fn Model.act(edit self, action: Action) {
  match action {
    :claim_and_verify(site, company) => {
      filed = file_claim(agent(), company, domain_of(site))
      is_new = site != :gmail and @owners.get(site) != company
      expect_status(filed, is_new, if site == :gmail { 422 } else { 409 })
      if not is_new { return }

      is_free = (@owner(site) else company) == company
      expect_status(verify(filed.int_at("id")), is_free)
      expect_status(agent().delete("/claims/{filed.int_at("id")}"), not is_free)
      if is_free { @owners[site] = company }
    }
    :claim_shared(domain, company) => {
      expect_status(file_claim(agent(), company, domain.name.replace("_", ".")), false, 422)
    }
    :hand_over(site, kind, company, holds_first_back) => {
      @hand_over(site, kind, company, holds_first_back)
    }
    :release(site) => {
      before = copy self
      _ = @owners.swap_remove(site)
      @drop_leavers()
      @expect_move(before, site, desk.release(domain_of(site)), before.owners.has(site))
    }
    :place(person, company) => {
      expect_status(place(person, company), true)
      @placed[person] = company
    }
    :end_placement(person) => {
      expect_status(agent().delete("/people/{person}/placement"), true)
      _ = @placed.swap_remove(person)
    }
    :set_contract(company, places, term) => {
      fits = @taken(company) <= places
      (first, last) = (@today + term.first, @today + term.last)
      expect_status(
        set_contract(company, places, ends_on: date_of(last), starts_on: date_of(first)),
        fits,
      )
      if fits {
        @allowances[company] = places
        @terms[company] = (first, last)
      }
    }
    :next_day => {
      move_clock(24h)
      @today += 1
    }
    :name_contact(person) => {
      company = @company_of(person) else 1
      may = @company_of(person) == company and (@contacts.has(person) or @has_room(company))
      expect_status(name_contact(agent(), company, person), may)
      if may { @contacts[person] = company }
    }
    :remove_contact(person) => {
      reply = agent().delete("/companies/{@company_of(person) else 1}/contacts/{person}")
      expect_status(reply, @contacts.swap_remove(person) is not none, 404)
    }
    :appoint(person) => {
      company = @company_of(person) else 1
      may = @company_of(person) == company and not @is_administrator(person)
      reply = appoint(person, company)
      expect_status(reply, may)
      if may {
        @accounts.push(Account { client: log_in("p{person}", reply.int_at("id")), person, company })
      }
    }
    :raise(person) => {
      reply = raise(person)
      expect_status(reply, @has_support(person))
      if @has_support(person) and @company_of(person) is some(company) {
        @tickets.push(Ticket { id: reply.int_at("id"), person, company })
      }
    }
    :close_first_of(person) => for edit ticket in @tickets {
      if ticket.person == person and ticket.is_open {
        expect_status(close(ticket.id), true)
        ticket.is_open = false
        break
      }
    }
  }

  @drop_leavers()
}

fn Model.hand_over(edit self, site: Site, kind: Kind, buyer: Company, holds_first_back: Bool) {
  before = copy self
  var deal = Deal { domain: domain_of(site), kind: "{kind}", to_company_id: buyer }
  if (@owner(site) else buyer) == buyer { return @expect_move(before, site, deal, false) }

  @owners[site] = buyer
  @drop_leavers()
  movers = persons.filter(person => @company_of(person) != before.company_of(person))
  affected = @tickets.filter(ticket => {
    ticket.is_open and ticket.company == before.owner(site) and movers.has(ticket.person)
  })

  if holds_first_back and affected.first() is some(ticket) { deal.hold_back = [ticket.id] }
  takes_tickets = kind == :acquisition or @is_in_force(buyer)
  may_follow = affected.filter(ticket => takes_tickets and not deal.hold_back.has(ticket.id))

  for (was_contact, is_waiting) in [(true, true), (true, false), (false, true), (false, false)] {
    for person in movers {
      if before.contacts.has(person) == was_contact
          and may_follow.any(ticket => ticket.person == person) == is_waiting
          and @has_room(buyer) {
        @contacts[person] = buyer
      }
    }
  }

  supported = persons.filter(person => @has_support(person))
  for edit ticket in @tickets {
    if affected.has(ticket)
        and not deal.hold_back.has(ticket.id)
        and (kind == :acquisition or supported.has(ticket.person)) {
      ticket.company = buyer
    }
  }

  @expect_move(before, site, deal, true)
}

// Expects the preview, and then the move, to list just what differs from `before`.
fn Model.expect_move(self, before: Model, site: Site, deal: Deal, works: Bool) {
  shown = preview(deal)
  expect_status(shown, works)
  done = carry_out(deal)
  expect_status(done, works)
  if not works { return }

  expect done.body == shown.body
  expect shown.int_at("from_company_id") == before.owner(site)
  expect shown.json_at("to_company_id").to_int() == @owner(site)

  movers = persons.filter(p => @company_of(p) != before.company_of(p))
  expect ids(shown, "rehomed") == movers
  expect ids(shown, "named_contacts").sorted() == movers.filter(p => @contacts.has(p))
  expect ids(shown, "lose_administration")
    == persons.filter(p => before.is_administrator(p) and not @is_administrator(p))
  expect ids(shown, "gain_support")
    == persons.filter(p => @has_support(p) and not before.has_support(p))
  expect ids(shown, "lose_support")
    == persons.filter(p => before.has_support(p) and not @has_support(p))
  expect ticket_ids(shown, "tickets_following")
    == @tickets.filter(ticket => not before.tickets.has(ticket)).map(ticket => ticket.id)

  staying = @tickets.filter(ticket => {
    ticket.is_open and ticket.company == before.owner(site) and movers.has(ticket.person)
  })

  expect ticket_ids(shown, "tickets_staying") == staying.map(ticket => ticket.id)
}

fn Model.tickets_of(self, company: Company) -> List<Int> {
  @tickets.filter(ticket => ticket.company == company).map(ticket => ticket.id)
}

fn Model.compare(self, administrators: [TestClient]) {
  for company in companies {
    admin = administrators[company - 1]

    // The first of each company's people is its administrator.
    expect ids(admin.get("/people"))[1..] == persons.filter(p => @company_of(p) == company)
    expect ids(admin.get("/companies/{company}/contacts"))
      == persons.filter(p => @contacts.get(p) == company)
    expect ids(admin.get("/tickets")) == @tickets_of(company)
  }

  for account in @accounts {
    reply = account.client.get("/tickets")
    expect if account.has_ended {
      reply.status() == 401
    } else {
      ids(reply) == @tickets_of(account.company)
    }
  }
}

// This leaves each kind of move something to do.
const opening: [Action] = [
  :claim_and_verify(:acme, 1),
  :claim_and_verify(:globex, 2),
  :set_contract(1, 3, :running),
  :set_contract(2, 2, :running),
  :set_contract(3, 3, :running),
  :name_contact(5),
  :name_contact(6),
  :name_contact(7),
  :name_contact(8),
  :raise(5),
  :close_first_of(5),
  :raise(6),
  :raise(7),
  :appoint(4),
  :appoint(7),
]

test "the server agrees with a plain model" (actions: Actions) {
  set_time_limit(10m)
  play(actions)
}

// A short search may not come upon these.
test "it agrees about a spin-off whose contract starts the next day" {
  play([
    :set_contract(3, 2, :yet_to_start),
    :hand_over(:eu, :spin_off, 3, holds_first_back: false),
    :raise(5),
    :next_day,
    :raise(5),
    :hand_over(:eu, :acquisition, 2, holds_first_back: false),
  ])
}

test "it agrees about an administrator who is moved out and back" {
  play([
    :hand_over(:eu, :acquisition, 2, holds_first_back: true),
    :appoint(7),
    :release(:eu),
    :appoint(7),
    :place(7, 3),
  ])
}

fn play(actions: [Action]) {
  with_server(() => {
    administrators = companies.map(n => add_administrator("admin{n}", add_company("Company {n}")))
    for person in persons { expect add_person(email_of(person)) == person }

    var model = Model {}
    for action in opening { model.act(action) }
    for action in actions {
      model.act(action)
      model.compare(administrators)
    }

    for person in persons {
      expect has_support(email_of(person)) == model.has_support(person)
    }
  })
}
