// Runs generated actions on the server and on a plain model, which is written from SPEC.md,
// README.md and NOTES.md and calls none of the server's code.
import json
import keys { KeyChecks }
import time { Date }
import server/scenarios { Reply, TestClient, move_clock }
import ./desk {
  Move, add_administrator, add_company, add_person, agent, appoint, carry_out, change_address,
  close, file_claim, has_support, ids, log_in, name_contact, place, preview, raise, refusal,
  refused, set_contract, ticket_ids, verify, with_server,
}

with scenarios
with Keys, KeyChecks = desk.fake_keys()

// Ids are given out in order, so these are the server's own.
type Company = Int where 1 <= it <= 3
type Person = Int where 1 <= it <= 9
type Member = Int where 4 <= it <= 9  // The first three are the companies' administrators.
type Places = Int where 0 <= it <= 3
type Site = acme | eu | lab | globex | gmail
type Shared = hotmail_com_au | mail_gmx_fr | bk_ru | com_es | onmicrosoft_com
type Kind = acquisition | spin_off

// A contract's first and last days, counted from the day that it's set.
table Term     | first: Int | last: Int {
  ended        | -1         | -1
  today_only   | 0          | 0
  running      | -1         | 99
  yet_to_start | 1          | 99
}

const companies: [Company] = [1, 2, 3]
const persons: [Person] = [1, 2, 3, 4, 5, 6, 7, 8, 9]
const homes: [Site] = [:gmail, :gmail, :gmail, :acme, :eu, :eu, :lab, :globex, :gmail]

table domain_of(site: Site) -> Str {
  :acme   => "acme.com"
  :eu     => "eu.acme.com"
  :lab    => "lab.eu.acme.com"
  :globex => "globex.com"
  :gmail  => "gmail.com"
}

// Everyone starts with the mailbox of their own number, at their home.
data Address { mailbox: Person, site: Site }

fn Address.email(self) -> Text { "p{@mailbox}@{domain_of(@site)}" }

// Days count from the one that the scene begins on.
fn date_of(day: Int) -> Text {
  date = Date { year: 2027, month: 3, day: 1 }.plus_days(day) else panic("it's within a year")
  date.text()
}

type Subject = one(Site) | several(Site, Site, Site?) | whole(Company)

// A list of people in a request. Most lists would be refused, so `eligible` drops those who don't
// belong in it.
type Pick = left_out | eligible(List<Person>) | exactly(List<Person>)

fn Pick.from(self, eligible: [Person]) -> List<Int>? {
  picked = match self {
    :left_out => return none
    :eligible(listed) => listed.filter(person => eligible.has(person))
    :exactly(listed) => copy listed
  }

  Set.of(picked.map(person => Int(person))).keys()
}

data Terms {
  subject: Subject,
  kind: Kind,
  buyer: Company,
  bring: Pick = :left_out,
  contacts: Pick = :left_out,
  holds_first_back: Bool = false,
}

type Action =
  | claim_and_verify(Site, Company)
  | claim_shared(Shared, Company)
  | hand_over(Site, Kind, Company, holds_first_back: Bool)
  | deal(Terms)
  | release(Site)
  | place(Member, Company)
  | end_placement(Member)
  | change_address(Person, Address)
  | set_contract(Company, Places, Term)
  | next_day
  | name_contact(Member)
  | remove_contact(Member)
  | appoint(Member)
  | raise(Member)
  | close_first_of(Member)

type Actions = List<Action> where it.size <= 12

data Ticket { id: Int, person: Person, address: Address, company: Company, is_open: Bool = true }

data Account { client: TestClient, person: Person, company: Company, has_ended: Bool = false }

data Model {
  today: Int = 0,
  owners: Map<Site, Company> = Map(),
  new_addresses: Map<Person, Address> = Map(),
  placed: Map<Person, Company> = Map(),
  allowances: Map<Company, Places> = Map(),
  terms: Map<Company, (Int, Int)> = Map(),
  contacts: Map<Person, Company> = Map(),
  tickets: List<Ticket> = [],
  accounts: List<Account> = [],
}

fn Model.owner(self, site: Site) -> Company? {
  match site {
    :lab => @owners.get(:lab) else @owners.get(:eu) else @owners.get(:acme)
    :eu => @owners.get(:eu) else @owners.get(:acme)
    else => @owners.get(site)
  }
}

fn Model.address_of(self, person: Person) -> Address {
  @new_addresses.get(person) else Address { mailbox: person, site: homes[person - 1] }
}

fn Model.company_of(self, person: Person) -> Company? {
  @placed.get(person) else @owner(@address_of(person).site)
}

fn Model.is_in_force(self, company: Company) -> Bool {
  @terms.get(company) is some((first, last)) and first <= @today <= last
}

fn Model.is_administrator(self, person: Person) -> Bool {
  @accounts.any(account => account.person == person and not account.has_ended)
}

fn Model.has_support(self, person: Person) -> Bool {
  @contacts.get(person) is some(company) and @is_in_force(company)
}

fn Model.taken(self, company: Company) -> Int {
  persons.count(person => @contacts.get(person) == company)
}

fn Model.has_room(self, company: Company) -> Bool {
  @taken(company) < (@allowances.get(company) else 0)
}

fn Model.drop_leavers(edit self) {
  for person in persons {
    if @contacts.get(person) != @company_of(person) { _ = @contacts.swap_remove(person) }
  }

  for at, account in copy @accounts {
    if account.company != @company_of(account.person) { @accounts[at].has_ended = true }
  }
}

fn expect_status(reply: Reply, works: Bool, refused_with: Int = 409) {
  expect if works { 200 <= reply.status() <= 204 } else { reply.status() == refused_with }
}

fn Model.act(edit self, action: Action) {
  match action {
    :claim_and_verify(site, company) => {
      filed = file_claim(agent(), company, domain_of(site))
      is_new = site != :gmail and @owners.get(site) != company
      expect_status(filed, is_new, if site == :gmail { 422 } else { 409 })
      if not is_new { return }

      is_free = (@owner(site) else company) == company
      expect_status(verify(filed.int_at("id")), is_free)
      expect_status(agent().delete("/claims/{filed.int_at("id")}"), not is_free)
      if is_free { @owners[site] = company }
    }
    :claim_shared(domain, company) => {
      expect_status(file_claim(agent(), company, domain.name.replace("_", ".")), false, 422)
    }
    :hand_over(site, kind, company, holds_first_back) => {
      @deal(Terms { subject: :one(site), kind, buyer: company, holds_first_back })
    }
    :deal(terms) => @deal(terms)
    :release(site) => {
      before = copy self
      move = desk.release(domain_of(site))
      seller = @owners.swap_remove(site) else return expect_refusal(move, "not_verified")
      @drop_leavers()
      @expect_move(before, move, [site], seller, @owner(site))
    }
    :place(person, company) => {
      expect_status(place(person, company), true)
      @placed[person] = company
    }
    :end_placement(person) => {
      expect_status(agent().delete("/people/{person}/placement"), true)
      _ = @placed.swap_remove(person)
    }
    :change_address(person, address) => {
      is_free = persons.all(other => other == person or @address_of(other) != address)
      expect_status(change_address(agent(), person, address.email()), is_free)
      if is_free { @new_addresses[person] = address }
    }
    :set_contract(company, places, term) => {
      fits = @taken(company) <= places
      (first, last) = (@today + term.first, @today + term.last)
      reply = set_contract(company, places, ends_on: date_of(last), starts_on: date_of(first))
      if @is_in_force(company) and first > @today {
        expect refusal(reply) == "409 contract_in_force"
        return
      }

      expect_status(reply, fits)
      if fits {
        @allowances[company] = places
        @terms[company] = (first, last)
      }
    }
    :next_day => {
      move_clock(24h)
      @today += 1
    }
    :name_contact(person) => {
      company = @company_of(person) else 1
      may = @company_of(person) == company and (@contacts.has(person) or @has_room(company))
      expect_status(name_contact(agent(), company, person), may)
      if may { @contacts[person] = company }
    }
    :remove_contact(person) => {
      reply = agent().delete("/companies/{@company_of(person) else 1}/contacts/{person}")
      expect_status(reply, @contacts.swap_remove(person) is not none, 404)
    }
    :appoint(person) => {
      company = @company_of(person) else 1
      may = @company_of(person) == company and not @is_administrator(person)
      reply = appoint(person, company)
      expect_status(reply, may)
      if may {
        @accounts.push(Account { client: log_in("p{person}", reply.int_at("id")), person, company })
      }
    }
    :raise(person) => {
      reply = raise(person)
      expect_status(reply, @has_support(person))
      if @has_support(person) and @company_of(person) is some(company) {
        @tickets.push(Ticket {
          id: reply.int_at("id"),
          person,
          address: @address_of(person),
          company,
        })
      }
    }
    :close_first_of(person) => for edit ticket in @tickets {
      if ticket.person == person and ticket.is_open {
        expect_status(close(ticket.id), true)
        ticket.is_open = false
        break
      }
    }
  }

  @drop_leavers()
}

fn expect_refusal(move: Move, code: Str) { expect refused(move) == "409 {code}" }

fn Model.deal(edit self, terms: Terms) {
  var deal = Move { kind: "{terms.kind}", to_company_id: terms.buyer }
  sites: List<Site> = match terms.subject {
    :one(site) => [site]
    :several(first, second, third) => Set.of([first, second, third else first]).keys()
    :whole(company) => Site.all.filter(site => @owners.get(site) == company)
  }

  match terms.subject {
    :one(site) => deal.domain = domain_of(site)
    :several(_, _, _) => deal.domains = sites.map(site => copy domain_of(site))
    :whole(company) => {
      deal.from_company_id = company
      deal.kind = "acquisition"
    }
  }

  if sites.any(site => @owner(site) is none) { return expect_refusal(deal, "not_verified") }
  sellers: List<Company> = if terms.subject is :whole(company) {
    [company]
  } else {
    sites.filter_map(site => @owner(site))
  }

  if sellers.has(terms.buyer) { return expect_refusal(deal, "already_there") }
  if Set.of(sellers).size > 1 { return expect_refusal(deal, "mixed_companies") }

  var after = copy self
  if after.hand_over(edit deal, terms, sites, sellers[0]) is some(code) {
    return expect_refusal(deal, code)
  }

  after.expect_move(self, deal, sites, sellers[0], terms.buyer)
  self = after
}

// Adds the lists to the deal, and carries it out on the model. Returns the code if it's refused.
fn Model.hand_over(
  edit self,
  edit deal: Move,
  terms: Terms,
  sites: [Site],
  seller: Company,
) -> Text? {
  before = copy self
  buyer = terms.buyer
  for site in sites { @owners[site] = buyer }

  placed = persons.filter(person => @placed.get(person) == seller)
  if terms.subject is not :whole(_) { deal.bring = terms.bring.from(placed) }
  if has_others(deal.bring, placed) { return "not_placed" }
  for person in placed {
    if terms.subject is :whole(_) or (deal.bring else []).has(person) { @placed[person] = buyer }
  }

  @drop_leavers()
  movers = persons.filter(person => @company_of(person) != before.company_of(person))
  deal.contacts = terms.contacts.from(movers)
  if has_others(deal.contacts, movers) { return "unaffected_person" }
  for person in movers.filter(mover => (deal.contacts else []).has(mover)) {
    if not @has_room(buyer) { return "not_enough_places" }
    @contacts[person] = buyer
  }

  affected = @tickets.filter(ticket => {
    ticket.is_open and ticket.company == seller and movers.has(ticket.person)
  })

  held = affected.first_items(if terms.holds_first_back { 1 } else { 0 }).map(ticket => ticket.id)
  deal.hold_back = held
  takes_tickets = deal.kind == "acquisition" or @is_in_force(buyer)
  may_follow = affected.filter(ticket => takes_tickets and not held.has(ticket.id))

  for (was_contact, is_waiting) in [(true, true), (true, false), (false, true), (false, false)] {
    for person in movers {
      if deal.contacts is none
          and before.contacts.has(person) == was_contact
          and may_follow.any(ticket => ticket.person == person) == is_waiting
          and @has_room(buyer) {
        @contacts[person] = buyer
      }
    }
  }

  supported = persons.filter(person => @has_support(person))
  for edit ticket in @tickets {
    if affected.has(ticket)
        and not held.has(ticket.id)
        and (deal.kind == "acquisition" or supported.has(ticket.person)) {
      ticket.company = buyer
    }
  }

  none
}

fn has_others(listed: List<Int>?, eligible: [Person]) -> Bool {
  (listed else []).any(id => not eligible.any(person => person == id))
}

// Expects the preview, and then the move, to list just what differs from `before`.
fn Model.expect_move(
  self,
  before: Model,
  move: Move,
  sites: [Site],
  seller: Company,
  buyer: Company?,
) {
  shown = preview(move)
  expect_status(shown, true)
  expect carry_out(move).body == shown.body
  expect shown.int_at("from_company_id") == seller
  expect shown.json_at("to_company_id").to_int() == buyer
  expect shown.json_at("domains") == json.encode(sites.map(site => copy domain_of(site)).sorted())
  expect ids(shown, "placed_staying") == persons.filter(p => @placed.get(p) == seller)

  movers = persons.filter(p => @company_of(p) != before.company_of(p))
  expect ids(shown, "rehomed") == movers
  expect ids(shown, "named_contacts").sorted() == movers.filter(p => @contacts.has(p))
  expect ids(shown, "lose_administration")
    == persons.filter(p => before.is_administrator(p) and not @is_administrator(p))
  expect ids(shown, "gain_support")
    == persons.filter(p => @has_support(p) and not before.has_support(p))
  expect ids(shown, "lose_support")
    == persons.filter(p => before.has_support(p) and not @has_support(p))
  expect ticket_ids(shown, "tickets_following")
    == @tickets.filter(ticket => not before.tickets.has(ticket)).map(ticket => ticket.id)

  staying = @tickets.filter(ticket => {
    ticket.is_open and ticket.company == seller and movers.has(ticket.person)
  })

  expect ticket_ids(shown, "tickets_staying") == staying.map(ticket => ticket.id)
}

fn Model.tickets_of(self, company: Company) -> List<Int> {
  @tickets.filter(ticket => ticket.company == company).map(ticket => ticket.id)
}

fn Model.compare(self) {
  for company in companies { @expect_view(agent(), company, "?company_id={company}") }
  for account in @accounts {
    if account.has_ended {
      expect account.client.get("/tickets").status() == 401
    } else {
      @expect_view(account.client, account.company, "")
    }
  }
}

fn Model.expect_view(self, client: TestClient, company: Company, filter: Str) {
  members = persons.filter(p => @company_of(p) == company)
  listed = client.get("/people{filter}")
  expect ids(listed) == members
  for at, person in members {
    expect listed.json_at("items.{at}.is_placed_by_hand") == "{@placed.has(person)}"
    expect listed.text_at("items.{at}.email") == @address_of(person).email()
  }

  expect ids(client.get("/companies/{company}/contacts"))
    == persons.filter(p => @contacts.get(p) == company)

  tickets = client.get("/tickets{filter}")
  expect ids(tickets) == @tickets_of(company)
  for at, ticket in @tickets.filter(raised => raised.company == company) {
    expect tickets.text_at("items.{at}.email") == ticket.address.email()
  }
}

// This leaves each kind of move something to do.
const opening: [Action] = [
  :claim_and_verify(:acme, 1),
  :claim_and_verify(:globex, 2),
  :set_contract(1, 3, :running),
  :set_contract(2, 2, :running),
  :set_contract(3, 3, :running),
  :name_contact(5),
  :name_contact(6),
  :name_contact(7),
  :name_contact(8),
  :raise(5),
  :close_first_of(5),
  :raise(6),
  :raise(7),
  :appoint(4),
  :appoint(7),
]

test "the server agrees with a plain model" (actions: Actions) {
  set_time_limit(10m)
  play(actions)
}

type Deals = List<Terms> where it.size <= 8

test "it agrees about one deal after another" (deals: Deals) {
  set_time_limit(10m)
  placements: List<Action> = [:claim_and_verify(:lab, 1), :place(6, 1), :place(9, 1), :place(4, 3)]
  play(placements + deals.map(terms => Action.deal(terms)))
}

// A short search may not come upon these.
test "it agrees about a spin-off whose contract starts the next day" {
  play([
    :set_contract(3, 2, :ended),
    :set_contract(3, 2, :yet_to_start),
    :hand_over(:eu, :spin_off, 3, holds_first_back: false),
    :raise(5),
    :next_day,
    :raise(5),
    :hand_over(:eu, :acquisition, 2, holds_first_back: false),
  ])
}

test "it agrees about any contract replacing any other, on that day or the next" {
  var actions: List<Action> = [:set_contract(1, 3, each(Term.all))]
  if each(false, true) { actions.push(:next_day) }
  actions.push(:set_contract(1, 3, each(Term.all)))
  play(actions)
}

test "it agrees about an administrator who is moved out and back" {
  play([
    :hand_over(:eu, :acquisition, 2, holds_first_back: true),
    :appoint(7),
    :release(:eu),
    :appoint(7),
    :place(7, 3),
  ])
}

test "it agrees about a company that's split up and then bought" {
  play([
    :claim_and_verify(:lab, 1),
    :place(6, 1),
    :place(9, 1),
    :deal(Terms {
      subject: :several(:lab, :eu, none),
      kind: :spin_off,
      buyer: 3,
      bring: :exactly([9]),
    }),
    :deal(Terms { subject: :several(:lab, :acme, none), kind: :spin_off, buyer: 2 }),
    :deal(Terms { subject: :whole(3), kind: :acquisition, buyer: 2, contacts: :exactly([9]) }),
    :deal(Terms { subject: :whole(2), kind: :acquisition, buyer: 1, holds_first_back: true }),
  ])
}

test "it agrees about addresses that change before and after their domains move" {
  play([
    :change_address(6, Address { mailbox: 6, site: :acme }),
    :change_address(4, Address { mailbox: 5, site: :eu }),  // This is taken.
    :change_address(4, Address { mailbox: 6, site: :eu }),
    :change_address(1, Address { mailbox: 1, site: :eu }),
    :change_address(9, Address { mailbox: 9, site: :lab }),
    :change_address(7, Address { mailbox: 7, site: :globex }),
    :hand_over(:eu, :acquisition, 3, holds_first_back: false),
    :hand_over(:globex, :acquisition, 3, holds_first_back: false),
    :change_address(6, Address { mailbox: 7, site: :lab }),
    :release(:eu),
  ])
}

fn play(actions: [Action]) {
  with_server(() => {
    var model = Model {}
    for company in companies {
      client = add_administrator("p{company}", add_company("Company {company}"))
      model.placed[company] = company
      model.accounts.push(Account { client, person: company, company })
    }

    for person in persons[companies.size..] {
      expect add_person(model.address_of(person).email()) == person
    }

    for action in opening { model.act(action) }
    for action in actions {
      model.act(action)
      model.compare()
    }

    for person in persons {
      expect has_support(model.address_of(person).email()) == model.has_support(person)
    }
  })
}
