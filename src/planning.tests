import ./names { Email }

const acme = CompanyId(1)
const today = Date { year: 2027, month: 3, day: 1 }
const new_year = Date { year: 2027, month: 1, day: 1 }

fn address(id: Int) -> Email { Email.read("p{id}@acme.com") else panic("it's well formed") }

fn member(id: Int, is_named_contact: Bool = false) -> Person {
  Person {
    id: PersonId(id),
    email: address(id),
    name: "Someone",
    company_id: acme,
    is_placed_by_hand: false,
    is_named_contact,
    is_administrator: false,
  }
}

fn ticket_of(
  person: Int,
  id: Int,
  status: tickets.Status = :open,
  company_id: CompanyId = acme,
) -> Ticket {
  Ticket {
    id: TicketId(id),
    subject: "It's broken",
    status,
    person_id: PersonId(person),
    email: address(person),
    company_id,
    raised_by_company_id: company_id,
    raised_at: Moment.epoch(),
  }
}

fn gold(allowance: support.Allowance, ends_on: Date? = none) -> Contract {
  Contract { plan: "Gold", allowance, starts_on: new_year, ends_on }
}

// 3 and 4 are named contacts, and 2 and 4 have open tickets. The new company has one contact.
fn example(kind: Kind, allowance: support.Allowance) -> Move {
  Move {
    kind,
    today,
    old_company: acme,
    old_contract: gold(2),
    new_contract: gold(allowance),
    taken_places: 1,
    people: [member(1), member(2), member(3, true), member(4, true), member(5)],
    tickets: [
      ticket_of(2, 20),
      ticket_of(3, 30, :closed),
      ticket_of(3, 31, company_id: CompanyId(9)),
      ticket_of(4, 40),
    ],
    held_back: Set(),
  }
}

fn who(people: [Person]) -> List<Int> { people.map(person => person.id.value) }
fn which(some_tickets: [Ticket]) -> List<Int> { some_tickets.map(ticket => ticket.id.value) }

test "places go to former contacts, then by open tickets, then to the longest known" {
  free = each(0..7)
  expect who(plan(example(:acquisition, free + 1)).contacts) == [4, 3, 2, 1, 5].first_items(free)
}

test "too few places cost support, and spare ones give it" {
  short = plan(example(:acquisition, 2))
  expect who(short.losing) == [3] and short.gaining.is_empty()
  spare = plan(example(:acquisition, 4))
  expect who(spare.gaining) == [2] and spare.losing.is_empty()
}

test "a contract that has ended has places, but gives no support" {
  lapsed = gold(3, ends_on: new_year)
  into = plan(Move { ..example(:spin_off, 3), new_contract: lapsed })
  expect who(into.contacts) == [3, 4] and who(into.losing) == [3, 4] and into.following.is_empty()
  expect who(plan(Move { ..example(:spin_off, 3), old_contract: lapsed }).gaining) == [3, 4]
}

test "which open tickets follow goes by the kind of move" {
  expect which(plan(example(:acquisition, 1)).following) == [20, 40]
  spun_off = plan(example(:spin_off, 3))
  expect which(spun_off.following) == [40] and which(spun_off.staying) == [20]
  released = plan(example(:release, 9))
  expect released.following.is_empty() and who(released.losing) == [3, 4]
}

test "a ticket that's held back stays" {
  held =
    plan(Move { ..example(each(:acquisition, :spin_off), 9), held_back: Set.of([TicketId(40)]) })
  expect which(held.following) == [20] and which(held.staying) == [40]
}

test "a ticket that has to stay doesn't win its person a place" {
  held = Move { ..example(each(:acquisition, :spin_off), 2), held_back: Set.of([TicketId(40)]) }
  expect who(plan(held).contacts) == [3]

  lapsed = gold(2, ends_on: new_year)
  expect who(plan(Move { ..example(:spin_off, 2), new_contract: lapsed }).contacts) == [3]
  expect who(plan(Move { ..example(:acquisition, 2), new_contract: lapsed }).contacts) == [4]
}
