// What a move does to places, support and tickets. A preview and the move itself both ask `plan`.
import json { Json }
import time { Date }
import ./access { CompanyId, PersonId, TicketId }
import ./membership { Person }
import ./support { Contract, has_support }
import ./tickets { Ticket }

// In a release the domain becomes nobody's, so its people fall to a domain above it, if there's
// one.
pub type Kind = acquisition | spin_off | release
pub Kind is Json

pub data Move {
  kind: Kind,
  today: Date,
  old_company: CompanyId,
  old_contract: Contract?,
  new_contract: Contract?,
  taken_places: Size,     // How many named contacts the new company has already.
  people: List<Person>,   // Those who change company, in the order that they joined the directory.
  tickets: List<Ticket>,  // Tickets that they raised.
  held_back: Set<TicketId>,
  chosen: Set<PersonId>? = none,  // Who gets the places, if the agent has said.
}

pub data Plan {
  contacts: List<Person>,  // Those who become named contacts of the new company.
  gaining: List<Person>,   // Those who gain support.
  losing: List<Person>,
  following: List<Ticket>,
  staying: List<Ticket>,  // The old company's open tickets that don't follow.
}

spec fn Move.had_support(self, person: Person) -> Bool {
  person.is_named_contact and @old_contract is some(terms) and terms.is_in_force(@today)
}

spec fn Move.will_have_support(self, contacts: [Person], id: PersonId) -> Bool {
  (any contact in contacts { contact.id == id })
    and @new_contract is some(terms)
    and terms.is_in_force(@today)
}

// That's so of rows from the database, whose key is the id.
spec fn has_unique_ids(people: [Person]) -> Bool { people.all_distinct(person => person.id) }

// Whether they have a ticket that would follow them, if they had a place.
spec fn Move.is_waiting(self, person: Person) -> Bool {
  takes_tickets = @kind == :acquisition
    or (@kind == :spin_off and @new_contract is some(terms) and terms.is_in_force(@today))
  takes_tickets and any ticket in @tickets {
    ticket.person_id == person.id
      and ticket.status == :open
      and ticket.company_id == @old_company
      and not @held_back.has(ticket.id)
  }
}

// Having been a contact counts most, then waiting on a ticket, and then joining first.
spec fn goes_before(one: Person, one_waits: Bool, other: Person, other_waits: Bool) -> Bool {
  if one.is_named_contact != other.is_named_contact { return one.is_named_contact }
  if one_waits != other_waits { return one_waits }
  one.id.value < other.id.value
}

spec fn is_in_joining_order(people: [Person]) -> Bool {
  every later in 0..people.size {
    every earlier in 0..later { people[earlier].id.value < people[later].id.value }
  }
}

pub fn plan(move: Move) -> Plan {
  require move.taken_places <= (move.new_contract?.allowance else 0)

  // The free places are filled from the people who move, and no more than those.
  claim every contact in result.contacts { move.people.has(contact) }
  claim if move.chosen is none {
    if move.kind != :release and move.new_contract is some(terms) {
      result.contacts.size == min(terms.allowance - move.taken_places, move.people.size)
    } else {
      result.contacts.is_empty()
    }
  }

  // If the agent chooses, just those of them get places, in the order that they joined.
  claim if move.chosen is some(ids) {
    result.contacts == move.people.filter(person => ids.has(person.id))
  }

  // Nobody takes two places.
  claim if has_unique_ids(move.people) { has_unique_ids(result.contacts) }

  // Unless the agent chooses, nobody is passed over for someone whose turn comes later.
  claim if move.chosen is none and is_in_joining_order(move.people) {
    every chosen in result.contacts {
      every other in move.people {
        if goes_before(other, move.is_waiting(other), chosen, move.is_waiting(chosen)) {
          result.contacts.has(other)
        }
      }
    }
  }

  // It names just those whose support changes.
  claim every person: Person {
    result.gaining.has(person)
      == (move.people.has(person)
        and not move.had_support(person)
        and move.will_have_support(result.contacts, person.id))
  }

  claim every person: Person {
    result.losing.has(person)
      == (move.people.has(person)
        and move.had_support(person)
        and not move.will_have_support(result.contacts, person.id))
  }

  // Only the agent's choice gives someone's support to a person who had none.
  claim if move.chosen is none and has_unique_ids(move.people) {
    result.gaining.is_empty() or result.losing.is_empty()
  }

  // The new company never gets a closed ticket, a third company's, or one that was held back.
  claim every ticket in result.following {
    move.tickets.has(ticket)
      and ticket.status != :closed
      and ticket.company_id == move.old_company
      and not move.held_back.has(ticket.id)
  }

  // The rest go by the kind of move.
  claim every ticket in move.tickets {
    if ticket.status == :open
        and ticket.company_id == move.old_company
        and not move.held_back.has(ticket.id) {
      result.following.has(ticket)
        == (move.kind == :acquisition
          or (move.kind == :spin_off and move.will_have_support(result.contacts, ticket.person_id)))
    }
  }

  // Each of the old company's open tickets either follows or stays, and no other is listed.
  claim every ticket: Ticket {
    result.staying.has(ticket)
      == (move.tickets.has(ticket)
        and ticket.status == :open
        and ticket.company_id == move.old_company
        and not result.following.has(ticket))
  }

  claim result.following.size + result.staying.size == move.tickets.count(
    ticket => ticket.status == :open and ticket.company_id == move.old_company
  )

  open =
    move.tickets.filter(ticket => ticket.status == :open and ticket.company_id == move.old_company)

  // A ticket that has to stay doesn't count, or the new company could tell of it from who got a
  // place.
  waiting = Set.of(
    open.filter(ticket => move.carries(ticket, has_place: true)).map(ticket => ticket.person_id)
  )
  prove every person in move.people { waiting.has(person.id) == move.is_waiting(person) }

  contacts = if move.chosen is some(ids) {
    move.people.filter(person => ids.has(person.id))
  } else {
    fill_places(move.people, waiting, move.free_places())
  }

  named = Set.of(contacts.map(person => person.id))
  prove every id: PersonId {
    named.has(id) == any contact in contacts { contact.id == id }
  }

  gaining = move.people.filter(
    person => not move.supports_before(person) and move.supports_after(named, person.id)
  )
  losing = move.people.filter(
    person => move.supports_before(person) and not move.supports_after(named, person.id)
  )

  // A gainer wasn't a contact if anyone had support, and so came after all who were.
  prove if move.chosen is none
      and has_unique_ids(move.people)
      and not gaining.is_empty()
      and not losing.is_empty() {
    false
  } by {
    spec gainer = gaining[0]
    spec loser = losing[0]

    // So `fill_places` can't have chosen the gainer without the loser.
    prove loser.is_named_contact and not gainer.is_named_contact
    prove named.has(gainer.id) and not named.has(loser.id)
    prove contacts.has(loser)
  }

  Plan {
    gaining,
    losing,
    following: open.filter(ticket => move.carries(ticket, named.has(ticket.person_id))),
    staying: open.filter(ticket => not move.carries(ticket, named.has(ticket.person_id))),
    contacts,
  }
}

// The new company can't tell from what it gets that any ticket stayed behind. It would get the same
// contacts and tickets if there had been no others.
pub proof fn tickets_that_stay_are_hidden(move: Move, bare: Move) {
  require is_in_joining_order(move.people)
  require identical(bare, Move { ..move, tickets: plan(move).following, held_back: bare.held_back })
  require bare.held_back.is_empty(), plan(bare) returns _

  claim every person: Person {
    plan(bare).contacts.has(person) == plan(move).contacts.has(person)
  }

  claim every ticket: Ticket {
    plan(bare).following.has(ticket) == plan(move).following.has(ticket)
  }

  spec chosen = plan(move).contacts
  spec chosen_bare = plan(bare).contacts

  // Those who were chosen keep their turn, and nobody else's comes sooner.
  prove every person in chosen {
    if move.is_waiting(person) { bare.is_waiting(person) }
  }

  prove every person in move.people {
    if bare.is_waiting(person) { move.is_waiting(person) }
  }

  // So one choice contains the other, and they're the same size.
  prove (every person in chosen { chosen_bare.has(person) })
    or (every person in chosen_bare { chosen.has(person) })
  if every person in chosen { chosen_bare.has(person) } {
    pigeonhole(chosen, person => person, chosen_bare)
  } else {
    pigeonhole(chosen_bare, person => person, chosen)
  }
}

pub fn Move.free_places(self) -> Int {
  if @kind != :release and @new_contract is some(terms) {
    terms.allowance - @taken_places
  } else {
    0
  }
}

fn Move.supports_before(self, person: Person) -> Bool {
  has_support(person.is_named_contact, @old_contract, @today)
}

fn Move.supports_after(self, named: Set<PersonId>, id: PersonId) -> Bool {
  has_support(named.has(id), @new_contract, @today)
}

// A buyer takes on all the open work. A spin-off only takes what its own contract will cover.
fn Move.carries(self, ticket: Ticket, has_place: Bool) -> Bool {
  not @held_back.has(ticket.id) and match @kind {
    :acquisition => true
    :spin_off => has_support(has_place, @new_contract, @today)
    :release => false
  }
}

// `waiting` has the people who have an open ticket that can follow them.
fn fill_places(people: [Person], waiting: Set<PersonId>, free: Int) -> List<Person> {
  require free >= 0
  claim result.size == min(free, people.size)
  claim every person in result { people.has(person) }
  claim if has_unique_ids(people) { has_unique_ids(result) }

  // No former contact is passed over for someone who wasn't one.
  claim every chosen in result {
    every other in people {
      if other.is_named_contact and not chosen.is_named_contact { result.has(other) }
    }
  }

  claim if is_in_joining_order(people) {
    every chosen in result {
      every other in people {
        if goes_before(other, waiting.has(other.id), chosen, waiting.has(chosen.id)) {
          result.has(other)
        }
      }
    }
  }

  copy people
    .sorted_by(person => turn(person.is_named_contact, waiting.has(person.id)))
    .first_items(free)
}

// The lowest goes first. The sort is stable, so a tie goes to whoever joined the directory first.
table turn(was_contact: Bool, has_open_ticket: Bool) -> Int {
  true  | true  => 0
  true  | false => 1
  false | true  => 2
  false | false => 3
}
