// Which company a person belongs to.
import json { Json }
import sql { Row }
import ./access { CompanyId, PersonId }
import ./names { Domain, Email, is_within }

// The company of each verified domain.
pub type Verified = Map<Domain, CompanyId>

// Returns the most specific verified domain that covers `domain`.
pub fn deciding_domain(verified: Verified, domain: Domain) -> Domain? {
  claim if result is some(found) { verified.has(found) and is_within(domain.name, found.name) }
  claim every other, _ in verified {
    if is_within(domain.name, other.name) {
      result is some(found) and found.name.size >= other.name.size
    }
  }

  domain.nearest_in(verified)
}

// Returns the company of someone whose address is at `domain`. `placement` is where an agent has
// placed them by hand.
pub fn company_of(verified: Verified, domain: Domain, placement: CompanyId? = none) -> CompanyId? {
  claim if placement is not none { result == placement }
  claim if placement is none {
    result
      == if deciding_domain(verified, domain) is some(found) { verified.get(found) } else { none }
  }

  // No company gets a stranger: it has verified a domain that their address is really within.
  claim if placement is none and result is some(company) {
    any held, holder in verified { holder == company and is_within(domain.name, held.name) }
  }

  placement else verified.get(try deciding_domain(verified, domain))
}

pub data Person {
  id: PersonId,
  email: Email,
  name: Text,
  company_id: CompanyId?,
  is_placed_by_hand: Bool,
  is_named_contact: Bool,
  is_administrator: Bool,
}

pub Person is Json { writes_null = true }
pub Person is Row

// Domains that change hands together. A release is of just one, since the people of several could
// fall to different companies.
pub type Handover = to_company(CompanyId, List<Domain>) | release(Domain)

pub fn Handover.domains(self) -> List<Domain> {
  match self {
    :to_company(_, domains) => domains
    :release(domain) => [domain]
  }
}

// Returns `verified` as it would be after the handover.
fn Handover.applied_to(self, verified: Verified) -> Verified {
  claim if self is :to_company(company, domains) {
    every domain in domains { result.get(domain) == company }
  }

  claim if self is :release(domain) { not result.has(domain) }
  claim every other: Domain {
    if not @domains().has(other) { result.get(other) == verified.get(other) }
  }

  var after = copy verified
  match self {
    :to_company(company, domains) => for domain in domains { after[domain] = company }
    :release(domain) => _ = after.swap_remove(domain)
  }

  after
}

// When domains change hands together, all who change company go to the same place. In a release
// they fall to the nearest verified domain above, if there is one.
pub type Destination = company(CompanyId) | falls_to(Domain, CompanyId) | nowhere

pub fn Destination.new_company(self) -> CompanyId? {
  match self {
    :company(company) | :falls_to(_, company) => company
    :nowhere => none
  }
}

// `after` has the verified domains as they are after the handover.
fn Handover.destination(self, after: Verified) -> Destination {
  match self {
    :to_company(company, _) => :company(company)
    :release(domain) => {
      if deciding_domain(after, domain) is some(above) and after.get(above) is some(company) {
        :falls_to(above, company)
      } else {
        :nowhere
      }
    }
  }
}

pub data Rehoming { destination: Destination, people: List<Person> }

// Returns which of `people` change company in the handover. `brought` has those who were placed by
// hand and go too.
pub fn rehoming(
  verified: Verified,
  handover: Handover,
  people: [Person],
  brought: Set<PersonId> = Set(),
) -> Rehoming {
  claim if handover is :to_company(company, _) { result.destination == :company(company) }

  // A release only gives people to the company that has the nearest verified domain above.
  claim if handover is :release(domain) and result.destination is not :nowhere {
    result.destination is :falls_to(above, company)
      and above == deciding_domain(handover.applied_to(verified), domain)
      and verified.get(above) == company
  }

  claim every person in result.people {
    people.has(person) and person.company_id != result.destination.new_company()
  }

  // Someone who was placed by hand elsewhere moves just if they're brought, whatever their address.
  claim every person in people {
    if person.is_placed_by_hand and person.company_id != result.destination.new_company() {
      result.people.has(person) == brought.has(person.id)
    }
  }

  // Whoever was in the right company still is.
  claim every person in people {
    if not person.is_placed_by_hand
        and person.company_id == company_of(verified, person.email.domain) {
      company_of(handover.applied_to(verified), person.email.domain)
        == if result.people.has(person) {
          result.destination.new_company()
        } else {
          person.company_id
        }
    }
  }

  // It only takes the others from within one of the domains, and from the company that had the
  // nearest. So verifying a domain that nobody had takes nobody from a company.
  claim every person in result.people {
    if not person.is_placed_by_hand
        and person.company_id == company_of(verified, person.email.domain) {
      any domain in handover.domains() { is_within(person.email.domain.name, domain.name) }
    }
  }

  claim every person in result.people {
    every domain in handover.domains() {
      if company_of(verified, domain) returns old_company {
        if not person.is_placed_by_hand
            and person.company_id == company_of(verified, person.email.domain)
            and is_nearest(domain, handover.domains(), person.email.domain) {
          person.company_id == old_company
        }
      }
    }
  } by {
    goes_with_nearest(verified, handover, domain, person.email.domain)
  }

  // A company that gives all its domains to another keeps only people who were placed by hand.
  claim every person in people {
    if handover is :to_company(new_company, domains)
        and not person.is_placed_by_hand
        and person.company_id is some(old_company)
        and old_company != new_company
        and old_company == company_of(verified, person.email.domain)
        and has_all_of(domains, verified, old_company) {
      result.people.has(person)
    }
  }

  after = handover.applied_to(verified)
  destination = handover.destination(after)
  new_company = destination.new_company()
  Rehoming {
    destination,
    people: people.filter(person => {
      person.company_id != new_company
        and if person.is_placed_by_hand {
          brought.has(person.id)
        } else {
          company_of(after, person.email.domain) == new_company
        }
    }),
  }
}

spec fn has_all_of(domains: [Domain], verified: Verified, company: CompanyId) -> Bool {
  every held, holder in verified {
    if holder == company { domains.has(held) }
  }
}

// Whether `domain` is the most specific of `domains` that the address is within.
spec fn is_nearest(domain: Domain, domains: [Domain], address: Domain) -> Bool {
  is_within(address.name, domain.name) and every other in domains {
    if is_within(address.name, other.name) { other.name.size <= domain.name.size }
  }
}

// An address shares the nearest domain's company, unless one that's verified between them decides
// both before and after.
proof fn goes_with_nearest(
  verified: Verified,
  handover: Handover,
  domain: Domain,
  address: Domain,
) {
  claim if is_nearest(domain, handover.domains(), address) {
    company_of(verified, address) == company_of(verified, domain)
      or company_of(verified, address) == company_of(handover.applied_to(verified), address)
  }
}
