// What an agent asks of a move. A `Request` is the body as it was sent, and its `Terms` are what
// that means, once its fields are known to go together. Other modules go by the terms.
import error
import json { Json }
import ./access { CompanyId, PersonId, TicketId }
import ./names { Domain }
import ./planning { Kind }

// ## The terms

// A deal gives something to a company that the agent names. A release just gives a domain up.
pub type Action = deal(Deal) | release(Domain)

pub data Deal { kind: Kind, subject: Subject, new_company: CompanyId } where kind != :release

pub type Subject = one(Domain) | several(List<Domain>) | whole(CompanyId)

// Which of the people who were placed by hand in the old company go too.
pub type Bring = everyone | just(List<PersonId>)

pub spec fn Bring.takes_along(self, id: PersonId) -> Bool {
  self is :everyone or (self is :just(ids) and ids.has(id))
}

pub type Terms {
  pub readonly action: Action,
  pub readonly bring: Bring,
  pub readonly contacts: List<PersonId>?,  // Just these people get places, whoever's turn it is.
  pub readonly hold_back: List<TicketId>,  // Open tickets that have to stay with the old company.
  // A preview's. The move is refused if it would do anything else.
  pub readonly fingerprint: Text?,
}
  claim if @action is :release(_) { @bring is :just([]) and @contacts is none }

pub fn Action.kind(self) -> Kind {
  match self {
    :deal(deal) => deal.kind
    :release(_) => :release
  }
}

// The request's `domain`, which the reply repeats.
pub fn Action.single_domain(self) -> Domain? {
  match self {
    :release(domain) | :deal(Deal { subject: :one(domain), .. }) => domain
    :deal(_) => none
  }
}

// ## The request

type DomainList = List<Domain>
  where 1 <= it.size <= 100 and Set.of(it).size == it.size, "must have 1 to 100 different names"

type PersonList = List<PersonId> where Set.of(it).size == it.size, "can't list anyone twice"

pub data Request {
  domain: Domain? = none,
  domains: DomainList? = none,
  from_company_id: CompanyId? = none,
  kind: Kind,
  to_company_id: CompanyId?? = none,  // In a release it's null or left out.
  bring: PersonList? = none,
  contacts: PersonList? = none,
  hold_back: List<TicketId> = [],
  // It's only none if the field was left out, since a null is what a script sends when its preview
  // failed.
  fingerprint: Text?? = none,
}

pub Request is Json { null_is_none = false }

// Fails with 400 if the fields don't go together. The order of the tests decides which one is
// named.
pub fn Request.terms(self) -> Terms {
  // The terms say just what was sent.
  claim if succeeds {
    result.action.kind() == @kind
      and result.action.single_domain() == @domain
      and result.contacts == @contacts
      and result.hold_back == @hold_back
  }

  claim if succeeds and @to_company_id is some(some(company)) {
    result.action is :deal(deal) and deal.new_company == company
  }

  claim if succeeds {
    result.bring == if @from_company_id is none { :just(@bring else []) } else { :everyone }
  }

  // A fingerprint field is never taken for one that was left out.
  claim if succeeds and @fingerprint is some(sent) {
    sent is not none and result.fingerprint == sent
  }

  if @fingerprint is some(none) {
    fail bad_field("fingerprint", "It may be left out, but can't be null.")
  }

  subject = @subject()
  Terms {
    action: if @kind == :release { :release(@released(subject)) } else { :deal(@deal(subject)) },
    bring: if subject is :whole(_) { :everyone } else { :just(@bring else []) },
    contacts: @contacts,
    hold_back: @hold_back,
    fingerprint: @fingerprint else none,
  }
}

fn Request.subject(self) -> Subject {
  match (@domain, @domains, @from_company_id) {
    (some(domain), none, none) => :one(domain)
    (none, some(domains), none) => :several(domains)
    (none, none, some(company)) => {
      if @kind != :acquisition {
        fail bad_field("from_company_id", "Only an acquisition takes a whole company.")
      }

      if @bring is not none {
        fail bad_field("bring", "A whole company brings all its people.")
      }

      :whole(company)
    }
    (none, none, none) => fail not_one_subject("domain")
    (_, _, none) => fail not_one_subject("domains")
    else => fail not_one_subject("from_company_id")
  }
}

fn Request.released(self, subject: Subject) -> Domain {
  :one(domain) = subject else fail not_for_release("domains")
  if @bring is not none { fail not_for_release("bring") }
  if @contacts is not none { fail not_for_release("contacts") }
  if @to_company_id is some(some(_)) { fail bad_new_company() }
  domain
}

fn Request.deal(self, subject: Subject) -> Deal {
  some(some(new_company)) = @to_company_id else fail bad_new_company()
  Deal { kind: @kind, subject, new_company }
}

fn not_one_subject(field: Str) -> error.Error {
  bad_field(field, "A move has exactly one of domain, domains and from_company_id.")
}

fn not_for_release(field: Str) -> error.Error {
  bad_field(field, "A release can't have this field.")
}

fn bad_new_company() -> error.Error {
  bad_field("to_company_id", "A release has no to_company_id, and any other move needs one.")
}

fn bad_field(name: Str, message: error.Sentence) -> error.Error {
  error.with_field(error.bad_request(message), name)
}
