import ./names { Email, domain }

const acme = CompanyId(1)
const labs = CompanyId(2)

// The order in which domains were verified mustn't matter, so each test runs with both.
fn both() -> Verified {
  pairs: List<(Domain, CompanyId)> = [(domain("acme.com"), acme), (domain("labs.acme.com"), labs)]
  Map.of_pairs(if each(false, true) { pairs.reversed() } else { pairs })
}

test "the most specific verified domain decides" {
  verified = both()
  expect company_of(verified, domain(each("acme.com", "eu.acme.com", "xlabs.acme.com"))) == acme
  expect company_of(verified, domain(each("labs.acme.com", "eu.labs.acme.com"))) == labs
}

test "a name that only looks alike belongs to nobody" {
  expect company_of(both(), domain(each("notacme.com", "acme.com.evil.org"))) is none
  expect company_of(Map(), domain("acme.com")) is none
}

test "a placement by hand beats every domain" {
  expect company_of(both(), domain(each("labs.acme.com", "gmail.com")), acme) == acme
}

fn member(id: Int, address: Str, company_id: CompanyId) -> Person {
  Person {
    id: PersonId(id),
    email: Email.read(address) else panic("it's well formed"),
    name: "Someone",
    company_id,
    is_placed_by_hand: false,
    is_named_contact: false,
    is_administrator: false,
  }
}

test "domains that change hands together leave a verified one between them alone" {
  people = [
    member(1, "ann@acme.com", acme),
    member(2, "bo@labs.acme.com", labs),
    member(3, "cy@eu.labs.acme.com", labs),
    member(4, "di@eu.acme.com", acme),
  ]

  var sold = ["acme.com", "eu.acme.com", "eu.labs.acme.com"].map(name => domain(name))
  if each(false, true) { sold.reverse() }
  expect rehoming(both(), :to_company(CompanyId(3), sold), people).people
      .map(person => person.id.value)
    == [1, 3, 4]
}
