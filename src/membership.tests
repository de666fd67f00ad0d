import ./names { domain }

const acme = CompanyId(1)
const labs = CompanyId(2)

// The order in which domains were verified mustn't matter, so each test runs with both.
fn both() -> Verified {
  pairs: List<(Text, CompanyId)> = [("acme.com", acme), ("labs.acme.com", labs)]
  Map.of_pairs(if each(false, true) { pairs.reversed() } else { pairs })
}

test "the most specific verified domain decides" {
  verified = both()
  expect company_of(verified, domain(each("acme.com", "eu.acme.com", "xlabs.acme.com"))) == acme
  expect company_of(verified, domain(each("labs.acme.com", "eu.labs.acme.com"))) == labs
}

test "a name that only looks alike belongs to nobody" {
  expect company_of(both(), domain(each("notacme.com", "acme.com.evil.org"))) is none
  expect company_of(Map(), domain("acme.com")) is none
}

test "a placement by hand beats every domain" {
  expect company_of(both(), domain(each("labs.acme.com", "gmail.com")), acme) == acme
}
