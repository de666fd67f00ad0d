pub fn domain(name: Str) -> Domain {
  Domain.read(name) else panic("a test's domain is well formed")
}

test "a domain has one spelling" {
  expect domain(each("acme.com", "ACME.Com", "acme.com.")).name == "acme.com"
  expect domain("xn--bcher-kva.example").name == "xn--bcher-kva.example"
}

test "what isn't a domain is refused" {
  name = each(
    "",
    ".",
    "com",
    "com.",
    ".acme.com",
    "acme..com",
    "acme.com..",
    " acme.com",
    "-a.com",
    "a-.com",
    "*.acme.com",
    "a_b.com",
    "10.0.0.1",
    "ann@acme.com",
    "gmаil.com",
    "gmail。com",
  )
  expect Domain.read(name) is none
}

test "a label has up to 63 bytes, and a domain up to 253" {
  label = "a".repeat(63)
  expect Domain.read("{label}.com") is not none and Domain.read("a{label}.com") is none
  expect Domain.read("{label}.{label}.{label}.{label[..61]}") is not none
  expect Domain.read("{label}.{label}.{label}.{label[..62]}") is none
}

test "a domain covers itself and what's below it, by whole labels" {
  expect domain("acme.com").covers(domain(each("acme.com", "eu.acme.com", "a.b.acme.com")))
  expect not domain("acme.com").covers(domain(each("notacme.com", "acme.com.au", "acme.co")))
  expect not domain("eu.acme.com").covers(domain("acme.com"))
}

expect domain("eu.acme.com").enclosing() == ["eu.acme.com", "acme.com", "com"]

test "an address has one spelling" {
  expect Email.read("Ann.O'Neil+desk@EU.Acme.com.") is some(email)
    and "{email}" == "ann.o'neil+desk@eu.acme.com"
    and email.domain == domain("eu.acme.com")
}

test "what isn't an address is refused" {
  text = each(
    "",
    "ann",
    "ann@",
    "@acme.com",
    "ann@acme",
    "ann@gmail.com@acme.com",
    "a b@acme.com",
    "ann.@acme.com",
    "Ann <ann@acme.com>",
    "ann@acme.com\n",
  )
  expect Email.read(text) is none
}

test "whatever is accepted reads back the same" (mailbox: Text, label: Text) {
  if Email.read("{mailbox}@{label}.com") is some(email) { expect Email.read("{email}") == email }
}
