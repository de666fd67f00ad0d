import ./names { domain }

test "a public domain rules out the names above and below it, and no others" {
  listed = [domain("gmail.com"), domain("mail.isp.net")]
  expect is_public(domain(each("gmail.com", "GMAIL.com.", "eu.gmail.com", "isp.net")), listed)
  expect not is_public(domain(each("notgmail.com", "gmail.com.au", "staff.isp.net")), listed)
}

expect is_registry(domain("org.uk")) and not is_registry(domain("acme.org.uk"))
