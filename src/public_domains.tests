import ./names { domain }

test "a public domain rules out the names above and below it, and no others" {
  listed = [domain("gmail.com"), domain("mail.isp.net")]
  expect is_public(domain(each("gmail.com", "GMAIL.com.", "eu.gmail.com", "isp.net")), listed)
  expect not is_public(domain(each("notgmail.com", "gmail.com.au", "staff.isp.net")), listed)
}

expect is_registry("org.uk") and not is_registry("acme.org.uk")

test "the common suffixes are registries', whether or not they fit the pattern" {
  suffixes = """
    ac.uk co.uk gov.uk ltd.uk me.uk net.uk org.uk plc.uk sch.uk com.au edu.au gov.au net.au org.au
    ac.nz co.nz govt.nz net.nz org.nz ac.jp co.jp go.jp ne.jp or.jp ac.kr co.kr go.kr or.kr com.cn
    edu.cn gov.cn net.cn org.cn com.hk com.tw com.sg com.my com.ph com.vn co.id co.th ac.in co.in
    gov.in net.in org.in com.pk ac.il co.il com.tr com.sa com.eg com.ng co.ke ac.za co.za org.za
    com.br gov.br net.br org.br com.ar com.co com.mx gob.mx com.pe com.pl com.ua co.at
    """

  for suffix in suffixes.words() { expect is_registry(suffix) }
}

test "a name that only looks like a suffix isn't one" {
  expect not is_registry(
    each("telecom.es", "com.com", "co.x", "co.a1", "co.acme.es", "me.es", "notonmicrosoft.com")
  )
}

test "a provider's name is only public just before a country's ending" {
  expect is_within_provider(domain(each("gmx.fr", "live.co", "a.b.aol.co.ug", "yahoo.ltd.uk")))

  others = """
    gmx.org gmx.a1 gmx.co.a1 gmx.acme.fr gmx.fr.com gmx.fr.de gmx.me.es gmx.co.uk.de
    outlook.onmicrosoft.com acme.live acme.yandex
    """
  for name in others.words() { expect not is_within_provider(domain(name)) }
}
