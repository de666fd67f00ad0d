// An old database may hold a public domain or a suffix, from before those were refused. It still
// opens, and no other company can come by that name.
import keys { KeyChecks }
import sql
import server/scenarios
import ./desk {
  acquisition, acquisition_of_all, add_person, agent, carry_out, company_of, file_claim,
  give_domain, ids, purchase, refusal, refused, release, saving_nothing, spin_off, verify,
}
import ./old_desk { acme, globex, listed, pending, unused, verified, with_old_database }
import ./public_domains { Suffix, expect_nobody_gets }

with scenarios
with Keys, KeyChecks = desk.fake_keys()

test "a domain that's newly built in stays public, even if an agent had added it" {
  name = each("bk.ru", "tutamail.com")
  var rows: List<Sql> = [pending(globex, name)]
  if each(false, true) { rows.push(listed(name)) }

  with_old_database(rows, () => {
    expect agent().delete("/public-domains/{name}").status() == 409
    expect_nobody_gets(name)
    expect refusal(file_claim(agent(), acme, "mail.{name}")) == "422 public_domain"
  })
}

test "a name that was already verified stays, with its people, until it's released" {
  name = each("hotmail.com.au", "com.es", "bk.ru", "mail.tutamail.com")
  with_old_database([verified(acme, name)], () => {
    expect company_of(1) == acme and company_of(add_person("y@{name}")) == acme

    expect carry_out(release(name)).status() == 200
    expect company_of(1) is none and company_of(2) is none
    expect refusal(file_claim(agent(), acme, name)) == "422 public_domain"
  })
}

test "no other company gets a suffix that was already verified" (suffix: Suffix) {
  name = suffix.domain()
  with_old_database([verified(acme, name), pending(globex, name)], () => {
    expect_stays_with_acme(name)

    gus = add_person("gus@globex.{name}")
    expect carry_out(spin_off("globex.{name}", globex)).status() == 200
    expect company_of(gus) == globex and company_of(1) == acme
  })
}

test "no other company gets a public domain that was already verified, or part of one" {
  name = each("gmx.fr", "yahoo.com.es", "bk.ru")
  asked = each("", "mail.") + name
  with_old_database([verified(acme, name), pending(globex, asked)], () => {
    expect_stays_with_acme(asked)
  })
}

// Expects the first claim to be Globex's pending one on `name`.
fn expect_stays_with_acme(name: Str) {
  expect refusal(saving_nothing(() => verify(1))) == "422 public_domain"
  for deal in [acquisition(name, globex), spin_off(name, globex)] {
    expect refused(deal) == "422 public_domain"
  }
}

test "an old claim can only be rejected, and an old public domain can only be released" {
  with_old_database([verified(acme, "hotmail.com.au"), pending(globex, "com.es")], () => {
    expect company_of(1) == acme
    expect refusal(verify(1)) == "422 public_domain"
    expect agent().post("/claims/1/reject", "").status() == 200

    expect refused(acquisition("hotmail.com.au", globex)) == "422 public_domain"
    expect carry_out(release("hotmail.com.au")).status() == 200
    expect company_of(1) is none
  })
}

test "a release doesn't pass a public domain to the company that has a name above it" {
  with_old_database([verified(acme, "yahoo.com.es"), verified(globex, "com.es")], () => {
    expect refused(release("yahoo.com.es")) == "422 public_domain"
    expect company_of(1) == acme

    for name in ["com.es", "yahoo.com.es"] { expect carry_out(release(name)).status() == 200 }
    expect company_of(1) is none
  })
}

test "a release doesn't pass a company's own name to another that still has its suffix" {
  rows = [
    unused(acme, "com.es"),
    unused(acme, "own.com.es"),
    verified(globex, "foo.com.es"),
    unused(globex, "eu.foo.com.es"),
    unused(globex, "empty.com.es"),
  ]

  with_old_database(rows, () => {
    for name in ["foo.com.es", "empty.com.es"] {
      expect refused(release(name)) == "422 public_domain"
    }

    for name in ["eu.foo.com.es", "own.com.es", "com.es"] {
      expect carry_out(release(name)).status() == 200 and company_of(1) == globex
    }

    expect carry_out(release("foo.com.es")).status() == 200 and company_of(1) is none
  })
}

test "a release gives another company a name just if anyone could have it, and the one it falls to" {
  // Of the top name and the two below it, no company can have the first `barred`.
  (top, barred) = each(("com.es", 1), ("me.uk", 1), ("gmx.fr", 3), ("bk.ru", 3), ("acme.com", 0))
  names: List<Text> = [top, "foo.{top}", "eu.foo.{top}"]
  choices: [Int?] = [none, acme, globex]
  var holders: List<Int?> = [acme, each(choices), each(choices)]
  order = each([1, 2], [2, 1])

  rows = [0, 1, 2].filter_map(depth => some(unused(try holders[depth], names[depth])))
  with_old_database(rows, () => {
    person = add_person("x@{names[2]}")
    for depth in order {
      giver = holders[depth] else continue
      above = if depth == 2 and holders[1] is not none { 1 } else { 0 }
      if holders[above] != giver and above < barred {
        expect refused(release(names[depth])) == "422 public_domain"
      } else {
        expect carry_out(release(names[depth])).int_at("to_company_id") == holders[above]
        holders[depth] = none
      }

      expect company_of(person) == (holders[2] else holders[1] else acme)
    }
  })
}

test "one public domain or suffix stops a whole deal, until it's released" {
  name = each("gmx.fr", "bk.ru", "com.es")
  deal = each(purchase(acme, globex), acquisition_of_all(["acme.com", name, "zenith.com"], globex))
  rows = [verified(acme, "acme.com"), verified(acme, name), verified(acme, "zenith.com")]
  with_old_database(rows, () => {
    expect refused(deal) == "422 public_domain"
    expect carry_out(release(name)).status() == 200
    expect ids(carry_out(purchase(acme, globex)), "rehomed") == [1, 3]
  })
}

test "a company's own public domains can be released in either order" {
  names = each(["gmx.fr", "mail.gmx.fr"], ["mail.gmx.fr", "gmx.fr"])
  with_old_database(names.map(name => verified(acme, name)), () => {
    for name in names { expect carry_out(release(name)).status() == 200 }
    expect company_of(1) is none and company_of(2) is none
  })
}

test "a suffix that an agent had made public no longer shuts out the companies below it" {
  suffix = each("com.es", "gov.sg", "onmicrosoft.com")
  names = [suffix, "isp.{suffix}", "telecom.es", "net.de.example"]
  with_old_database(names.map(name => listed(name)), () => {
    give_domain(acme, "acme.{suffix}")
    for name in names {
      expect refusal(file_claim(agent(), acme, name)) == "422 public_domain"
    }
  })
}
