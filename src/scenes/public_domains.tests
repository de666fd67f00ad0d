// No company can come by a public domain or a registry's suffix. upgrades.tests has what becomes of
// one that a company had already.
import keys { KeyChecks }
import sql
import server/scenarios
import ./desk {
  add_company, add_customer, add_person, agent, company_of, file_claim, give_domain, refusal,
  try_sql, verify, with_server,
}
import ./old_desk { pending, with_old_database }

with scenarios
with Keys, KeyChecks = desk.fake_keys()

// ## The list

test "an agent can add to the public domains, and take back only what was added" {
  with_server(() => {
    expect agent().put("/public-domains/0Mail.example", "").status() == 204
    expect agent().get("/public-domains").text_at("items.0.name") == "0mail.example"
    expect agent().delete("/public-domains/0mail.example").status() == 204
    expect agent().delete("/public-domains/0mail.example").status() == 404

    expect agent().put("/public-domains/gmail.com", "").status() == 204
    expect agent().delete("/public-domains/gmail.com").status() == 409
    expect agent().put("/public-domains/co.uk", "").text_at("code") == "registry"
  })
}

test "a public domain can't be claimed, however it's spelled" {
  with_server(() => {
    acme = add_company("Acme")
    for domain in ["gmail.com", "GMail.com.", "eu.gmail.com", "yahoo.co.uk", "co.uk", "org.uk"] {
      expect refusal(file_claim(agent(), acme, domain)) == "422 public_domain"
    }

    for text in ["com", " gmail.com", "gmail.com..", "*.gmail.com"] {
      expect file_claim(agent(), acme, text).status() == 400
    }

    give_domain(acme, "acme.co.uk")
  })
}

test "a domain can't be both public and verified, whichever comes first" {
  with_server(() => {
    acme = add_company("Acme")
    id = file_claim(agent(), acme, "isp.net").int_at("id")
    expect agent().put("/public-domains/mail.isp.net", "").status() == 204
    expect refusal(verify(id)) == "422 public_domain"

    give_domain(acme, "eu.acme.com")
    for domain in ["acme.com", "eu.acme.com", "mail.eu.acme.com"] {
      expect agent().put("/public-domains/{domain}", "").status() == 409
    }
  })
}

test "the database refuses a built-in domain, or a name below one" {
  with_server(() => {
    _ = (add_company("Acme"), add_company("Globex"))
    expect try_sql("insert into domain values ('gmail.com', 2, now())")
      .contains("verified_domain_is_not_listed")
    expect try_sql("insert into domain values ('a.gmail.com', 2, now())")
      .contains("verified_domain_is_not_listed")
  })
}

// These sort close together, both forward and backward, and some end with others.
const close_names: Str = """
  a.com b.com aa.com a-a.com 0a.com a.a.com b.a.com a.aa.com a.a-a.com a.0a.com a.b.a.com a.ab.a.com
  a.co a.com.com
  """

type Picks = List<u8> where it.size <= 4

fn close_picks(picks: Picks) -> List<Text> {
  names = close_names.words().list()
  picks.map(pick => copy names[Int(pick) % names.size])
}

fn overlaps(name: Str, others: [Text]) -> Bool {
  others.any(other => ".{name}".ends_with(".{other}") or ".{other}".ends_with(".{name}"))
}

test "a name is refused just if it overlaps a listed one, by the database too" (picks: Picks) {
  with_server(() => {
    acme = add_company("Acme")
    listed = close_picks(picks)
    for name in listed {
      expect agent().put("/public-domains/{name}", "").status() == 204
    }

    for name in close_names.words() {
      (status, outcome) = if overlaps(name, listed) {
        (422, "verified_domain_is_not_listed")
      } else {
        (201, "it was saved")
      }

      expect file_claim(agent(), acme, name).status() == status
      expect try_sql("insert into domain values ({name}, 1, now())").contains(outcome)
    }
  })
}

test "a name can be listed just if it overlaps no verified one" (picks: Picks) {
  with_server(() => {
    acme = add_company("Acme")
    verified = Set.of(close_picks(picks)).keys()
    for name in verified { give_domain(acme, name) }

    for name in close_names.words() {
      status = if overlaps(name, verified) { 409 } else { 204 }
      expect agent().put("/public-domains/{name}", "").status() == status
    }
  })
}

// ## Suffixes and providers

test "a suffix that unrelated companies share can't be claimed, or be made public" {
  with_server(() => {
    acme = add_company("Acme")
    for suffix in "com.es org.es com.pt co.ug edu.pl gov.sg ac.at onmicrosoft.com".words() {
      expect refusal(file_claim(agent(), acme, suffix)) == "422 public_domain"
    }

    expect refusal(agent().put("/public-domains/com.es", "")) == "422 registry"
  })
}

test "a company can have its own name below a suffix, or one that only contains a provider's" {
  names = """
    acme.com.es acme.onmicrosoft.com outlook.acme.com live.acme.de yahoo.acme.co.uk
    hotmail-tools.de olive.fr telecom.es
    """

  with_server(() => {
    acme = add_company("Acme")
    for name in names.words() { give_domain(acme, name) }
    expect company_of(add_person("ann@acme.com.es")) == acme
    expect company_of(add_person("y@rival.com.es")) is none
    expect company_of(add_person("z@rival.onmicrosoft.com")) is none
  })
}

test "a provider's domain can't be claimed in any country, whatever an agent does to the list" {
  names = """
    hotmail.com.au outlook.com.br gmx.fr yahoo.com.mx live.com.au aol.co.uk outlook.jp yandex.kz
    yahoo.com.es HOTMAIL.NL. mail.gmx.fr bk.ru tutamail.com
    """

  with_server(() => {
    acme = add_company("Acme")
    for name in names.words() {
      expect refusal(file_claim(agent(), acme, name)) == "422 public_domain"
    }

    expect agent().get("/claims").int_at("items.size") == 0

    expect agent().put("/public-domains/gmx.fr", "").status() == 204
    expect agent().delete("/public-domains/gmx.fr").status() == 204
    expect refusal(file_claim(agent(), acme, "gmx.fr")) == "422 public_domain"
  })
}

test "the database refuses a provider's domain that isn't listed" {
  with_server(() => {
    _ = add_customer("acme.com", 1)
    for provider in "aol gmx hotmail live outlook yahoo yandex mail.gmx".words() {
      for ending in "kz com.es co.ug me.uk govt.nz ne.jp or.kr gob.mx".words() {
        name = "{provider}.{ending}"
        expect try_sql("insert into domain values ({name}, 1, now())")
          .contains("verified_domain_is_not_a_provider")
      }
    }
  })
}

// ## Drawn names
// These start from an old database, since only that can have a pending claim on such a name.

pub type Letter = u8 where 'a' <= it <= 'z'
pub data Country { first: Letter, second: Letter }

fn Country.code(self) -> Text { "{Char(@first)}{Char(@second)}" }

pub type Sector = ac | co | com | edu | gov | net | org
pub type Suffix = national(Sector, Country) | microsoft

pub fn Suffix.domain(self) -> Text {
  match self {
    :national(sector, country) => "{sector}.{country.code()}"
    :microsoft => "onmicrosoft.com"
  }
}

type Provider = aol | gmx | hotmail | live | outlook | yahoo | yandex
type Irregular = me_uk | govt_nz | ne_jp | or_kr | gob_mx

type Public =
  | in_country(Provider, Country)
  | in_sector(Provider, Sector, Country)
  | in_irregular(Provider, Irregular)

fn Public.domain(self) -> Text {
  match self {
    :in_country(provider, country) => "{provider}.{country.code()}"
    :in_sector(provider, sector, country) => "{provider}.{sector}.{country.code()}"
    :in_irregular(provider, suffix) => "{provider}.{suffix.name.replace("_", ".")}"
  }
}

type Depth = Int where 0 <= it <= 2

// Expects the first claim to be a pending one on `name`.
pub fn expect_nobody_gets(name: Str) {
  expect refusal(file_claim(agent(), old_desk.acme, name)) == "422 public_domain"
  expect refusal(verify(1)) == "422 public_domain"
  expect company_of(add_person("stranger@{name}")) is none
  expect agent().delete("/claims/1").status() == 204
}

test "no company gets a suffix, and each can have its own name below it" (suffix: Suffix) {
  name = suffix.domain()
  with_old_database([pending(old_desk.globex, name)], () => {
    expect_nobody_gets(name)
    expect refusal(agent().put("/public-domains/{name}", "")) == "422 registry"

    give_domain(old_desk.acme, "acme.{name}")
    expect company_of(add_person("ann@acme.{name}")) == old_desk.acme
    expect company_of(add_person("bo@rival.{name}")) is none
  })
}

test "no company gets a provider's domain, or a name below it" (public: Public, depth: Depth) {
  name = "{"mail.".repeat(depth)}{public.domain()}"
  with_old_database([pending(old_desk.globex, name)], () => {
    expect agent().put("/public-domains/{name}", "").status() == 204
    _ = agent().delete("/public-domains/{name}")  // This is refused if it's built in.
    expect_nobody_gets(name)

    give_domain(old_desk.acme, "not{public.domain()}")
    give_domain(old_desk.acme, "{name}.acme.com")
  })
}
