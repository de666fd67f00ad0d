import keys { KeyChecks }
import server/scenarios
import ./desk {
  add_company, add_person, agent, company_of, file_claim, give_domain, refusal, with_server,
}

with scenarios
with Keys, KeyChecks = desk.fake_keys()

test "an agent can add to the public domains, and take back only what was added" {
  with_server(() => {
    expect agent().put("/public-domains/0Mail.example", "").status() == 204
    expect agent().get("/public-domains").text_at("items.0.name") == "0mail.example"
    expect agent().delete("/public-domains/0mail.example").status() == 204
    expect agent().delete("/public-domains/0mail.example").status() == 404

    expect agent().put("/public-domains/gmail.com", "").status() == 204
    expect agent().delete("/public-domains/gmail.com").status() == 409
    expect agent().put("/public-domains/co.uk", "").text_at("code") == "registry"
  })
}

test "a suffix that unrelated companies share can't be claimed, or be made public" {
  with_server(() => {
    acme = add_company("Acme")
    for suffix in "com.es org.es com.pt co.ug edu.pl gov.sg ac.at onmicrosoft.com".words() {
      expect refusal(file_claim(agent(), acme, suffix)) == "422 public_domain"
    }

    expect refusal(agent().put("/public-domains/com.es", "")) == "422 registry"
  })
}

test "a company can have its own name below a suffix, or one that only contains a provider's" {
  names = """
    acme.com.es acme.onmicrosoft.com outlook.acme.com live.acme.de yahoo.acme.co.uk
    hotmail-tools.de olive.fr telecom.es
    """

  with_server(() => {
    acme = add_company("Acme")
    for name in names.words() { give_domain(acme, name) }
    expect company_of(add_person("ann@acme.com.es")) == acme
    expect company_of(add_person("y@rival.com.es")) is none
    expect company_of(add_person("z@rival.onmicrosoft.com")) is none
  })
}

test "a provider's domain can't be claimed in any country, whatever an agent does to the list" {
  names = """
    hotmail.com.au outlook.com.br gmx.fr yahoo.com.mx live.com.au aol.co.uk outlook.jp yandex.kz
    yahoo.com.es HOTMAIL.NL. mail.gmx.fr bk.ru tutamail.com
    """

  with_server(() => {
    acme = add_company("Acme")
    for name in names.words() {
      expect refusal(file_claim(agent(), acme, name)) == "422 public_domain"
    }

    expect agent().get("/claims").int_at("items.size") == 0

    expect agent().put("/public-domains/gmx.fr", "").status() == 204
    expect agent().delete("/public-domains/gmx.fr").status() == 204
    expect refusal(file_claim(agent(), acme, "gmx.fr")) == "422 public_domain"
  })
}
