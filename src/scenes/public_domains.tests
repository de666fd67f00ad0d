import keys { KeyChecks }
import server/scenarios
import ./desk { agent, with_server }

with scenarios
with Keys, KeyChecks = desk.fake_keys()

test "an agent can add to the public domains, and take back only what was added" {
  with_server(() => {
    expect agent().put("/public-domains/0Mail.example", "").status() == 204
    expect agent().get("/public-domains").text_at("items.0.name") == "0mail.example"
    expect agent().delete("/public-domains/0mail.example").status() == 204
    expect agent().delete("/public-domains/0mail.example").status() == 404

    expect agent().put("/public-domains/gmail.com", "").status() == 204
    expect agent().delete("/public-domains/gmail.com").status() == 409
    expect agent().put("/public-domains/co.uk", "").text_at("code") == "registry"
  })
}
