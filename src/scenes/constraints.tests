// The rules that the database keeps by itself. Those against public domains are tested with the
// rest of that rule, in public_domains.tests.
import keys { KeyChecks }
import sql
import server/scenarios
import server/test_db
import ./desk {
  add_contact, add_customer, add_person, appoint, ask_for_token, closed_ticket, company_of,
  open_ticket, set_up_small_desk, try_sql, with_server,
}

with scenarios
with Keys, KeyChecks = desk.fake_keys()

// No route sends these, so they stand for a route that's added later, or for another program.
test "the database refuses a write that would break a rule" {
  with_server(() => {
    (acme, _) = (add_customer("acme.com", 1), add_customer("globex.com", 1))
    ann = add_contact("ann@acme.com", acme)
    expect appoint(add_person("bo@acme.com"), acme).status() == 201
    _ = add_person("cy@eu.acme.com")
    _ = (closed_ticket(ann), open_ticket(ann))

    expect try_sql("update person set company_id = 2 where id = 3")
      .contains("most_specific_domain_decides")
    expect try_sql("insert into domain values ('eu.acme.com', 2, now())")
      .contains("most_specific_domain_decides")
    expect try_sql("delete from domain where name = 'acme.com'")
      .contains("most_specific_domain_decides")
    expect try_sql("update domain set name = 'gmail.com' where company_id = 2")
      .contains("domain_keeps_its_name")
    expect try_sql("update ticket set company_id = 2 where id = 1")
      .contains("closed_ticket_never_changes")
    expect try_sql("update ticket set status = 'open' where id = 1")
      .contains("closed_ticket_never_changes")
    expect try_sql("update ticket set raised_by_company_id = 2 where id = 2")
      .contains("ticket_keeps_its_origin")
    expect try_sql("insert into named_contact values (2, 1)").contains("more named contacts")
    expect try_sql("insert into named_contact values (2, 2)")
      .contains("named_contact_company_id_person_id_fkey")
    expect try_sql("update person set company_id = 2, is_placed_by_hand = true where id = 2")
      .contains("account_company_id_person_id_fkey")
  })
}

test "the database refuses to delete a ticket" {
  with_server(() => {
    ann = add_contact("ann@acme.com", add_customer("acme.com", 1))
    _ = (closed_ticket(ann), open_ticket(ann))

    expect try_sql("delete from ticket where id = 1").contains("ticket_is_never_deleted")
    expect try_sql("delete from ticket where id = 2").contains("ticket_is_never_deleted")
    _ = try_sql("truncate ticket")  // This error doesn't name the rule.

    expect test_db.rows("select id from ticket").size == 2
  })
}

test "the database ties a person's domains to their address" {
  with_server(() => {
    _ = (add_customer("acme.com", 1), add_person("ann.lee@eu.acme.com"))

    // Each leaves everyone in the company that their rows of person_domain give.
    statements: [Sql] = [
      "update person set email = 'ann.lee@eu.globex.com'",
      "insert into person (email, name) values ('bo@acme.com', 'Bo')",
      "delete from person_domain where domain = 'eu.acme.com'",
      "insert into person_domain values (1, 'globex.com')",
      "update person_domain set domain = 'us.acme.com' where domain = 'eu.acme.com'",
      "update person_domain set domain = 'u.acme.com' where domain = 'eu.acme.com'",
      "update person_domain set domain = 'lee@eu.acme.com' where domain = 'eu.acme.com'",
      """
        with bo as (insert into person (email, name) values ('bo@ACME.com', 'Bo') returning id)
        insert into person_domain select id, unnest(array['ACME.com', 'com']) from bo
        """,
    ]

    for statement in statements {
      expect try_sql(statement).contains("person_domains_match_address")
    }
  })
}

test "the database takes the oddest names that the server does" {
  with_server(() => {
    acme = add_customer("0-a.xn--p1ai", 1)
    longest = "{"a".repeat(64)}@{"a.".repeat(119)}bb.0-a.xn--p1ai"
    for email in ["A.!#$%&'*+-/=?^_`\{|}~@0-A.xn--p1ai.", "a@0-a.xn--p1ai.0-a.xn--p1ai", longest] {
      expect company_of(add_person(email)) == acme
    }
  })
}

test "the database refuses another spelling of a domain" {
  with_server(() => {
    _ = add_customer("acme.com", 1)
    expect try_sql("insert into domain values ('GMail.com', 1, now())")
      .contains("domain_has_one_spelling")
    expect try_sql("insert into public_domain values ('acme.com.')")
      .contains("public_domain_has_one_spelling")
  })
}

test "the database refuses a token that outlasts its issuer, or that they couldn't issue" {
  with_server(() => {
    (kim, _) = set_up_small_desk()
    expect ask_for_token(kim, 4).status() == 201

    expect try_sql("delete from account where id = 2").contains("account_token_issued_by_fkey")
    expect try_sql("update account set token_issued_by = 2 where id = 3")
      .contains("agent_token_has_allowed_issuer")
    expect try_sql("update account set token_hash = null where id = 4")
      .contains("only_a_token_has_an_issuer")
  })
}
