import keys { KeyChecks }
import sql
import server/db
import server/scenarios
import server/test_db
import ./desk {
  add_contact, add_customer, add_person, appoint, closed_ticket, open_ticket, with_server,
}

with scenarios
with Keys, KeyChecks = desk.fake_keys()

// No route sends these, so they stand for a route that's added later, or for another program.
test "the database refuses a write that would break a rule" {
  with_server(() => {
    (acme, _) = (add_customer("acme.com", 1), add_customer("globex.com", 1))
    ann = add_contact("ann@acme.com", acme)
    expect appoint(add_person("bo@acme.com"), acme).status() == 201
    _ = add_person("cy@eu.acme.com")
    _ = (closed_ticket(ann), open_ticket(ann))

    with db.Pool = db.new_pool(), db.Db = test_db.of_scene() {
      expect refusal("update person set company_id = 2 where id = 3")
        .contains("most_specific_domain_decides")
      expect refusal("insert into domain values ('eu.acme.com', 2, now())")
        .contains("most_specific_domain_decides")
      expect refusal("delete from domain where name = 'acme.com'")
        .contains("most_specific_domain_decides")
      expect refusal("insert into domain values ('gmail.com', 2, now())")
        .contains("verified_domain_is_not_public")
      expect refusal("insert into domain values ('a.gmail.com', 2, now())")
        .contains("verified_domain_is_not_public")
      expect refusal("update domain set name = 'gmail.com' where company_id = 2")
        .contains("domain_keeps_its_name")
      expect refusal("update ticket set company_id = 2 where id = 1")
        .contains("closed_ticket_never_changes")
      expect refusal("update ticket set status = 'open' where id = 1")
        .contains("closed_ticket_never_changes")
      expect refusal("update ticket set raised_by_company_id = 2 where id = 2")
        .contains("ticket_keeps_its_origin")
      expect refusal("insert into named_contact values (2, 1)").contains("more named contacts")
      expect refusal("insert into named_contact values (2, 2)")
        .contains("named_contact_company_id_person_id_fkey")
      expect refusal("update person set company_id = 2, is_placed_by_hand = true where id = 2")
        .contains("account_company_id_person_id_fkey")
    }
  })
}

test "the database refuses to delete a ticket" {
  with_server(() => {
    ann = add_contact("ann@acme.com", add_customer("acme.com", 1))
    _ = (closed_ticket(ann), open_ticket(ann))

    with db.Pool = db.new_pool(), db.Db = test_db.of_scene() {
      expect refusal("delete from ticket where id = 1").contains("ticket_is_never_deleted")
      expect refusal("delete from ticket where id = 2").contains("ticket_is_never_deleted")
      _ = refusal("truncate ticket")  // This error doesn't name the rule.
    }

    expect test_db.rows("select id from ticket").size == 2
  })
}

fn refusal(statement: Sql) -> Text {
  db.transaction(tx => tx.execute(db.unchecked(statement))) catch e { return "{e.detail()}" }
  "it was saved"
}
