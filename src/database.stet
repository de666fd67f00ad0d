// The tables, and the rules that Postgres checks before each commit, whichever route made the
// change.
//
// The steps below are a history, so they include rules that were dropped later. These are the ones
// in force, besides the keys and checks in the tables' own definitions:
// - A verified domain isn't public: verified_domain_is_not_listed, listed_domain_is_not_verified
//   and verified_domain_is_not_a_provider.
// - A name can't get round those: domain_keeps_its_name, public_domain_is_fixed,
//   built_in_domain_stays_public, domain_has_one_spelling and public_domain_has_one_spelling.
// - Each person is in the right company: most_specific_domain_decides and
//   person_domains_match_address.
// - A company's named contacts fit its contract: contacts_within_allowance.
// - A ticket's past is kept: closed_ticket_never_changes, ticket_keeps_its_origin and
//   ticket_is_never_deleted.
// - A token has a proper issuer: only_a_token_has_an_issuer and agent_token_has_allowed_issuer.
import server/db
import server/db_rules
import server/idempotency_sql

// A change to a large domain conflicts with almost any other write, and is too slow ever to commit
// first. So after a few tries it runs alone, and other writes wait for up to this long.
pub const max_write_pause = 2m

// Writes are paused for a fifth of the time at most, so one such change may have to wait four times
// as long for its turn. Every request gets this limit, since a write only waits for half of its
// own.
pub const time_limit = max_write_pause * 5

pub type Migrations {}

// At startup the server runs any of these that it hasn't run before. To change a table, add a step
// at the end, and never edit one that has run. A step that adds or drops a rule also changes the
// list above.
pub Migrations is db.Schema {
  steps = [
    // Another app has another id, so neither starts on the other's database.
    db.app_id("6d8cef3b0ef63e70"),
    idempotency_sql.create_table,
    db.step(
      "create_company",
      "create table company (id bigserial primary key, name text not null)",
    ),
    db.step(
      "create_public_domain",
      """
        create table public_domain (
          name text primary key,
          is_built_in boolean not null default false);
        insert into public_domain (is_built_in, name) select true, unnest(array[
          '126.com', '163.com', 'aim.com', 'aol.com', 'att.net', 'bellsouth.net', 'bigpond.com',
          'bluewin.ch', 'bol.com.br', 'btinternet.com', 'charter.net', 'comcast.net', 'cox.net',
          'daum.net', 'duck.com', 'earthlink.net', 'fastmail.com', 'fastmail.fm', 'foxmail.com',
          'free.fr', 'freenet.de', 'gmail.com', 'gmx.at', 'gmx.ch', 'gmx.com', 'gmx.de', 'gmx.net',
          'googlemail.com', 'guerrillamail.com', 'hanmail.net', 'hey.com', 'hotmail.ca',
          'hotmail.co.uk', 'hotmail.com', 'hotmail.de', 'hotmail.es', 'hotmail.fr', 'hotmail.it',
          'hushmail.com', 'icloud.com', 'inbox.ru', 'interia.pl', 'laposte.net', 'libero.it',
          'list.ru', 'live.ca', 'live.co.uk', 'live.com', 'live.de', 'live.fr', 'mac.com',
          'mail.com', 'mail.ru', 'mailbox.org', 'mailinator.com', 'me.com', 'msn.com', 'naver.com',
          'onet.pl', 'orange.fr', 'outlook.com', 'outlook.de', 'outlook.es', 'outlook.fr', 'pm.me',
          'posteo.de', 'proton.me', 'protonmail.ch', 'protonmail.com', 'qq.com', 'rambler.ru',
          'rediffmail.com', 'rocketmail.com', 'sbcglobal.net', 'seznam.cz', 'sfr.fr', 'sina.com',
          'sohu.com', 't-online.de', 'tuta.com', 'tuta.io', 'tutanota.com', 'ukr.net', 'uol.com.br',
          'verizon.net', 'wanadoo.fr', 'web.de', 'wp.pl', 'ya.ru', 'yahoo.ca', 'yahoo.co.in',
          'yahoo.co.jp', 'yahoo.co.uk', 'yahoo.com', 'yahoo.com.au', 'yahoo.com.br', 'yahoo.de',
          'yahoo.es', 'yahoo.fr', 'yahoo.it', 'yandex.com', 'yandex.ru', 'yeah.net', 'ymail.com',
          'yopmail.com', 'zoho.com', 'zohomail.com'])
        """,
    ),
    db_rules.on_delete(
      "built_in_domain_stays_public",
      "public_domain",
      "not old.is_built_in",
      message: "That domain is always public.",
    ),
    db.step(
      "create_domain",
      """
        create table domain (
          name text primary key,
          company_id bigint not null references company,
          verified_at timestamptz not null);
        create index domain_by_company on domain (company_id, name);
        create table claim (
          id bigserial primary key,
          company_id bigint not null references company,
          domain text not null,
          status text not null default 'pending'
            check (status in ('pending', 'verified', 'rejected')),
          claimed_at timestamptz not null default now());
        create unique index claimed_once on claim (company_id, domain) where status = 'pending';
        create index claim_by_company on claim (company_id, id);
        create index claim_by_status on claim (status, id)
        """,
    ),
    // No longer in force. verified_domain_is_not_listed replaced it.
    db_rules.on_insert(
      "verified_domain_is_not_public",
      "domain",
      """
        not exists (select 1 from public_domain
          where '.' || new.name like '%.' || name or name like '%.' || new.name)
        """,
    ),
    // No longer in force. added_public_domain_is_not_verified replaced it, and was replaced in
    // turn.
    db_rules.on_insert(
      "public_domain_is_not_verified",
      "public_domain",
      """
        not exists (select 1 from domain
          where '.' || new.name like '%.' || name or name like '%.' || new.name)
        """,
      message: "A company has verified that domain, or one above or below it.",
    ),
    db_rules.on_update("domain_keeps_its_name", "domain", "new.name = old.name"),
    db_rules.on_update("public_domain_is_fixed", "public_domain", "false"),
    // person_domain has a row for the domain of a person's address, and for each one above it.
    db.step(
      "create_person",
      """
        create table person (
          id bigserial primary key,
          email text not null unique,
          name text not null,
          company_id bigint references company,
          is_placed_by_hand boolean not null default false,
          check (company_id is not null or not is_placed_by_hand),
          unique (company_id, id));
        create table person_domain (
          person_id bigint not null references person,
          domain text not null,
          primary key (person_id, domain));
        create index person_by_domain on person_domain (domain, person_id)
        """,
    ),
    db_rules.always(
      "most_specific_domain_decides",
      "person",
      """
        is_placed_by_hand or company_id is not distinct from (
          select domain.company_id
          from person_domain join domain on domain.name = person_domain.domain
          where person_domain.person_id = person.id
          order by length(domain.name) desc limit 1)
        """,
    ),
    // The foreign key refuses to let an administrator change company while they have an account.
    db.step(
      "create_account",
      """
        create table account (
          id bigserial primary key,
          name text not null,
          role text not null check (role in ('administrator', 'agent')),
          company_id bigint,
          person_id bigint unique,
          token_hash bytea unique,
          check ((role = 'agent') = (company_id is null)),
          foreign key (company_id, person_id) references person (company_id, id) match full);
        create index account_by_company on account (company_id, id);
        insert into account (name, role) values ('admin', 'agent')
        """,
    ),
    // The foreign keys keep each named contact under a contract, and in their own company.
    db.step(
      "create_contract",
      """
        create table contract (
          company_id bigint primary key references company,
          plan text not null,
          allowance bigint not null check (allowance >= 0),
          starts_on date not null,
          ends_on date check (ends_on >= starts_on));
        create table named_contact (
          person_id bigint primary key,
          company_id bigint not null references contract,
          foreign key (company_id, person_id) references person (company_id, id));
        create index contact_by_company on named_contact (company_id, person_id)
        """,
    ),
    db_rules.always(
      "contacts_within_allowance",
      "contract",
      "allowance >= (select count(*) from named_contact where company_id = contract.company_id)",
      message: "The company would have more named contacts than its contract allows.",
    ),
    db.step(
      "create_ticket",
      """
        create table ticket (
          id bigserial primary key,
          subject text not null,
          status text not null default 'open' check (status in ('open', 'closed')),
          person_id bigint not null references person,
          email text not null,
          company_id bigint not null references company,
          raised_by_company_id bigint not null references company,
          raised_at timestamptz not null default now());
        create index ticket_by_company on ticket (company_id, id);
        create index ticket_by_person on ticket (person_id, id)
        """,
    ),
    db_rules.on_update("closed_ticket_never_changes", "ticket", "old.status = 'open'"),
    db_rules.on_update(
      "ticket_keeps_its_origin",
      "ticket",
      "new.person_id = old.person_id and new.raised_by_company_id = old.raised_by_company_id",
    ),
    // Deleting an open one is refused too, or it could be added again with another origin.
    db_rules.on_delete("ticket_is_never_deleted", "ticket", "false").ignorable(),
    // most_specific_domain_decides and a move both go by these rows. So there has to be one for
    // each label of the address's domain, and no other. Their key keeps any from counting twice.
    db_rules.always(
      "person_domains_match_address",
      "person",
      """
        email ~ '^[^@]+@[a-z0-9-]+([.][a-z0-9-]+)+$' and (
          select count(*) = cardinality(string_to_array(split_part(person.email, '@', 2), '.'))
            and bool_and(
              right('.' || split_part(person.email, '@', 2), length(domain) + 1) = '.' || domain)
          from person_domain where person_id = person.id)
        """,
    ).ignorable(),
    // The rules compare names exactly, so another spelling would get past them.
    db.step(
      "domain_has_one_spelling",
      """
        alter table domain add constraint domain_has_one_spelling
          check (name ~ '^[a-z0-9-]+([.][a-z0-9-]+)+$')
        """,
    ).ignorable(),
    db.step(
      "public_domain_has_one_spelling",
      """
        alter table public_domain add constraint public_domain_has_one_spelling
          check (name ~ '^[a-z0-9-]+([.][a-z0-9-]+)+$')
        """,
    ).ignorable(),
    // No longer in force. listed_domain_is_not_verified replaced it.
    db_rules.on_insert(
      "added_public_domain_is_not_verified",
      "public_domain",
      """
        new.is_built_in or not exists (select 1 from domain
          where '.' || new.name like '%.' || name or name like '%.' || new.name)
        """,
      message: "A company has verified that domain, or one above or below it.",
    ).ignorable(),
    db_rules.drop("public_domain_is_not_verified").ignorable(),
    // An agent may have added these, and a row can't be updated.
    db.step(
      "build_in_bk_and_tutamail",
      """
        delete from public_domain where name in ('bk.ru', 'tutamail.com');
        insert into public_domain (name, is_built_in) values ('bk.ru', true), ('tutamail.com', true)
        """,
    ),
    // Agents could once list these suffixes, which shut out every company below them.
    db.step(
      "unlist_registries",
      """
        delete from public_domain
        where (name ~ '^(ac|co|com|edu|gov|net|org)[.][a-z][a-z]$' or name = 'onmicrosoft.com')
        """,
    ),
    // This matches the same names as public_domains.is_within_provider, so it repeats that file's
    // providers and suffixes.
    db_rules.on_insert(
      "verified_domain_is_not_a_provider",
      "domain",
      """
        new.name !~ ('(^|[.])(aol|gmx|hotmail|live|outlook|yahoo|yandex)[.]'
          || '(((ac|co|com|edu|gov|net|org)[.])?[a-z][a-z]'
          || '|(ltd|me|plc|sch)[.]uk|govt[.]nz|(go|ne|or)[.]jp|(go|or)[.]kr|gob[.]mx)$')
        """,
    ),
    // Every move lists these people, and a small one shouldn't have to read its whole company.
    db.step(
      "index_placed_people",
      """
        create index concurrently if not exists placed_by_company on person (company_id, id)
        where is_placed_by_hand
        """,
    ),
    // The foreign key refuses to remove an agent while a token that they issued still works. An
    // older build mustn't start, since it would replace a token and leave the last one's issuer.
    db.step(
      "add_token_issuer",
      """
        alter table account
          add column token_issued_by bigint references account,
          add constraint only_a_token_has_an_issuer
            check (token_issued_by is null or token_hash is not null),
          add constraint agent_token_has_allowed_issuer
            check (role <> 'agent' or token_issued_by in (1, id));
        create index account_by_token_issuer on account (token_issued_by)
        """,
    ).block_rollback(),
    // Read backward, a name is followed at once by those that are below it.
    db.step(
      "index_public_domains_backward",
      """
        create index concurrently if not exists public_domain_backward
        on public_domain ((reverse('.' || name) collate "C"))
        """,
    ),
    db.step(
      "index_domains_backward",
      """
        create index concurrently if not exists domain_backward
        on domain ((reverse('.' || name) collate "C"))
        """,
    ),
    // The next two replace verified_domain_is_not_public and added_public_domain_is_not_verified,
    // and refuse the same names without reading all of the other table. For the new name and each
    // one above it, they look at the next in the index. That mustn't be the same name, or one below
    // the new name. Asking in this way keeps Postgres to the index, even with a plan that it made
    // when the table was small.
    db_rules.on_insert(
      "verified_domain_is_not_listed",
      "domain",
      """
        not exists (
          select 1 from generate_series(1, length(new.name)) walk (i)
          where substr('.' || new.name, walk.i, 1) = '.' and (
            select '.' || name from public_domain
            where reverse('.' || name) collate "C" >= reverse(substr('.' || new.name, walk.i))
            order by reverse('.' || name) collate "C" limit 1
          ) like case when walk.i = 1 then '%' else '' end || substr('.' || new.name, walk.i))
        """,
    ).ignorable(),
    // A built-in name is let off, since a company may have verified it before it was built in.
    db_rules.on_insert(
      "listed_domain_is_not_verified",
      "public_domain",
      """
        new.is_built_in or not exists (
          select 1 from generate_series(1, length(new.name)) walk (i)
          where substr('.' || new.name, walk.i, 1) = '.' and (
            select '.' || name from domain
            where reverse('.' || name) collate "C" >= reverse(substr('.' || new.name, walk.i))
            order by reverse('.' || name) collate "C" limit 1
          ) like case when walk.i = 1 then '%' else '' end || substr('.' || new.name, walk.i))
        """,
      message: "A company has verified that domain, or one above or below it.",
    ).ignorable(),
    db_rules.drop("verified_domain_is_not_public").ignorable(),
    db_rules.drop("added_public_domain_is_not_verified").ignorable(),
  ]
}
