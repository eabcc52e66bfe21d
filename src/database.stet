// The tables, and the rules that the database keeps whoever writes to it.
import server/db
import server/idempotency_sql

pub type Migrations {}

// At startup the server runs any of these that it hasn't run before. To change a table, add a step
// at the end, and never edit one that has run.
pub Migrations is db.Schema {
  steps = [
    db.app_id("b4d03f1bc54f6f0f"),
    idempotency_sql.create_table,
    db.step(
      "create_account",
      """
        create table account (
          id bigserial primary key,
          name text not null,
          role text not null check (role in ('guest', 'observer', 'reviewer', 'admin')),
          token_hash bytea unique);
        insert into account (name, role) values ('admin', 'admin')
        """,
    ),
    db.step(
      "create_site_and_visit",
      """
        create table site (
          id bigserial primary key,
          name text not null unique,
          max_distance_m numeric(6, 2) not null check (max_distance_m between 0 and 1000),
          max_height_difference_m numeric(6, 2) not null
            check (max_height_difference_m between 0 and 1000));
        create table visit (
          site_id bigint not null references site,
          day date not null,
          is_complete boolean not null default false,
          primary key (site_id, day))
        """,
    ),
  ]
}
