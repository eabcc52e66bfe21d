// The tables, and the rules that the database keeps whoever writes to it.
import server/db
import server/db_rules
import server/idempotency_sql

pub type Migrations {}

// At startup the server runs any of these that it hasn't run before. To change a table, add a step
// at the end, and never edit one that has run.
pub Migrations is db.Schema {
  steps = [
    db.app_id("b4d03f1bc54f6f0f"),
    idempotency_sql.create_table,
    db.step(
      "create_account",
      """
        create table account (
          id bigserial primary key,
          name text not null,
          role text not null check (role in ('guest', 'observer', 'reviewer', 'admin')),
          token_hash bytea unique);
        insert into account (name, role) values ('admin', 'admin')
        """,
    ),
    db.step(
      "create_site_and_visit",
      """
        create table site (
          id bigserial primary key,
          name text not null unique,
          max_distance_m numeric(6, 2) not null check (max_distance_m between 0 and 1000),
          max_height_difference_m numeric(6, 2) not null
            check (max_height_difference_m between 0 and 1000));
        create table visit (
          site_id bigint not null references site,
          day date not null,
          is_complete boolean not null default false,
          primary key (site_id, day))
        """,
    ),
    db.step(
      "create_nest_and_sighting",
      """
        create table nest (
          id bigserial primary key,
          site_id bigint not null references site,
          unique (site_id, id));
        create table sighting (
          id bigserial primary key,
          site_id bigint not null,
          nest_id bigint not null,
          status text not null check (status in ('accepted', 'disputed', 'rejected')),
          day date not null,
          number bigint not null,
          latitude float8 not null check (latitude between -90 and 90),
          longitude float8 not null check (longitude between -180 and 180),
          height_m numeric(5, 2) not null check (height_m between 0 and 120),
          decay text not null check (decay in ('fresh', 'recent', 'old', 'very_old')),
          was_rebuilt boolean not null,
          observer_id bigint not null references account,
          foreign key (site_id, nest_id) references nest (site_id, id),
          foreign key (site_id, day) references visit);
        create index sighting_by_nest on sighting (nest_id, day);
        create index sighting_by_number on sighting (site_id, number)
        """,
    ),

    // The server checks these itself, and explains a refusal. Here they stop a bug, or another
    // program. They're tested at the commit, since an exchange breaks them halfway through.
    db.step(
      "one_accepted_per_visit",
      """
        alter table sighting add constraint one_accepted_per_visit
          exclude (nest_id with =, day with =) where (status = 'accepted')
          deferrable initially deferred
        """,
    ),
    db_rules.always(
      "decay_runs_forward",
      "nest",
      """
        not exists (
          select 1 from (
            select was_rebuilt,
              array_position(array['fresh', 'recent', 'old', 'very_old'], decay) as grade,
              array_position(array['fresh', 'recent', 'old', 'very_old'],
                lag(decay) over (order by day)) as last_grade
            from sighting where nest_id = nest.id and status = 'accepted') as steps
          where steps.grade < steps.last_grade and not steps.was_rebuilt)
        """,
    ),
    db_rules.always(
      "nest_has_a_sighting",
      "nest",
      "exists (select 1 from sighting where nest_id = nest.id)",
    ),
    db_rules.on_update(
      "observation_never_changes",
      "sighting",
      """
        (new.id, new.site_id, new.day, new.number, new.latitude, new.longitude, new.height_m,
          new.decay, new.was_rebuilt, new.observer_id)
        = (old.id, old.site_id, old.day, old.number, old.latitude, old.longitude, old.height_m,
          old.decay, old.was_rebuilt, old.observer_id)
        """,
    ),
    db_rules.on_delete("sighting_is_never_deleted", "sighting", "false"),
    db.step(
      "create_repair",
      """
        create table repair (
          id bigserial primary key,
          site_id bigint not null references site,
          reviewer_id bigint not null references account,
          made_at timestamptz not null default now(),
          outcome jsonb not null);
        create index repair_by_site on repair (site_id, id)
        """,
    ),

    // Distances aren't checked here, since that would take trigonometry for every two sightings.
    db_rules.always(
      "heights_agree",
      "nest",
      """
        (select coalesce(max(height_m) - min(height_m), 0) from sighting
          where nest_id = nest.id and status = 'accepted')
        <= (select max_height_difference_m from site where site.id = nest.site_id)
        """,
    ),
    db_rules.on_update(
      "site_never_changes",
      "site",
      """
        (new.name, new.max_distance_m, new.max_height_difference_m)
        = (old.name, old.max_distance_m, old.max_height_difference_m)
        """,
    ),
    db.step(
      "add_was_slip",
      "alter table sighting add column was_slip boolean not null default false",
    ),
    db.step(
      "add_vouched",
      """
        alter table sighting
          drop constraint sighting_status_check,
          add constraint sighting_status_check
            check (status in ('accepted', 'disputed', 'rejected', 'vouched')),
          drop constraint one_accepted_per_visit,
          add constraint one_accepted_per_visit
            exclude (nest_id with =, day with =) where (status in ('accepted', 'vouched'))
            deferrable initially deferred
        """,
    ),

    // A vouched rebuilding begins a new stretch of a history, but only accepted grades are
    // compared.
    db_rules.always(
      "decay_runs_forward_until_rebuilt",
      "nest",
      """
        not exists (
          select 1 from (
            select confirmed.grade, lag(confirmed.grade)
              over (partition by confirmed.stretch order by confirmed.day) as last_grade
            from (
              select day, status, sum(was_rebuilt::int) over (order by day) as stretch,
                array_position(array['fresh', 'recent', 'old', 'very_old'], decay) as grade
              from sighting
              where nest_id = nest.id and status in ('accepted', 'vouched')) as confirmed
            where confirmed.status = 'accepted') as steps
          where steps.grade < steps.last_grade)
        """,
    ),
    db_rules.drop("decay_runs_forward"),
  ]
}
