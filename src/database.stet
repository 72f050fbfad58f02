// The tables.
import server/db
import server/idempotency_sql

pub type Migrations {}

// At startup the server runs any of these that it hasn't run before. To change a table, add a step
// at the end, and never edit one that has run.
pub Migrations is db.Schema {
  steps = [
    // Another app has another id, so neither starts on the other's database. Only change it if you
    // copy this project to begin a new app.
    db.app_id("105488c824ea2a27"),
    idempotency_sql.create_table,
    db.step(
      "create_account",
      """
        create table account (
          id bigserial primary key,
          name text not null,
          role text not null check (role in ('van', 'scooter', 'dispatcher')),
          token_hash bytea unique);
        insert into account (name, role) values ('admin', 'dispatcher')
        """,
    ),
    db.step(
      "create_plan_and_run",
      """
        create table plan (id bigserial primary key, name text not null);
        create table run (
          id bigserial primary key,
          plan_id bigint not null references plan,
          courier_id bigint not null references account,
          starts_at timestamptz not null,
          ends_at timestamptz not null check (ends_at > starts_at),
          constraint one_run_at_a_time exclude using gist (
            int8range(courier_id, courier_id, '[]') with &&, tstzrange(starts_at, ends_at) with &&));
        create index run_by_plan on run (plan_id, courier_id);
        create index run_by_courier on run (courier_id, ends_at)
        """,
    ),
    db.step(
      "create_report",
      """
        create table report (
          run_id bigint not null references run on delete cascade,
          from_at timestamptz not null,
          minutes bigint not null check (minutes between 0 and 360),
          primary key (run_id, from_at))
        """,
    ),
    db.step(
      "create_handoff",
      """
        create table handoff (
          id bigserial primary key,
          van_run_id bigint not null references run,
          scooter_run_id bigint not null references run,
          place text not null,
          arrives_at timestamptz not null);
        create index handoff_by_van_run on handoff (van_run_id);
        create index handoff_by_scooter_run on handoff (scooter_run_id);
        create table grocery_order (
          plan_id bigint not null references plan,
          reference text not null,
          handoff_id bigint not null references handoff on delete cascade,
          planned_at timestamptz not null,
          due_at timestamptz not null,
          primary key (plan_id, reference));
        create index order_by_handoff on grocery_order (handoff_id);
        create table bag (
          plan_id bigint not null,
          reference text not null,
          label text not null,
          chilled_until timestamptz,
          primary key (plan_id, reference, label),
          foreign key (plan_id, reference) references grocery_order on delete cascade)
        """,
    ),
    db.step(
      "add_left_behind",
      """
        -- The planned start of the last run that went without this handoff's bags.
        alter table handoff add column left_by_start timestamptz
        """,
    ),
  ]
}
