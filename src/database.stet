// The tables.
import server/db
import server/db_rules
import server/idempotency_sql

pub type Migrations {}

// At startup the server runs any of these that it hasn't run before. To change a table, add a step
// at the end, and never edit one that has run.
pub Migrations is db.Schema {
  steps = [
    // Another app has another id, so neither starts on the other's database. Only change it if you
    // copy this project to begin a new app.
    db.app_id("105488c824ea2a27"),
    idempotency_sql.create_table,
    db.step(
      "create_account",
      """
        create table account (
          id bigserial primary key,
          name text not null,
          role text not null check (role in ('van', 'scooter', 'dispatcher')),
          token_hash bytea unique);
        insert into account (name, role) values ('admin', 'dispatcher')
        """,
    ),
    db.step(
      "create_plan_and_run",
      """
        create table plan (id bigserial primary key, name text not null);
        create table run (
          id bigserial primary key,
          plan_id bigint not null references plan,
          courier_id bigint not null references account,
          starts_at timestamptz not null,
          ends_at timestamptz not null check (ends_at > starts_at),
          constraint one_run_at_a_time exclude using gist (
            int8range(courier_id, courier_id, '[]') with &&, tstzrange(starts_at, ends_at) with &&));
        create index run_by_plan on run (plan_id, courier_id);
        create index run_by_courier on run (courier_id, ends_at)
        """,
    ),
    db.step(
      "create_report",
      """
        create table report (
          run_id bigint not null references run on delete cascade,
          from_at timestamptz not null,
          minutes bigint not null check (minutes between 0 and 360),
          primary key (run_id, from_at))
        """,
    ),
    db.step(
      "create_handoff",
      """
        create table handoff (
          id bigserial primary key,
          van_run_id bigint not null references run,
          scooter_run_id bigint not null references run,
          place text not null,
          arrives_at timestamptz not null);
        create index handoff_by_van_run on handoff (van_run_id);
        create index handoff_by_scooter_run on handoff (scooter_run_id);
        create table grocery_order (
          plan_id bigint not null references plan,
          reference text not null,
          handoff_id bigint not null references handoff on delete cascade,
          planned_at timestamptz not null,
          due_at timestamptz not null,
          primary key (plan_id, reference));
        create index order_by_handoff on grocery_order (handoff_id);
        create table bag (
          plan_id bigint not null,
          reference text not null,
          label text not null,
          chilled_until timestamptz,
          primary key (plan_id, reference, label),
          foreign key (plan_id, reference) references grocery_order on delete cascade)
        """,
    ),
    db.step(
      "add_left_behind",
      """
        -- The planned start of the last run that went without this handoff's bags.
        alter table handoff add column left_by_start timestamptz
        """,
    ),
    // Forecasts rely on these rules. The handlers test them first, to say what's wrong, so only a
    // bug or another program can break one. Builds from before them kept them too.
    db_rules.on_insert(
      "new_run_apart_from_other_plans",
      "run",
      """
        not exists (select 1 from run other
          where other.courier_id = new.courier_id and other.plan_id <> new.plan_id
            and other.ends_at > new.starts_at - interval '360 minutes'
            and other.starts_at < new.ends_at + interval '360 minutes')
        """,
    ).ignorable(),
    db_rules.on_update(
      "moved_run_apart_from_other_plans",
      "run",
      """
        not exists (select 1 from run other
          where other.courier_id = new.courier_id and other.plan_id <> new.plan_id
            and other.ends_at > new.starts_at - interval '360 minutes'
            and other.starts_at < new.ends_at + interval '360 minutes')
        """,
    ).ignorable(),
    db_rules.always(
      "report_is_within_run",
      "report",
      """
        exists (select 1 from run
          where run.id = report.run_id and report.from_at between run.starts_at and run.ends_at)
        """,
    ).ignorable(),
    db_rules.always(
      "reports_never_shrink",
      "run",
      """
        not exists (select 1 from report earlier, report later
          where earlier.run_id = run.id and later.run_id = run.id
            and earlier.from_at < later.from_at and earlier.minutes > later.minutes)
        """,
    ).ignorable(),
    db_rules.always(
      "handoff_is_in_one_plan",
      "handoff",
      """
        (select plan_id from run where run.id = handoff.van_run_id)
          = (select plan_id from run where run.id = handoff.scooter_run_id)
        """,
    ).ignorable(),
    db_rules.always(
      "handoff_is_within_van_run",
      "handoff",
      """
        exists (select 1 from run
          where run.id = handoff.van_run_id
            and handoff.arrives_at between run.starts_at and run.ends_at)
        """,
    ).ignorable(),
    db_rules.always(
      "bags_arrive_by_start_of_run",
      "handoff",
      """
        arrives_at <= (select starts_at from run where run.id = handoff.scooter_run_id)
        """,
    ).ignorable(),
    // With `always`, adding an account would check every handoff.
    db_rules.on_insert(
      "new_handoff_is_from_van_to_scooter",
      "handoff",
      """
        exists (select 1 from run join account on account.id = run.courier_id
            where run.id = new.van_run_id and account.role = 'van')
          and exists (select 1 from run join account on account.id = run.courier_id
            where run.id = new.scooter_run_id and account.role = 'scooter')
        """,
    ).ignorable(),
    db_rules.always(
      "bags_are_not_left_by_an_earlier_run",
      "handoff",
      """
        left_by_start is null
          or left_by_start >= (select starts_at from run where run.id = handoff.scooter_run_id)
        """,
    ).ignorable(),
    db_rules.always(
      "handoff_has_an_order",
      "handoff",
      """
        exists (select 1 from grocery_order where grocery_order.handoff_id = handoff.id)
        """,
    ).ignorable(),
    db_rules.always(
      "order_is_within_its_run",
      "grocery_order",
      """
        exists (select 1 from handoff join run on run.id = handoff.scooter_run_id
          where handoff.id = grocery_order.handoff_id and run.plan_id = grocery_order.plan_id
            and grocery_order.planned_at between run.starts_at and run.ends_at)
        """,
    ).ignorable(),
    db_rules.always(
      "order_has_a_bag",
      "grocery_order",
      """
        exists (select 1 from bag
          where bag.plan_id = grocery_order.plan_id and bag.reference = grocery_order.reference)
        """,
    ).ignorable(),
    // A stored token would go on working after ADMIN_TOKEN was changed.
    db.step(
      "admin_token_is_a_setting",
      """
        update account set token_hash = null where id = 1;
        alter table account add constraint admin_token_is_a_setting
          check (id <> 1 or token_hash is null)
        """,
    ).ignorable(),
    // An older build would give moved orders the wrong rides, so it must not start.
    db.step(
      "add_entered_run",
      """
        -- Once a handoff has moved, the planned times of the run that it was entered for.
        alter table handoff add column entered_start timestamptz, add column entered_end timestamptz
        """,
    ).block_rollback(),
    db_rules.always(
      "order_is_within_entered_run",
      "grocery_order",
      """
        exists (select 1 from handoff join run on run.id = handoff.scooter_run_id
          where handoff.id = grocery_order.handoff_id and run.plan_id = grocery_order.plan_id
            and grocery_order.planned_at between coalesce(handoff.entered_start, run.starts_at)
              and coalesce(handoff.entered_end, run.ends_at))
        """,
    ),
    db_rules.drop("order_is_within_its_run"),
    db_rules.on_update(
      "moved_handoff_is_to_a_scooter",
      "handoff",
      """
        new.scooter_run_id = old.scooter_run_id
          or exists (select 1 from run join account on account.id = run.courier_id
            where run.id = new.scooter_run_id and account.role = 'scooter')
        """,
    ),
    // The comment in this step is from before couriers could send `"gone": true`. The table now
    // holds those reports too, and `"gone": false` deletes rows of both kinds. See gone_runs.stet.
    db.step(
      "create_gone_run",
      """
        -- A run that was reported to have left bags which have since moved. Like left_by_start, it
        -- goes by the planned start, so it outlasts the run.
        create table gone_run (
          plan_id bigint not null references plan,
          courier_id bigint not null references account,
          starts_at timestamptz not null,
          primary key (plan_id, courier_id, starts_at))
        """,
    ),
    db.step(
      "add_grace",
      """
        alter table plan add column grace_minutes bigint not null default 0
          check (grace_minutes between 0 and 15)
        """,
    ),
  ]
}
