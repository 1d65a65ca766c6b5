// The tables.
import server/db
import server/db_rules
import server/idempotency_sql

pub type Migrations {}

// At startup the server runs any of these that it hasn't run before. To change a table, add a step
// at the end, and never edit one that has run.
pub Migrations is db.Schema {
  steps = [
    db.app_id("d77fd70f963a8376"),
    idempotency_sql.create_table,
    db.step(
      "create_portion",
      """
        create table portion (
          starts_on date primary key,
          pre_primary int not null check (pre_primary > 0),
          lower_primary int not null check (lower_primary > 0),
          upper_primary int not null check (upper_primary > 0))
        """,
    ),
    db.step(
      "create_school",
      """
        create table school (
          id bigserial primary key,
          name text not null,
          latitude float8 not null,
          longitude float8 not null,
          pre_primary int not null,
          lower_primary int not null,
          upper_primary int not null,
          joined_on date not null)
        """,
    ),
    db.step(
      "create_account",
      """
        create table account (
          id bigserial primary key,
          name text not null,
          role text not null,
          school_id bigint references school,
          token_hash bytea unique,
          check ((role = 'district') = (school_id is null)))
        """,
    ),
    db.step(
      "create_calendar_mark",
      """
        create table calendar_mark (
          school_id bigint references school,
          day date not null,
          has_lunch boolean not null,
          unique (school_id, day));
        create unique index district_mark on calendar_mark (day) where school_id is null
        """,
    ),
    db.step(
      "create_receipt",
      """
        alter table school add stock_grams bigint not null default 0 check (stock_grams >= 0);
        create table receipt (
          id bigserial primary key,
          school_id bigint not null references school,
          day date not null,
          sacks int not null check (sacks >= 0),
          grams bigint not null check (grams >= 0));
        create index receipt_by_school on receipt (school_id, id)
        """,
    ),
    db.step(
      "create_school_day",
      """
        create table school_day (
          school_id bigint not null references school,
          day date not null,
          pre_primary int,
          lower_primary int,
          upper_primary int,
          allowance_grams bigint not null default 0,
          used_grams bigint check (used_grams >= 0),
          primary key (school_id, day));
        create index day_for_review on school_day (day, school_id)
          where used_grams > allowance_grams;
        create index day_with_meals on school_day (day) where pre_primary is not null
        """,
    ),
    db.step(
      "index_waiting_days",
      "create index day_waiting_for_use on school_day (school_id) where used_grams is null",
    ),
    db.step(
      "create_delivery",
      """
        alter table school add owed_grams bigint not null default 0;
        create table delivery (
          id bigserial primary key,
          school_id bigint not null references school,
          due_on date not null,
          planned_grams bigint not null check (planned_grams >= 0),
          unique (school_id, id));
        alter table receipt
          add delivery_id bigint,
          add foreign key (school_id, delivery_id) references delivery (school_id, id);
        create index receipt_by_delivery on receipt (delivery_id)
        """,
    ),
    db.step(
      "create_transfer",
      """
        create table transfer (
          id bigserial primary key,
          giver_id bigint not null references school,
          receiver_id bigint not null references school,
          grams bigint not null check (grams > 0),
          state text not null default 'proposed',
          changed_on date not null,
          check (giver_id <> receiver_id));
        create index transfer_by_giver on transfer (giver_id, id);
        create index transfer_by_receiver on transfer (receiver_id, id);
        create index transfer_by_state on transfer (state, changed_on)
        """,
    ),
    db.step(
      "add_incoming_grams",
      "alter table school add incoming_grams bigint not null default 0 check (incoming_grams >= 0)",
    ),

    // A school's running totals are worked out again from its records at each commit. Each transfer
    // counts once for its giver and once against its receiver, so none can change the district's
    // total, or be made up twice.
    db_rules.always(
      "stock_adds_up",
      "school",
      """
        stock_grams
          = (select coalesce(sum(grams), 0) from receipt where school_id = school.id)
          - (select coalesce(sum(used_grams), 0) from school_day where school_id = school.id)
          - (select coalesce(sum(grams), 0) from transfer
             where giver_id = school.id and state in ('sent', 'received'))
          + (select coalesce(sum(grams), 0) from transfer
             where receiver_id = school.id and state = 'received')
        """,
    ),
    db_rules.always(
      "incoming_adds_up",
      "school",
      """
        incoming_grams = (select coalesce(sum(grams), 0) from transfer
          where receiver_id = school.id and state = 'sent')
        """,
    ),
    db_rules.always(
      "owed_adds_up",
      "school",
      """
        owed_grams
          = (select coalesce(sum(grams), 0) from transfer
             where giver_id = school.id and state in ('sent', 'received'))
          - (select coalesce(sum(grams), 0) from transfer
             where receiver_id = school.id and state in ('sent', 'received'))
          + (select coalesce(sum(planned_grams), 0) from delivery
             where school_id = school.id and exists (select 1 from receipt
               where receipt.school_id = school.id and receipt.delivery_id = delivery.id))
          - (select coalesce(sum(grams), 0) from receipt
             where school_id = school.id and delivery_id is not null)
        """,
    ),
    db_rules.on_update(
      "transfer_moves_forward",
      "transfer",
      """
        (old.state = 'proposed' and new.state in ('sent', 'declined', 'withdrawn'))
          or (old.state = 'sent' and new.state in ('received', 'recalled'))
        """,
    ),
    db.step("add_ids_used", "alter table school add ids_used bigint not null default 0"),
    db.step("add_is_closing", "alter table receipt add is_closing boolean not null default false"),
    db.step(
      "add_lost_grams",
      "alter table school_day add lost_grams bigint not null default 0 check (lost_grams >= 0)",
    ),
    db_rules.always(
      "stock_adds_up_with_losses",
      "school",
      """
        stock_grams
          = (select coalesce(sum(grams), 0) from receipt where school_id = school.id)
          - (select coalesce(sum(coalesce(used_grams, 0) + lost_grams), 0) from school_day
             where school_id = school.id)
          - (select coalesce(sum(grams), 0) from transfer
             where giver_id = school.id and state in ('sent', 'received'))
          + (select coalesce(sum(grams), 0) from transfer
             where receiver_id = school.id and state = 'received')
        """,
    ),
    db_rules.drop("stock_adds_up"),
    db.step(
      "index_review_with_losses",
      """
        create index concurrently if not exists day_to_review on school_day (day, school_id)
          where (used_grams > allowance_grams or lost_grams > 0)
        """,
    ),
    db.step("drop_old_review_index", "drop index concurrently if exists day_for_review"),
    db.step(
      "create_run",
      """
        create table run (
          id bigserial primary key,
          due_on date not null,
          covers_through date not null check (covers_through > due_on),
          reserve_lunches int not null,
          sack_grams int not null)
        """,
    ),
    db.step(
      "add_run_to_delivery",
      "alter table delivery add run_id bigint references run, add run_position int",
    ),
    db.step(
      "index_delivery_by_run",
      "create index concurrently if not exists delivery_by_run on delivery (run_id, run_position)",
    ),
    db_rules.on_update(
      "only_runs_are_resized",
      "delivery",
      "new.planned_grams = old.planned_grams or old.run_id is not null",
    ),

    // delivery_life.stet says what these columns of receipts, transfers and deliveries mean.
    db.step(
      "number_receipts",
      """
        create sequence entry_number;
        alter table receipt add entry bigint not null default 0, add upheld_entry bigint;
        alter table receipt alter entry set default nextval('entry_number')
        """,
    ),
    db.step("number_sends", "alter table transfer add sent_entry bigint not null default 0"),
    db.step(
      "add_was_overdue",
      "alter table delivery add was_overdue boolean not null default false",
    ),

    // A delivery was overdue if a receipt or a send after its day left it open. The records don't
    // say whether a send came before a closing, so it's taken to have, unless an earlier one could
    // be to blame.
    db.step(
      "fill_was_overdue",
      """
        update delivery set was_overdue = true
        from (
          select school_id, max(day) as day from receipt group by school_id
          union all
          select receiver_id, max(changed_on) from transfer where state = 'sent' group by receiver_id
        ) as latest
        where latest.school_id = delivery.school_id and latest.day > delivery.due_on
          and not exists (select 1 from receipt where delivery_id = delivery.id);
        update delivery set was_overdue = true where id in (
          select delivery_id from (
            select *, max(day) over (partition by school_id order by id) as latest_day from receipt
          ) as closing
          where is_closing and (latest_day > day
            or school_id in (select receiver_id from transfer where state = 'sent') and (
              select bool_and(state = 'sent' and changed_on > day) from transfer
              where receiver_id = closing.school_id
                and (state = 'sent' or state = 'recalled' and changed_on > day))))
        """,
    ),

    // pending_days.stet says what this column means. Old rows begin as false, so that only the few
    // others have to be written.
    db.step(
      "add_may_have_lunch",
      """
        alter table school_day add may_have_lunch boolean not null default false;
        alter table school_day alter may_have_lunch set default true;
        update school_day set may_have_lunch = true
        where used_grams is null and (school_id, day) in (
          select waiting.school_id, waiting.day from school_day waiting
            left join calendar_mark own on own.school_id = waiting.school_id and own.day = waiting.day
            left join calendar_mark district on district.school_id is null and district.day = waiting.day
          where waiting.used_grams is null
            and (waiting.day >= (now() at time zone 'Asia/Kolkata')::date
              or coalesce(own.has_lunch, district.has_lunch, extract(isodow from waiting.day) <= 5)))
        """,
    ),
    db.step(
      "index_days_to_feed",
      """
        create index concurrently if not exists day_to_feed on school_day (school_id)
          where used_grams is null and (may_have_lunch or allowance_grams > 0)
        """,
    ),
    db.step("drop_waiting_days_index", "drop index concurrently if exists day_waiting_for_use"),
    db.step("analyze_days_to_feed", "analyze school_day"),

    // What was done to a delivery's run while it counted as arrived.
    db.step(
      "add_missed_run_changes",
      """
        alter table delivery
          add missed_move boolean not null default false,
          add missed_cancel boolean not null default false
        """,
    ),
  ]
}
