// The tables, and the rules that the database keeps for every route.
//
// This comment lists what's in force today, and database.tests compares its names and columns with
// a real database's. The steps below are how the database got there. For the SQL of a rule or a
// trigger, find the last step that makes it.
//
// ## Tables
// - room (id, name, cleaning_nights, name_key, cleaning_hours): It has 1 to 7 cleaning nights or 1
//   to 12 cleaning hours, and not both (`one_kind_of_cleaning`). Its name is unique.
// - employer (id, name, nightly_rate, token_hash): The rate is that of its open nights. Its name is
//   unique.
// - worker (id, employer_id, name, schedule, regular_room_id): The schedule is JSON, and an older
//   one has no hours.
// - booking (id, employer_id, worker_id, night, regular_room_id, room_id, check_in_hour,
//   check_out_hour, late_rate): One night of one worker. `regular_room_id` is their regular room as
//   of that night, and `room_id` is where they sleep. The ids give the order of booking. A worker
//   has one a night (`one_booking_a_night`), a room has one a night (`one_worker_a_night`), and
//   the hours are those that a schedule may have (`hours_are_in_range`).
// - former_rate (employer_id, last_night, nightly_rate, last_hour): A rate that was replaced, with
//   the last closing time that had come by then.
// - pending_repair (id): While it has a row, the server puts every room right before it answers.
//
// Foreign keys stop a room from being removed while a worker or a booking has it. The server
// library has tables of its own, for migrations, rules and idempotency keys.
//
// ## Rules on bookings
// - new_booking_leaves_cleaning_gap_2: A new night isn't too near another worker's in its room.
// - moved_booking_leaves_cleaning_gap_2: Nor is one that has been moved, or given other hours.
// - nobody_is_put_out_2: A booking only moves into its first room or back to its regular one. Or
//   it stays where it is, and takes the hours of its own worker's schedule.
// - only_own_change_drops_booking_2: A booking that has a regular room only goes once its worker's
//   schedule lacks that night, or has other hours while the night has a room, or their regular room
//   has changed.
// - closed_night_is_not_changed_2: From its check-in hour, or 18:00 if that's earlier, a night that
//   has a room stays as it is.
// - closed_night_is_not_removed_2: Nor does such a night go.
// - past_night_is_not_added: No night is booked once its date has passed.
// - past_night_is_not_changed: Nor is one changed then, even if it has no room.
// - past_night_is_not_removed: Nor does one go.
//
// ## Rules on rooms and rates
// - new_room_has_its_own_name: A new room's `name_key` isn't empty, or another room's.
// - new_cleaning_fits_open_nights_2: A room's new cleaning leaves time before every open night.
// - former_rate_is_not_changed: A former rate is never changed.
// - former_rate_is_not_removed: Nor is one removed.
//
// ## Triggers
// - set_name_key: Keeps a room's `name_key`, which is its name with A to Z in lower case and no
//   white space.
// - keep_former_rate: When an employer's rate changes, adds the old one to `former_rate`. If it
//   changes again before the next closing time, the rate in between isn't kept.
// - set_late_rate: When a change closes a night at once, saves its employer's rate in `late_rate`.
import server/db
import server/db_rules
import server/idempotency_sql

// Each of these four conditions is part of two steps below, so it can't be edited either.

// Only rules that have been dropped use this.
const leaves_cleaning_gap: Literal = """
  not exists (
    select 1 from room join booking other on other.room_id = room.id
    where room.id = new.room_id and other.worker_id <> new.worker_id
      and other.night between new.night - room.cleaning_nights and new.night + room.cleaning_nights)
  """

// A booking may take new hours and then leave its room to someone else in the same change, so it's
// only judged in the room where it ends up.
const leaves_cleaning_time: Literal = """
  not exists (
    select 1 from room join booking other on other.room_id = room.id
    where room.id = new.room_id and other.worker_id <> new.worker_id
      and other.night between new.night - coalesce(room.cleaning_nights, 1)
        and new.night + coalesce(room.cleaning_nights, 1)
      and case
        when room.cleaning_hours is null or other.night = new.night then true
        when other.night < new.night then new.check_in_hour - other.check_out_hour < room.cleaning_hours
        else other.check_in_hour - new.check_out_hour < room.cleaning_hours
      end
      and exists (
        select 1 from booking latest where latest.room_id = room.id and latest.id = new.id))
  """

// Only rules that have been dropped use this. They're from when every night closed at 18:00.
const is_not_closed: Literal = """
  old.room_id is null or (now() at time zone 'America/Edmonton') < old.night + time '18:00'
  """

// A night that has a room closes at its check-in hour, or at 18:00 if that's earlier.
const is_before_closing: Literal = """
  old.room_id is null
    or (now() at time zone 'America/Edmonton') < old.night + least(old.check_in_hour, 18) * interval '1 hour'
  """

pub type Migrations {}

// At startup the server runs any of these that it hasn't run before. To change a table, add a step
// at the end, and never edit one that has run. A rule that's replaced needs a new name.
pub Migrations is db.Schema {
  steps = [
    db.app_id("d1d9074a674015a4"),
    idempotency_sql.create_table,
    db.step(
      "create_room",
      """
        create table room (
          id bigserial primary key,
          name text not null unique,
          cleaning_nights integer not null check (cleaning_nights between 1 and 7))
        """,
    ),
    db.step(
      "create_employer",
      """
        create table employer (
          id bigserial primary key,
          name text not null unique,
          nightly_rate numeric(7, 2) not null check (nightly_rate >= 0),
          token_hash bytea unique)
        """,
    ),
    db.step(
      "create_worker",
      """
        create table worker (
          id bigserial primary key,
          employer_id bigint not null references employer,
          name text not null,
          unique (employer_id, id))
        """,
    ),
    db.step(
      "create_booking",
      """
        alter table worker
          add schedule jsonb not null default '\{"rotations": [], "extra_nights": []}';
        create table booking (
          id bigserial primary key,
          employer_id bigint not null,
          worker_id bigint not null,
          night date not null,
          foreign key (employer_id, worker_id) references worker (employer_id, id),
          constraint one_booking_a_night unique (employer_id, worker_id, night));
        create index booking_by_night on booking (night, worker_id)
        """,
    ),
    db.step(
      "give_bookings_rooms",
      """
        alter table worker add regular_room_id bigint references room;
        create index worker_by_room on worker (regular_room_id);
        alter table booking
          add regular_room_id bigint references room,
          add room_id bigint references room,
          add constraint one_worker_a_night unique (room_id, night)
        """,
    ),
    // These two are dropped below, for rules of the same names with _2.
    db_rules.on_insert("new_booking_leaves_cleaning_gap", "booking", leaves_cleaning_gap),
    db_rules.on_update("moved_booking_leaves_cleaning_gap", "booking", leaves_cleaning_gap),
    db.step(
      "index_collisions",
      """
        create index collision_by_room on booking (regular_room_id, night)
          where room_id is distinct from regular_room_id;
        create index collision_by_night on booking (night, worker_id)
          where room_id is distinct from regular_room_id
        """,
    ),
    // This is dropped below, for nobody_is_put_out_2.
    db_rules.on_update(
      "nobody_is_put_out",
      "booking",
      """
        (new.employer_id, new.worker_id, new.night) = (old.employer_id, old.worker_id, old.night)
          and new.regular_room_id = old.regular_room_id and new.room_id is not null
          and (old.room_id is null or new.room_id = old.regular_room_id)
        """,
    ),
    // A step that has run can't change, so these three spell out clock.stet's time zone.
    // clock.tests checks that they all agree.
    db_rules.on_insert(
      "past_night_is_not_added",
      "booking",
      "new.night >= (now() at time zone 'America/Edmonton')::date",
    ),
    db_rules.on_update(
      "past_night_is_not_changed",
      "booking",
      "old.night >= (now() at time zone 'America/Edmonton')::date",
    ),
    db_rules.on_delete(
      "past_night_is_not_removed",
      "booking",
      "old.night >= (now() at time zone 'America/Edmonton')::date",
    ),
    // This is dropped below, for only_own_change_drops_booking_2.
    db_rules.on_delete(
      "only_own_change_drops_booking",
      "booking",
      """
        (old.regular_room_id is null and old.room_id is null) or not exists (
          select 1 from worker
          where worker.id = old.worker_id
            and worker.regular_room_id is not distinct from old.regular_room_id
            and (worker.schedule -> 'extra_nights' @> to_jsonb(old.night) or exists (
              select 1 from (
                select regexp_replace(saved.first_night, '^0000(.*)', '0001\\1 BC')::date as first_night,
                  regexp_replace(saved.last_night, '^0000(.*)', '0001\\1 BC')::date as last_night,
                  saved.nights_on, saved.nights_on + saved.nights_off as cycle
                from jsonb_to_recordset(worker.schedule -> 'rotations')
                  as saved (first_night text, last_night text, nights_on int, nights_off int)
                ) rotation
              where old.night between rotation.first_night and rotation.last_night
                and (old.night - rotation.first_night) % rotation.cycle < rotation.nights_on)))
        """,
    ),
    // This is dropped below. A rate may change, since former_rate keeps the old one.
    db_rules.on_update("nightly_rate_is_fixed", "employer", "new.nightly_rate = old.nightly_rate"),
    // This is dropped below. A cleaning may change, if new_cleaning_fits_open_nights_2 allows it.
    db_rules.on_update(
      "cleaning_nights_are_fixed",
      "room",
      "new.cleaning_nights = old.cleaning_nights",
    ),
    // Two workers may trade rooms in one statement, so this is checked when a statement ends,
    // and not after each row.
    db.step(
      "index_sleepers",
      "create unique index concurrently if not exists sleeper on booking (room_id, night)",
    ),
    db.step(
      "let_workers_trade_rooms",
      """
        alter table booking drop constraint one_worker_a_night,
          add constraint one_worker_a_night unique using index sleeper deferrable
        """,
    ).ignorable(),
    // These two are dropped below, for rules of the same names with _2.
    db_rules.on_update("closed_night_is_not_changed", "booking", is_not_closed),
    db_rules.on_delete("closed_night_is_not_removed", "booking", is_not_closed),
    // A name's key has A to Z in lower case, and none of Unicode's white space. A trigger keeps it,
    // since adding a generated column would rewrite the table under the copies that are serving.
    db.step(
      "add_room_name_key",
      """
        create function room_name_key(name text) returns text language sql immutable
          return translate(
            name,
            'ABCDEFGHIJKLMNOPQRSTUVWXYZ'
              || U&'\\0009\\000A\\000B\\000C\\000D\\0020\\0085\\00A0\\1680\\2028\\2029\\202F\\205F\\3000'
              || U&'\\2000\\2001\\2002\\2003\\2004\\2005\\2006\\2007\\2008\\2009\\200A',
            'abcdefghijklmnopqrstuvwxyz');
        alter table room add name_key text;
        create index room_by_name_key on room (name_key);
        create function set_room_name_key() returns trigger language plpgsql
          as 'begin new.name_key := room_name_key(new.name); return new; end';
        create trigger set_name_key before insert or update on room
          for each row execute function set_room_name_key();
        update room set name_key = room_name_key(name)
        """,
    ),
    // That index can't be unique, since older rooms may share a key.
    db_rules.on_insert(
      "new_room_has_its_own_name",
      "room",
      """
        new.name_key <> '' and not exists (
          select 1 from room other where other.name_key = new.name_key and other.id <> new.id)
        """,
    ),
    db.step(
      "give_bookings_hours",
      """
        alter table booking
          add check_in_hour smallint not null default 18,
          add check_out_hour smallint not null default 8,
          add constraint hours_are_in_range
            check (check_in_hour between 12 and 23 and check_out_hour between 4 and 17) not valid
        """,
    ),
    db.step("validate_hours", "alter table booking validate constraint hours_are_in_range"),
    // An older schedule has no hours in its JSON.
    db_rules.on_update(
      "nobody_is_put_out_2",
      "booking",
      """
        (new.employer_id, new.worker_id, new.night) = (old.employer_id, old.worker_id, old.night)
          and case when (new.check_in_hour, new.check_out_hour) = (old.check_in_hour, old.check_out_hour)
            then new.regular_room_id = old.regular_room_id and new.room_id is not null
              and (old.room_id is null or new.room_id = old.regular_room_id)
            else new.regular_room_id is not distinct from old.regular_room_id
              and new.room_id is not distinct from old.room_id
              and exists (
                select 1 from worker
                where worker.id = new.worker_id
                  and new.check_in_hour = coalesce((worker.schedule ->> 'check_in_hour')::int, 18)
                  and new.check_out_hour = coalesce((worker.schedule ->> 'check_out_hour')::int, 8))
          end
        """,
    ),
    db_rules.drop("nobody_is_put_out"),
    db.step(
      "give_rooms_cleaning_hours",
      """
        alter table room
          alter cleaning_nights drop not null,
          add cleaning_hours integer check (cleaning_hours between 1 and 12),
          add constraint one_kind_of_cleaning check (num_nonnulls(cleaning_nights, cleaning_hours) = 1)
        """,
    ),
    db_rules.on_insert("new_booking_leaves_cleaning_gap_2", "booking", leaves_cleaning_time),
    db_rules.on_update("moved_booking_leaves_cleaning_gap_2", "booking", leaves_cleaning_time),
    db_rules.drop("new_booking_leaves_cleaning_gap"),
    db_rules.drop("moved_booking_leaves_cleaning_gap"),
    // Without this, deleting a booking would get around nobody_is_put_out_2. A schedule may have
    // dates in the year 0, which Postgres calls 1 BC.
    db_rules.on_delete(
      "only_own_change_drops_booking_2",
      "booking",
      """
        (old.regular_room_id is null and old.room_id is null) or not exists (
          select 1 from worker
          where worker.id = old.worker_id
            and worker.regular_room_id is not distinct from old.regular_room_id
            and (old.room_id is null
              or old.check_in_hour = coalesce((worker.schedule ->> 'check_in_hour')::int, 18)
                and old.check_out_hour = coalesce((worker.schedule ->> 'check_out_hour')::int, 8))
            and (worker.schedule -> 'extra_nights' @> to_jsonb(old.night) or exists (
              select 1 from (
                select regexp_replace(saved.first_night, '^0000(.*)', '0001\\1 BC')::date as first_night,
                  regexp_replace(saved.last_night, '^0000(.*)', '0001\\1 BC')::date as last_night,
                  saved.nights_on, saved.nights_on + saved.nights_off as cycle
                from jsonb_to_recordset(worker.schedule -> 'rotations')
                  as saved (first_night text, last_night text, nights_on int, nights_off int)
                ) rotation
              where old.night between rotation.first_night and rotation.last_night
                and (old.night - rotation.first_night) % rotation.cycle < rotation.nights_on)))
        """,
    ),
    db_rules.drop("only_own_change_drops_booking"),
    // This is dropped below, for new_cleaning_fits_open_nights_2.
    db_rules.on_update(
      "new_cleaning_fits_open_nights",
      "room",
      """
        not exists (
          select 1 from booking arriving join booking leaving on leaving.room_id = arriving.room_id
          where arriving.room_id = new.id and leaving.worker_id <> arriving.worker_id
            and arriving.night
              > (clock_timestamp() at time zone 'America/Edmonton' - interval '18 hours')::date
            and leaving.night between arriving.night - coalesce(new.cleaning_nights, 1) and arriving.night - 1
            and (new.cleaning_hours is null
              or arriving.check_in_hour - leaving.check_out_hour < new.cleaning_hours))
        """,
    ),
    db_rules.drop("cleaning_nights_are_fixed"),
    // give_former_rates_hours replaces this table's key and its trigger's function, which are from
    // when every night closed at 18:00. The step after that one drops last_evening.
    db.step(
      "keep_former_rates",
      """
        create table former_rate (
          employer_id bigint not null references employer,
          last_night date not null,
          nightly_rate numeric(7, 2) not null,
          primary key (employer_id, last_night));
        create function last_evening() returns date language sql
          return (clock_timestamp() at time zone 'America/Edmonton' - interval '18 hours')::date;
        create function keep_former_rate() returns trigger language plpgsql as 'begin
          insert into former_rate values (old.id, last_evening(), old.nightly_rate) on conflict do nothing;
          return null;
          end';
        create trigger keep_former_rate after update on employer
          for each row when (new.nightly_rate <> old.nightly_rate) execute function keep_former_rate()
        """,
    ),
    db_rules.on_update("former_rate_is_not_changed", "former_rate", "false"),
    db_rules.on_delete("former_rate_is_not_removed", "former_rate", "false"),
    db_rules.drop("nightly_rate_is_fixed"),
    // A night that gets its room after its closing time closes then, and the rate may have changed
    // since. So it has a rate of its own, which the rules on closed and past nights keep as it is.
    // give_early_nights_late_rates replaces this trigger, and keeps its function.
    db.step(
      "give_late_nights_rates",
      """
        alter table booking add late_rate numeric(7, 2);
        create function set_late_rate() returns trigger language plpgsql as 'begin
          new.late_rate := (select nightly_rate from employer where id = new.employer_id);
          return new;
          end';
        create trigger set_late_rate before insert or update of room_id on booking
          for each row when (new.room_id is not null and new.night <= last_evening())
          execute function set_late_rate()
        """,
    ),
    // Nights close at each hour from noon to 18:00, so a former rate ends at the last of those
    // that had come. One that was already kept ended at 18:00, so no night's price changes.
    db.step(
      "give_former_rates_hours",
      """
        alter table former_rate
          add last_hour smallint not null default 18 check (last_hour between 12 and 18),
          drop constraint former_rate_pkey,
          add constraint former_rate_pkey primary key (employer_id, last_night, last_hour);
        create or replace function keep_former_rate() returns trigger language plpgsql as $$
          declare since_noon timestamp := clock_timestamp() at time zone 'America/Edmonton' - interval '12 hours';
          begin
          insert into former_rate (employer_id, last_night, last_hour, nightly_rate)
            values (old.id, since_noon::date, least(12 + extract(hour from since_noon), 18), old.nightly_rate)
            on conflict do nothing;
          return null;
          end $$
        """,
    ),
    // A night also closes at once if it's given a check-in hour that has come.
    db.step(
      "give_early_nights_late_rates",
      """
        create or replace trigger set_late_rate before insert or update of room_id, check_in_hour on booking
          for each row when (new.room_id is not null
            and new.night + least(new.check_in_hour, 18) * interval '1 hour'
              <= clock_timestamp() at time zone 'America/Edmonton')
          execute function set_late_rate();
        drop function last_evening
        """,
    ),
    db_rules.on_update("closed_night_is_not_changed_2", "booking", is_before_closing),
    db_rules.on_delete("closed_night_is_not_removed_2", "booking", is_before_closing),
    db_rules.drop("closed_night_is_not_changed"),
    db_rules.drop("closed_night_is_not_removed"),
    // Like the server, this doesn't go by when the transaction began, since a night may close while
    // that waits.
    db_rules.on_update(
      "new_cleaning_fits_open_nights_2",
      "room",
      """
        not exists (
          select 1 from booking arriving join booking leaving on leaving.room_id = arriving.room_id
          where arriving.room_id = new.id and leaving.worker_id <> arriving.worker_id
            and arriving.night >= (now() at time zone 'America/Edmonton')::date
            and arriving.night + least(arriving.check_in_hour, 18) * interval '1 hour'
              > clock_timestamp() at time zone 'America/Edmonton'
            and leaving.night between arriving.night - coalesce(new.cleaning_nights, 1) and arriving.night - 1
            and (new.cleaning_hours is null
              or arriving.check_in_hour - leaving.check_out_hour < new.cleaning_hours))
        """,
    ),
    db_rules.drop("new_cleaning_fits_open_nights"),
    // Collisions are read a page at a time, in the order that they were booked.
    db.step(
      "index_collisions_in_order",
      """
        create index concurrently if not exists collision_by_id on booking (id)
          where room_id is distinct from regular_room_id
        """,
    ),
    // The first version could leave workers out of rooms that they fit. While this has a row, the
    // server puts every room right before it answers.
    db.step(
      "ask_for_repair",
      "create table pending_repair (id bigserial primary key); insert into pending_repair default values",
    ),
  ]
}
