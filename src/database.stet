// The tables, and the rules that the database keeps for every route.
import server/db
import server/idempotency_sql

pub type Migrations {}

// At startup the server runs any of these that it hasn't run before. To change a table, add a step
// at the end, and never edit one that has run.
pub Migrations is db.Schema {
  steps = [
    db.app_id("d1d9074a674015a4"),
    idempotency_sql.create_table,
    db.step(
      "create_room",
      """
        create table room (
          id bigserial primary key,
          name text not null unique,
          cleaning_nights integer not null check (cleaning_nights between 1 and 7))
        """,
    ),
    db.step(
      "create_employer",
      """
        create table employer (
          id bigserial primary key,
          name text not null unique,
          nightly_rate numeric(7, 2) not null check (nightly_rate >= 0),
          token_hash bytea unique)
        """,
    ),
    db.step(
      "create_worker",
      """
        create table worker (
          id bigserial primary key,
          employer_id bigint not null references employer,
          name text not null,
          unique (employer_id, id))
        """,
    ),
    db.step(
      "create_booking",
      """
        alter table worker
          add schedule jsonb not null default '\{"rotations": [], "extra_nights": []}';
        create table booking (
          id bigserial primary key,
          employer_id bigint not null,
          worker_id bigint not null,
          night date not null,
          foreign key (employer_id, worker_id) references worker (employer_id, id),
          constraint one_booking_a_night unique (employer_id, worker_id, night));
        create index booking_by_night on booking (night, worker_id)
        """,
    ),
  ]
}
