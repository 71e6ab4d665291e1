// The tables.
import server/db
import server/idempotency_sql

pub type Migrations {}

// At startup the server runs any of these that it hasn't run before. To change a table, add a step
// at the end, and never edit one that has run.
pub Migrations is db.Schema {
  steps = [
    // Another app has another id, so neither starts on the other's database.
    db.app_id("036eeb973955d780"),
    idempotency_sql.create_table,
    db.step(
      "create_account",
      """
        create table account (
          id bigserial primary key,
          name text not null,
          role text not null,
          token_hash bytea unique);
        insert into account (name, role) values ('admin', 'admin')
        """,
    ),
    db.step(
      "create_segment",
      "create table segment (id bigserial primary key, name text not null unique)",
    ),
    db.step(
      "create_reading",
      """
        create table reading (
          segment_id bigint not null references segment,
          observed_at timestamptz not null,
          seconds integer not null check (seconds between 1 and 86400),
          primary key (segment_id, observed_at))
        """,
    ),
    db.step(
      "create_commute",
      """
        create table commute (id bigserial primary key, name text not null unique);
        create table commute_segment (
          commute_id bigint not null references commute on delete cascade,
          position integer not null,
          segment_id bigint not null references segment,
          primary key (commute_id, position),
          unique (commute_id, segment_id))
        """,
    ),
    db.step(
      "create_holiday",
      """
        create table holiday (date date primary key, name text not null)
        """,
    ),
    db.step(
      "create_incident",
      """
        create table incident (
          id bigserial primary key,
          segment_id bigint not null references segment,
          description text not null,
          starts_at timestamptz not null,
          ends_at timestamptz check (ends_at > starts_at));
        create index incident_by_segment on incident (segment_id, ends_at)
        """,
    ),
    db.step(
      "add_incident_closed",
      """
        alter table incident add column closed boolean not null default false;
        create index closing_incident_by_end on incident (ends_at) where closed
        """,
    ),
  ]
}
