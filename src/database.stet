// The tables, and the library's accounts that are kept beside them.
import server/db
import server/db_rules
import server/idempotency_sql
import server/jobs_sql
import server/members_sql
import server/session_sql

pub const accounts = members_sql.Accounts {}

pub type Migrations {}

// At startup the server runs any of these that it hasn't run before. To change a table, add a step
// at the end, and never edit one that has run.
pub Migrations is db.Schema {
  steps = [
    // Another app has another id, so neither starts on the other's database.
    db.app_id("ab31819d8bfd2c03"),
    idempotency_sql.create_table,
    members_sql.create_table,
    session_sql.create_table,
    jobs_sql.create_calls_table,
    members_sql.create_reset_table,
    db.step(
      "create_post_house",
      """
        create table post_house (id bigserial primary key, name text not null unique);
        create table mixer (
          member_id text primary key,
          house_id bigint not null references post_house)
        """,
    ),
    db.step(
      "create_loudness_spec",
      """
        create table loudness_spec (
          version text primary key,
          target_tenths integer not null,
          tolerance_tenths integer not null check (tolerance_tenths >= 0),
          ceiling_tenths integer not null)
        """,
    ),
    db_rules.on_update("spec_is_final", "loudness_spec", "false"),
    db.step(
      "create_episode",
      """
        create table season (
          id bigserial primary key,
          series text not null,
          number integer not null,
          unique (series, number));
        create table episode (
          id bigserial primary key,
          house_id bigint not null references post_house,
          season_id bigint not null references season,
          number integer not null,
          title text not null,
          unique (season_id, number),
          unique (house_id, id))
        """,
    ),
  ]
}
