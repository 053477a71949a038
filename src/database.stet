// The tables, and the library's accounts that are kept beside them.
import server/db
import server/db_group
import server/db_rules
import server/idempotency_sql
import server/jobs_sql
import server/members
import server/members_sql
import server/session_sql

// Each read lists its caller's sessions, to check that its own hasn't ended. So without a ceiling,
// one person's reads could hold up everyone else's.
pub const accounts = members_sql.Accounts {
  options: members.Options { max_sessions_per_member: 10_000 },
}

pub type Migrations {}

// At startup the server runs any of these that it hasn't run before. To change a table, add a step
// at the end, and never edit one that has run.
pub Migrations is db.Schema {
  steps = [
    // Another app has another id, so neither starts on the other's database.
    db.app_id("ab31819d8bfd2c03"),
    idempotency_sql.create_table,
    members_sql.create_table,
    session_sql.create_table,
    jobs_sql.create_calls_table,
    members_sql.create_reset_table,
    db.step(
      "create_post_house",
      """
        create table post_house (id bigserial primary key, name text not null unique);
        create table mixer (
          member_id text primary key,
          house_id bigint not null references post_house)
        """,
    ),
    db.step(
      "create_loudness_spec",
      """
        create table loudness_spec (
          version text primary key,
          target_tenths integer not null,
          tolerance_tenths integer not null check (tolerance_tenths >= 0),
          ceiling_tenths integer not null)
        """,
    ),
    db_rules.on_update("spec_is_final", "loudness_spec", "false"),
    db.step(
      "create_episode",
      """
        create table season (
          id bigserial primary key,
          series text not null,
          number integer not null,
          unique (series, number));
        create table episode (
          id bigserial primary key,
          house_id bigint not null references post_house,
          season_id bigint not null references season,
          number integer not null,
          title text not null,
          unique (season_id, number),
          unique (house_id, id))
        """,
    ),
    db_group.create_table,

    // ledger.stet keeps the rules about reports. These constraints also stop other programs.
    db.step(
      "create_report",
      """
        create table report (
          id bigserial primary key,
          house_id bigint not null,
          episode_id bigint not null,
          spec_version text not null references loudness_spec,
          duration_ms bigint not null,
          integrated_tenths integer not null,
          range_tenths integer not null,
          true_peak_tenths integer not null,
          filed_by text not null,
          filed_at timestamptz not null default now(),
          passes boolean not null,
          supersedes bigint,
          is_flagged boolean not null,
          standing text not null check (standing in ('current', 'set_aside', 'superseded')),
          foreign key (house_id, episode_id) references episode (house_id, id),
          unique (house_id, episode_id, spec_version, duration_ms, id),
          constraint supersedes_same_spec_and_duration
            foreign key (house_id, episode_id, spec_version, duration_ms, supersedes)
            references report (house_id, episode_id, spec_version, duration_ms, id),
          constraint one_current_per_spec
            exclude (episode_id with =, spec_version with =) where (standing = 'current')
            deferrable initially deferred);
        create index report_by_episode on report (episode_id, id)
        """,
    ),
    db_rules.on_delete("report_is_kept", "report", "false"),
    db.step(
      "add_review",
      """
        alter table report
          add column verdict text not null default 'pending'
            check (verdict in ('pending', 'accepted', 'returned')),
          add column note text,
          add column reviewed_by text,
          add column reviewed_at timestamptz;
        create index report_awaiting_reviewer on report (id)
          where is_flagged and verdict = 'pending' and standing <> 'superseded'
        """,
    ),

    // Every earlier build keeps these rules too, so it's safe to go back to one.
    db_rules.on_update(
      "filing_is_final",
      "report",
      """
        (new.id, new.house_id, new.episode_id, new.spec_version, new.duration_ms,
          new.integrated_tenths, new.range_tenths, new.true_peak_tenths, new.filed_by, new.filed_at,
          new.passes, new.supersedes, new.is_flagged)
        is not distinct from
        (old.id, old.house_id, old.episode_id, old.spec_version, old.duration_ms,
          old.integrated_tenths, old.range_tenths, old.true_peak_tenths, old.filed_by, old.filed_at,
          old.passes, old.supersedes, old.is_flagged)
        """,
    ).ignorable(),
    db_rules.on_update(
      "verdict_is_final",
      "report",
      """
        (old.verdict = 'pending' and old.standing <> 'superseded')
        or (new.verdict, new.note, new.reviewed_by, new.reviewed_at)
          is not distinct from (old.verdict, old.note, old.reviewed_by, old.reviewed_at)
        """,
    ).ignorable(),
    db_rules.on_update(
      "superseding_is_final",
      "report",
      "old.standing <> 'superseded' or new.standing = 'superseded'",
    ).ignorable(),

    // Without `restrict`, one statement could delete a spec and add another by its name.
    db.step(
      "keep_named_spec",
      """
        alter table report
          drop constraint report_spec_version_fkey,
          add constraint report_spec_version_fkey
            foreign key (spec_version) references loudness_spec on delete restrict
        """,
    ).ignorable(),

    // One column holds the whole list, so that two administrators' lists can't be mixed.
    db.step(
      "add_required_specs",
      "alter table season add column required_specs text[] not null default '\{}'",
    ).ignorable(),

    // invitations.stet explains these. Tenure 0 is over already if an administrator (role 2) is
    // disabled. An older build would accept the codes that have ended, so it must not start.
    db.step(
      "create_tenure",
      """
        create table tenure (id bigserial primary key, admin_id text unique);
        create table invitation (
          member_id text primary key,
          code_hash bytea not null unique,
          tenure_id bigint not null);
        insert into tenure (id) select 0
        where not exists (select 1 from st_member where role = 2 and disabled)
        """,
    ).block_rollback(),
  ]
}
