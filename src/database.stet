// The tables, and the rules that the database keeps by itself.
import server/db
import server/idempotency_sql

pub type Migrations {}

// At startup the server runs any of these that it hasn't run before. To change a table, add a step
// at the end, and never edit one that has run.
pub Migrations is db.Schema {
  steps = [
    // Another app has another id, so neither starts on the other's database. Only change it if you
    // copy this project to begin a new app.
    db.app_id("af618020ffbadfa4"),
    idempotency_sql.create_table,
    db.step(
      "create_account",
      """
        create table account (
          id bigserial primary key,
          name text not null,
          role text not null check (role in ('breeder', 'laboratory', 'staff')),
          token_hash bytea unique);
        insert into account (name, role) values ('admin', 'staff')
        """,
    ),
    db.step(
      "create_trait",
      """
        create table trait (
          id bigserial primary key,
          name text not null unique,
          is_visible boolean not null)
        """,
    ),
    db.step(
      "create_dog",
      """
        create table dog (
          id bigserial primary key,
          breeder_id bigint not null references account,
          name text not null,
          sex text not null check (sex in ('male', 'female')));
        create index dog_by_breeder on dog (breeder_id, id);
        create index dog_by_name on dog (lower(name), id)
        """,
    ),
    db.step(
      "create_record",
      """
        create table record (
          id bigserial primary key,
          dog_id bigint not null references dog,
          author_id bigint not null references account,
          kind text not null,
          parent_id bigint references dog,
          recorded_at timestamptz not null default now(),
          withdrawn_at timestamptz,
          constraint names_parent check ((kind in ('sire', 'dam')) = (parent_id is not null)));
        create unique index one_sire_and_dam on record (dog_id, kind)
          where parent_id is not null and withdrawn_at is null;
        create index record_by_dog on record (dog_id, id);
        create index record_by_parent on record (parent_id) where parent_id is not null
        """,
    ),
    db.step(
      "record_tests_and_observations",
      """
        alter table record
          add trait_id bigint references trait,
          add result text check (result in ('clear', 'carrier', 'affected')),
          add shows boolean,
          add constraint names_trait
            check ((kind in ('test', 'observation')) = (trait_id is not null)),
          add constraint has_result check ((kind = 'test') = (result is not null)),
          add constraint has_sighting check ((kind = 'observation') = (shows is not null))
        """,
    ),
    db.step(
      "record_coats",
      """
        create table color (
          id bigserial primary key,
          name text not null unique,
          shows bigint[] not null,
          lacks bigint[] not null,
          constraint shows_or_lacks check (not shows && lacks));
        alter table record
          add color_id bigint references color,
          add constraint names_color check ((kind = 'coat') = (color_id is not null));
        create unique index one_coat on record (dog_id) where kind = 'coat' and withdrawn_at is null
        """,
    ),
    db.step(
      "index_records_by_author",
      """
        create index record_by_author on record (author_id)
        """,
    ),
    // A loop would fail every report in its family. Only serializable transactions can't each pass
    // this check and together close one. It looks down from the dog, so it costs little for a new
    // puppy, where db_rules would have all writers of records take turns. `enable_seqscan` and
    // `offset 0` keep it on record_by_parent even in a first import, when there are no statistics.
    db.step(
      "refuse_own_ancestor",
      """
        create function refuse_own_ancestor() returns trigger language plpgsql
          set enable_seqscan = off as $$
        begin
          if current_setting('transaction_isolation') <> 'serializable' then
            raise invalid_transaction_state
              using message = 'a parent can only be recorded in a serializable transaction';
          end if;
          if exists (
            with recursive line (id) as (
              select new.dog_id
              union
              select link.dog_id from line, lateral (
                select dog_id, withdrawn_at from record where parent_id = line.id offset 0) link
              where link.withdrawn_at is null)
            select 1 from line where id = new.parent_id)
          then
            raise check_violation
              using message = 'a dog can''t be its own ancestor', constraint = 'no_own_ancestor';
          end if;
          return new;
        end $$;
        create trigger no_own_ancestor before insert or update on record for each row
          when (new.parent_id is not null and new.withdrawn_at is null)
          execute function refuse_own_ancestor()
        """,
    ),
    // On a large table Postgres would compile that check for each link, at 100 times its cost.
    db.step(
      "refuse_own_ancestor_without_jit",
      "alter function refuse_own_ancestor() set jit = off",
    ),
    // An account has one token, and the admin's is ADMIN_TOKEN.
    db.step(
      "store_no_admin_token",
      """
        update account set token_hash = null where id = 1;
        alter table account add constraint no_admin_token check (id <> 1 or token_hash is null)
        """,
    ).ignorable(),
    // What the routes check of a record, for other programs. A withdrawn record isn't checked, so
    // that one which was stored before this step can still be withdrawn.
    db.step(
      "refuse_unsound_record",
      """
        alter table record add constraint known_kind
          check (kind in ('sire', 'dam', 'test', 'observation', 'coat')) not valid;
        create function refuse_unsound_record() returns trigger language plpgsql
          set enable_seqscan = off as $$
        begin
          if (select role from account where id = new.author_id)
            <> (case new.kind when 'test' then 'laboratory' else 'breeder' end)
          then
            raise check_violation
              using message = 'a test is by a laboratory, and any other record by a breeder';
          end if;
          if (select sex from dog where id = new.parent_id)
            <> (case new.kind when 'sire' then 'male' else 'female' end)
          then
            raise check_violation using message = 'a sire is male, and a dam is female';
          end if;
          return new;
        end $$;
        create trigger sound_record before insert or update on record for each row
          when (new.withdrawn_at is null) execute function refuse_unsound_record()
        """,
    ).ignorable(),
    // For `family_rows.records_needed`, whose condition has to match. Most results are clear, so
    // it's small.
    db.step(
      "index_records_of_a_copy",
      """
        create index concurrently if not exists record_of_a_copy on record (dog_id, trait_id)
          where withdrawn_at is null and (result <> 'clear' or shows)
        """,
    ),
    // For `family_rows.ids_in_families`, whose condition has to match. To use one_sire_and_dam, it
    // would need one that also fits record_by_parent, all of which Postgres might then scan for
    // each dog.
    db.step(
      "index_parents_by_dog",
      """
        create index concurrently if not exists parents_by_dog on record (dog_id)
          where kind in ('sire', 'dam')
        """,
    ),
  ]
}
