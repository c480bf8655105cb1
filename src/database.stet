// The tables. `stet test` checks every statement in the program against them.
import sql
import server/db
import server/idempotency_sql

pub type Migrations {}

// These rules are triggers of our own. As steps from server/db_rules they made each write a third
// slower, and a farm's writes already take turns.
const check_weights: Sql = embed "check_weights.sql"
const find_lines: Sql = embed "find_lines.sql"

// At startup the server runs any of these that it hasn't run before. To change a table, add a step
// at the end, and never edit one that has run. For a rule that spans rows, such as a total, see
// check_weights.sql, or add a step from server/db_rules (`stet doc SQL-RULES.checked`).
pub Migrations is db.Schema {
  steps = [
    // Another app has another id, so neither starts on the other's database. Only change it if you
    // copy this project to begin a new app.
    db.app_id("e09d7e6fb029f4c5"),
    idempotency_sql.create_table,
    db.step(
      "create_farm",
      """
        create table farm (
          id bigserial primary key,
          name text not null,
          moisture_tolerance numeric(3, 1) not null default 1.0,
          meter_error numeric(3, 1) not null default 1.0,
          target_moisture numeric(3, 1) not null default 11.0)
        """,
    ),
    db.step(
      "create_person",
      """
        create table person (
          id bigserial primary key,
          farm_id bigint not null references farm,
          name text not null,
          role text not null check (role in ('farmer', 'worker')),
          token_hash bytea not null unique);
        create index person_by_farm on person (farm_id, id)
        """,
    ),
    db.step(
      "create_place",
      """
        create table place (
          id bigserial primary key,
          farm_id bigint not null references farm,
          kind text not null check (kind in ('tank', 'bed')),
          name text not null,
          capacity_grams bigint not null check (capacity_grams > 0),
          unique (farm_id, id),
          unique (farm_id, name))
        """,
    ),
    db.step(
      "create_lot",
      """
        create table lot (
          id bigserial primary key,
          farm_id bigint not null references farm,
          variety text not null,
          picked_on date not null,
          stage text not null,
          place_id bigint,
          grams bigint not null check (grams >= 0),
          unique (farm_id, id),
          foreign key (farm_id, place_id) references place (farm_id, id),
          constraint one_lot_per_place unique (farm_id, place_id),
          constraint placed_until_dry
            check ((place_id is not null) = (stage in ('fruit', 'washed', 'drying'))));
        create index lot_by_stage on lot (farm_id, stage, id);
        create table event (
          id bigserial primary key,
          farm_id bigint not null references farm,
          lot_id bigint not null,
          at timestamptz not null,
          recorded_by text not null,
          action text not null,
          grams_before bigint not null,
          grams bigint not null,
          place_id bigint,
          foreign key (farm_id, lot_id) references lot (farm_id, id));
        create index event_by_lot on event (farm_id, lot_id, id)
        """,
    ),
    db.step(
      "add_drying",
      """
        alter table lot
          add moisture numeric(3, 1),
          add read_on date,
          add washed_grams bigint not null default 0,
          add sure_solids_mg bigint not null default 0,
          add missing_grams bigint not null default 0,
          add laid_on date,
          add laid_moisture numeric(3, 1),
          add constraint beans_are_read
            check (stage not in ('washed', 'drying', 'dry') or (moisture, read_on) is not null);
        alter table event add moisture numeric(3, 1)
        """,
    ),
    db.step(
      "add_other_lot",
      """
        alter table event
          add other_lot_id bigint,
          add foreign key (farm_id, other_lot_id) references lot (farm_id, id)
        """,
    ),
    db.step(
      "index_learning",
      """
        create index event_by_action on event (farm_id, action, id);
        create index lot_by_dry_day on lot (farm_id, read_on, id) where stage = 'dry'
        """,
    ),
    db.step("add_reading", "alter table event add reading jsonb"),
    db.step(
      "add_mends",
      "alter table event add mended_moisture numeric(3, 1), add mended_expected_grams bigint",
    ),
    db.step("check_weights", check_weights).ignorable(),
    // Older lots get 0, so only their wet weight limits their dry one.
    db.step("add_most_solids", "alter table lot add most_solids_mg bigint not null default 0")
      .ignorable(),
    db.step(
      "index_past_moves",
      """
        create index concurrently if not exists event_past_moves on event (farm_id, lot_id, id)
        where action not in ('moved', 'mended')
        """,
    ),
    db.step("find_lines", find_lines).ignorable(),
    // Lots that were merged before this count as even.
    db.step(
      "add_moisture_range",
      """
        alter table lot
          add drier_by numeric(3, 1) not null default 0,
          add wetter_by numeric(3, 1) not null default 0
        """,
    ).ignorable(),
    db.step(
      "add_crew",
      """
        alter table farm
          add crew_grams_per_day bigint check (crew_grams_per_day > 0),
          add crew_days_off text[] not null default '\{}'
        """,
    ).ignorable(),
    db.step(
      "create_crew_date",
      """
        create table crew_date (
          farm_id bigint not null references farm,
          date date not null,
          grams bigint not null check (grams >= 0),
          primary key (farm_id, date))
        """,
    ).ignorable(),
    db.step(
      "index_pickings",
      """
        create index concurrently if not exists event_pickings on event (farm_id, at)
        where action = 'picked'
        """,
    ),
    db.step(
      "index_clearings",
      """
        create index concurrently if not exists event_clearings on event (farm_id, at)
        where action in ('dried', 'discarded')
        """,
    ),
    db.step(
      "add_tank_grams",
      """
        alter table lot add tank_grams bigint not null default 0;
        update lot set tank_grams = place.capacity_grams
        from place where place.id = lot.place_id and place.kind = 'tank'
        """,
    ).ignorable(),
  ]
}
