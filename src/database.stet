// The tables.
import server/db
import server/db_rules
import server/idempotency_sql

pub type Migrations {}

// At startup the server runs any of these that it hasn't run before. To change a table, add a step
// at the end, and never edit one that has run.
pub Migrations is db.Schema {
  steps = [
    // Another app has another id, so neither starts on the other's database.
    db.app_id("f8232f93f966351b"),
    idempotency_sql.create_table,
    db.step(
      "create_store",
      "create table store (id bigserial primary key, name text not null, time_zone text not null)",
    ),
    db.step(
      "create_account",
      """
        create table account (
          id bigserial primary key,
          store_id bigint not null references store,
          name text not null,
          role text not null,
          token_hash bytea unique,
          unique (store_id, id))
        """,
    ),
    db.step(
      "create_product",
      """
        create table product (
          id bigserial primary key,
          store_id bigint not null references store,
          sku text not null,
          name text not null,
          family text,
          price numeric(12, 2) not null,
          case_size integer not null,
          unique (store_id, sku),
          unique (store_id, id))
        """,
    ),
    db.step(
      "create_ledger",
      """
        create table stock (
          store_id bigint not null,
          product_id bigint not null,
          shelf bigint not null,
          back bigint not null check (back >= 0),
          counted_at timestamptz,
          primary key (store_id, product_id),
          foreign key (store_id, product_id) references product (store_id, id));
        create table movement (
          id bigserial,
          store_id bigint not null,
          product_id bigint not null,
          kind text not null,
          at timestamptz not null,
          shelf bigint not null,
          back bigint not null,
          primary key (store_id, product_id, id),
          foreign key (store_id, product_id) references product (store_id, id));
        create table delivery (
          id bigserial primary key,
          store_id bigint not null,
          reference text not null,
          at timestamptz not null,
          account_id bigint not null,
          unique (store_id, reference),
          foreign key (store_id, account_id) references account (store_id, id))
        """,
    ),
    db.step(
      "create_calendar",
      """
        create table timetable (
          store_id bigint not null references store,
          since timestamptz not null,
          week jsonb not null,
          primary key (store_id, since));
        create table closure (
          id bigserial,
          store_id bigint not null references store,
          starts_at timestamptz not null,
          ends_at timestamptz not null,
          primary key (store_id, id))
        """,
    ),
    db.step(
      "create_sales",
      """
        create table upload (
          store_id bigint not null references store,
          hour timestamptz not null,
          customers integer not null,
          primary key (store_id, hour));
        create table sale (
          store_id bigint not null,
          product_id bigint not null,
          hour timestamptz not null,
          units integer not null check (units > 0),
          primary key (store_id, product_id, hour) include (units),
          foreign key (store_id, product_id) references product (store_id, id),
          foreign key (store_id, hour) references upload);
        create index sale_by_hour on sale (store_id, hour)
        """,
    ),
    db.step(
      "add_sighting",
      """
        alter table movement add column sighting text;
        create index movement_sightings on movement (store_id, product_id, at)
          where sighting is not null
        """,
    ),
    db.step(
      "create_check",
      """
        create table shelf_check (
          id bigserial,
          store_id bigint not null,
          product_id bigint not null,
          account_id bigint not null,
          at timestamptz not null,
          outcome text not null,
          shelf bigint not null,  -- This and `back` are the difference that was found.
          back bigint not null,
          note text,
          primary key (store_id, id),
          foreign key (store_id, product_id) references product (store_id, id),
          foreign key (store_id, account_id) references account (store_id, id))
        """,
    ),
    db.step(
      "create_outage",
      """
        create table outage (
          store_id bigint not null,
          product_id bigint not null,
          starts_at timestamptz not null,
          ends_at timestamptz not null,
          units integer not null,  -- This and `customers` are the product's pace.
          customers integer not null,
          price numeric(12, 2) not null,
          foreign key (store_id, product_id) references product (store_id, id));
        create index outage_by_end on outage (store_id, ends_at)
        """,
    ),
    db_rules.on_insert(
      "check_is_the_change_made",
      "shelf_check",
      """
        (new.at, new.shelf, new.back) = (
          select at, shelf, back from movement
          where movement.store_id = new.store_id and movement.product_id = new.product_id
            and kind = 'count'
          order by id desc limit 1)
        """,
    ),
    // Adding up at every write would make uploads three times as slow, and slower as movements pile
    // up. So it's done at each check, and ledger.stet proves that each of its writes keeps the sum.
    db_rules.on_insert(
      "checked_stock_adds_up",
      "shelf_check",
      """
        exists (
          select 1 from stock
          where stock.store_id = new.store_id and stock.product_id = new.product_id
            and (stock.shelf, stock.back) = (
              select sum(movement.shelf), sum(movement.back) from movement
              where movement.store_id = new.store_id and movement.product_id = new.product_id))
        """,
    ),
    db_rules.on_update("movement_is_final", "movement", "false"),
    db_rules.on_delete("movement_is_kept", "movement", "false"),
    db_rules.on_update("check_is_final", "shelf_check", "false"),
    db.step(
      "index_movement_by_date",
      """
        create index concurrently if not exists movement_by_date
          on movement (store_id, product_id, at, id) include (kind, shelf, back, sighting)
        """,
    ),
    db.step("drop_movement_sightings", "drop index concurrently if exists movement_sightings"),
    // Deliveries and moves are now saved without the sighting that an older build would look for.
    db.step("arrivals_go_by_date", "select 1 as arrivals_go_by_date"),
    // The rows that are already there have no baskets, so there's nothing to validate.
    db.step(
      "add_baskets",
      """
        alter table sale add column baskets integer,
          add constraint baskets_fit_units check (baskets between 1 and units) not valid
        """,
    ),
    // The checklist reads a product's sales from the key's index alone, so that needs baskets too.
    db.step(
      "index_sale_with_baskets",
      """
        create unique index concurrently if not exists sale_with_baskets
          on sale (store_id, product_id, hour) include (units, baskets)
        """,
    ),
    db.step(
      "key_sale_with_baskets",
      "alter table sale drop constraint sale_pkey, add primary key using index sale_with_baskets",
    ),
    // The checks that are already there all counted the back room, so there's nothing to validate.
    db.step(
      "add_back_counted",
      """
        alter table shelf_check add column back_counted boolean not null default true,
          add constraint uncounted_back_is_kept check (back_counted or back = 0) not valid
        """,
    ),
    db.step("add_shelf_counted_at", "alter table stock add column shelf_counted_at timestamptz"),
    // Every sale has units, but only a statement that says so can use this index. Otherwise
    // Postgres may search it for each product of a store that's too new to be in its statistics.
    db.step(
      "index_sale_by_upload",
      """
        create index concurrently if not exists sale_by_upload on sale (store_id, hour)
          where units > 0
        """,
    ),
    db.step("drop_sale_by_hour", "drop index concurrently if exists sale_by_hour"),
    // Most movements are sales, which the report skips to find what each check had been shown.
    db.step(
      "index_movement_by_staff",
      """
        create index concurrently if not exists movement_by_staff
          on movement (store_id, product_id, id) include (kind, at, shelf, back)
          where kind <> 'sale'
        """,
    ),
  ]
}
